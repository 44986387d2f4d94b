// What admins do to someone's allowance.
import calls { Edit }
import time { Date }
import server/backend { Staff, Tx, User }
import ../share/allowance { Allowance, Correction, CorrectionHours, Opening, Reason, Terms }
import ../share/calendar { Holiday, Week }
import ../share/outlook { shortfall_text }
import ../share/room
import ../share/wording { date_text }
import ./access
import ./account { name_of }
import ./handover
import ./ledger { Ledger }
import ./ledger_spec { books_no_day_twice, is_rearranged }
import ./past
import ./request_rules { is_untouched, signs_decisions, swaps_spare_the_past, swaps_whole }
import ./state { State }

// With no supervisor, a person's requests go to the admins alone.
pub data Arrangement { terms: Terms, week: Week, supervisor_id: Text? }

export mutation set_up(
  _: Staff,
  edit db: State,
  edit tx: Tx,
  person_id: Text,
  arrangement: Arrangement,
  opening: Opening,
) {
  if not db.names.has(person_id) {
    fail calls.not_found("That person's account has been deleted.")
  }

  if db.ledgers.has(person_id) { fail calls.invalid("Their leave has already been set up.") }
  given = Allowance { opened: db.today(tx.now), opening, first_terms: arrangement.terms }
  set_supervisor(edit db, tx, person_id, arrangement.supervisor_id)

  // Keep this last, or the proof that no balance is below zero can't follow this mutation.
  db.put_ledger(person_id, Ledger { allowance: given, week: arrangement.week })
}

// This is none until their leave has been set up.
export query arrangement_of(staff: Staff, db: State, person_id: Text) -> Arrangement? {
  arrangement_in(db, person_id, try access.find_ledger(db, User.of_staff(staff), person_id))
}

export mutation rearrange(
  staff: Staff,
  edit db: State,
  edit tx: Tx,
  person_id: Text,
  change: Edit<Arrangement>,
) -> Arrangement {
  claim if succeeds {
    only_rearranges(
      old db,
      db,
      User.of_staff(staff),
      old tx.user_id,
      person_id,
      db.today(old tx.now),
    )
  }

  var theirs = access.ledger_of(db, User.of_staff(staff), person_id)
  arrangement = change.over(arrangement_in(db, person_id, theirs))
  theirs.rearrange(arrangement.week, arrangement.terms, db.today(tx.now))
  spec after = theirs
  check_shares_no_day(theirs, db.holidays)
  db.put_ledger(person_id, theirs)

  // Without this step, which says that `after` is what was saved, the claim needs `--thorough`.
  prove identical(
    access.find_ledger(State { ..old db, ledgers: db.ledgers }, User.of_staff(staff), person_id),
    some(after),
  )

  handover.around(staff, edit db, edit tx, [person_id], (draft, draft_tx) => {
    set_supervisor(edit draft, draft_tx, person_id, arrangement.supervisor_id)
  })

  arrangement
}

// `rearrange` is too long for the proofs in rules.stet to look inside, so it claims this.
spec fn only_rearranges(
  before: State,
  after: State,
  admin: User,
  signed_by: Str,
  person_id: Str,
  today: Date,
) -> Bool {
  identical(after, State {
    ..before,
    ledgers: after.ledgers,
    supervisors: after.supervisors,
    outbox: after.outbox,
  })
    and after.ledgers.differs_only_at(before.ledgers, person_id)
    and access.find_ledger(before, admin, person_id) is some(was)
    and access.find_ledger(State { ..before, ledgers: after.ledgers }, admin, person_id)
      is some(now)
    and is_rearranged(was, now, today)
    and (now.week != was.week or is_untouched(was.requests, now.requests))
    and signs_decisions(was.requests, now.requests, signed_by)
    and past.signs_corrections(was.allowance.corrections, now.allowance.corrections, signed_by)
    and swaps_whole(was.requests, now.requests)
    and swaps_spare_the_past(was.requests, now.requests, before.holidays, today)
    and books_no_day_twice(now)
    and now.plan(after.holidays).is_covered()
}

// If the balance would run out before that day, the admin is told of that instead.
fn check_shares_no_day(theirs: Ledger, holidays: [Holiday]) {
  claim succeeds == books_no_day_twice(theirs)

  date = theirs.first_shared_day() else return
  if room.shortfall(theirs.plan(holidays)) is some(short) and short.date < date {
    fail calls.invalid(shortfall_text(short))
  }

  fail calls.invalid("With that week, {date_text(date)} would be in two requests.")
}

export mutation correct(
  staff: Staff,
  edit db: State,
  edit tx: Tx,
  person_id: Text,
  hours: CorrectionHours,
  reason: Reason,
) {
  var theirs = access.ledger_of(db, User.of_staff(staff), person_id)
  date = theirs.allowance.first_open_day(db.today(tx.now))
  theirs.allowance.corrections.push(Correction {
    date,
    hours,
    reason,
    made_by: name_of(db, staff.id),
    maker_id: tx.user_id,
  })

  db.put_ledger(person_id, theirs)
}

fn arrangement_in(db: State, person_id: Str, theirs: Ledger) -> Arrangement {
  Arrangement {
    terms: theirs.allowance.latest_terms(),
    week: theirs.week,
    supervisor_id: db.supervisors.get(person_id),
  }
}

fn set_supervisor(edit db: State, tx: Tx, person_id: Str, supervisor_id: Text?) {
  id = supervisor_id else return db.supervisors.remove(person_id)
  if id == person_id { fail calls.invalid("Nobody can be their own supervisor.") }
  if not access.can_supervise(tx, id) { fail calls.invalid("That person isn't a supervisor.") }
  db.supervisors.put(person_id, id)
}
