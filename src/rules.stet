// The rules that every save has to follow, whichever mutation made it. If one is broken, nothing is
// saved. A `proved require` says that no mutation can break it in the first place.
part of state

pub State is saved_state.Stored {
  keeps_members = true
  keeps_jobs = true
  staff_role = Role.admin.rank()  // The lowest rank for an export that takes `Staff`.

  // These compare what's saved with what was there before. Each subject has a function below.
  fn rules(before: State, after: State, edit tx: saved_state.Tx) {
    // A new field won't compile until it's listed here, so give it its rules.
    State { names: _, ledgers: _, supervisors: _, deputies: _, outbox: _, zone: _, holidays: _ } =
      after
    today = before.today(tx.now)

    rules_for_names(before, after, edit tx)
    rules_for_what_admins_set(before, after, edit tx)
    rule_for_a_new_week(before, after, edit tx, today)
    rules_for_who_asks_and_decides(before, after, edit tx)
    rules_for_the_dates_of_requests(before, after, edit tx, today)
    rules_for_changes_to_leave(before, after, edit tx, today)
    rules_for_the_past(before, after, edit tx, today)

    // The rules above go by today's date, so turning that back would open the past to them all.
    // Until someone has a balance, there's no past to keep.
    //
    // Keep this rule here. It's only because `rules` has a `proved require` of its own that the
    // others are left for each mutation to prove.
    today_moves_on = tx.keeps_rule(
      "today is never turned back",
      after.today(tx.now) >= today or after.ledgers.size() == 0,
    )
    proved require today_moves_on
  }

  // These are true of all that's saved, and are tested when a new release starts too.
  fn invariants(before: State, after: State, edit checks: saved_state.Checks) {
    State { ledgers, holidays, .. } = after

    is_covered = ledgers.all_changes(before.ledgers, (_, _, now) => covers_its_leave(now, holidays))
    kept_covered = checks.keeps_rule("no balance is below zero on any date", is_covered)
    proved require kept_covered

    // The holidays are part of every balance, so a save that alters them is tested against each.
    all_are_covered = holidays == before.holidays
      or ledgers.all().values().all(row => covers_its_leave(row, holidays))
    checks.guard_rule("removing a holiday takes no balance below zero", all_are_covered)

    once_a_day = ledgers.all_changes(before.ledgers, (_, _, now) => {
      booked = opened(now)?.booked() else []
      Set.of(booked).size == booked.size
    })

    checks.guard_rule("nobody is charged twice for one day", once_a_day)

    wait_alone =
      ledgers.all_changes(before.ledgers, (_, _, now) => changes_wait_alone(requests_in(now)))
    checks.guard_rule("a waiting change has accepted leave to itself", wait_alone)

    // A balance begins at its opening, so it might leave out anything earlier.
    after_opening = ledgers.all_changes(before.ledgers, (_, _, now) => {
      saved = opened(now) else return true
      saved.booked().all(date => date >= saved.allowance.opened)
        and saved.allowance.corrections.all(it => it.date >= saved.allowance.opened)
    })

    checks.guard_rule("no leave or correction is dated before the opening", after_opening)
  }
}

fn rules_for_names(before: State, after: State, edit tx: saved_state.Tx) {
  only_own_name =
    after.names.all_changes(before.names, (member_id, _, _) => member_id == tx.user_id)
  tx.guard_rule("only an admin sets someone else's name", only_own_name or is_admin(tx))

  // Their name begins the mail about their leave.
  only_newcomers = after.names.all_changes(
    before.names,
    (person_id, was, _) => was is none or not before.ledgers.has(person_id),
  )
  admin_renames = tx.keeps_rule(
    "only an admin renames someone whose leave is set up",
    only_newcomers or is_admin(tx),
  )
  proved require admin_renames

  names_are_plain = tx.keeps_rule(
    "no new name has a line break or a control character",
    after.names.all_new_values(before.names, name => name, name => is_plain(name)),
  )
  proved require names_are_plain
}

fn rules_for_what_admins_set(before: State, after: State, edit tx: saved_state.Tx) {
  same_allowances = after.ledgers.all_changes(before.ledgers, (_, was, now) => {
    opened(was)?.allowance == opened(now)?.allowance and opened(was)?.week == opened(now)?.week
  })

  admin_sets_allowances =
    tx.keeps_rule("only an admin sets an allowance", same_allowances or is_admin(tx))
  proved require admin_sets_allowances

  same_workplace = after.zone == before.zone
    and after.holidays == before.holidays
    and after.supervisors.all_changes(before.supervisors, (_, _, _) => false)
  admin_sets_workplace = tx.keeps_rule(
    "only an admin sets the holidays, the time zone or a supervisor",
    same_workplace or is_admin(tx),
  )
  proved require admin_sets_workplace

  same_deputies = after.deputies.all_changes(before.deputies, (_, _, _) => false)
  admin_sets_deputies = tx.keeps_rule(
    "only an admin names, replaces or removes a deputy",
    same_deputies or is_admin(tx),
  )
  proved require admin_sets_deputies
}

// This says all that a new week may do to requests. So `not_own_decision`, `asked_in_own_name` and
// `leave_stays_meanwhile` let a new week off.
fn rule_for_a_new_week(before: State, after: State, edit tx: saved_state.Tx, today: Date) {
  leave_follows_week = tx.keeps_rule(
    "leave that's ahead follows a new week",
    after.ledgers.all_changes(before.ledgers, (_, was, now) => {
      week = new_week(was, now) else return true
      only_follows(requests_in(was), requests_in(now), week, today)
    }),
  )
  proved require leave_follows_week
}

fn rules_for_who_asks_and_decides(before: State, after: State, edit tx: saved_state.Tx) {
  not_own_decision = tx.keeps_rule(
    "nobody decides their own request",
    after.ledgers.all_changes(before.ledgers, (person_id, was, now) => {
      person_id != tx.user_id
        or new_week(was, now) is not none
        or decides_nothing(requests_in(was), requests_in(now))
    }),
  )
  proved require not_own_decision

  decided_by_overseer = tx.keeps_rule(
    "only their supervisor, the deputy or an admin decides",
    after.ledgers.all_changes(before.ledgers, (person_id, was, now) => {
      is_admin(tx)
        or (tx.role >= Role.supervisor.rank()
          and before.supervisors.get(person_id) is some(supervisor_id)
          and (supervisor_id == tx.user_id or before.deputies.get(supervisor_id) == tx.user_id))
        or decides_nothing(requests_in(was), requests_in(now))
    }),
  )
  proved require decided_by_overseer

  asked_in_own_name = tx.keeps_rule(
    "nobody requests or cancels leave for someone else",
    after.ledgers.all_changes(before.ledgers, (person_id, was, now) => {
      person_id == tx.user_id
        or new_week(was, now) is not none
        or only_decides(requests_in(was), requests_in(now))
    }),
  )
  proved require asked_in_own_name

  // A name wouldn't do, since an admin can rename themselves.
  signed_by_account = tx.keeps_rule(
    "a decision or a correction says whose account made it",
    after.ledgers.all_changes(before.ledgers, (_, was, now) => {
      signs_decisions(requests_in(was), requests_in(now), tx.user_id)
        and past.signs_corrections(corrections_in(was), corrections_in(now), tx.user_id)
    }),
  )
  proved require signed_by_account
}

fn rules_for_the_dates_of_requests(
  before: State,
  after: State,
  edit tx: saved_state.Tx,
  today: Date,
) {
  asked_within_a_year = tx.keeps_rule(
    "leave is requested from today to a year ahead",
    after.ledgers.all_changes(before.ledgers, (_, was, now) => {
      asks_within_a_year(requests_in(was), requests_in(now), today)
    }),
  )
  proved require asked_within_a_year

  taken_leave_stays = tx.keeps_rule(
    "leave that has been taken isn't canceled",
    after.ledgers.all_changes(before.ledgers, (_, was, now) => {
      keeps_taken_leave(requests_in(was), requests_in(now), today)
    }),
  )
  proved require taken_leave_stays

  accepted_by_first_day = tx.keeps_rule(
    "no request is accepted after its first day",
    after.ledgers.all_changes(before.ledgers, (_, was, now) => {
      accepts_by_first_day(requests_in(was), requests_in(now), today)
    }),
  )
  proved require accepted_by_first_day
}

fn rules_for_changes_to_leave(before: State, after: State, edit tx: saved_state.Tx, today: Date) {
  leave_stays_meanwhile = tx.keeps_rule(
    "accepted leave stays as it is while a change waits",
    after.ledgers.all_changes(before.ledgers, (_, was, now) => {
      new_week(was, now) is not none or keeps_leave_meanwhile(requests_in(was), requests_in(now))
    }),
  )
  proved require leave_stays_meanwhile

  old_or_new_is_charged = tx.keeps_rule(
    "either the old leave or the new is charged",
    after.ledgers.all_changes(before.ledgers, (_, was, now) => {
      swaps_whole(requests_in(was), requests_in(now))
    }),
  )
  proved require old_or_new_is_charged

  changes_spare_the_past = tx.keeps_rule(
    "no change to leave takes effect too late",
    after.ledgers.all_changes(before.ledgers, (_, was, now) => {
      swaps_spare_the_past(requests_in(was), requests_in(now), before.holidays, today)
    }),
  )
  proved require changes_spare_the_past
}

fn rules_for_the_past(before: State, after: State, edit tx: saved_state.Tx, today: Date) {
  // A ledger only goes with its account. Otherwise it could be opened again, with another balance.
  opening_stays = tx.keeps_rule(
    "an opening balance is set once, for that day",
    after.ledgers.all_changes(before.ledgers, (person_id, was, now) => {
      later = opened(now) else return not after.names.has(person_id)
      earlier = opened(was) else return later.allowance.opened == today
      past.keeps_opening(earlier.allowance, later.allowance)
    }),
  )
  proved require opening_stays

  terms_and_corrections_stay = tx.keeps_rule(
    "earlier terms and corrections stay as they were",
    after.ledgers.all_changes(before.ledgers, (_, was, now) => {
      earlier = opened(was) else return true
      later = opened(now) else return true
      past.keeps_terms(earlier.allowance, later.allowance, today)
        and past.keeps_corrections(earlier.allowance, later.allowance, today)
    }),
  )
  proved require terms_and_corrections_stay

  past_holidays_stay = tx.keeps_rule(
    "the holidays through today stay as they were",
    after.holidays == before.holidays
      or past.keeps_holidays(before.holidays, after.holidays, today),
  )
  proved require past_holidays_stay
}

// ## Reading a save

fn is_admin(tx: saved_state.Tx) -> Bool { tx.role >= Role.admin.rank() }

// Only the rules may call this, as the claim in main.stet says.
fn opened(stored: Private<Ledger>?) -> Ledger? {
  row = try stored
  row.read(private_rows.read_as(row.owner))
}

fn requests_in(stored: Private<Ledger>?) -> Requests { opened(stored)?.requests else Map() }

// This is none unless the save gave them another working week.
fn new_week(was: Private<Ledger>?, now: Private<Ledger>?) -> Week? {
  (earlier, later) = (try opened(was), try opened(now))
  if later.week == earlier.week { none } else { later.week }
}

fn corrections_in(stored: Private<Ledger>?) -> List<Correction> {
  opened(stored)?.allowance.corrections else []
}

fn covers_its_leave(stored: Private<Ledger>?, holidays: [Holiday]) -> Bool {
  saved = opened(stored) else return true
  saved.plan(holidays).is_covered()
}
