// The rules that every change has to follow, whichever mutation made it. If one is broken, nothing
// is saved. A `proved require` says that no mutation can break it in the first place.
part of state

pub State is saved_state.Stored {
  keeps_members = true
  keeps_jobs = true
  staff_role = Role.admin.rank()  // The lowest rank for an export that takes `Staff`.

  fn rules(before: State, after: State, edit tx: saved_state.Tx) {
    // A new field won't compile until it's listed here.
    State { names, ledgers, supervisors, deputies, outbox: _, zone, holidays } = after
    is_admin = tx.role >= Role.admin.rank()
    today = before.today(tx.now)

    only_own_name = names.all_changes(before.names, (member_id, _, _) => member_id == tx.user_id)
    tx.guard_rule("only an admin sets someone else's name", only_own_name or is_admin)

    // Their name begins the mail about their leave.
    same_names = names.all_changes(
      before.names,
      (person_id, was, _) => was is none or not before.ledgers.has(person_id),
    )
    kept_names =
      tx.keeps_rule("only an admin renames someone whose leave is set up", same_names or is_admin)
    proved require kept_names

    are_plain = names.all_new_values(before.names, name => name, name => is_plain(name))
    kept_plain = tx.keeps_rule("no new name has a line break or a control character", are_plain)
    proved require kept_plain

    same_allowances = ledgers.all_changes(before.ledgers, (_, was, now) => {
      opened(was)?.allowance == opened(now)?.allowance and opened(was)?.week == opened(now)?.week
    })

    kept_allowances =
      tx.keeps_rule("only an admin changes an allowance", same_allowances or is_admin)
    proved require kept_allowances

    same_workplace = zone == before.zone
      and holidays == before.holidays
      and supervisors.all_changes(before.supervisors, (_, _, _) => false)
    kept_workplace =
      tx.keeps_rule("only an admin changes the workplace", same_workplace or is_admin)
    proved require kept_workplace

    same_deputies = deputies.all_changes(before.deputies, (_, _, _) => false)
    kept_deputies =
      tx.keeps_rule("only an admin names, replaces or removes a deputy", same_deputies or is_admin)
    proved require kept_deputies

    // This says all that a new week may do to requests, so three of the rules below let that off.
    follows_week = ledgers.all_changes(before.ledgers, (_, was, now) => {
      week = new_week(was, now) else return true
      only_follows(requests_in(was), requests_in(now), week, today)
    })

    kept_following = tx.keeps_rule("leave that's ahead follows a new week", follows_week)
    proved require kept_following

    not_own = ledgers.all_changes(before.ledgers, (person_id, was, now) => {
      person_id != tx.user_id
        or new_week(was, now) is not none
        or decides_nothing(requests_in(was), requests_in(now))
    })

    kept_not_own = tx.keeps_rule("nobody decides their own request", not_own)
    proved require kept_not_own

    by_supervisor = ledgers.all_changes(before.ledgers, (person_id, was, now) => {
      is_admin
        or (tx.role >= Role.supervisor.rank()
          and before.supervisors.get(person_id) is some(supervisor_id)
          and (supervisor_id == tx.user_id or before.deputies.get(supervisor_id) == tx.user_id))
        or decides_nothing(requests_in(was), requests_in(now))
    })

    kept_by_supervisor =
      tx.keeps_rule("only their supervisor, the deputy or an admin decides", by_supervisor)
    proved require kept_by_supervisor

    in_own_name = ledgers.all_changes(before.ledgers, (person_id, was, now) => {
      person_id == tx.user_id
        or new_week(was, now) is not none
        or only_decides(requests_in(was), requests_in(now))
    })

    kept_in_own_name =
      tx.keeps_rule("nobody requests or cancels leave for someone else", in_own_name)
    proved require kept_in_own_name

    // A name wouldn't do, since an admin can change theirs.
    is_signed = ledgers.all_changes(before.ledgers, (_, was, now) => {
      signs_decisions(requests_in(was), requests_in(now), tx.user_id)
        and past.signs_corrections(corrections_in(was), corrections_in(now), tx.user_id)
    })

    kept_signed = tx.keeps_rule("a decision or a correction says whose account made it", is_signed)
    proved require kept_signed

    within_a_year = ledgers.all_changes(before.ledgers, (_, was, now) => {
      asks_within_a_year(requests_in(was), requests_in(now), today)
    })

    kept_within_a_year =
      tx.keeps_rule("leave is requested from today to a year ahead", within_a_year)
    proved require kept_within_a_year

    stays_taken = ledgers.all_changes(before.ledgers, (_, was, now) => {
      keeps_taken_leave(requests_in(was), requests_in(now), today)
    })

    kept_taken = tx.keeps_rule("leave that has been taken isn't canceled", stays_taken)
    proved require kept_taken

    in_time = ledgers.all_changes(before.ledgers, (_, was, now) => {
      accepts_in_time(requests_in(was), requests_in(now), today)
    })

    kept_in_time = tx.keeps_rule("no request is accepted after its first day", in_time)
    proved require kept_in_time

    is_left_alone = ledgers.all_changes(before.ledgers, (_, was, now) => {
      new_week(was, now) is not none or leaves_leave_alone(requests_in(was), requests_in(now))
    })

    kept_alone = tx.keeps_rule("accepted leave stays as it is while a change waits", is_left_alone)
    proved require kept_alone

    are_whole = ledgers.all_changes(before.ledgers, (_, was, now) => {
      swaps_whole(requests_in(was), requests_in(now))
    })

    kept_whole = tx.keeps_rule("either the old leave or the new is charged", are_whole)
    proved require kept_whole

    are_timely = ledgers.all_changes(before.ledgers, (_, was, now) => {
      swaps_in_time(requests_in(was), requests_in(now), before.holidays, today)
    })

    kept_timely = tx.keeps_rule("no change to leave takes effect too late", are_timely)
    proved require kept_timely

    // A ledger only goes with its account. Otherwise it could be opened again, with another
    // balance.
    same_opening = ledgers.all_changes(before.ledgers, (person_id, was, now) => {
      later = opened(now) else return not names.has(person_id)
      earlier = opened(was) else return later.allowance.opened == today
      past.keeps_opening(earlier.allowance, later.allowance)
    })

    kept_opening = tx.keeps_rule("an opening balance is set once, for that day", same_opening)
    proved require kept_opening

    same_history = ledgers.all_changes(before.ledgers, (_, was, now) => {
      earlier = opened(was) else return true
      later = opened(now) else return true
      past.keeps_terms(earlier.allowance, later.allowance, today)
        and past.keeps_corrections(earlier.allowance, later.allowance, today)
    })

    kept_history = tx.keeps_rule("earlier terms and corrections stay as they were", same_history)
    proved require kept_history

    same_holidays =
      holidays == before.holidays or past.keeps_holidays(before.holidays, holidays, today)
    kept_holidays = tx.keeps_rule("the holidays through today stay as they were", same_holidays)
    proved require kept_holidays

    // The rules above go by today's date, so turning that back would open the past to them all.
    // Until someone has a balance, there's no past to keep.
    moves_on = after.today(tx.now) >= today or ledgers.size() == 0
    kept_moving_on = tx.keeps_rule("today is never turned back", moves_on)
    proved require kept_moving_on
  }

  fn invariants(before: State, after: State, edit checks: saved_state.Checks) {
    State { ledgers, holidays, .. } = after

    is_covered = ledgers.all_changes(before.ledgers, (_, _, now) => covers_its_leave(now, holidays))
    kept_covered = checks.keeps_rule("no balance is below zero on any date", is_covered)
    proved require kept_covered

    // The holidays are part of every balance, so a change to them is tested against each.
    all_are_covered = holidays == before.holidays
      or ledgers.all().values().all(row => covers_its_leave(row, holidays))
    checks.guard_rule("no change of holidays takes a balance below zero", all_are_covered)

    once_a_day = ledgers.all_changes(before.ledgers, (_, _, now) => {
      booked = opened(now)?.booked() else []
      Set.of(booked).size == booked.size
    })

    checks.guard_rule("nobody is charged twice for one day", once_a_day)

    wait_alone =
      ledgers.all_changes(before.ledgers, (_, _, now) => changes_wait_alone(requests_in(now)))
    checks.guard_rule("a waiting change has accepted leave to itself", wait_alone)

    // A balance begins at its opening, so it might leave out anything earlier.
    after_opening = ledgers.all_changes(before.ledgers, (_, _, now) => {
      saved = opened(now) else return true
      saved.booked().all(date => date >= saved.allowance.opened)
        and saved.allowance.corrections.all(it => it.date >= saved.allowance.opened)
    })

    checks.guard_rule("no leave or correction is dated before the opening", after_opening)
  }
}

// Only the rules may call this, as the claim in main.stet says.
fn opened(stored: Private<Ledger>?) -> Ledger? {
  row = try stored
  row.read(private_rows.read_as(row.owner))
}

fn requests_in(stored: Private<Ledger>?) -> Requests { opened(stored)?.requests else Map() }

// This is none unless the change gave them another working week.
fn new_week(was: Private<Ledger>?, now: Private<Ledger>?) -> Week? {
  (earlier, later) = (try opened(was), try opened(now))
  if later.week == earlier.week { none } else { later.week }
}

fn corrections_in(stored: Private<Ledger>?) -> List<Correction> {
  opened(stored)?.allowance.corrections else []
}

fn covers_its_leave(stored: Private<Ledger>?, holidays: [Holiday]) -> Bool {
  saved = opened(stored) else return true
  saved.plan(holidays).is_covered()
}
