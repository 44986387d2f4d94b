// The lemmas which show that each step of changing leave keeps the rules. None of this runs.
import time { Date }
import ../share/calendar { Holiday }
import ./ledger { Request }
import ./request_rules {
  Requests, decides_nothing, heeds_changes, heeds_the_date, is_in_year_ahead, is_part_of,
  keeps_leave_meanwhile, spares_the_past, swaps_nothing, swaps_spare_the_past, swaps_whole,
}

pub proof fn no_swap_is_whole(before: Requests, after: Requests) {
  require swaps_nothing(before, after)
  claim swaps_whole(before, after)
  claim every holidays: List<Holiday> {
    every today: Date { swaps_spare_the_past(before, after, holidays, today) }
  }
}

// ## Asking

pub proof fn asking_breaks_no_rule(
  before: Requests,
  after: Requests,
  id: Int,
  change: Request,
  holidays: [Holiday],
  today: Date,
) {
  require after.get(id) == change
  require every other: Int {
    identical(after.get(other), before.get(other)) or (other == id and not before.has(id))
  }

  require change.status is :waiting and is_in_year_ahead(change.last, today)
  require is_in_year_ahead(change.first, today)
    or (change.replaces is some(leave_id) and before.get(leave_id)?.first == change.first)
  claim heeds_the_date(before, after, today)
  claim heeds_changes(before, after, holidays, today)
}

// ## Taking effect

// The leave is marked as changed, the change is saved under `id`, and nothing else is touched.
pub spec fn is_one_swap(
  before: Requests,
  after: Requests,
  leave_id: Int,
  id: Int,
  change: Request,
) -> Bool {
  id != leave_id
    and before.get(leave_id) is some(was)
    and was.status is :accepted
    and identical(after.get(leave_id), some(Request { ..was, status: :changed }))
    and identical(after.get(id), some(change))
    and (every other: Int {
      other == id or other == leave_id or identical(after.get(other), before.get(other))
    })
}

pub proof fn one_swap_heeds_changes(
  before: Requests,
  after: Requests,
  leave_id: Int,
  id: Int,
  change: Request,
  holidays: [Holiday],
  today: Date,
) {
  require is_one_swap(before, after, leave_id, id, change)
  require change.status is :accepted and change.replaces == leave_id
  require before.get(id)?.status != :accepted
  require every other, request in before { other == id or not request.waits_to_replace(leave_id) }
  require spares_the_past(before[leave_id], change, holidays, today)
  claim keeps_leave_meanwhile(before, after)
  claim swaps_whole(before, after)
  claim swaps_spare_the_past(before, after, holidays, today)
}

pub proof fn giving_back_breaks_no_rule(
  before: Requests,
  after: Requests,
  leave_id: Int,
  id: Int,
  change: Request,
  holidays: [Holiday],
  today: Date,
) {
  require is_one_swap(before, after, leave_id, id, change) and not before.has(id)
  require change.status is :accepted and change.replaces == leave_id
  require every _, request in before { not request.waits_to_replace(leave_id) }
  require spares_the_past(before[leave_id], change, holidays, today)
  require is_part_of(before[leave_id], change)
  claim decides_nothing(before, after)
  claim heeds_the_date(before, after, today)
  claim heeds_changes(before, after, holidays, today)

  one_swap_heeds_changes(before, after, leave_id, id, change, holidays, today)
}

// ## Canceling the leave

// Only this leave is altered, and all that's new is canceled.
pub spec fn alters_only(before: Requests, after: Requests, leave_id: Int) -> Bool {
  every id: Int {
    identical(after.get(id), before.get(id))
      or (after.get(id)?.status == :canceled and not before.has(id))
      or (id == leave_id
        and before.get(id)?.status == :accepted
        and after.get(id) is some(left)
        and left.status is :accepted | :canceled)
  }
}

pub spec fn withdraws_change(before: Requests, after: Requests, leave_id: Int) -> Bool {
  every id: Int {
    if before.get(id) is some(was) and was.waits_to_replace(leave_id) {
      not after.has(id)
    } else {
      identical(after.get(id), before.get(id))
    }
  }
}

pub proof fn withdrawing_breaks_no_rule(
  before: Requests,
  given_up: Requests,
  after: Requests,
  leave_id: Int,
  today: Date,
) {
  require decides_nothing(before, given_up) and heeds_the_date(before, given_up, today)
  require alters_only(before, given_up, leave_id) and withdraws_change(given_up, after, leave_id)
  claim decides_nothing(before, after)
  claim heeds_the_date(before, after, today)
  claim swaps_nothing(before, after)
  claim keeps_leave_meanwhile(before, after)
}
