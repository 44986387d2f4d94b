// A request as someone saw it. The page passes this back, and nobody can act on it if it's no
// longer the same. So it has all that a decision goes by, and nothing that may differ harmlessly.
import time { Date }
import ./leave { Leave, Status }
import ./outlook { Wish }
import ./plan { DayOff }
import ./swap
import ./wording { span_text }

pub data ShownRequest {
  key id: Int,
  person_id: Text,
  leave: Leave,
  holidays: List<Date>,  // those among its days
  note: Text,
  sent: Date,
  status: Status,
  decided_by: Text?,
  reason: Text?,
  replaces: Replaced?,  // only for a change that's waiting or was returned
}

// What a change would take the place of. It isn't a whole Leave, since the hours that its holidays
// would have cost make no difference to the decision.
pub data Replaced { id: Int, dates: Wish, charged: List<DayOff> }

pub fn Replaced.span(self) -> Text { span_text(@dates.first, @dates.last) }

pub fn ShownRequest.charged(self) -> List<DayOff> {
  @leave.days.filter(day => not @holidays.has(day.date))
}

// Whether it can no longer be accepted, if it's waiting.
pub fn ShownRequest.is_too_late(self, today: Date) -> Bool {
  was = @replaces else return @leave.first < today
  swap.is_too_late(was.charged, @charged(), today)
}
