// What one person is given: an opening balance, and hours each month up to a ceiling.
import time { Date }
import ./hours { Hours }
import ./months { month_of }

// A form shows the message that follows each `where`. The upper limits only catch slips.
pub type Opening = Hours where 0 <= it <= 5_000, "Enter from 0 to 5,000 hours."
pub type Monthly = Hours where 0 <= it <= 200, "Enter from 0 to 200 hours."
pub type Ceiling = Hours where 1 <= it <= 5_000, "Enter from 1 to 5,000 hours."

pub type CorrectionHours = Hours
  where -5_000 <= it <= 5_000 and it != 0,
    "Enter the hours to add, such as 8, or -8 to remove them."

pub type Reason = Text
  where not it.is_blank() and it.char_count() <= 300, "Give a reason, in up to 300 characters."

pub data Terms { monthly: Monthly, ceiling: Ceiling }
pub data TermsChange { from_month: Int, terms: Terms }
pub data Correction { date: Date, hours: CorrectionHours, reason: Reason, made_by: Text }

pub data Allowance {
  opened: Date,
  opening: Opening,
  first_terms: Terms,
  changes: List<TermsChange> = [],  // oldest first
  corrections: List<Correction> = [],
}

pub fn Allowance.first_month(self) -> Int { month_of(@opened) }

// A change of time zone can put today before the day of the opening.
pub fn Allowance.first_open_day(self, today: Date) -> Date {
  if today < @opened { @opened } else { today }
}

pub fn Allowance.terms_in(self, month: Int) -> Terms {
  @changes.last_where(change => change.from_month <= month)?.terms else @first_terms
}

// These apply to every month that hasn't begun.
pub fn Allowance.latest_terms(self) -> Terms { @changes.last()?.terms else @first_terms }

// This month's hours have been earned already, so new terms begin with the next.
pub fn Allowance.change_terms(edit self, terms: Terms, today: Date) {
  from_month = month_of(today) + 1
  @changes.retain(change => change.from_month < from_month)
  if terms != @latest_terms() { @changes.push(TermsChange { from_month, terms }) }
}

pub fn Allowance.corrected_in(self, month: Int) -> Hours {
  @corrections.sum(correction => if month_of(correction.date) == month {
    correction.hours
  } else {
    0
  })
}
