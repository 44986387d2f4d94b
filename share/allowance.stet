// What one person is given: an opening balance, and hours each month up to a ceiling.
import time { Date }
import ./hours { Hours }
import ./months { month_of }

// A form shows the message that follows each `where`. The upper limits only catch slips.
pub type Opening = Hours where 0 <= it <= 5_000, "Enter from 0 to 5,000 hours."
pub type Monthly = Hours where 0 <= it <= 200, "Enter from 0 to 200 hours."
pub type Ceiling = Hours where 1 <= it <= 5_000, "Enter from 1 to 5,000 hours."

pub type CorrectionHours = Hours
  where -5_000 <= it <= 5_000 and it != 0,
    "Enter the hours to add, such as 8, or -8 to remove them."

pub type Reason = Text
  where not it.is_blank() and it.char_count() <= 300, "Give a reason, in up to 300 characters."

pub data Terms { monthly: Monthly, ceiling: Ceiling }
pub data TermsChange { from_month: Int, terms: Terms }
pub data Correction { date: Date, hours: CorrectionHours, reason: Reason, made_by: Text }

pub data Allowance {
  opened: Date,
  opening: Opening,
  first_terms: Terms,
  changes: List<TermsChange> = [],  // oldest first
  corrections: List<Correction> = [],
}

pub fn Allowance.first_month(self) -> Int { month_of(@opened) }

pub fn Allowance.terms_in(self, month: Int) -> Terms {
  @changes.last_where(change => change.from_month <= month)?.terms else @first_terms
}

pub fn Allowance.corrected_in(self, month: Int) -> Hours {
  @corrections.sum(correction => if month_of(correction.date) == month {
    correction.hours
  } else {
    0
  })
}
