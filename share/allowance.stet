// What one person is given: an opening balance, and hours each month up to a ceiling.
import time { Date }
import ./balance_spec { after_changes, terms_of }
import ./hours { Hours }
import ./months { month_of }

// A form shows the message that follows each `where`. The upper limits only catch slips.
pub type Opening = Hours where 0 <= it <= 5_000, "Enter from 0 to 5,000 hours."
pub type Monthly = Hours where 0 <= it <= 200, "Enter from 0 to 200 hours."
pub type Ceiling = Hours where 1 <= it <= 5_000, "Enter from 1 to 5,000 hours."

pub type CorrectionHours = Hours
  where -5_000 <= it <= 5_000 and it != 0,
    "Enter the hours to add, such as 8, or -8 to remove them."

pub type Reason = Text
  where not it.is_blank() and it.char_count() <= 300, "Give a reason, in up to 300 characters."

pub data Terms { monthly: Monthly, ceiling: Ceiling }

// New terms, from a month on. They're saved under these names, and have nothing to do with a change
// to accepted leave.
pub data TermsChange { from_month: Int, terms: Terms }

pub data Correction {
  date: Date,
  hours: CorrectionHours,
  reason: Reason,
  made_by: Text,           // their name at the time
  maker_id: Text? = none,  // Older corrections have only the name.
}

pub data Allowance {
  opened: Date,
  opening: Opening,
  first_terms: Terms,
  changes: List<TermsChange> = [],  // oldest first
  corrections: List<Correction> = [],
}

pub fn Allowance.first_month(self) -> Int { month_of(@opened) }

// A clock that's set back can put today before the day of the opening.
pub fn Allowance.first_open_day(self, today: Date) -> Date {
  if today < @opened { @opened } else { today }
}

pub fn Allowance.terms_in(self, month: Int) -> Terms {
  claim result == terms_of(self, month)

  proof newest_change_wins(@first_terms, @changes, month)
  @changes.last_where(change => change.from_month <= month)?.terms else @first_terms
}

// These apply to every month that hasn't begun.
pub fn Allowance.latest_terms(self) -> Terms { @changes.last()?.terms else @first_terms }

// This month's hours have been earned already, so new terms begin with the next.
pub fn Allowance.set_terms(edit self, terms: Terms, today: Date) {
  claim every month: Int {
    terms_of(self, month) == if month > month_of(today) { terms } else { terms_of(old self, month) }
  }

  claim identical(self, Allowance { ..old self, changes: @changes })
  claim @changes.filter(it => it.from_month <= month_of(today))
    == (old @changes).filter(it => it.from_month <= month_of(today))

  from_month = month_of(today) + 1
  spec before = @changes
  @changes.retain(change => change.from_month < from_month)
  prove every month: Int {
    if month < from_month {
      terms_of(self, month) == after_changes(@first_terms, before, month)
    }
  } by {
    later_changes_wait(@first_terms, before, from_month, month)
  }

  if terms != @latest_terms() { @changes.push(TermsChange { from_month, terms }) }
}

pub fn Allowance.corrected_in(self, month: Int) -> Hours {
  @corrections.sum(correction => if month_of(correction.date) == month {
    correction.hours
  } else {
    0
  })
}

proof fn newest_change_wins(first: Terms, changes: [TermsChange], month: Int) {
  claim after_changes(first, changes, month)
    == (changes.last_where(change => change.from_month <= month)?.terms else first)

  if changes.size > 0 {
    newest_change_wins(first, changes[..changes.size - 1], month)
  }
}

proof fn later_changes_wait(first: Terms, changes: [TermsChange], from_month: Int, month: Int) {
  require month < from_month
  claim after_changes(first, changes.filter(change => change.from_month < from_month), month)
    == after_changes(first, changes, month)

  if changes.size > 0 {
    later_changes_wait(first, changes[..changes.size - 1], from_month, month)
  }
}
