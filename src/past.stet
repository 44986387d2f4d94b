// Whether one save left the past as it was. No balance is saved, so an edit to anything that's
// behind us would quietly rewrite every balance since. The rules in rules.stet are worded with
// these.
import time { Date }
import ../share/allowance { Allowance, Correction }
import ../share/calendar { Holiday }
import ../share/months { month_of }

pub fn keeps_opening(before: Allowance, after: Allowance) -> Bool {
  after.opened == before.opened and after.opening == before.opening
}

// This month counts as past, since its hours were earned on the 1st.
pub fn keeps_terms(before: Allowance, after: Allowance, today: Date) -> Bool {
  after.first_terms == before.first_terms
    and after.changes.filter(it => it.from_month <= month_of(today))
      == before.changes.filter(it => it.from_month <= month_of(today))
}

// Corrections are only ever added, and aren't backdated.
pub fn keeps_corrections(before: Allowance, after: Allowance, today: Date) -> Bool {
  count = before.corrections.size
  after.corrections.size >= count
    and after.corrections[..count] == before.corrections
    and after.corrections[count..].all(correction => correction.date >= today)
}

// Each correction that has been added says that this user made it.
pub fn signs_corrections(before: [Correction], after: [Correction], user_id: Str) -> Bool {
  after.size <= before.size
    or after[before.size..].all(correction => correction.maker_id == user_id)
}

pub fn keeps_holidays(before: [Holiday], after: [Holiday], today: Date) -> Bool {
  before.all(holiday => holiday.date > today or after.has(holiday))
    and after.all(holiday => holiday.date > today or before.has(holiday))
}
