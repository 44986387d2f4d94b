// What one person is given: an opening balance, and hours each month up to a ceiling.
import time { Date }
import ./hours { Hours }

// A form shows the message that follows each `where`. The upper limits only catch slips.
pub type Opening = Hours where 0 <= it <= 5_000, "Enter from 0 to 5,000 hours."
pub type Monthly = Hours where 0 <= it <= 200, "Enter from 0 to 200 hours."
pub type Ceiling = Hours where 1 <= it <= 5_000, "Enter from 1 to 5,000 hours."

pub data Terms { monthly: Monthly, ceiling: Ceiling }

pub data Allowance { opened: Date, opening: Opening, first_terms: Terms }
