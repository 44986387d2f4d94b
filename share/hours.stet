// Leave is counted exactly, in hundredths of an hour.
pub type Hours = Decimal(2)

// Leaves out the decimals that say nothing, as in "8" and "7.5".
pub fn hours_number(hours: Hours) -> Text {
  digits: Text = "{hours.abs()}"
  short = digits.strip_suffix(".00") else digits.strip_suffix("0") else digits
  if hours < 0 { "−{short}" } else { short }
}

pub fn hours_text(hours: Hours) -> Text { "{hours_number(hours)} h" }

expect hours_text(100) == "100 h" and hours_text(0) == "0 h"
expect hours_text(7.5) == "7.5 h" and hours_text(-0.05) == "−0.05 h"
