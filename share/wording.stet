// Dates, costs and refusals as people read them. The server and the page both use these, so that
// they match.
import time { Date }
import ./calendar
import ./hours { hours_text }
import ./months
import ./plan { DayHours, DayOff }

pub const late_request = "Its first day has passed, so it can only be returned."
pub const late_change = "It's too late for this change, so it can only be returned."

pub fn month_name(date: Date) -> Str { time.month_names[date.month - 1].first_bytes(3) }

pub fn weekday_name(date: Date) -> Str {
  ["Mon", "Tue", "Wed", "Thu", "Fri", "Sat", "Sun"][date.weekday() - 1]
}

pub fn day_text(date: Date) -> Text { "{month_name(date)} {date.day}" }

pub fn date_text(date: Date) -> Text { "{day_text(date)}, {date.year}" }

pub fn month_text(month: Int) -> Text {
  start = months.first_day(month)
  "{month_name(start)} {start.year}"
}

pub fn span_text(first: Date, last: Date) -> Text {
  if first == last { return date_text(first) }
  if first.year != last.year { return "{date_text(first)} – {date_text(last)}" }
  if first.month != last.month { return "{day_text(first)} – {date_text(last)}" }
  "{day_text(first)}–{last.day}, {last.year}"
}

pub fn cost_text(days: [DayOff]) -> Text {
  "{days.size.with_noun("day", "days")} ({hours_text(calendar.total(days))})"
}

pub fn hours_a_day_text(hours_a_day: DayHours?) -> Text {
  if hours_a_day is some(hours) { "up to {hours_text(hours)} a day" } else { "whole days" }
}

pub fn deciders_text(supervisor: Text?, deputy: Text?) -> Text {
  name = supervisor else return "an admin"
  if deputy is some(other) { "{name} or {other}" } else { name }
}
