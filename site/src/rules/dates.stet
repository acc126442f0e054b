// Writes dates as the sample court does, whatever language the browser is set to.
import time { Date }

pub const weekday_names: [Str; 7] = [
  "Monday", "Tuesday", "Wednesday", "Thursday", "Friday", "Saturday", "Sunday",
]

// For a date that's written in the source.
pub fn date(text: Str) -> Date { Date.parse(text) else panic("{text} isn't a date") }

pub fn weekday_name(day: Date) -> Str { weekday_names[day.weekday() - 1] }

pub fn month_name(day: Date) -> Str { time.month_names[day.month - 1] }

pub fn month_and_day(day: Date) -> Text { "{month_name(day).first_bytes(3)} {day.day}" }

pub fn month_and_year(day: Date) -> Text { "{month_name(day).first_bytes(3)} {day.year}" }

pub fn short(day: Date) -> Text { "{month_and_day(day)}, {day.year}" }

pub fn with_weekday(day: Date) -> Text { "{weekday_name(day).first_bytes(3)}, {short(day)}" }

pub fn long(day: Date) -> Text { "{month_name(day)} {day.day}, {day.year}" }

expect short(date("2026-12-04")) == "Dec 4, 2026"
expect with_weekday(date("2027-01-10")) == "Sun, Jan 10, 2027"
expect long(date("2027-01-08")) == "January 8, 2027"
