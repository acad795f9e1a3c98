// Dates as the page writes them. They go inside English sentences, so they are English too.
import time { Date, YearMonth }

pub const weekday_names = [
  "Monday", "Tuesday", "Wednesday", "Thursday", "Friday", "Saturday", "Sunday",
]

pub fn weekday(date: Date) -> Str { weekday_names[date.weekday() - 1] }
pub fn month_name(month: YearMonth) -> Str { time.month_names[month.month - 1] }
pub fn abbreviated(name: Str) -> Str { name.first_bytes(3) }

pub fn month_and_year(month: YearMonth) -> Text { "{month_name(month)} {month.year}" }
pub fn day_and_month(date: Date) -> Text { "{date.day} {month_name(date.year_month())}" }
pub fn short(date: Date) -> Text { "{date.day} {abbreviated(month_name(date.year_month()))}" }
pub fn with_weekday(date: Date) -> Text { "{weekday(date)} {day_and_month(date)}" }
pub fn with_year(date: Date) -> Text { "{day_and_month(date)} {date.year}" }

expect with_weekday(Date { year: 2027, month: 1, day: 8 }) == "Friday 8 January"
expect with_year(Date { year: 2026, month: 12, day: 31 }) == "31 December 2026"
