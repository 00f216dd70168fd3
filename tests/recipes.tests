// The ways in which a season can be put together, and the ticket's lists of loans.
import borrowing { MonthDay, Period, Season }
import time { Date }
import ./samples { DayNumber, Entry, day, days }

pub type Limit = Int where 0 <= it <= 6
pub type Levels = Int where 1 <= it <= 3

pub type Recipe =
  | periods(List<(DayNumber, DayNumber)>)
  // From one of the sample days to another. Day 0 is New Year's Eve.
  | yearly(DayNumber, DayNumber)
  | either(Recipe, Recipe)
  | both(Recipe, Recipe)
  | without(Recipe, Recipe)

pub fn Recipe.season(self) -> Season {
  match self {
    :periods(ends) => Season(ends.map(((a, b)) => days(a, b)))
    :yearly(a, b) => yearly(day(a).month, day(a).day, day(b).month, day(b).day)
    :either(a, b) => a.season().union(b.season())
    :both(a, b) => a.season().intersection(b.season())
    :without(a, b) => a.season().difference(b.season())
  }
}

pub fn yearly(first_month: Int, first_day: Int, last_month: Int, last_day: Int) -> Season {
  first = MonthDay { month: first_month, day: first_day }
  Season.yearly(first, MonthDay { month: last_month, day: last_day })
}

pub fn autumn() -> Season { yearly(9, 1, 12, 15) }

pub fn date(text: Str) -> Date { Date.parse(text) else panic("{text} isn't a date") }

pub fn period(first: Str, last: Str) -> Period { Period { first: date(first), last: date(last) } }

// Each line has a date and a mark.
pub fn entries_in(lines: Str) -> List<Entry> {
  lines.lines().map(line => Entry { date: date(line[..10]), mark: line[11..] })
}

// Each mark is lent so many times on one day.
pub fn lent(day_text: Str, marks: [(Str, Size)]) -> List<Entry> {
  marks.flat_map(((mark, times)) => List.filled(times, Entry { date: date(day_text), mark }))
}

// The loans of cases 1 to 3.
pub fn two_years() -> List<Entry> {
  entries_in("""
    2025-09-10 512.5 STR
    2025-10-28 823.7 AUS
    2025-12-15 516 COX
    2025-12-16 512.7 HAR
    2026-01-01 823.7 AUS
    2026-08-31 516 COX
    2026-09-01 512.7 HAR
    2026-10-27 516.3 HAR
    2026-11-05 512 LAN
    """)
}
