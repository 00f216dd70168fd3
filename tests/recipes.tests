// Seasons for the tests. A recipe says how one is put together, so that the model can follow it
// too.
import borrowing { MonthDay, Season }
import ./samples { DayNumber, day, days, period }

pub type Recipe =
  | periods(List<(DayNumber, DayNumber)>)
  // From one of the sample days to another. Day 0 is New Year's Eve.
  | yearly(DayNumber, DayNumber)
  | either(Recipe, Recipe)
  | both(Recipe, Recipe)
  | without(Recipe, Recipe)

pub fn Recipe.season(self) -> Season {
  match self {
    :periods(ends) => Season(ends.map(((a, b)) => days(a, b)))
    :yearly(a, b) => yearly(day(a).month, day(a).day, day(b).month, day(b).day)
    :either(a, b) => a.season().union(b.season())
    :both(a, b) => a.season().intersection(b.season())
    :without(a, b) => a.season().difference(b.season())
  }
}

pub fn yearly(first_month: Int, first_day: Int, last_month: Int, last_day: Int) -> Season {
  first = MonthDay { month: first_month, day: first_day }
  Season.yearly(first, MonthDay { month: last_month, day: last_day })
}

pub fn autumn() -> Season { yearly(9, 1, 12, 15) }

pub fn autumn_of(year: Int) -> Season { Season([period("{year}-09-01", "{year}-12-15")]) }
