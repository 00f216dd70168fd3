// Seasons that come round every year.
part of season

// A month, from 1 to 12, and a day of it. `Season.yearly` refuses one that no year has.
pub data MonthDay { month: Int, day: Int }

// Which end of a yearly season was refused, and what it was.
pub type NoSuchDay = first(MonthDay) | last(MonthDay)

NoSuchDay is Shown {
  fn text(self) -> Text {
    (verb, given) = match self {
      :first(given) => ("start", given)
      :last(given) => ("end", given)
    }

    "a season can't {verb} on day {given.day} of month {given.month}, which no year has"
  }
}

const leap_year = 2000

pub spec fn MonthDay.is_in_some_year(self) -> Bool {
  1 <= @month <= 12 and 1 <= @day <= [31, 29, 31, 30, 31, 30, 31, 31, 30, 31, 30, 31][@month - 1]
}

// By its month and day alone, the date is from the first to the last, which may be over New Year.
pub spec fn is_between(date: Date, first: MonthDay, last: MonthDay) -> Bool {
  has_started = (first.month, first.day) <= (Int(date.month), Int(date.day))
  has_ended = (last.month, last.day) < (Int(date.month), Int(date.day))
  is_over_new_year = (last.month, last.day) < (first.month, first.day)
  if is_over_new_year { has_started or not has_ended } else { has_started and not has_ended }
}

// The days from `first` to `last`, including both, in every year. If `last` comes earlier in the
// year, the season runs over New Year. Either may be 29 February.
pub fn Season.yearly(first: MonthDay, last: MonthDay) -> Season fails NoSuchDay {
  claim never panics
  claim terminates
  claim succeeds == (first.is_in_some_year() and last.is_in_some_year())
  claim if fails :first(given) { given == first and not first.is_in_some_year() }
  claim if fails :last(given) { given == last and not last.is_in_some_year() }
  claim if succeeds {
    every date: Date { result.has(date) == is_between(date, first, last) }
  }

  start = first.in_year(leap_year) else fail :first(first)
  end = last.in_year(leap_year) else fail :last(last)
  if start <= end { return within_each_year(first, last) }

  within_each_year(first, MonthDay { month: 12, day: 31 })
    .union(within_each_year(MonthDay { month: 1, day: 1 }, last))
}

fn within_each_year(first: MonthDay, last: MonthDay) -> Season {
  proved require first.is_in_some_year(), last.is_in_some_year()
  proved require (first.month, first.day) <= (last.month, last.day)
  claim never panics
  claim every date: Date { result.has(date) == is_between(date, first, last) }

  var periods = List<Period>()
  for year in all_time.first.year..Int(all_time.last.year) + 1 {
    invariant every date: Date {
      (any period in periods { period.first <= date <= period.last })
        == (date.year < year and is_between(date, first, last))
    }

    // The only day that a year can lack is 29 February.
    start = first.in_year(year) else Date { year, month: 3, day: 1 }
    end = last.in_year(year) else Date { year, month: 2, day: 28 }
    if start <= end { periods.push(Period { first: start, last: end }) }
  }

  Season(periods)
}

fn MonthDay.in_year(self, year: Int) -> Date? { Date.of(year, @month, @day) }
