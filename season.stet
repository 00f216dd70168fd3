// A set of days, kept as its unbroken stretches. It knows nothing of any history.
part yearly

import time { Date, DayNumber }
import ./borrowing { Period, all_time }

// The days whose numbers are from `start` up to, but not including, `end`.
pub data Stretch { start: Int, end: Int }

pub spec fn Stretch.has(self, day: Int) -> Bool { @start <= day < @end }

pub spec fn has_day(stretches: [Stretch], day: Int) -> Bool {
  any stretch in stretches { stretch.has(day) }
}

// None is empty, and there's a gap between each and the next.
pub spec fn are_apart(stretches: [Stretch]) -> Bool {
  every j in 0..stretches.size {
    stretches[j].start < stretches[j].end
      and every i in 0..j { stretches[i].end < stretches[j].start }
  }
}

pub type Season { stretches: List<Stretch> }
  claim are_apart(@stretches)

// The date is one of the season's days.
pub spec fn Season.has(self, date: Date) -> Bool { has_day(@stretches, date.day_number()) }

// The days that are in any of the periods, which may overlap and come in any order.
pub fn Season.new(periods: [Period]) -> Season {
  claim never panics
  claim terminates
  claim every date: Date {
    result.has(date) == any period in periods { period.first <= date <= period.last }
  }

  joined(periods.map(period => {
    Stretch { start: period.first.day_number(), end: period.last.day_number() + 1 }
  }))
}

// The days that are in either season.
pub fn Season.union(self, other: Season) -> Season {
  claim never panics
  claim terminates
  claim every date: Date { result.has(date) == (@has(date) or other.has(date)) }

  joined(@stretches + other.stretches)
}

// The days that are in both seasons.
pub fn Season.intersection(self, other: Season) -> Season {
  claim never panics
  claim terminates
  claim every date: Date { result.has(date) == (@has(date) and other.has(date)) }

  @difference(other.opposite())
}

// The days that are in this season, but not in the other.
pub fn Season.difference(self, other: Season) -> Season {
  claim never panics
  claim terminates
  claim every date: Date { result.has(date) == (@has(date) and not other.has(date)) }

  @opposite().union(other).opposite()
}

// All the other days.
fn Season.opposite(self) -> Season {
  claim never panics
  claim every date: Date { result.has(date) == not @has(date) }

  var gaps = List<Stretch>(), start: Int = all_time.first.day_number()
  for at, stretch in @stretches {
    invariant start == if at == 0 { all_time.first.day_number() } else { @stretches[at - 1].end }
    invariant every day: DayNumber {
      has_day(gaps, day) == (day < start and not has_day(@stretches, day))
    }

    gaps.push(Stretch { start, end: stretch.start })
    start = stretch.end
  }

  gaps.push(Stretch { start, end: all_time.last.day_number() + 1 })
  joined(gaps)
}

// Returns the stretches that have any of the days from `first` to `last`.
internal fn Season.stretches_within(self, first: Int, last: Int) -> [Stretch] {
  claim never panics
  claim are_apart(result)
  claim every date: Date {
    if first <= date.day_number() <= last { has_day(result, date.day_number()) == @has(date) }
  }

  later = @stretches[@stretches.partition_point(stretch => stretch.end <= first)..]
  later[..later.partition_point(stretch => stretch.start <= last)]
}

// Puts stretches in order, and joins those that overlap or touch.
fn joined(take stretches: List<Stretch>) -> Season {
  claim never panics
  claim every day: Int {
    has_day(result.stretches, day) == has_day(old stretches, day)
  }

  stretches.sort_by(stretch => stretch.start)
  var apart = List<Stretch>()
  for at, stretch in stretches {
    invariant every day: Int { has_day(apart, day) == has_day(stretches[..at], day) }
    invariant if apart.last() is some(last) and at < stretches.size {
      last.start <= stretches[at].start
    }

    if stretch.end <= stretch.start { continue }
    if apart.last() is some(last) and stretch.start <= last.end {
      apart[apart.size - 1] = Stretch { start: last.start, end: max(last.end, stretch.end) }
    } else {
      apart.push(stretch)
    }
  }

  Season { stretches: apart }
}
