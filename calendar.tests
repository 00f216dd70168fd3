import random

// Few enough days that loans share them, and periods begin and end on them. They cross a leap day.
type Offset = Int where 0 <= it < 8

fn date_of(offset: Offset) -> Date {
  Date { year: 2028, month: 2, day: 26 }.plus_days(offset) else panic("that's in 2028")
}

test "a calendar agrees with a list of dates" (offsets: List<Offset>, a: Offset, b: Offset) {
  var calendar = Calendar.new(), dates = List<Date>()
  for date in offsets.map(date_of) {
    is_in_order = dates.all(earlier => earlier <= date)
    expect calendar.add(date) == is_in_order
    if is_in_order { dates.push(date) }
    expect calendar.size == dates.size and calendar.last_date() == dates.last()
  }

  first = date_of(min(a, b))
  last = date_of(max(a, b))
  span = calendar.span(first, last)
  expect span.end <= dates.size
  for position, date in dates {
    expect calendar.date_at(position) == date
    expect (span.start <= position < span.end) == (first <= date <= last)
  }
}

test "the earliest and latest dates can be used" {
  earliest = Date { year: 0, month: 1, day: 1 }
  latest = Date { year: 9999, month: 12, day: 31 }
  var calendar = Calendar.new()
  expect calendar.add(earliest) and calendar.add(latest)
  expect calendar.span(earliest, latest) == Span { start: 0, end: 2 }
  expect calendar.span(latest, latest) == Span { start: 1, end: 2 }
  expect calendar.date_at(0) == earliest and calendar.date_at(1) == latest
}

test "a period is found however unevenly the days are spread" (seed: u32, size: u8) {
  var rng = random.new(seed), calendar = Calendar.new(), numbers = List<Int>(), number = 0
  for _ in 0..size {
    number += if rng.chance(0.02) { rng.below(500) } else { rng.below(3) }
    expect calendar.add(Date.from_day_number(number))
    numbers.push(number)
  }

  for day in -2..number + 3 {
    span = calendar.span(Date.from_day_number(day), Date.from_day_number(day + 1))
    expect span.start == numbers.count(other => other < day)
    expect span.end == numbers.count(other => other <= day + 1)
  }
}
