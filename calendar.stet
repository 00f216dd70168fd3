// The dates of a time-ordered list. Each date is stored once, with the position of its first loan,
// which is enough to turn any period into one run of positions.
import time { Date, DayNumber }
import ./season { Season, has_day }

// The positions from `start` up to, but not including, `end`.
pub data Span { start: Size, end: Size } where start <= end

pub inline fn Span.size(self) -> Size { @end - @start }

pub spec fn has_position(spans: [Span], position: Int) -> Bool {
  any span in spans { span.start <= position < span.end }
}

pub spec fn positions_in(spans: [Span]) -> List<Int> {
  spans.flat_map(span => range_list(span.start, span.end))
}

// The spans are in a list of this size. None is empty, and each ends before the next starts.
pub spec fn are_in_order(spans: [Span], size: Int) -> Bool {
  every j in 0..spans.size {
    spans[j].start < spans[j].end <= size and every i in 0..j { spans[i].end <= spans[j].start }
  }
}

// A day on which something was borrowed, and the position of its first loan.
type Day { number: DayNumber, start: Size }

pub type Calendar { days: List<Day> = [], latest: Date? = none, pub readonly size: Size = 0 }
  claim @latest?.day_number() == @days.last()?.number
  claim if @days.is_empty() { @size == 0 } else { @days[0].start == 0 }
  claim every day in @days { day.start < @size }
  claim every i in 0..@days.size {
    every j in 0..i {
      @days[j].number < @days[i].number and @days[j].start < @days[i].start
    }
  }

pub fn Calendar.new() -> Calendar {
  claim result.size == 0 and result.last_date() is none

  Calendar {}
}

pub fn Calendar.last_date(self) -> Date? { @latest }

// Records the date of one more loan. Returns false, and records nothing, if it's before the last.
pub inline fn Calendar.add(edit self, date: Date) -> Bool {
  claim result == not ((old self).last_date() is some(last) and date < last)
  claim if result { @size == old @size + 1 and @date_at(old @size) == date }
  claim every position in 0..old @size { @date_at(position) == (old self).date_at(position) }

  if @latest != date {
    if @latest is some(last) and date < last { return false }
    @days.push(Day { number: date.day_number(), start: @size })
    @latest = date
  }

  @size += 1
  true
}

pub fn Calendar.date_at(self, position: Size) -> Date {
  require position < @size

  Date.from_day_number(@days[@days.partition_point(day => day.start <= position) - 1].number)
}

// Returns the positions of the loans from the first date to the last, including both.
pub fn Calendar.span(self, first: Date, last: Date) -> Span {
  require first <= last
  claim result.end <= @size
  claim every position in 0..@size {
    (result.start <= position < result.end) == (first <= @date_at(position) <= last)
  }

  Span { start: @loans_before(first.day_number()), end: @loans_before(last.day_number() + 1) }
}

// Returns the positions of a season's loans. It skips from each stretch to the next day that has
// loans, so years with none cost next to nothing, even if a stray date puts them inside the list.
pub fn Calendar.spans(self, season: Season) -> List<Span> {
  claim never panics
  claim are_in_order(result, @size)
  claim every position in 0..@size {
    has_position(result, position) == season.has(@date_at(position))
  }

  if @days.is_empty() { return [] }
  stretches = season.stretches_within(@days[0].number, @days[@days.size - 1].number)
  var spans = List<Span>(), next = 0
  while @days.get(next) is some(day) {
    invariant 0 <= next <= @days.size and are_in_order(spans, @start_of(next))
    invariant every position in 0..@start_of(next) {
      has_position(spans, position) == season.has(@date_at(position))
    }

    invariant every stretch in stretches {
      if 0 < next < @days.size and @days[next].number < stretch.end {
        @days[next - 1].number < stretch.start
      }
    }

    decreases @days.size - next

    passed = stretches.partition_point(stretch => stretch.end <= day.number)
    stretch = stretches.get(passed) else break
    next = @days_before(stretch.end)
    span = Span { start: @loans_before(stretch.start), end: @start_of(next) }
    if span.size() > 0 { spans.push(span) }
  }

  spans
}

inline fn Calendar.loans_before(self, number: Int) -> Size { @start_of(@days_before(number)) }

inline fn Calendar.days_before(self, number: Int) -> Size {
  claim result <= @days.size
  claim every at in 0..@days.size { (at < result) == (@days[at].number < number) }
  claim every position in 0..@size {
    (position < @start_of(result)) == (@date_at(position).day_number() < number)
  }

  (low, high) = @days_around(number)
  low + @days[low..high].partition_point(day => day.number < number)
}

// The position of a day's first loan, or the end of the list if it comes after the last day.
inline fn Calendar.start_of(self, day: Size) -> Size {
  if day < @days.size { @days[day].start } else { @size }
}

// Narrows the search for a day. All those before the range are earlier, and none after it is. A
// library's open days are spread evenly, so a few days around a guess are nearly always enough.
inline fn Calendar.days_around(self, number: Int) -> (Size, Size) {
  if @days.size < 8 { return (0, @days.size) }
  first = @days[0].number
  guess = (number -% first) *% @days.size / (@days[@days.size - 1].number - first + 1)
  low = (guess -% 3).clamp(1, @days.size - 7)
  high = low + 6
  if @days[low - 1].number < number <= @days[high].number { (low, high) } else { (0, @days.size) }
}
