// Counts and ranks a library's loans by subject, and by period or season.
//
// Add the loans to a Builder in date order, and finish it to get a History. A subject is any
// beginning of a shelf mark, and "" is the whole library. Positions count from 0.
//
// Questions pass over the ASCII spaces at the front of a mark or a subject. A loan that's returned
// has its mark as it was given, with those spaces.

pub module

part during, reading, proofs/borrowing, proofs/during

import time { Date }
import ./calendar { Calendar, Span, are_in_order, has_position, positions_in }
import ./catalog { Catalog, different }
import ./levels { is_own, is_subdivision, unindented, without_indent }
import ./results { has_or_outgains, has_or_outranks }
import ./season as seasons
import ./trie { Trie, loans_until, span_is_lent }
import ./unpacker { Unpacker }

// A loan and its position in the whole list. The mark is borrowed from the History.
pub data Loan { position: Size, date: Date, mark: Str }

pub type Season = seasons.Season
pub type MonthDay = seasons.MonthDay
pub type NoSuchDay = seasons.NoSuchDay
pub type Subdivision = results.Subdivision
pub type Breakdown = results.Breakdown
pub type Riser = results.Riser

// The days from `first` to `last`, including both.
pub data Period { first: Date, last: Date } where first <= last

pub const all_time: Period = Period {
  first: Date { year: 0, month: 1, day: 1 },
  last: Date { year: 9999, month: 12, day: 31 },
}

// Dates that were swapped would otherwise look like a period in which nothing was borrowed.
pub data BackwardPeriod { first: Date, last: Date }

BackwardPeriod is Shown {
  fn text(self) -> Text { "a period can't start on {@first} and end on {@last}" }
}

pub fn Period.new(first: Date, last: Date) -> Period fails BackwardPeriod {
  claim fails == (last < first)
  claim if succeeds { result.first == first and result.last == last }
  claim if fails BackwardPeriod(refused) { refused.first == first and refused.last == last }

  if last < first { fail BackwardPeriod { first, last } }
  Period { first, last }
}

pub type Refusal =
  | out_of_order(date: Date, latest: Date)
  // A history can have 2^32 - 1 different shelf marks, and any number of loans.
  | too_many_marks

Refusal is Shown {
  fn text(self) -> Text {
    match self {
      :out_of_order(date, latest) => "a loan on {date} can't follow one on {latest}"
      :too_many_marks => "a history can't have more than {u32.max_value()} different shelf marks"
    }
  }
}

// A loan as it was given to `add`. The claims describe every answer by a plain list of these, which
// only proofs keep.
pub data Entry { date: Date, mark: Text }

pub type Builder {
  calendar: Calendar,
  marks: Catalog,
  pub readonly entries: ProofOnly<List<Entry>>,
}
  claim has_dates(@calendar, @entries), @marks.capacity == u32.max_value()
  claim @marks.added == @entries.map(entry => entry.mark)
  claim @calendar.last_date() == @entries.last()?.date

spec fn has_dates(calendar: Calendar, entries: [Entry]) -> Bool {
  calendar.size == entries.size
    and every position in 0..entries.size { calendar.date_at(position) == entries[position].date }
}

pub fn Builder.new() -> Builder {
  claim result.entries == []

  Builder { calendar: Calendar.new(), marks: Catalog.new(), entries: proof_only([]) }
}

// Adds a loan, which can't be dated before the last one. A loan that's refused changes nothing.
pub fn Builder.add(edit self, date: Date, mark: Str) fails Refusal {
  spec is_early = (old @entries).last() is some(latest) and date < latest.date
  spec marks = (old @entries).map(entry => entry.mark)
  spec is_one_too_many = not marks.has(mark) and different(marks).size >= (1 << 32) - 1

  claim never panics
  claim terminates
  claim fails == (is_early or is_one_too_many)
  claim if fails :too_many_marks { is_one_too_many }
  claim if fails :out_of_order(given, latest) {
    is_early and given == date and latest == (old @entries).last()?.date
  }

  claim if fails { identical(self, old self) }
  claim if succeeds { @entries == old @entries + [Entry { date, mark }] }

  // Each loan takes memory in the catalog, so the calendar's count of them can't overflow.
  prove @calendar.size == @marks.added.size < 1 << 56
  if not @marks.has_room_for(mark) { fail :too_many_marks }
  if not @calendar.add(date) {
    fail :out_of_order(date, @calendar.last_date() else panic("only a later loan refuses a date"))
  }

  @marks.add(mark)
  @entries = proof_only(@entries + [Entry { date, mark }])
}

pub fn Builder.finish(take self) -> History {
  claim result.entries == @entries

  Builder { calendar, marks, entries } = take self
  History { calendar, trie: Trie(marks.finish()), entries }
}

// A list of loans in time order, which no longer changes.
pub type History { calendar: Calendar, trie: Trie, pub readonly entries: ProofOnly<List<Entry>> }
  claim has_dates(@calendar, @entries), @trie.sequence.size == @entries.size
  claim every position in 0..@entries.size { @trie.given()[position] == @entries[position].mark }
  claim every position in 0..@entries.size {
    @trie.marks()[position].bytes == unindented(@entries[position].mark)
  }

pub spec fn Entry.is_under(self, subject: [u8]) -> Bool {
  unindented(subject).is_prefix_of(unindented(@mark))
}

// It's under the subject, and in none of its subdivisions.
pub spec fn Entry.is_own(self, subject: [u8]) -> Bool {
  is_own(unindented(@mark), unindented(subject))
}

pub spec fn Entry.is_in(self, subject: [u8], period: Period) -> Bool {
  @is_under(subject) and period.first <= @date <= period.last
}

// The list has this loan, with this date and mark, at this position.
pub spec fn Loan.is_from(self, entries: [Entry]) -> Bool {
  entries.get(@position) is some(entry) and entry.date == @date and entry.mark == @mark
}

// Counts a subject's loans in a period by hand.
pub spec fn count_in(entries: [Entry], subject: [u8], period: Period) -> Int {
  entries.count(entry => entry.is_in(subject, period))
}

// The number of loans.
pub fn History.size(self) -> Size {
  claim result == @entries.size

  @calendar.size
}

// Returns the loan at a position, or none if there's no such position.
pub fn History.get(self, position: Int) -> Loan? {
  claim never panics
  claim terminates
  claim (result is not none) == (0 <= position < @entries.size)
  claim if result is some(loan) { loan.position == position and loan.is_from(@entries) }

  if not 0 <= position < @size() { return none }
  Loan { position, date: @calendar.date_at(position), mark: @trie.mark_at(position) }
}

// Counts the period's loans whose shelf marks begin with the subject.
pub fn History.count(self, subject: Str, period: Period = all_time) -> Size {
  claim never panics
  claim terminates
  claim result == count_in(@entries, subject, period)

  span = @span(period)
  proof period_is_counted(self, subject, period, span, @entries.size)
  @trie.count(without_indent(subject), span)
}

// Counts the subject's loans that come before a position, which may be the end of the list.
pub fn History.rank(self, subject: Str, position: Int) -> Size {
  require 0 <= position <= @size()
  claim never panics
  claim terminates
  claim result == @entries[..position].count(entry => entry.is_under(subject))

  @trie.count(without_indent(subject), Span { start: 0, end: position })
}

// Returns the subject's nth loan in the period, counting from 0, or none if there's no such loan.
pub fn History.nth(self, subject: Str, n: Int, period: Period = all_time) -> Loan? {
  from self
  claim never panics
  claim terminates
  claim (result is not none) == (0 <= n < count_in(@entries, subject, period))
  claim if result is some(loan) {
    loan.is_from(@entries)
      and @entries[loan.position].is_in(subject, period)
      and count_in(@entries[..loan.position], subject, period) == n
  }

  span = @span(period)
  proof period_is_counted(self, subject, period, span, @entries.size)
  (position, mark) = try @trie.nth(without_indent(subject), span, n)
  proof period_is_counted(self, subject, period, span, position)
  Loan { position, date: @calendar.date_at(position), mark }
}

// Divides the subject's loans in the period into its own and those of each subdivision.
//
// A subdivision is the subject and one more character, after any ASCII spaces or punctuation. So
// 51 has 512, and that has 512.5. A loan is the subject's own if its class has no such character.
//
// A mark's class ends at the first space that comes after a digit, so "516 COX" is 516's own. A
// subject that has such a space itself, as "516 " does, is divided to the end of the mark.
pub fn History.breakdown(self, subject: Str, period: Period = all_time) -> Breakdown {
  from self
  claim never panics
  claim terminates
  claim result.own + result.subdivisions.sum(found => found.loans)
    == count_in(@entries, subject, period)
  claim result.own
    == @entries.count(entry => entry.is_in(subject, period) and entry.is_own(subject))
  claim every found in result.subdivisions {
    is_subdivision(found.subject, unindented(subject), 1)
      and 0 < found.loans == count_in(@entries, found.subject, period)
  }

  claim every name: Text {
    if is_subdivision(name, unindented(subject), 1) and count_in(@entries, name, period) > 0 {
      any found in result.subdivisions { found.subject == name }
    }
  }

  claim every j in 0..result.subdivisions.size {
    every i in 0..j {
      result.subdivisions[i].subject.bytes.less(result.subdivisions[j].subject.bytes)
    }
  }

  span = @span(period)
  proof every_subject_is_counted(self, period, span)
  @trie.breakdown(without_indent(subject), span)
}

// Lists up to `limit` of the subject's subdivisions that have loans in the period, busiest first,
// with ties in shelf order. With `levels: 2` it lists their subdivisions instead, and so on.
pub fn History.busiest(
  self,
  subject: Str,
  limit: Size,
  period: Period = all_time,
  levels: Size = 1,
) -> List<Subdivision> {
  from self
  require levels >= 1
  claim never panics
  claim terminates
  claim result.size <= limit
  claim every found in result {
    is_subdivision(found.subject, unindented(subject), levels)
      and 0 < found.loans == count_in(@entries, found.subject, period)
  }

  claim every name: Text {
    if is_subdivision(name, unindented(subject), levels) and count_in(@entries, name, period) > 0 {
      has_or_outranks(result, limit, name, count_in(@entries, name, period))
    }
  }

  claim every j in 0..result.size {
    every i in 0..j { result[i].is_ahead_of(result[j].subject, result[j].loans) }
  }

  span = @span(period)
  proof every_subject_is_counted(self, period, span)
  @trie.busiest(without_indent(subject), span, limit, levels)
}

fn History.span(self, period: Period) -> Span {
  claim @is_span_of(result, period)

  @calendar.span(period.first, period.last)
}
