// Answers each question by reading through a plain list. It shares no code with the package.
import borrowing { Loan, Period, all_time }
import time { Date }
import ./recipes { Recipe }
import ./samples { Entry, day, days }

// A mark or a subject, without the ordinary spaces at its very front.
fn bare(text: Str) -> Str {
  var rest = text
  while rest.starts_with(" ") { rest = rest[1..] }
  rest
}

// The positions of the subject's loans in the period.
pub fn positions(entries: [Entry], subject: Str, period: Period) -> List<Int> {
  var found = List<Int>()
  for position, entry in entries {
    if period.first <= entry.date <= period.last and bare(entry.mark).starts_with(bare(subject)) {
      found.push(position)
    }
  }

  found
}

pub fn loan_at(entries: [Entry], position: Size) -> Loan {
  Loan { position, date: entries[position].date, mark: entries[position].mark }
}

pub fn loans_at(entries: [Entry], places: [Int]) -> List<Loan> {
  from entries

  places.map(position => loan_at(entries, position))
}

pub fn all_loans(entries: [Entry]) -> List<Loan> {
  List.filled_by(entries.size, position => loan_at(entries, position))
}

fn place_in_year(date: Date) -> Int { 100 * Int(date.month) + date.day }

// Only the months and days matter.
pub fn is_in_yearly(date: Date, first: Date, last: Date) -> Bool {
  (at, start, end) = (place_in_year(date), place_in_year(first), place_in_year(last))
  if start <= end { start <= at <= end } else { at >= start or at <= end }
}

fn is_in_season(date: Date, recipe: Recipe) -> Bool {
  match recipe {
    :periods(ends) => ends.any(((a, b)) => days(a, b).first <= date <= days(a, b).last)
    :yearly(a, b) => is_in_yearly(date, day(a), day(b))
    :either(a, b) => is_in_season(date, a) or is_in_season(date, b)
    :both(a, b) => is_in_season(date, a) and is_in_season(date, b)
    :without(a, b) => is_in_season(date, a) and not is_in_season(date, b)
  }
}

// The positions of the subject's loans in the season.
pub fn season_positions(entries: [Entry], subject: Str, recipe: Recipe) -> List<Int> {
  positions(entries, subject, all_time).filter(at => is_in_season(entries[at].date, recipe))
}

pub fn during(entries: [Entry], recipe: Recipe) -> List<Entry> {
  entries.filter(entry => is_in_season(entry.date, recipe))
}

// All of a mark before the first space that comes anywhere after its first digit.
fn class_of(mark: Str) -> Text {
  var class = "", has_digit = false
  for c in mark.chars {
    if c == ' ' and has_digit { break }
    if c is '0'..='9' { has_digit = true }
    class.push_char(c)
  }

  class
}

// The subdivision that a mark is in, some levels below a subject that it begins with.
pub fn subdivision_of(given: Str, asked: Str, levels: Int) -> Text? {
  (mark, subject) = (bare(given), bare(asked))
  divided: Text = if class_of(subject) == subject { class_of(mark) } else { mark }
  var name: Text = subject, passed = 0
  for c in divided[subject.size..].chars {
    name.push_char(c)
    if c is '0'..='9' | 'A'..='Z' | 'a'..='z' or Int(c) > 127 { passed += 1 }
    if passed == levels { return name }
  }

  none
}

// Each subdivision that has loans in the period, with their number, in shelf order.
pub fn subdivisions(
  entries: [Entry],
  subject: Str,
  period: Period,
  levels: Int,
) -> List<(Text, Int)> {
  var loans = Map<Text, Int>()
  for position in positions(entries, subject, period) {
    if subdivision_of(entries[position].mark, subject, levels) is some(name) {
      loans.increment(name)
    }
  }

  loans.into_list().sorted()
}

pub fn own_loans(entries: [Entry], subject: Str, period: Period) -> Int {
  positions(entries, subject, period)
    .count(position => subdivision_of(entries[position].mark, subject, 1) is none)
}

// The subject's own loans, and its subdivisions'.
pub fn breakdown(entries: [Entry], subject: Str, period: Period) -> (Int, List<(Text, Int)>) {
  (own_loans(entries, subject, period), subdivisions(entries, subject, period, 1))
}

// The first few subdivisions, busiest first and with ties in shelf order.
pub fn busiest(
  entries: [Entry],
  subject: Str,
  limit: Size,
  period: Period,
  levels: Int,
) -> List<(Text, Int)> {
  ranked =
    subdivisions(entries, subject, period, levels).sorted_by(((name, loans)) => (-loans, name[..]))
  ranked.first_items(limit).list()
}

// Each subdivision that has more loans in the second season, with both counts, greatest gain first.
pub fn risers(
  entries: [Entry],
  subject: Str,
  first: Recipe,
  second: Recipe,
  levels: Int,
) -> List<(Text, Int, Int)> {
  before = Map.of_pairs(subdivisions(during(entries, first), subject, all_time, levels))
  subdivisions(during(entries, second), subject, all_time, levels)
    .map(((name, loans)) => (name, before.get(name) else 0, loans))
    .filter(((_, from, to)) => to > from)
    .sorted_by(((name, from, to)) => (from - to, name[..]))
}
