// The rules that take several calls to state. Each is proved of the package's public calls alone.
import time { Date }
import ./borrowing { Builder, Entry, History, MonthDay, Period, Refusal, Season, season_count }
import ./levels { class_of, is_own, is_subdivision, unindented }
import ./season { is_between }

// The loans are read back exactly as they were added, in the same order.
pub fn read_back(entries: [Entry]) -> List<Entry> fails Refusal {
  spec is_in_order = every at in 1..entries.size { entries[at - 1].date <= entries[at].date }

  claim if succeeds { is_in_order and result == entries }
  claim if is_in_order and entries.size < 1 << 32 { succeeds }

  var builder = Builder.new()
  for at, entry in entries {
    invariant builder.entries == entries[..at]

    builder.add(entry.date, entry.mark)
  }

  history = builder.finish()
  var loans = history.loans(), found = List<Entry>()
  while loans.next() is some(loan) {
    invariant loans.entries() == entries
    invariant found.is_prefix_of(entries)
      and loans.remaining() == range_list(found.size, entries.size)

    found.push(Entry { date: loan.date, mark: loan.mark })
  }

  found
}

// A subject's count equals its own loans plus the counts of its subdivisions.
pub fn counts_add_up(history: History, subject: Str, period: Period) -> Bool {
  claim result

  breakdown = history.breakdown(subject, period)
  var total = Int(breakdown.own)
  for at, found in breakdown.subdivisions {
    invariant total == breakdown.own + breakdown.subdivisions[..at].sum(each => each.loans)

    total += history.count(found.subject, period)
  }

  total == history.count(subject, period)
}

// No subdivision that's left off the busiest list is busier than one on it.
pub fn omits_none_busier(
  history: History,
  subject: Str,
  limit: Size,
  period: Period,
  levels: Size,
  name: Text,
) -> Bool {
  require levels >= 1
  claim if is_subdivision(name, unindented(subject), levels) { result }

  listed = history.busiest(subject, limit, period, levels)
  if listed.any(found => found.subject == name) { return true }
  loans = history.count(name, period)
  for found in listed {
    if loans > history.count(found.subject, period) { return false }
  }

  true
}

// Nothing after a mark's class shows up in a subdivision, unless the subject goes past the class.
// This spells out where a class ends, so that it doesn't rest on the other claims' words for that.
pub proof fn names_no_author(
  history: History,
  subject: Str,
  limit: Size,
  period: Period,
  levels: Size,
) {
  require levels >= 1, has_no_author(subject)
  claim every found in history.breakdown(subject, period).subdivisions {
    has_no_author(found.subject)
  }

  claim every found in history.busiest(subject, limit, period, levels) {
    has_no_author(found.subject)
  }
}

// The same goes for a season's lists, and for the risers.
pub proof fn seasons_name_no_author(
  history: History,
  subject: Str,
  limit: Size,
  first: Season,
  second: Season,
  levels: Size,
) {
  require levels >= 1, has_no_author(subject)
  claim every found in history.breakdown_during(subject, first).subdivisions {
    has_no_author(found.subject)
  }

  claim every found in history.busiest_during(subject, limit, first, levels) {
    has_no_author(found.subject)
  }

  claim every found in history.risers(subject, first, second, limit, levels) {
    has_no_author(found.subject)
  }
}

// The text is some ASCII spaces and then the rest. The next rule goes by this, so that it doesn't
// rest on the other claims' words for an indent.
spec fn is_spaced(text: [u8], rest: [u8]) -> Bool {
  spaces = text.size - rest.size
  spaces >= 0 and text[spaces..] == rest and every at in 0..spaces { text[at] == ' ' }
}

// Putting spaces in front of any of the marks, or of the subject, changes no count.
pub proof fn spaces_change_no_count(
  before: History,
  after: History,
  subject: Str,
  spaced_subject: Str,
  period: Period,
  season: Season,
  position: Size,
) {
  require is_spaced(spaced_subject, subject), position <= before.size()
  require after.size() == before.size()
  require every at, entry in before.entries {
    after.entries[at].date == entry.date and is_spaced(after.entries[at].mark, entry.mark)
  }

  claim after.count(spaced_subject, period) == before.count(subject, period)
  claim after.count_during(spaced_subject, season) == before.count_during(subject, season)
  claim after.rank(spaced_subject, position) == before.rank(subject, position)

  prove every at, entry in before.entries {
    after.entries[at].is_under(spaced_subject) == entry.is_under(subject)
  }
}

// No name on any list begins with a space.
pub proof fn no_name_begins_with_a_space(
  history: History,
  subject: Str,
  limit: Size,
  period: Period,
  first: Season,
  second: Season,
  levels: Size,
) {
  require levels >= 1
  claim every found in history.breakdown(subject, period).subdivisions {
    not found.subject.starts_with(" ")
  }

  claim every found in history.breakdown_during(subject, first).subdivisions {
    not found.subject.starts_with(" ")
  }

  claim every found in history.busiest(subject, limit, period, levels) {
    not found.subject.starts_with(" ")
  }

  claim every found in history.busiest_during(subject, limit, first, levels) {
    not found.subject.starts_with(" ")
  }

  claim every found in history.risers(subject, first, second, limit, levels) {
    not found.subject.starts_with(" ")
  }
}

// Where nothing begins with a space, a subject is a plain beginning of a mark.
pub proof fn nothing_else_is_passed_over(entry: Entry, subject: Str) {
  require not entry.mark.starts_with(" "), not subject.starts_with(" ")
  claim entry.is_under(subject) == entry.mark.starts_with(subject)
}

// A loan counts once if it's in any of a season's periods, however many of them it's in.
pub proof fn periods_count_once(history: History, subject: Str, periods: [Period]) {
  claim history.count_during(subject, Season(periods))
    == history.entries.count(entry => periods.any(period => entry.is_in(subject, period)))
}

// Combining two seasons neither loses a loan nor counts one twice.
pub proof fn combining_keeps_count(history: History, subject: Str, a: Season, b: Season) {
  spec (in_a, in_b) = (history.count_during(subject, a), history.count_during(subject, b))
  spec in_both = history.count_during(subject, a.intersection(b))
  claim history.count_during(subject, a.union(b)) == in_a + in_b - in_both
  claim history.count_during(subject, a.difference(b)) == in_a - in_both

  each_loan_is_kept(history.entries, subject, a, b)
}

proof fn each_loan_is_kept(entries: [Entry], subject: [u8], a: Season, b: Season) {
  decreases entries.size

  spec (in_a, in_b) = (season_count(entries, subject, a), season_count(entries, subject, b))
  spec in_both = season_count(entries, subject, a.intersection(b))
  claim season_count(entries, subject, a.union(b)) == in_a + in_b - in_both
  claim season_count(entries, subject, a.difference(b)) == in_a - in_both

  if entries.size > 0 {
    each_loan_is_kept(entries[..entries.size - 1], subject, a, b)
  }
}

// No subdivision that's left off the risers gained more than one that's on them, and one that
// gained is only left off a list that's full.
pub fn omits_no_greater_gain(
  history: History,
  subject: Str,
  first: Season,
  second: Season,
  limit: Size,
  levels: Size,
  name: Text,
) -> Bool {
  require levels >= 1
  claim if is_subdivision(name, unindented(subject), levels) { result }

  listed = history.risers(subject, first, second, limit, levels)
  if listed.any(found => found.subject == name) { return true }
  gain = history.count_during(name, second) - history.count_during(name, first)
  for found in listed {
    before = history.count_during(found.subject, first)
    if gain > history.count_during(found.subject, second) - before { return false }
  }

  gain <= 0 or listed.size == limit
}

spec fn has_no_author(name: [u8]) -> Bool {
  every later in 0..name.size {
    every earlier in 0..later { not (name[earlier].is_digit() and name[later] == ' ') }
  }
}

// The claims mean by a subdivision what README.md does.
pub proof fn subdivisions_by_example() {
  claim is_subdivision("512", "51", 1),
    is_subdivision("512.5", "512", 1),
    is_subdivision("512.5", "51", 2)
  claim not is_subdivision("512.", "512", 1), not is_subdivision("512.5 ", "512", 1)
  claim not is_subdivision("512.55", "512", 1), not is_subdivision("612", "51", 1)
  claim is_subdivision("-5", "", 1), is_subdivision("\t 5", "", 1), not is_subdivision(" 5", "", 1)
}

// And likewise by a class, and by what's left out because it comes after one.
pub proof fn classes_by_example() {
  claim class_of("516.3 HAR") == "516.3".bytes, class_of("QA 76 KNU") == "QA 76".bytes
  claim class_of("F SMI") == "F SMI".bytes, class_of("516/COX") == "516/COX".bytes
  claim not is_subdivision("512 A", "512", 1), not is_subdivision("512 A", "51", 2)
  claim is_subdivision("512 A", "512 ", 1), is_subdivision("QA 7", "QA", 1)
  claim is_own("516 COX", "516"), not is_own("516 COX", "516 "), not is_own("516.3 HAR", "516")
}

// And by the days of a yearly season.
pub proof fn yearly_days_by_example() {
  spec (leap_day, march) = (MonthDay { month: 2, day: 29 }, MonthDay { month: 3, day: 1 })
  spec (december, january) = (MonthDay { month: 12, day: 16 }, MonthDay { month: 1, day: 1 })
  claim is_between(Date { year: 2028, month: 2, day: 29 }, leap_day, leap_day)
  claim not is_between(Date { year: 2027, month: 2, day: 28 }, leap_day, march)
  claim not is_between(Date { year: 2027, month: 3, day: 1 }, january, leap_day)
  claim is_between(Date { year: 0, month: 1, day: 1 }, december, january)
  claim is_between(Date { year: 9999, month: 12, day: 16 }, december, january)
  claim not is_between(Date { year: 2027, month: 1, day: 2 }, december, january)
}
