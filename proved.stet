// The rules that take several calls to state. Each is proved of the package's public calls alone.
import ./borrowing { Builder, Entry, History, Period, Refusal }
import ./levels { class_of, is_own, is_subdivision }

// The loans are read back exactly as they were added, in the same order.
pub fn read_back(entries: [Entry]) -> List<Entry> fails Refusal {
  spec is_in_order = every at in 1..entries.size { entries[at - 1].date <= entries[at].date }

  claim if succeeds { is_in_order and result == entries }
  claim if is_in_order and entries.size < 1 << 32 { succeeds }

  var builder = Builder.new()
  for at, entry in entries {
    invariant builder.entries == entries[..at]
    invariant every done in 1..at { entries[done - 1].date <= entries[done].date }

    builder.add(entry.date, entry.mark)
  }

  history = builder.finish()
  var loans = history.loans(), found = List<Entry>()
  prove loans.remaining() == range_list(0, entries.size)
  while loans.next() is some(loan) {
    invariant loans.entries() == entries
    invariant found.is_prefix_of(entries)
      and loans.remaining() == range_list(found.size, entries.size)

    found.push(Entry { date: loan.date, mark: loan.mark })
  }

  found
}

// A subject's count equals its own loans plus the counts of its subdivisions.
pub fn counts_add_up(history: History, subject: Str, period: Period) -> Bool {
  claim result

  breakdown = history.breakdown(subject, period)
  var total = Int(breakdown.own)
  for at, found in breakdown.subdivisions {
    invariant total == breakdown.own + breakdown.subdivisions[..at].sum(each => each.loans)

    total += history.count(found.subject, period)
  }

  total == history.count(subject, period)
}

// No subdivision that's left off the busiest list is busier than one on it.
pub fn omits_none_busier(
  history: History,
  subject: Str,
  limit: Size,
  period: Period,
  levels: Size,
  name: Text,
) -> Bool {
  require levels >= 1
  claim if is_subdivision(name, subject, levels) { result }

  listed = history.busiest(subject, limit, period, levels)
  if listed.any(found => found.subject == name) { return true }
  loans = history.count(name, period)
  for found in listed {
    if loans > history.count(found.subject, period) { return false }
  }

  true
}

// Nothing after a mark's class shows up in a subdivision, unless the subject goes past the class.
// This spells out where a class ends, so that it doesn't rest on the other claims' words for that.
pub proof fn names_no_author(
  history: History,
  subject: Str,
  limit: Size,
  period: Period,
  levels: Size,
) {
  require levels >= 1, has_no_author(subject)
  claim every found in history.breakdown(subject, period).subdivisions {
    has_no_author(found.subject)
  }

  claim every found in history.busiest(subject, limit, period, levels) {
    has_no_author(found.subject)
  }
}

spec fn has_no_author(name: [u8]) -> Bool {
  every later in 0..name.size {
    every earlier in 0..later { not (name[earlier].is_digit() and name[later] == ' ') }
  }
}

// The claims mean by a subdivision what README.md does.
pub proof fn subdivisions_by_example() {
  claim is_subdivision("512", "51", 1),
    is_subdivision("512.5", "512", 1),
    is_subdivision("512.5", "51", 2)
  claim not is_subdivision("512.", "512", 1), not is_subdivision("512.5 ", "512", 1)
  claim not is_subdivision("512.55", "512", 1), not is_subdivision("612", "51", 1)
}

// And likewise by a class, and by what's left out because it comes after one.
pub proof fn classes_by_example() {
  claim class_of("516.3 HAR") == "516.3".bytes, class_of("QA 76 KNU") == "QA 76".bytes
  claim class_of("F SMI") == "F SMI".bytes, class_of("516/COX") == "516/COX".bytes
  claim not is_subdivision("512 A", "512", 1), not is_subdivision("512 A", "51", 2)
  claim is_subdivision("512 A", "512 ", 1), is_subdivision("QA 7", "QA", 1)
  claim is_own("516 COX", "516"), not is_own("516 COX", "516 "), not is_own("516.3 HAR", "516")
}
