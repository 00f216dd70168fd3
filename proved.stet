// The rules that take several calls to state. Each is proved of the package's public calls alone.
import ./borrowing { Builder, Entry, History, Period, Refusal }
import ./levels { is_subdivision }

// The loans are read back exactly as they were added, in the same order.
pub fn read_back(entries: [Entry]) -> List<Entry> fails Refusal {
  spec is_in_order = every at in 1..entries.size { entries[at - 1].date <= entries[at].date }

  claim if succeeds { is_in_order and result == entries }
  claim if is_in_order and entries.size < 1 << 32 { succeeds }

  var builder = Builder.new()
  for at, entry in entries {
    invariant builder.entries == entries[..at]
    invariant every done in 1..at { entries[done - 1].date <= entries[done].date }

    builder.add(entry.date, entry.mark)
  }

  history = builder.finish()
  var loans = history.loans(), found = List<Entry>()
  prove loans.remaining() == range_list(0, entries.size)
  while loans.next() is some(loan) {
    invariant loans.entries() == entries
    invariant found.is_prefix_of(entries)
      and loans.remaining() == range_list(found.size, entries.size)

    found.push(Entry { date: loan.date, mark: loan.mark })
  }

  found
}

// A subject's count equals its own loans plus the counts of its subdivisions.
pub fn counts_add_up(history: History, subject: Str, period: Period) -> Bool {
  claim result

  breakdown = history.breakdown(subject, period)
  var total = Int(breakdown.own)
  for at, found in breakdown.subdivisions {
    invariant total == breakdown.own + breakdown.subdivisions[..at].sum(each => each.loans)

    total += history.count(found.subject, period)
  }

  total == history.count(subject, period)
}

// No subdivision that's left off the busiest list is busier than one on it.
pub fn omits_none_busier(
  history: History,
  subject: Str,
  limit: Size,
  period: Period,
  levels: Size,
  name: Text,
) -> Bool {
  require levels >= 1
  claim if is_subdivision(name, subject, levels) { result }

  listed = history.busiest(subject, limit, period, levels)
  if listed.any(found => found.subject == name) { return true }
  loans = history.count(name, period)
  for found in listed {
    if loans > history.count(found.subject, period) { return false }
  }

  true
}

// The claims mean by a subdivision what README.md does.
pub proof fn subdivisions_by_example() {
  claim is_subdivision("512", "51", 1),
    is_subdivision("512.5", "512", 1),
    is_subdivision("512.5", "51", 2)
  claim not is_subdivision("512.", "512", 1), not is_subdivision("512.5 ", "512", 1)
  claim not is_subdivision("512.55", "512", 1), not is_subdivision("612", "51", 1)
}
