// Checks the package at sizes that the generated tests don't reach.
import borrowing { Builder, History, Loan, Period, all_time }
import random
import time { Date }
import ../bench/made_up { Library }

fn main() {
  check_a_large_library()
  check_a_deep_trie()
  Console.print("ok")
}

fn check_a_large_library() {
  var rng = random.new(2)
  library = Library.new(edit rng, 100_000, 2_000_000)
  history = library.history()

  var position = 0
  for loan in history.loans() {
    insist(loan == loan_at(library, position), "loan {position} is read back")
    if position % 97 == 0 {
      insist(history.get(position) == loan, "loan {position} is fetched")
    }

    position += 1
  }

  insist(position == library.loans.size, "every loan is read back")
  for length in 0..=5 {
    check_question(
      library,
      history,
      library.any_subject(edit rng, length),
      made_up.any_period(edit rng),
    )
  }

  // A class that has loans of its own, and then its authors.
  class = library.marks[0].cut(' ').0
  for subject in [Text(class), "{class} "] { check_question(library, history, subject, all_time) }
}

fn check_question(library: Library, history: History, subject: Str, period: Period) {
  var n = 0, own = 0, subdivisions = Map<Text, Int>()
  for position in 0..library.loans.size {
    loan = loan_at(library, position)
    if not period.first <= loan.date <= period.last or not loan.mark.starts_with(subject) {
      continue
    }

    insist(history.nth(subject, n, period) == loan, "loan {n} of {subject} is found")
    n += 1

    // These marks begin with a digit, end in a letter, and never have two points or spaces in a
    // row.
    if loan.mark[subject.size] == ' ' and not subject.has(' ') {
      own += 1
      continue
    }

    length = subject.size + if loan.mark[subject.size] is '.' | ' ' { 2 } else { 1 }
    subdivisions.increment(loan.mark[..length])
  }

  insist(history.count(subject, period) == n, "{subject} is counted")
  in_order = subdivisions.into_list().sorted()
  insist(history.breakdown(subject, period).own == own, "{subject} has its own loans")
  parts = history.breakdown(subject, period).subdivisions
  insist(
    parts.map(found => (Text(found.subject), Int(found.loans))) == in_order,
    "it's broken down",
  )

  expected = in_order.sorted_by(((name, loans)) => (-loans, name[..]))
  listed = history.busiest(subject, 5, period).map(found => (Text(found.subject), Int(found.loans)))
  insist(listed == expected.first_items(5), "the busiest under {subject} are listed")
}

// Each mark begins the next, so the trie has a level for each.
fn check_a_deep_trie() {
  depth = 10_000
  longest = "7".repeat(depth)
  var builder = Builder.new()
  for length in 1..=depth {
    builder.add(Date { year: 2027, month: 1, day: 8 }, longest[..length])
  }

  history = builder.finish()

  insist(
    history.loans().all(loan => loan.mark.size == loan.position + 1),
    "deep marks are read back",
  )
  insist(history.get(depth - 1)?.mark == longest, "the deepest mark is fetched")
  insist(history.nth(longest, 0)?.position == depth - 1, "the deepest mark is found")
  insist(history.count(longest[..depth - 9]) == 10, "a deep subject is counted")
  insist(history.busiest("", 9, levels: depth).map(found => found.loans) == [1], "it's listed")
}

fn loan_at(library: Library, position: Size) -> Loan {
  entry = library.loans[position]
  Loan { position, date: entry.date, mark: library.marks[entry.title] }
}

fn insist(holds: Bool, what: Str) {
  if not holds { panic("expected that {what}") }
}
