// Checks the package at sizes that the generated tests don't reach.
import borrowing { Builder, History, Loan, MonthDay, Period, Season, all_time }
import random
import time { Date }
import ../support/checking { insist }
import ../support/made_up { Library }

fn main() {
  check_a_large_library()
  check_a_deep_trie()
  check_the_largest_season()
  check_many_indents()
  Console.print("ok")
}

fn check_a_large_library() {
  var rng = random.new(2)
  library = Library.new(edit rng, 100_000, 2_000_000)
  history = library.history()

  var position = 0
  for loan in history.loans() {
    insist(loan == loan_at(library, position), "loan {position} is read back")
    if position % 97 == 0 {
      insist(history.get(position) == loan, "loan {position} is fetched")
    }

    position += 1
  }

  insist(position == library.loans.size, "every loan is read back")
  for length in 0..=5 {
    check_question(
      library,
      history,
      library.any_subject(edit rng, length),
      made_up.any_period(edit rng),
    )
  }

  // A class that has loans of its own, and then its authors.
  class = library.marks[0].cut(' ').0
  for subject in [Text(class), "{class} "] { check_question(library, history, subject, all_time) }
  check_autumns(library, history)
}

// Compares autumns with the rest of the year, at a level that has thousands of subdivisions.
fn check_autumns(library: Library, history: History) {
  autumn = Season.yearly(MonthDay { month: 9, day: 1 }, MonthDay { month: 12, day: 15 })
  var loans = history.loans_during(autumn), n = 0, counts = Map<Text, (Int, Int)>()
  for position in 0..library.loans.size {
    loan = loan_at(library, position)
    is_autumn = loan.date.month >= 9 and (loan.date.month < 12 or loan.date.day <= 15)
    if is_autumn {
      insist(loans.next() == loan, "loan {position} is read back in autumn")
      insist(n % 97 != 0 or history.nth_during("", n, autumn) == loan, "it's found in autumn")
      n += 1
    }

    if loan.mark[3] != '.' { continue }
    edit both = counts.get_or_insert(loan.mark[..5], (0, 0))
    if is_autumn { both.0 += 1 } else { both.1 += 1 }
  }

  insist(loans.next() is none and history.count_during("", autumn) == n, "autumn is counted")
  rows = counts.map((name, both) => (name, both.0, both.1))
  busiest = rows.map(row => (row.0, row.1)).sorted_by(row => (-row.1, row.0[..]))
  listed = history.busiest_during("", 100, autumn, levels: 4)
  insist(
    listed.map(found => (Text(found.subject), Int(found.loans))) == busiest[..100],
    "autumn's busiest are listed",
  )

  rose = rows.filter(row => row.2 > row.1).sorted_by(row => (row.1 - row.2, row.0[..]))
  for limit in [100, rows.size] {
    risers = history.risers("", autumn, Season([all_time]).difference(autumn), limit, levels: 4)
    insist(
      risers.map(found => (Text(found.subject), Int(found.first), Int(found.second)))
        == rose.first_items(limit),
      "the risers are listed",
    )
  }
}

// Every other day that a date can have, with a loan on each day, and many different marks.
fn check_the_largest_season() {
  dates = all_time.first.through(all_time.last)
  var builder = Builder.new(), periods = List<Period>()
  for at, date in dates {
    builder.add(date, (at % 10_000).zero_pad(4))
    if at % 2 == 0 { periods.push(Period { first: date, last: date }) }
  }

  (history, even) = (builder.finish(), Season(periods.reversed()))
  odd = Season([all_time]).difference(even)
  insist(history.count_during("", even) == periods.size, "every other day is counted")
  insist(history.nth_during("", periods.size - 1, even)?.date == all_time.last, "the last is found")
  insist(history.loans_during(odd).count() == dates.size / 2, "the others are read back")
  insist(history.breakdown_during("000", odd).subdivisions.size == 5, "they're broken down")
  insist(history.busiest_during("", 1, odd, levels: 4)[0].subject == "0001", "one is busiest")
  insist(history.risers("", even, odd, 10_000, levels: 4).size == 5000, "the odd marks rose")
}

fn check_question(library: Library, history: History, subject: Str, period: Period) {
  var n = 0, own = 0, subdivisions = Map<Text, Int>()
  for position in 0..library.loans.size {
    loan = loan_at(library, position)
    if not period.first <= loan.date <= period.last or not loan.mark.starts_with(subject) {
      continue
    }

    insist(history.nth(subject, n, period) == loan, "loan {n} of {subject} is found")
    n += 1

    // These marks begin with a digit, end in a letter, and never have two points or spaces in a
    // row.
    if loan.mark[subject.size] == ' ' and not subject.has(' ') {
      own += 1
      continue
    }

    length = subject.size + if loan.mark[subject.size] is '.' | ' ' { 2 } else { 1 }
    subdivisions.increment(loan.mark[..length])
  }

  insist(history.count(subject, period) == n, "{subject} is counted")
  in_order = subdivisions.into_list().sorted()
  insist(history.breakdown(subject, period).own == own, "{subject} has its own loans")
  parts = history.breakdown(subject, period).subdivisions
  insist(
    parts.map(found => (Text(found.subject), Int(found.loans))) == in_order,
    "it's broken down",
  )

  expected = in_order.sorted_by(((name, loans)) => (-loans, name[..]))
  listed = history.busiest(subject, 5, period).map(found => (Text(found.subject), Int(found.loans)))
  insist(listed == expected.first_items(5), "the busiest under {subject} are listed")
}

// Each mark begins the next, so the trie has a level for each.
fn check_a_deep_trie() {
  depth = 10_000
  longest = "7".repeat(depth)
  var builder = Builder.new()
  for length in 1..=depth {
    builder.add(Date { year: 2027, month: 1, day: 8 }, longest[..length])
  }

  history = builder.finish()

  insist(
    history.loans().all(loan => loan.mark.size == loan.position + 1),
    "deep marks are read back",
  )
  insist(history.get(depth - 1)?.mark == longest, "the deepest mark is fetched")
  insist(history.nth(longest, 0)?.position == depth - 1, "the deepest mark is found")
  insist(history.count(longest[..depth - 9]) == 10, "a deep subject is counted")
  insist(history.busiest("", 9, levels: depth).map(found => found.loans) == [1], "it's listed")

  always = Season([all_time])
  insist(history.breakdown_during(longest, always).own == 1, "it's broken down in a season")
  insist(history.risers("", Season([]), always, 9, levels: depth).size == 1, "it rose")
}

// A mark at every width up to 10,000, and then with an indent that's far wider than any mark.
fn check_many_indents() {
  widths = List.filled_by(10_000, width => width) + [10_000_000]
  spaces = " ".repeat(10_000_000)
  var builder = Builder.new()
  for width in widths {
    for mark in ["", "516", "516.3 HAR"] {
      builder.add(Date { year: 2027, month: 1, day: 9 }, "{spaces[..width]}{mark}")
    }
  }

  (history, always) = (builder.finish(), Season([all_time]))
  insist(
    history.loans().all(loan => {
      loan.mark.size == widths[loan.position / 3] + [0, 3, 9][loan.position % 3]
        and history.get(loan.position) == loan
    }),
    "every indent is read back",
  )
  insist(history.count(spaces) == history.size(), "a subject of spaces is the whole library")
  insist(history.nth("516.", 10_000)?.mark == "{spaces}516.3 HAR", "the widest is found")
  insist(history.breakdown("").own == widths.size, "marks of spaces are the library's own")
  insist(history.breakdown_during("{spaces}516", always).own == widths.size, "516 has its own")
  risers = history.risers("", Season([]), always, 9, levels: 4)
  insist(risers.map(found => found.second) == [widths.size], "the widths make one riser")
}

fn loan_at(library: Library, position: Size) -> Loan {
  entry = library.loans[position]
  Loan { position, date: entry.date, mark: library.marks[entry.title] }
}
