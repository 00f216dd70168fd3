import borrowing { Period }
import ./answers { pairs, parts }
import ./model
import ./samples {
  DayNumber, Draft, Entry, Levels, Limit, days, entries_of, history_of, january, long_list,
  on_one_day, subjects_near,
}

test "a subdivision is one character longer, and has loans in the period" {
  history = history_of(january())
  expect pairs(history.breakdown("").subdivisions) == [("5", 6), ("8", 2)]
  expect pairs(history.breakdown("8").subdivisions) == [("82", 2)]
  expect pairs(history.breakdown("51", days(3, 9)).subdivisions) == [("512", 3)]
  expect history.breakdown("823").own == 2 and history.breakdown("823").subdivisions == []
  expect history.breakdown("7").own == 0 and history.breakdown("7").subdivisions == []
}

test "punctuation isn't a subdivision by itself" {
  history = history_of(on_one_day(["512.5", "512", "512.", "512 ART", "512.7", "512.55"]))
  breakdown = history.breakdown("512")
  expect breakdown.own == 3
  expect pairs(breakdown.subdivisions) == [("512.5", 2), ("512.7", 1)]
}

test "a subdivision's name never ends inside a character" {
  history = history_of(on_one_day(["Bé1", "Bè", "Bé2", "B📚", "B📖"]))
  expect pairs(history.breakdown("B").subdivisions)
    == [("Bè", 1), ("Bé", 2), ("B📖", 1), ("B📚", 1)]
}

fn expect_same_breakdowns(entries: [Entry], period: Period) {
  history = history_of(entries)
  for subject in subjects_near(entries) {
    breakdown = history.breakdown(subject, period)
    expect parts(breakdown) == model.breakdown(entries, subject, period)

    // The spec's rule, with no model: each part is counted again as a subject in its own right.
    in_subdivisions =
      breakdown.subdivisions.sum(narrower => history.count(narrower.subject, period))
    expect history.count(subject, period) == breakdown.own + in_subdivisions
  }
}

test "a count is the subject's own loans plus its subdivisions'" (
  drafts: List<Draft>,
  a: DayNumber,
  b: DayNumber,
) {
  expect_same_breakdowns(entries_of(drafts), days(a, b))
}

test "breakdowns agree with a long list" (seed: u16, a: DayNumber, b: DayNumber) {
  expect_same_breakdowns(long_list(seed, 300), days(a, b))
}

test "the busiest subdivisions come first, and ties go by shelf order" {
  history = history_of(january())
  expect pairs(history.busiest("", 1)) == [("5", 6)]
  expect pairs(history.busiest("", 9, levels: 3))
    == [("512", 4), ("823", 2), ("516", 1), ("530", 1)]
  expect pairs(history.busiest("", 2, days(7, 9))) == [("5", 1), ("8", 1)]
  expect history.busiest("", 0) == [] and history.busiest("7", 9) == []
  expect history.busiest("", 9, levels: 1 << 56) == []
}

test "a subject's own loans don't take a subdivision's place on the list" {
  history = history_of(on_one_day(["51", "51", "51", "512", "516", "516"]))
  expect pairs(history.busiest("51", 2)) == [("516", 2), ("512", 1)]
}

test "a busy subdivision is found on the quieter side of a fork" {
  history = history_of(on_one_day(["1", "2", "3", "4", "9", "9", "9"]))
  expect pairs(history.busiest("", 1)) == [("9", 3)]
}

data Question { first: DayNumber, last: DayNumber, limit: Limit, levels: Levels }

fn expect_busiest(entries: [Entry], question: Question) {
  history = history_of(entries)
  period = days(question.first, question.last)
  for subject in subjects_near(entries) {
    listed = pairs(history.busiest(subject, question.limit, period, question.levels))
    expect listed == model.busiest(entries, subject, question.limit, period, question.levels)

    // The spec's rule, by the package's own counts and with no sorting.
    for (name, loans) in listed { expect history.count(name, period) == loans }
    for (name, loans) in model.subdivisions(entries, subject, period, question.levels) {
      if not listed.has((name, loans)) {
        expect listed.all(((_, least)) => history.count(name, period) <= least)
      }
    }
  }
}

test "no omitted subdivision is busier than one on the list" (
  drafts: List<Draft>,
  question: Question,
) {
  expect_busiest(entries_of(drafts), question)
}

test "the busiest agree with a long list" (seed: u16, question: Question) {
  expect_busiest(long_list(seed, 300), question)
}
