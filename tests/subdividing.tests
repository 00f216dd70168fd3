import borrowing { Period, Subdivision }
import ./model
import ./samples {
  DayNumber, Draft, Entry, day, days, entries_of, history_of, january, long_list, subjects_near,
}

fn pairs(subdivisions: [Subdivision]) -> List<(Text, Int)> {
  subdivisions.map(each_one => (Text(each_one.subject), Int(each_one.loans)))
}

fn on_one_day(marks: [Str]) -> List<Entry> { marks.map(mark => Entry { date: day(1), mark }) }

test "a subdivision is one character longer, and has loans in the period" {
  history = history_of(january())
  expect pairs(history.breakdown("").subdivisions) == [("5", 6), ("8", 2)]
  expect pairs(history.breakdown("8").subdivisions) == [("82", 2)]
  expect pairs(history.breakdown("51", days(3, 9)).subdivisions) == [("512", 3)]
  expect history.breakdown("823").own == 2 and history.breakdown("823").subdivisions == []
  expect history.breakdown("7").own == 0 and history.breakdown("7").subdivisions == []
}

test "punctuation isn't a subdivision by itself" {
  history = history_of(on_one_day(["512.5", "512", "512.", "512 ART", "512.7", "512.55"]))
  breakdown = history.breakdown("512")
  expect breakdown.own == 2
  expect pairs(breakdown.subdivisions) == [("512 A", 1), ("512.5", 2), ("512.7", 1)]
}

test "a subdivision's name never ends inside a character" {
  history = history_of(on_one_day(["Bé1", "Bè", "Bé2", "B📚", "B📖"]))
  expect pairs(history.breakdown("B").subdivisions)
    == [("Bè", 1), ("Bé", 2), ("B📖", 1), ("B📚", 1)]
}

fn expect_same_breakdowns(entries: [Entry], period: Period) {
  history = history_of(entries)
  for subject in subjects_near(entries) {
    breakdown = history.breakdown(subject, period)
    expect breakdown.own == model.own_loans(entries, subject, period)
    expect pairs(breakdown.subdivisions) == model.subdivisions(entries, subject, period, 1)

    // The spec's rule, with no model: each part is counted again as a subject in its own right.
    in_subdivisions =
      breakdown.subdivisions.sum(narrower => history.count(narrower.subject, period))
    expect history.count(subject, period) == breakdown.own + in_subdivisions
  }
}

test "a count is the subject's own loans plus its subdivisions'" (
  drafts: List<Draft>,
  a: DayNumber,
  b: DayNumber,
) {
  expect_same_breakdowns(entries_of(drafts), days(a, b))
}

test "breakdowns agree with a long list" (seed: u16, a: DayNumber, b: DayNumber) {
  expect_same_breakdowns(long_list(seed, 300), days(a, b))
}
