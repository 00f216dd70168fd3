// A subject's own loans and its subdivisions', in a period or a season.
import borrowing { Period, all_time }
import ./answers { pairs, parts }
import ./model
import ./recipes { Recipe }
import ./samples {
  DayNumber, Draft, Entry, days, entries_of, history_of, january, long_list, on_one_day,
  subjects_near,
}

test "a subdivision is one character longer, and has loans in the period" {
  history = history_of(january())
  expect pairs(history.breakdown("").subdivisions) == [("5", 6), ("8", 2)]
  expect pairs(history.breakdown("8").subdivisions) == [("82", 2)]
  expect pairs(history.breakdown("51", days(3, 9)).subdivisions) == [("512", 3)]
  expect history.breakdown("823").own == 2 and history.breakdown("823").subdivisions == []
  expect history.breakdown("7").own == 0 and history.breakdown("7").subdivisions == []
}

test "punctuation isn't a subdivision by itself" {
  history = history_of(on_one_day(["512.5", "512", "512.", "512 ART", "512.7", "512.55"]))
  breakdown = history.breakdown("512")
  expect breakdown.own == 3
  expect pairs(breakdown.subdivisions) == [("512.5", 2), ("512.7", 1)]
}

test "capitals and spaces inside a mark make different subjects" {
  history = history_of(on_one_day(["QA76 KNU", "qa76 KNU", "QA7 BEL", "QA 76 KNU"]))
  expect history.count("QA7") == 2 and history.count("qa") == 1
  expect parts(history.breakdown("")) == (0, [("Q", 3), ("q", 1)])
  expect parts(history.breakdown("QA")) == (0, [("QA 7", 1), ("QA7", 2)])
  expect parts(history.breakdown("QA7")) == (1, [("QA76", 1)])
}

test "a subdivision's name never ends inside a character" {
  history = history_of(on_one_day(["Bé1", "Bè", "Bé2", "B📚", "B📖"]))
  expect pairs(history.breakdown("B").subdivisions)
    == [("Bè", 1), ("Bé", 2), ("B📖", 1), ("B📚", 1)]
}

fn expect_same_breakdowns(entries: [Entry], period: Period) {
  history = history_of(entries)
  for subject in subjects_near(entries) {
    breakdown = history.breakdown(subject, period)
    expect parts(breakdown) == model.breakdown(entries, subject, period)

    // The spec's rule, with no model: each part is counted again as a subject in its own right.
    in_subdivisions =
      breakdown.subdivisions.sum(narrower => history.count(narrower.subject, period))
    expect history.count(subject, period) == breakdown.own + in_subdivisions
  }
}

test "a count is the subject's own loans plus its subdivisions'" (
  drafts: List<Draft>,
  a: DayNumber,
  b: DayNumber,
) {
  expect_same_breakdowns(entries_of(drafts), days(a, b))
}

test "breakdowns agree with a long list" (seed: u16, a: DayNumber, b: DayNumber) {
  expect_same_breakdowns(long_list(seed, 300), days(a, b))
}

fn expect_same_season_breakdowns(entries: [Entry], recipe: Recipe) {
  (history, season, kept) = (history_of(entries), recipe.season(), model.during(entries, recipe))
  for subject in subjects_near(entries) {
    expect parts(history.breakdown_during(subject, season))
      == model.breakdown(kept, subject, all_time)
  }
}

test "a season's breakdowns agree with a plain list" (drafts: List<Draft>, recipe: Recipe) {
  expect_same_season_breakdowns(entries_of(drafts), recipe)
}

test "a season's breakdowns agree with a long list" (seed: u16, recipe: Recipe) {
  expect_same_season_breakdowns(long_list(seed, 200), recipe)
}
