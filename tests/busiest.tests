// The busiest subdivisions of a period or a season.
import borrowing { all_time }
import ./answers { pairs }
import ./model
import ./recipes { Recipe, autumn }
import ./samples {
  DayNumber, Draft, Entry, Levels, Limit, days, entries_of, four_days, history_of, january,
  long_list, on_one_day, repeated, subjects_near,
}

test "the busiest subdivisions come first, and ties go by shelf order" {
  history = history_of(january())
  expect pairs(history.busiest("", 1)) == [("5", 6)]
  expect pairs(history.busiest("", 9, levels: 3))
    == [("512", 4), ("823", 2), ("516", 1), ("530", 1)]
  expect pairs(history.busiest("", 2, days(7, 9))) == [("5", 1), ("8", 1)]
  expect history.busiest("", 0) == [] and history.busiest("7", 9) == []
  expect history.busiest("", 9, levels: 1 << 56) == []
}

test "the largest Size serves as no limit" {
  history = history_of(four_days())
  expect pairs(history.busiest("51", Size.largest())) == [("516", 2), ("510", 1), ("512", 1)]
}

test "a subject's own loans don't take a subdivision's place on the list" {
  history = history_of(on_one_day(["51", "51", "51", "512", "516", "516"]))
  expect pairs(history.busiest("51", 2)) == [("516", 2), ("512", 1)]
}

test "a busy subdivision is found on the quieter side of a fork" {
  history = history_of(on_one_day(["1", "2", "3", "4", "9", "9", "9"]))
  expect pairs(history.busiest("", 1)) == [("9", 3)]
}

test "the busiest in a season need not lead in any of its years" {
  history = history_of(
    repeated("2025-10-01", [("510", 3), ("512", 2)])
      + repeated("2026-06-01", [("510", 5)])
      + repeated("2026-10-01", [("516", 3), ("512", 2)])
  )
  expect pairs(history.busiest_during("51", 1, autumn())) == [("512", 4)]
  expect pairs(history.busiest_during("51", 3, autumn())) == [("512", 4), ("510", 3), ("516", 3)]
}

data Question { first: DayNumber, last: DayNumber, limit: Limit, levels: Levels }

fn expect_busiest(entries: [Entry], question: Question) {
  history = history_of(entries)
  period = days(question.first, question.last)
  for subject in subjects_near(entries) {
    listed = pairs(history.busiest(subject, question.limit, period, question.levels))
    expect listed == model.busiest(entries, subject, question.limit, period, question.levels)

    // The spec's rule, by the package's own counts and with no sorting.
    for (name, loans) in listed { expect history.count(name, period) == loans }
    for (name, loans) in model.subdivisions(entries, subject, period, question.levels) {
      if not listed.has((name, loans)) {
        expect listed.all(((_, least)) => history.count(name, period) <= least)
      }
    }
  }
}

test "no omitted subdivision is busier than one on the list" (
  drafts: List<Draft>,
  question: Question,
) {
  expect_busiest(entries_of(drafts), question)
}

test "the busiest agree with a long list" (seed: u16, question: Question) {
  expect_busiest(long_list(seed, 300), question)
}

fn expect_season_busiest(entries: [Entry], recipe: Recipe, limit: Limit, levels: Levels) {
  (history, season, kept) = (history_of(entries), recipe.season(), model.during(entries, recipe))
  for subject in subjects_near(entries) {
    expect pairs(history.busiest_during(subject, limit, season, levels))
      == model.busiest(kept, subject, limit, all_time, levels)
  }
}

test "a season's busiest agree with a plain list" (
  drafts: List<Draft>,
  recipe: Recipe,
  limit: Limit,
  levels: Levels,
) {
  expect_season_busiest(entries_of(drafts), recipe, limit, levels)
}

test "a season's busiest agree with a long list" (
  seed: u16,
  recipe: Recipe,
  limit: Limit,
  levels: Levels,
) {
  expect_season_busiest(long_list(seed, 200), recipe, limit, levels)
}
