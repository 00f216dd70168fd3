// A subject's count in a period or a season, and its rank.
import borrowing { Period, all_time }
import ./model
import ./recipes { Recipe }
import ./samples {
  DayNumber, Draft, Entry, days, entries_of, history_of, january, long_list, subjects_near,
}

test "a count covers a subject's subdivisions, and both days of its period" {
  history = history_of(january())
  expect history.count("") == 8 and history.count("5") == 6 and history.count("512") == 4
  expect history.count("51", days(2, 4)) == 4 and history.count("51", days(1, 1)) == 1
  expect history.count("", days(5, 6)) == 0 and history.count("", days(10, 99)) == 0
}

test "a subject that only agrees with a mark at the forks has no loans" {
  history = history_of(january())
  expect history.count(each("833", "824", "8230", "512,5", "4", "9")) == 0
}

test "an empty history has no loans of anything" {
  history = history_of([])
  expect history.count(each("", "5")) == 0 and history.rank("", 0) == 0
}

fn expect_same_counts(entries: [Entry], period: Period) {
  history = history_of(entries)
  for subject in subjects_near(entries) {
    expect history.count(subject, period) == model.positions(entries, subject, period).size
  }
}

test "counts agree with a plain list" (drafts: List<Draft>, a: DayNumber, b: DayNumber) {
  expect_same_counts(entries_of(drafts), days(a, b))
}

test "counts agree with a long list" (seed: u16, a: DayNumber, b: DayNumber) {
  expect_same_counts(long_list(seed, 300), days(a, b))
}

test "a rank counts the subject's loans before a position" (drafts: List<Draft>) {
  entries = entries_of(drafts)
  history = history_of(entries)
  for subject in subjects_near(entries) {
    positions = model.positions(entries, subject, all_time)
    for end in 0..=entries.size {
      expect history.rank(subject, end) == positions.count(position => position < end)
    }
  }
}

fn expect_same_season_counts(entries: [Entry], recipe: Recipe) {
  (history, season) = (history_of(entries), recipe.season())
  for subject in subjects_near(entries) {
    expect history.count_during(subject, season)
      == model.season_positions(entries, subject, recipe).size
  }
}

test "a season's counts agree with a plain list" (drafts: List<Draft>, recipe: Recipe) {
  expect_same_season_counts(entries_of(drafts), recipe)
}

test "a season's counts agree with a long list" (seed: u16, recipe: Recipe) {
  expect_same_season_counts(long_list(seed, 200), recipe)
}
