// A subject's nth loan in a period or a season.
import borrowing { Loan, Period }
import ./model
import ./recipes { Recipe }
import ./samples {
  DayNumber, Draft, Entry, day, days, entries_of, history_of, january, long_list, subjects_near,
}

test "the nth loan is counted from the start of the period" {
  history = history_of(january())
  expect history.nth("51", 0) == Loan { position: 0, date: day(1), mark: "512.5" }
  expect history.nth("51", 0, days(2, 9)) == Loan { position: 2, date: day(2), mark: "516" }
  expect history.nth("823", 1) == Loan { position: 7, date: day(9), mark: "823" }
}

test "there's no loan before the first or after the last" {
  history = history_of(january())
  expect history.nth("823", each(Int.min_value(), -1, 1, Int.max_value()), days(2, 9)) is none
  expect history.nth("824", 0) is none and history_of([]).nth("", 0) is none
}

fn expect_same_loans(entries: [Entry], period: Period) {
  history = history_of(entries)
  for subject in subjects_near(entries) {
    positions = model.positions(entries, subject, period)
    for n, position in positions {
      expect history.nth(subject, n, period) == model.loan_at(entries, position)
    }

    expect history.nth(subject, -1, period) is none
    expect history.nth(subject, positions.size, period) is none
  }
}

test "the nth loan agrees with a plain list" (drafts: List<Draft>, a: DayNumber, b: DayNumber) {
  expect_same_loans(entries_of(drafts), days(a, b))
}

test "the nth loan agrees with a long list" (seed: u16, a: DayNumber, b: DayNumber) {
  expect_same_loans(long_list(seed, 300), days(a, b))
}

fn expect_same_season_loans(entries: [Entry], recipe: Recipe) {
  (history, season) = (history_of(entries), recipe.season())
  for subject in subjects_near(entries) {
    loans = model.loans_at(entries, model.season_positions(entries, subject, recipe))
    for n in -1..=loans.size {
      expect history.nth_during(subject, n, season) == loans.get(n)
    }
  }
}

test "a season's nth loan agrees with a plain list" (drafts: List<Draft>, recipe: Recipe) {
  expect_same_season_loans(entries_of(drafts), recipe)
}

test "a season's nth loan agrees with a long list" (seed: u16, recipe: Recipe) {
  expect_same_season_loans(long_list(seed, 200), recipe)
}
