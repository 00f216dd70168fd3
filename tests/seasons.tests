// The questions that are asked of a season. The numbered cases are from "Seasons, and what rose
// between them".
import borrowing { Period, Season, all_time }
import ./model
import ./recipes { Recipe, date, entries_in, period, two_years }
import ./samples { Draft, Entry, entries_of, history_of, long_list, subjects_near }

test "case 2: periods may overlap, touch, repeat and come in any order" {
  history = history_of(two_years())
  season = Season([
    period("2026-09-01", "2026-11-05"),
    period("2025-12-15", "2026-01-01"),
    period("2026-08-31", "2026-10-27"),
    period("2026-09-01", "2026-11-05"),
  ])
  expect history.count_during("51", season) == 6
}

test "case 2: nothing was borrowed in the season of no periods" {
  (history, season, subject) = (history_of(two_years()), Season([]), each("", "51", "512 LAN"))
  expect history.count_during(subject, season) == 0
}

test "combining seasons keeps the first and last days that a date can have" {
  history = history_of(entries_in("0000-01-01 1\n2027-01-01 2\n9999-12-31 3"))
  (always, middle) = (Season([all_time]), Season([period("0000-01-02", "9999-12-30")]))
  expect history.count_during("", always.difference(middle)) == 2
  expect history.count_during("", always.intersection(always)) == 3
  expect history.count_during("", always.intersection(middle)) == 1
  expect history.count_during("", middle.union(always.difference(middle))) == 3
}

test "case 8: a season may have 50,000 periods" {
  first = date("2000-01-01")
  entries = List.filled_by(100_000, n => {
    Entry {
      date: first.plus_days(n) else panic("that's by 2274"),
      mark: ["510", "512", "516"][n % 3],
    }
  })

  history = history_of(entries)
  season = Season(List.filled_by(50_000, n => {
    Period { first: entries[99_998 - 2 * n].date, last: entries[99_998 - 2 * n].date }
  }))

  expect history.count_during("51", season) == 50_000
}

fn expect_same_answers(entries: [Entry], recipe: Recipe) {
  (history, season) = (history_of(entries), recipe.season())
  for subject in subjects_near(entries) {
    positions = model.season_positions(entries, subject, recipe)
    expect history.count_during(subject, season) == positions.size
  }
}

test "a season's answers agree with a plain list" (drafts: List<Draft>, recipe: Recipe) {
  expect_same_answers(entries_of(drafts), recipe)
}

test "a season's answers agree with a long list" (seed: u16, recipe: Recipe) {
  expect_same_answers(long_list(seed, 200), recipe)
}
