// The questions that are asked of a season. The numbered cases are from "Seasons, and what rose
// between them".
import borrowing { Period, Season, all_time }
import random
import ./answers { pairs, parts, positions_of }
import ./model
import ./recipes { Recipe, autumn }
import ./samples {
  Draft, Entry, Levels, Limit, date, entries_in, entries_of, history_of, long_list, period,
  repeated, subjects_near, two_years,
}

test "case 1: every question can be asked of autumn" {
  (history, season) = (history_of(two_years()), autumn())
  expect positions_of(history.loans_during(season)) == [0, 1, 2, 6, 7, 8]
  expect history.count_during("51", season) == 5
  expect parts(history.breakdown_during("51", season)) == (0, [("512", 3), ("516", 2)])
  expect parts(history.breakdown_during("512", season)) == (1, [("512.5", 1), ("512.7", 1)])
  expect history.nth_during("51", 2, season) == history.get(6)
  expect history.nth_during("51", 4, season) == history.get(8)
  expect history.nth_during("51", each(5, -1, Int.min_value(), Int.max_value()), season) is none
}

test "case 2: periods may overlap, touch, repeat and come in any order" {
  history = history_of(two_years())
  season = Season([
    period("2026-09-01", "2026-11-05"),
    period("2025-12-15", "2026-01-01"),
    period("2026-08-31", "2026-10-27"),
    period("2026-09-01", "2026-11-05"),
  ])
  expect positions_of(history.loans_during(season)) == [2, 3, 4, 5, 6, 7, 8]
  expect history.count_during("51", season) == 6
  expect pairs(history.busiest_during("51", 10, season)) == [("512", 3), ("516", 3)]
}

test "case 2: nothing was borrowed in the season of no periods" {
  (history, season, subject) = (history_of(two_years()), Season([]), each("", "51", "512 LAN"))
  expect history.count_during(subject, season) == 0
  expect history.nth_during(subject, each(-1, 0, 1), season) is none
  expect positions_of(history.loans_during(season)) == []
  expect parts(history.breakdown_during(subject, season)) == (0, [])
  expect history.busiest_during(subject, 10, season) == []
}

test "combining seasons keeps the first and last days that a date can have" {
  history = history_of(entries_in("0000-01-01 1\n2027-01-01 2\n9999-12-31 3"))
  (always, middle) = (Season([all_time]), Season([period("0000-01-02", "9999-12-30")]))
  expect history.count_during("", always.difference(middle)) == 2
  expect history.count_during("", always.intersection(always)) == 3
  expect history.count_during("", always.intersection(middle)) == 1
  expect history.count_during("", middle.union(always.difference(middle))) == 3
}

test "case 5: the busiest in a season need not lead in any of its years" {
  history = history_of(
    repeated("2025-10-01", [("510", 3), ("512", 2)])
      + repeated("2026-06-01", [("510", 5)])
      + repeated("2026-10-01", [("516", 3), ("512", 2)])
  )
  expect pairs(history.busiest_during("51", 1, autumn())) == [("512", 4)]
  expect pairs(history.busiest_during("51", 3, autumn())) == [("512", 4), ("510", 3), ("516", 3)]
}

test "case 8: a season may have 50,000 periods" {
  first = date("2000-01-01")
  entries = List.filled_by(100_000, n => {
    Entry {
      date: first.plus_days(n) else panic("that's by 2274"),
      mark: ["510", "512", "516"][n % 3],
    }
  })

  history = history_of(entries)
  season = Season(List.filled_by(50_000, n => {
    Period { first: entries[99_998 - 2 * n].date, last: entries[99_998 - 2 * n].date }
  }))

  expect history.count_during("51", season) == 50_000
  expect history.nth_during("51", 49_999, season)?.position == 99_998
  expect pairs(history.busiest_during("51", 10, season))
    == [("510", 16_667), ("516", 16_667), ("512", 16_666)]
  expect positions_of(history.loans_during(season)) == List.filled_by(50_000, n => 2 * n)
}

test "reading back weekends passes over the weekdays between them" {
  entries = entries_in("""
    2027-01-08 512 LAN
    2027-01-09 516 COX
    2027-01-10 823.7 AUS
    2027-01-11 519 FEL
    2027-01-16   512.7 HAR
    2027-01-18 516 COX
    """)
  weekends = Season([
    period("2027-01-02", "2027-01-03"),
    period("2027-01-09", "2027-01-10"),
    period("2027-01-16", "2027-01-17"),
    period("2027-01-23", "2027-01-24"),
  ])

  history = history_of(entries)
  loans = history.loans_during(weekends).list()
  expect loans == model.loans_at(entries, [1, 2, 4])
  expect loans[2].mark == "  512.7 HAR"
}

// The stretches get closer or further apart now and then, so the reader may change from unpacking
// them one by one to unpacking the rest together at any of them.
test "a season of any days is read back exactly, however many stretches it has" (
  seed: u32,
  marks: u8,
) {
  var rng = random.new(seed), entries = List<Entry>(), periods = List<Period>()
  var wanted = List<Int>(), chance = rng.float()
  for today in date("2027-01-01").through(date("2027-04-30")) {
    if rng.chance(0.03) { chance = rng.float().powi(3) }
    is_wanted = rng.chance(chance)
    if is_wanted { periods.push(Period(today, today)) }
    for _ in 0..rng.below(12) {
      if is_wanted { wanted.push(entries.size) }
      entries.push(Entry { date: today, mark: "{rng.below(1 + Int(marks))}" })
    }
  }

  history = history_of(entries)
  expect history.loans_during(Season(periods)).list() == model.loans_at(entries, wanted)
}

fn expect_same_answers(entries: [Entry], recipe: Recipe) {
  (history, season) = (history_of(entries), recipe.season())
  expect history.loans_during(season).list()
    == model.loans_at(entries, model.season_positions(entries, "", recipe))
  for subject in subjects_near(entries) {
    positions = model.season_positions(entries, subject, recipe)
    expect history.count_during(subject, season) == positions.size
    for n in -1..=positions.size {
      expect history.nth_during(subject, n, season)
        == positions.get(n).map(at => model.loan_at(entries, at))
    }
  }
}

test "a season's answers agree with a plain list" (drafts: List<Draft>, recipe: Recipe) {
  expect_same_answers(entries_of(drafts), recipe)
}

test "a season's answers agree with a long list" (seed: u16, recipe: Recipe) {
  expect_same_answers(long_list(seed, 200), recipe)
}

fn expect_same_lists(entries: [Entry], recipe: Recipe, limit: Limit, levels: Levels) {
  (history, season, kept) = (history_of(entries), recipe.season(), model.during(entries, recipe))
  for subject in subjects_near(entries) {
    expect parts(history.breakdown_during(subject, season))
      == model.breakdown(kept, subject, all_time)
    expect pairs(history.busiest_during(subject, limit, season, levels))
      == model.busiest(kept, subject, limit, all_time, levels)
  }
}

test "a season's subdivisions agree with a plain list" (
  drafts: List<Draft>,
  recipe: Recipe,
  limit: Limit,
  levels: Levels,
) {
  expect_same_lists(entries_of(drafts), recipe, limit, levels)
}

test "a season's subdivisions agree with a long list" (
  seed: u16,
  recipe: Recipe,
  limit: Limit,
  levels: Levels,
) {
  expect_same_lists(long_list(seed, 200), recipe, limit, levels)
}
