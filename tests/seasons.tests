// Making periods, and making and combining seasons of them.
import borrowing { BackwardPeriod, Period, Season, all_time }
import ./answers { pairs, parts, positions_of, rows }
import ./model
import ./recipes { autumn }
import ./samples { Entry, date, day, days, entries_in, history_of, on_days, period, two_years }

test "every question can be asked of autumn" {
  (history, season) = (history_of(two_years()), autumn())
  expect positions_of(history.loans_during(season)) == [0, 1, 2, 6, 7, 8]
  expect history.count_during("51", season) == 5
  expect parts(history.breakdown_during("51", season)) == (0, [("512", 3), ("516", 2)])
  expect parts(history.breakdown_during("512", season)) == (1, [("512.5", 1), ("512.7", 1)])
  expect history.nth_during("51", 2, season) == history.get(6)
  expect history.nth_during("51", 4, season) == history.get(8)
  expect history.nth_during("51", each(5, -1, Int.min_value(), Int.max_value()), season) is none
}

test "periods may overlap, touch, repeat and come in any order" {
  history = history_of(two_years())
  season = Season([
    period("2026-09-01", "2026-11-05"),
    period("2025-12-15", "2026-01-01"),
    period("2026-08-31", "2026-10-27"),
    period("2026-09-01", "2026-11-05"),
  ])
  expect positions_of(history.loans_during(season)) == [2, 3, 4, 5, 6, 7, 8]
  expect history.count_during("51", season) == 6
  expect pairs(history.busiest_during("51", 10, season)) == [("512", 3), ("516", 3)]
}

test "nothing was borrowed in the season of no periods" {
  (history, season, subject) = (history_of(two_years()), Season([]), each("", "51", "512 LAN"))
  expect history.count_during(subject, season) == 0
  expect history.nth_during(subject, each(-1, 0, 1), season) is none
  expect positions_of(history.loans_during(season)) == []
  expect parts(history.breakdown_during(subject, season)) == (0, [])
  expect history.busiest_during(subject, 10, season) == []
}

test "some or all of a season's stretches may have no loans" {
  entries = on_days([(4, "512 LAN"), (8, " 516 COX"), (12, "823 AUS")])
  history = history_of(entries)
  patchy = Season([days(1, 2), days(4, 4), days(6, 6), days(8, 8), days(10, 10), days(20, 21)])
  expect history.loans_during(patchy).list() == model.loans_at(entries, [0, 1])

  quiet = Season([days(1, 31)]).difference(Season([days(4, 4), days(8, 8), days(12, 12)]))
  expect history.loans_during(quiet).list() == [] and history.count_during("", quiet) == 0
  expect parts(history.breakdown_during("", quiet)) == (0, [])
  expect rows(history.risers("51", quiet, patchy, 10)) == [("512", 0, 1), ("516", 0, 1)]
}

test "combining seasons keeps the first and last days that a date can have" {
  history = history_of(entries_in("0000-01-01 1\n2027-01-01 2\n9999-12-31 3"))
  (always, middle) = (Season([all_time]), Season([period("0000-01-02", "9999-12-30")]))
  expect history.count_during("", always.difference(middle)) == 2
  expect history.count_during("", always.intersection(always)) == 3
  expect history.count_during("", always.intersection(middle)) == 1
  expect history.count_during("", middle.union(always.difference(middle))) == 3
}

test "a season may have 50,000 periods" {
  first = date("2000-01-01")
  entries = List.filled_by(100_000, n => {
    Entry {
      date: first.plus_days(n) else panic("that's by 2274"),
      mark: ["510", "512", "516"][n % 3],
    }
  })

  history = history_of(entries)
  season = Season(List.filled_by(50_000, n => {
    Period { first: entries[99_998 - 2 * n].date, last: entries[99_998 - 2 * n].date }
  }))

  expect history.count_during("51", season) == 50_000
  expect history.nth_during("51", 49_999, season)?.position == 99_998
  expect pairs(history.busiest_during("51", 10, season))
    == [("510", 16_667), ("516", 16_667), ("512", 16_666)]
  expect positions_of(history.loans_during(season)) == List.filled_by(50_000, n => 2 * n)
}

test "a period can't end before it starts" {
  expect Period(day(2), day(1)) fails BackwardPeriod { .. }
  expect Period(day(2), day(2)) == days(2, 2)
  expect "{BackwardPeriod { first: day(2), last: day(1) }}"
    == "a period can't start on 2027-01-02 and end on 2027-01-01"
}
