// Reading back the whole list, a period or a season.
import borrowing { Period, Season }
import random
import ./model
import ./recipes { Recipe }
import ./samples {
  DayNumber, Draft, Entry, date, day, days, entries_in, entries_of, four_days, history_of, january,
  long_list, period,
}

fn expect_read_back(entries: [Entry]) {
  history = history_of(entries)
  expect history.size() == entries.size
  loans = model.all_loans(entries)
  for position, loan in loans { expect history.get(position) == loan }
  expect history.loans().list() == loans
  expect history.get(-1) is none and history.get(entries.size) is none
}

test "the loans are read back as they were added" (drafts: List<Draft>) {
  expect_read_back(entries_of(drafts))
}

test "a long list is read back" (seed: u16) { expect_read_back(long_list(seed, 1000)) }

test "a list with no loans, one mark or an empty mark is read back" {
  expect_read_back([])
  expect_read_back(january())
  expect_read_back(List.filled(each(1, 200), Entry { date: day(1), mark: each("", "512") }))
}

fn expect_period_read_back(entries: [Entry], period: Period) {
  history = history_of(entries)
  expected = model.loans_at(entries, model.positions(entries, "", period))
  expect history.loans(period).list() == expected
}

test "a period's loans are read back" (drafts: List<Draft>, a: DayNumber, b: DayNumber) {
  expect_period_read_back(entries_of(drafts), days(a, b))
}

test "a period of a long list is read back" (seed: u16, a: DayNumber, b: DayNumber) {
  expect_period_read_back(long_list(seed, 1000), days(a, b))
}

test "reading back weekends passes over the weekdays between them" {
  entries = entries_in("""
    2027-01-08 512 LAN
    2027-01-09 516 COX
    2027-01-10 823.7 AUS
    2027-01-11 519 FEL
    2027-01-16   512.7 HAR
    2027-01-18 516 COX
    """)
  weekends = Season([
    period("2027-01-02", "2027-01-03"),
    period("2027-01-09", "2027-01-10"),
    period("2027-01-16", "2027-01-17"),
    period("2027-01-23", "2027-01-24"),
  ])

  history = history_of(entries)
  loans = history.loans_during(weekends).list()
  expect loans == model.loans_at(entries, [1, 2, 4])
  expect loans[2].mark == "  512.7 HAR"
}

test "a copy of half-read loans goes on from the same place, and both stay at the end" {
  history = history_of(four_days())
  var loans = history.loans_during(Season([days(4, 4), days(6, 7)]))
  expect loans.next()?.position == 0

  var copied = copy loans
  rest: List<Size?> = [2, 3, none, none]
  for position in rest { expect loans.next()?.position == position }
  for position in rest { expect copied.next()?.position == position }
}

// The stretches get closer or further apart now and then, so the reader may change from unpacking
// them one by one to unpacking the rest together at any of them.
test "a season of any days is read back exactly, however many stretches it has" (
  seed: u32,
  marks: u8,
) {
  var rng = random.new(seed), entries = List<Entry>(), periods = List<Period>()
  var wanted = List<Int>(), chance = rng.float()
  for today in date("2027-01-01").through(date("2027-04-30")) {
    if rng.chance(0.03) { chance = rng.float().powi(3) }
    is_wanted = rng.chance(chance)
    if is_wanted { periods.push(Period(today, today)) }
    for _ in 0..rng.below(12) {
      if is_wanted { wanted.push(entries.size) }
      entries.push(Entry { date: today, mark: "{rng.below(1 + Int(marks))}" })
    }
  }

  history = history_of(entries)
  expect history.loans_during(Season(periods)).list() == model.loans_at(entries, wanted)
}

fn expect_season_read_back(entries: [Entry], recipe: Recipe) {
  history = history_of(entries)
  expected = model.loans_at(entries, model.season_positions(entries, "", recipe))
  expect history.loans_during(recipe.season()).list() == expected
}

test "a season's loans agree with a plain list" (drafts: List<Draft>, recipe: Recipe) {
  expect_season_read_back(entries_of(drafts), recipe)
}

test "a season's loans agree with a long list" (seed: u16, recipe: Recipe) {
  expect_season_read_back(long_list(seed, 200), recipe)
}
