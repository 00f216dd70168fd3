import borrowing { Builder, Period }
import time { Date }
import ./model
import ./samples { DayNumber, Draft, Entry, day, days, entries_of, history_of, january, long_list }

fn expect_read_back(entries: [Entry]) {
  history = history_of(entries)
  expect history.size() == entries.size
  loans = model.all_loans(entries)
  for position, loan in loans { expect history.get(position) == loan }
  expect history.loans().list() == loans
  expect history.get(-1) is none and history.get(entries.size) is none
}

test "the loans are read back as they were added" (drafts: List<Draft>) {
  expect_read_back(entries_of(drafts))
}

test "a long list is read back" (seed: u16) { expect_read_back(long_list(seed, 1000)) }

test "a list with no loans, one mark or an empty mark is read back" {
  expect_read_back([])
  expect_read_back(january())
  expect_read_back(List.filled(each(1, 200), Entry { date: day(1), mark: each("", "512") }))
}

fn expect_period_read_back(entries: [Entry], period: Period) {
  history = history_of(entries)
  expected = model.loans_at(entries, model.positions(entries, "", period))
  expect history.loans(period).list() == expected
}

test "a period's loans are read back" (drafts: List<Draft>, a: DayNumber, b: DayNumber) {
  expect_period_read_back(entries_of(drafts), days(a, b))
}

test "a period of a long list is read back" (seed: u16, a: DayNumber, b: DayNumber) {
  expect_period_read_back(long_list(seed, 1000), days(a, b))
}

test "a loan that's out of order is refused, and leaves no trace" {
  var builder = Builder.new()
  builder.add(day(5), "512")
  expect builder.add(day(4), "823") fails :out_of_order(_, _)
  builder.add(day(5), "516")
  history = builder.finish()
  expect history.size() == 2 and history.get(0)?.mark == "512" and history.get(1)?.mark == "516"
}

test "a refusal names both dates" {
  var builder = Builder.new(), message = ""
  builder.add(day(5), "512")
  builder.add(day(3), "823") catch e { message = "{e}" }
  expect message == "a loan on 2027-01-03 can't follow one on 2027-01-05"
}

test "after a mistyped year, each later loan is refused with both dates" {
  var builder = Builder.new(), messages = List<Text>()
  builder.add(Date { year: 2207, month: 1, day: 1 }, "512")
  for number in [2, 3] {
    builder.add(day(number), "823") catch e { messages.push("{e}") }
  }

  expect messages == [
    "a loan on 2027-01-02 can't follow one on 2207-01-01",
    "a loan on 2027-01-03 can't follow one on 2207-01-01",
  ]
  expect builder.finish().size() == 1
}
