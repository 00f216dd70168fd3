// Seasons that come round every year.
import borrowing { History, MonthDay, NoSuchDay, Season }
import time { Date }
import ./answers { positions_of }
import ./model
import ./recipes { autumn, yearly }
import ./samples { Entry, date, history_of, period, two_years }

// A loan on each date, with its position as its mark.
fn lent_on(dates: [Date]) -> History {
  history_of(List.filled_by(dates.size, at => Entry { date: dates[at], mark: "{at}." }))
}

// The loans that are read back, which have to be the ones that are counted.
fn positions_in(history: History, season: Season) -> List<Int> {
  counted = List
    .filled_by(history.size(), at => at)
    .filter(at => history.count_during("{at}.", season) == 1)
  expect positions_of(history.loans_during(season)) == counted
  counted
}

test "a yearly season may run over New Year, and be combined with others" {
  history = lent_on(two_years().map(entry => entry.date))
  christmas = yearly(12, 16, 1, 1)
  expect positions_in(history, christmas) == [3, 4]
  expect positions_in(history, christmas.union(autumn())) == [0, 1, 2, 3, 4, 6, 7, 8]
  expect positions_in(history, autumn().difference(yearly(10, 26, 10, 30))) == [0, 2, 6, 8]

  all_2026 = Season([period("2026-01-01", "2026-12-31")])
  expect positions_in(history, autumn().intersection(all_2026)) == [6, 7, 8]
  expect positions_in(history, yearly(9, 2, 9, 1)) == [0, 1, 2, 3, 4, 5, 6, 7, 8]
  expect positions_in(history, autumn().difference(autumn())) == []
}

test "29 February may be at either end, and the first and last years count" {
  dates = "0000-01-01 2027-02-28 2027-03-01 2028-02-28 2028-02-29 2028-03-01 9999-12-31"
  history = lent_on(dates.words().map(date))
  expect positions_in(history, yearly(2, 29, 2, 29)) == [4]
  expect positions_in(history, yearly(2, 1, 2, 29)) == [1, 3, 4]
  expect positions_in(history, yearly(2, 29, 3, 1)) == [2, 4, 5]
  expect positions_in(history, yearly(3, 1, 2, 28)) == [0, 1, 2, 3, 5, 6]
  expect positions_in(history, yearly(12, 16, 1, 1)) == [0, 6]
}

test "a day that no year has is refused, and the refusal says which" {
  expect yearly(2, 30, 12, 15) fails :first(MonthDay { month: 2, day: 30 })
  expect yearly(9, 1, 4, 31) fails :last(MonthDay { month: 4, day: 31 })
  expect yearly(2, 30, 4, 31) fails :first(MonthDay { month: 2, day: 30 })
  expect "{NoSuchDay.first(MonthDay { month: 2, day: 30 })}"
    == "a season can't start on day 30 of month 2, which no year has"
  expect "{NoSuchDay.last(MonthDay { month: 4, day: 31 })}"
    == "a season can't end on day 31 of month 4, which no year has"
}

test "numbers that are no month or day at all are refused too" {
  wrong = each(Int.min_value(), -1, 0, 32, 257, Int.max_value())
  expect yearly(wrong, 1, 1, 1) fails :first(_) and yearly(1, wrong, 1, 1) fails :first(_)
  expect yearly(1, 1, wrong, 1) fails :last(_) and yearly(1, 1, 1, wrong) fails :last(_)
  expect yearly(13, 1, 1, 1) fails :first(_)
}

type DayOfYear = Int where 0 <= it < 366

// Each day of the first and last years, and of some that do and don't have 29 February.
fn expect_same_days(first: Date, last: Date) {
  dates = [0, 1900, 2027, 2028, 9999].flat_map(year => {
    date("{year.zero_pad(4)}-01-01").through(date("{year.zero_pad(4)}-12-31"))
  })

  expect positions_in(lent_on(dates), yearly(first.month, first.day, last.month, last.day))
    == List.filled_by(dates.size, at => at).filter(at => model.is_in_yearly(dates[at], first, last))
}

test "a day is in a yearly season by its month and day alone" (a: DayOfYear, b: DayOfYear) {
  year = date("2028-01-01").through(date("2028-12-31"))
  expect_same_days(year[a], year[b])
}

test "a yearly season has the right days when it ends near a leap day or New Year" {
  edges = ["01-01", "02-28", "02-29", "03-01", "12-31"].map(edge => date("2028-{edge}"))
  expect_same_days(each(edges), each(edges))
}
