// Adding loans to a Builder, and the ones that it refuses.
import borrowing { Builder }
import time { Date }
import ./samples { day }

test "a loan that's out of order is refused, and leaves no trace" {
  var builder = Builder.new()
  builder.add(day(5), "512")
  expect builder.add(day(4), "823") fails :out_of_order(_, _)
  builder.add(day(5), "516")
  history = builder.finish()
  expect history.size() == 2 and history.get(0)?.mark == "512" and history.get(1)?.mark == "516"
}

test "a refusal names both dates" {
  var builder = Builder.new(), message = ""
  builder.add(day(5), "512")
  builder.add(day(3), "823") catch e { message = "{e}" }
  expect message == "a loan on 2027-01-03 can't follow one on 2027-01-05"
}

test "after a mistyped year, each later loan is refused with both dates" {
  var builder = Builder.new(), messages = List<Text>()
  builder.add(Date { year: 2207, month: 1, day: 1 }, "512")
  for number in [2, 3] {
    builder.add(day(number), "823") catch e { messages.push("{e}") }
  }

  expect messages == [
    "a loan on 2027-01-02 can't follow one on 2207-01-01",
    "a loan on 2027-01-03 can't follow one on 2207-01-01",
  ]
  expect builder.finish().size() == 1
}

test "finishing a copy of a builder leaves the original free to go on" {
  var builder = Builder.new()
  builder.add(day(4), "516 COX")
  builder.add(day(5), "512 LAN")
  first = (copy builder).finish()
  builder.add(day(6), "510 HAR")
  builder.add(day(7), "516 COX")
  second = builder.finish()

  expect first.size() == 2 and first.count("516") == 1 and first.count("510") == 0
  expect first.get(0)?.mark == "516 COX"
  expect second.size() == 4 and second.count("516") == 2 and second.count("510") == 1
}
