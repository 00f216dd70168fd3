// Where a mark's class ends, so that an author's letters are not a subject.
import ./answers { pairs, parts }
import ./samples { algebra, days, history_of, on_days, on_one_day }

test "a loan whose class ends at the subject is its own" {
  history = history_of(algebra())
  expect history.count("512") == 9
  expect parts(history.breakdown("512")) == (6, [("512.5", 1), ("512.7", 2)])
  expect pairs(history.busiest("512", 2)) == [("512.7", 2), ("512.5", 1)]
  expect parts(history.breakdown("512.7")) == (2, [])
}

test "a class that ends before the level takes no place on the list" {
  history = history_of(algebra())
  expect pairs(history.busiest("5", 5, levels: 2)) == [("512", 9)]
  expect pairs(history.busiest("5", 5, levels: 3)) == [("512.7", 2), ("512.5", 1)]
  expect history.busiest("5", 5, levels: 4) == []
}

test "a subject that goes past the class is divided to the end of the mark" {
  history = history_of(algebra())
  expect history.count("512 ") == 5
  expect parts(history.breakdown("512 ")) == (0, [("512 A", 3), ("512 L", 2)])
  expect pairs(history.busiest("512 ", 5, levels: 3)) == [("512 ART", 3), ("512 LAN", 2)]
  expect parts(history.breakdown("512 L")) == (0, [("512 LA", 2)])
  expect history.nth("512 L", 0)?.position == 3 and history.nth("512 L", 0)?.mark == "512 LAN"
}

test "a space before the first digit is part of the class" {
  history = history_of(on_one_day(["QA 76 KNU", "QA 76.73 .P98 2019", "QA 9 END", "REF 516 COX"]))
  expect parts(history.breakdown("QA")) == (0, [("QA 7", 2), ("QA 9", 1)])
  expect parts(history.breakdown("QA 76")) == (1, [("QA 76.7", 1)])
  expect parts(history.breakdown("QA 76.73")) == (1, [])
  expect pairs(history.busiest("QA ", 5, levels: 3)) == [("QA 76.7", 1)]
  expect pairs(history.busiest("REF", 5, levels: 3)) == [("REF 516", 1)]
  expect history.busiest("REF", 5, levels: 4) == []
}

test "only a space ends a class, whatever comes before or after it" {
  history = history_of(on_one_day(["516. COX", "516 2019", "516 ÉLU", "516 ", "516/COX", "516COX"]))
  expect parts(history.breakdown("516")) == (4, [("516/C", 1), ("516C", 1)])
  expect parts(history.breakdown("516.")) == (1, [])
}

test "a mark with no digit is all class, and a number is cut at its first space" {
  history = history_of(on_one_day(["F SMI", "F SMI", "F AUS", "621.381 5 HOR"]))
  expect parts(history.breakdown("F")) == (0, [("F A", 1), ("F S", 2)])
  expect parts(history.breakdown("621.381")) == (1, [])
}

test "a class's own loans are those in the period" {
  loans: List<(Int, Text)> = [
    (4, "516 COX"),
    (5, "516 COX"),
    (10, "516.3 HAR"),
    (11, "516.9 BON"),
    (11, "516.9 BON"),
    (20, "516 COX"),
  ]

  history = history_of(on_days(loans))
  expect parts(history.breakdown("516", days(4, 10))) == (2, [("516.3", 1)])
  expect pairs(history.busiest("516", 1, days(4, 10))) == [("516.3", 1)]
  expect pairs(history.busiest("516", 1)) == [("516.9", 2)]
}

test "authors don't use up the limit, however many there are" {
  var marks = List.filled_by(1000, n => "823 A{n.zero_pad(3)}")
  marks.push("823.7 AUS")
  history = history_of(on_one_day(marks))
  expect parts(history.breakdown("823")) == (1000, [("823.7", 1)])
  expect pairs(history.busiest("823", 1)) == [("823.7", 1)]
  expect pairs(history.busiest("", 3, levels: 4)) == [("823.7", 1)]
}

test "a location with a digit in it is the whole class, unless it's left off" {
  history = history_of(on_one_day(["2F 512.7 HAR", "2F 823 AUS"]))
  expect parts(history.breakdown("2F")) == (2, []) and history.count("2F 51") == 1
  expect parts(history_of(on_one_day(["512.7 HAR", "823 AUS"])).breakdown(""))
    == (0, [("5", 1), ("8", 1)])
}
