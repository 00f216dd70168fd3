// Uses every call in README.md, so that its release needs all of the package's proofs.
import borrowing { Builder, History, MonthDay, Period, Season }
import time { Date }

fn january(day: time.Day) -> Date { Date { year: 2027, month: 1, day } }

fn main() {
  var builder = Builder.new()
  builder.add(january(4), "512.5 STR")
  builder.add(january(5), "823.7 AUS")
  builder.add(january(9), "516 COX")
  builder.add(january(20), "516 COX")
  builder.add(january(1), "519 FEL") catch e { Console.print("{e}") }
  history = builder.finish()

  week = Period.new(january(4), january(10))
  ask_of_a_period(history, week)

  term = Season.yearly(MonthDay { month: 1, day: 5 }, MonthDay { month: 3, day: 31 })
  early = Season.new([week])
  ask_of_seasons(history, term.union(early), term.intersection(early), term.difference(early))
}

fn ask_of_a_period(history: History, week: Period) {
  answers: List<Int> = [
    history.size(),
    history.count("51", week),
    history.nth("51", 1, week)?.position else -1,
    history.busiest("", 1, week, levels: 2)[0].loans,
    history.breakdown("51", week).subdivisions.size,
    history.rank("51", 2),
    history.get(3)?.position else -1,
    history.loans(week).count(),
  ]

  Console.print("{answers}")
}

fn ask_of_seasons(history: History, whole: Season, early: Season, late: Season) {
  answers: List<Int> = [
    history.count_during("51", whole),
    history.nth_during("51", 0, late)?.position else -1,
    history.busiest_during("51", 1, whole)[0].loans,
    history.breakdown_during("", early).subdivisions.size,
    history.loans_during(early).count(),
    history.risers("51", late, whole, 10).size,
  ]

  Console.print("{answers}")
}
