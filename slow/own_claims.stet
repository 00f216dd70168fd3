// Makes claims of its own, which its release has to prove from the package's.
import borrowing { Builder, History, Season, all_time, season_count }
import time { Date }

fn main() {
  var builder = Builder.new()
  builder.add(Date { year: 2027, month: 1, day: 4 }, "512.5 STR")
  (history, always) = (builder.finish(), Season([all_time]))
  Console.print("{loans_of(history, "51", always)} {first_position(history, always) else -1}")
}

fn loans_of(history: History, subject: Str, season: Season) -> Int {
  claim never panics
  claim result == season_count(history.entries, subject, season)

  history.count_during(subject, season)
}

fn first_position(history: History, season: Season) -> Size? {
  claim never panics
  claim terminates
  claim if result is some(position) { position < history.entries.size }

  var loans = history.loans_during(season)
  loans.next()?.position
}
