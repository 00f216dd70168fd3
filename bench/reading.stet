// Times reading seasons back, and panics if one takes over twice as long as reading everything.
import borrowing { Builder, History, Loan, Loans, Period, Season }
import ./made_up { day, days }

fn main() {
  even = evenly_lent()
  check_the_cases(even)
  time_everyday_seasons("titles lent evenly", even)
}

// A million titles, each lent once a year.
fn evenly_lent() -> History {
  var builder = Builder.new()
  for n in 0..10_000_000 {
    builder.add(day(n * days / 10_000_000), (n * 7919 % 1_000_000).zero_pad(6))
  }

  builder.finish()
}

fn days_where(is_wanted: fn(Int) -> Bool) -> Season {
  Season(List.filled_by(days, n => n).filter(is_wanted).map(n => Period(day(n), day(n))))
}

fn weekdays() -> Season { days_where(n => day(n).weekday() <= 5) }

fn saturdays() -> Season { days_where(n => day(n).weekday() == 6) }

fn every_other_day() -> Season { days_where(n => n % 2 == 0) }

fn a_day_a_year() -> Season { days_where(n => n % 365 == 6) }

// Cases 5 and 6 of "Programs that can't be released, a stalled build, and slow weekdays".
fn check_the_cases(history: History) {
  for (season, expected) in [
    (weekdays(), "7144030, from 2739 2017-01-02 690141 to 9999999 2026-12-31 992081"),
    (every_other_day(), "5000000, from 0 2017-01-01 000000 to 9997261 2026-12-30 309859"),
    (saturdays(), "1426616, from 16430 2017-01-07 109170 to 9986308 2026-12-26 573052"),
    (a_day_a_year(), "27381, from 16430 2017-01-07 109170 to 9014238 2026-01-05 750722"),
  ] {
    loans = history.loans_during(season).list()
    found = "{loans.size}, from {shown(loans[0])} to {shown(loans[loans.size - 1])}"
    if found != expected { panic("the wrong loans were read back") }
  }
}

fn shown(loan: Loan) -> Text { "{loan.position} {loan.date} {loan.mark}" }

fn time_everyday_seasons(library: Str, history: History) {
  Console.print("{library}:")
  check_time("weekdays", history, weekdays())
  check_time("Saturdays", history, saturdays())
  check_time("every other day", history, every_other_day())
}

fn check_time(name: Str, history: History, season: Season) {
  (of_season, of_all) =
    race(() => add_up(history.loans_during(season)), () => add_up(history.loans()))
  Console.print("  {name}: {of_season.ms()} ms, and everything {of_all.ms()} ms")
  if of_season > of_all * 2 { panic("a season took over twice as long as everything") }
}

// Returns the best time of each job. They take turns, so that a busy machine slows them alike.
fn race(first: fn() -> Int, second: fn() -> Int) -> (Duration, Duration) {
  var best = (1h, 1h)
  for _ in 0..3 {
    best = (min(best.0, timed(first)), min(best.1, timed(second)))
  }

  best
}

fn timed(work: fn() -> Int) -> Duration {
  started = Clock.monotonic()
  if work() < 0 {
    panic("the sum is only used so that the work can't be left out")
  }

  Clock.monotonic() - started
}

fn add_up(take loans: Loans) -> Int {
  var sum = 0
  for loan in take loans {
    sum += loan.position + loan.date.day + (loan.mark.bytes.last() else 0)
  }

  sum
}
