// Checks that reading back a season never takes much longer than reading back everything.
import borrowing { Builder, History, Loan, Loans, Period, Season }
import random
import ../support/checking { insist, timed }
import ../support/made_up { Library, day, days }

fn main() {
  var rng = random.new(1)
  time_everyday_seasons(
    "bench/main.stet's library",
    Library.new(edit rng, 1_000_000, 10_000_000).history(),
  )

  even = lent(10_000_000, n => (n * 7919 % 1_000_000).zero_pad(6))
  check_everyday_answers(even)
  time_everyday_seasons("a million titles, lent evenly", even)

  time_any_seasons(
    edit rng,
    "a smaller library",
    Library.new(edit rng, 200_000, 2_000_000).history(),
  )
  time_any_seasons(edit rng, "titles lent evenly", lent(2_000_000, n => "{n * 7919 % 200_000}"))
  time_any_seasons(
    edit rng,
    "titles lent in shelf order",
    lent(2_000_000, n => (n / 10).zero_pad(6)),
  )
  time_any_seasons(edit rng, "few titles", lent(2_000_000, n => "{n * 7919 % 1000}"))
}

// Spreads the loans evenly over the days.
fn lent(loans: Size, mark_at: fn(Size) -> Text) -> History {
  var builder = Builder.new()
  for n in 0..loans { builder.add(day(n * days / loans), mark_at(n)) }
  builder.finish()
}

fn days_where(is_wanted: fn(Int) -> Bool) -> Season {
  Season(List.filled_by(days, n => n).filter(is_wanted).map(n => Period(day(n), day(n))))
}

fn weekdays() -> Season { days_where(n => day(n).weekday() <= 5) }

fn saturdays() -> Season { days_where(n => day(n).weekday() == 6) }

fn every_other_day() -> Season { days_where(n => n % 2 == 0) }

fn a_day_a_year() -> List<Period> { List.filled_by(10, n => days_from(365 * n + 6, 1)) }

fn autumns() -> List<Period> { List.filled_by(10, n => days_from(365 * n + 244, 106)) }

fn days_from(first: Int, length: Int) -> Period { Period(day(first), day(first + length - 1)) }

// Stretches of any length that come round at any interval, over all or part of the ten years.
fn any_pattern(edit rng: random.Rng) -> Season {
  cycle = rng.between(2, 2 << rng.below(10))
  (length, shift) = (rng.between(1, 1 + rng.below(cycle - 1)), rng.below(cycle))
  (first, end) = (max(rng.between(-days, days), 0), rng.between(0, 2 * days))
  days_where(n => first <= n < first + end and (n + shift) % cycle < length)
}

// The seasons that are timed have to be read back rightly, in the library that's lent evenly.
fn check_everyday_answers(history: History) {
  for (season, expected) in [
    (weekdays(), "7144030, from 2739 2017-01-02 690141 to 9999999 2026-12-31 992081"),
    (every_other_day(), "5000000, from 0 2017-01-01 000000 to 9997261 2026-12-30 309859"),
    (saturdays(), "1426616, from 16430 2017-01-07 109170 to 9986308 2026-12-26 573052"),
    (Season(a_day_a_year()), "27381, from 16430 2017-01-07 109170 to 9014238 2026-01-05 750722"),
  ] {
    loans = history.loans_during(season).list()
    found = "{loans.size}, from {shown(loans[0])} to {shown(loans[loans.size - 1])}"
    insist(found == expected, "the loans read back are {expected}, and not {found}")
  }
}

fn shown(loan: Loan) -> Text { "{loan.position} {loan.date} {loan.mark}" }

fn time_everyday_seasons(library: Str, history: History) {
  Console.print("{library}:")
  check_time("weekdays", history, weekdays())
  check_time("Saturdays", history, saturdays())
  check_time("every other day", history, every_other_day())
  check_a_quick_season("ten autumns", history, autumns())
  check_a_quick_season("a day a year", history, a_day_a_year())
}

fn time_any_seasons(edit rng: random.Rng, library: Str, history: History) {
  Console.print("{library}:")
  for _ in 0..16 {
    (a, b) = (any_pattern(edit rng), any_pattern(edit rng))
    season = [a, a.union(b), a.difference(b)][rng.below(3)]
    check_time("{history.count_during("", season)} loans", history, season)
  }
}

// A few stretches shouldn't pay for the loans between them.
fn check_a_quick_season(name: Str, history: History, periods: [Period]) {
  season = Season(periods)
  (of_season, in_turn) = race(
    () => add_up(history.loans_during(season)),
    () => periods.sum(period => add_up(history.loans(period))),
  )

  Console.print("  {name}: {of_season.ms()} ms, and each period in turn {in_turn.ms()} ms")
  insist(of_season <= in_turn * 2, "reading {name} takes at most twice as long as its periods")
}

fn check_time(name: Str, history: History, season: Season) {
  (of_season, of_all) =
    race(() => add_up(history.loans_during(season)), () => add_up(history.loans()))
  Console.print("  {name}: {of_season.ms()} ms, and everything {of_all.ms()} ms")
  insist(of_season <= of_all * 2, "reading {name} takes at most twice as long as everything")
}

// Returns the best time of each job. They take turns, so that a busy machine slows them alike.
// Their sums are only used so that the work can't be left out.
fn race(first: fn() -> Int, second: fn() -> Int) -> (Duration, Duration) {
  var best = (1h, 1h)
  for _ in 0..3 {
    best.0 = min(best.0, timed(() => insist(first() >= 0, "a sum isn't negative")))
    best.1 = min(best.1, timed(() => insist(second() >= 0, "a sum isn't negative")))
  }

  best
}

fn add_up(take loans: Loans) -> Int {
  var sum = 0
  for loan in take loans {
    sum += loan.position + loan.date.day + (loan.mark.bytes.last() else 0)
  }

  sum
}
