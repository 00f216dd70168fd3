// Times the questions about ten autumns of main.stet's library, against asking of each in turn.
import borrowing { History, MonthDay, Period, Season }
import random
import time { Date }
import ../support/made_up { Library }

type Kind = count | nth | breakdown | busiest | risers

// `n` is for the nth loan, and `levels` for the lists.
data Question { subject: Text, n: Size, levels: Size }

fn main() {
  var rng = random.new(1)
  library = Library.new(edit rng, 1_000_000, 10_000_000)
  history = library.history()
  terms = List.filled_by(10, n => autumn_of(2017 + n))

  started = Clock.monotonic()
  yearly = Season.yearly(MonthDay { month: 9, day: 1 }, MonthDay { month: 12, day: 15 })
  Console.print("making a yearly season: {(Clock.monotonic() - started).micros()} µs")

  (listed, early) = (Season(terms), Season(terms[..5]))
  questions = List.filled_by(20_000, _ => {
    subject = library.any_subject(edit rng, rng.between(0, 6))
    n = rng.below(max(history.count_during(subject, yearly), 1))
    Question { subject, n, levels: rng.between(1, 3) }
  })

  for kind in Kind.all {
    in_turn = time_each(questions, question => ask_in_turn(history, kind, question, terms))
    of_list = time_each(questions, question => ask(history, kind, question, listed, early))
    of_yearly = time_each(questions, question => ask(history, kind, question, yearly, early))
    Console.print("{kind.name}: in turn {in_turn}, ten periods {of_list}, yearly {of_yearly}")
  }
}

fn autumn_of(year: time.Year) -> Period {
  Period { first: Date { year, month: 9, day: 1 }, last: Date { year, month: 12, day: 15 } }
}

// The risers are from the first five autumns to all ten.
fn ask(history: History, kind: Kind, question: Question, season: Season, early: Season) -> Int {
  Question { subject, n, levels } = question
  match kind {
    :count => history.count_during(subject, season)
    :nth => history.nth_during(subject, n, season)?.position else 0
    :breakdown => history.breakdown_during(subject, season).subdivisions.size
    :busiest => history.busiest_during(subject, 10, season, levels).size
    :risers => history.risers(subject, early, season, 10, levels).size
  }
}

// The nearest that periods can come. Each term is asked for its share of the nth loan.
fn ask_in_turn(history: History, kind: Kind, question: Question, terms: [Period]) -> Int {
  Question { subject, n, levels } = question
  terms.sum(term => match kind {
    :count => history.count(subject, term)
    :nth => history.nth(subject, n / terms.size, term)?.position else 0
    :breakdown => history.breakdown(subject, term).subdivisions.size
    :busiest | :risers => history.busiest(subject, 10, term, levels).size
  })
}

// The answers are added up and shown, so that none of the work can be left out.
fn time_each(questions: [Question], answer: fn(Question) -> Int) -> Text {
  started = Clock.monotonic()
  total = questions.sum(answer)
  "{(Clock.monotonic() - started).micros() * 1000 / questions.size} ns (sum {total})"
}
