// A mix of questions to put to a history, and a checksum of their answers.
import borrowing { History, Loan, Period, Subdivision }
import random
import ../support/made_up { Library }

pub table Kind | tenths: Int {
  count        | 5
  rank         | 1
  nth          | 1
  get          | 1
  breakdown    | 1
  busiest      | 1
}

// `number` is a position, an n or a number of levels, for the kinds that take one.
pub data Question { kind: Kind, subject: Text, period: Period, number: Size }

pub fn mixed(edit rng: random.Rng, library: Library, history: History, n: Size) -> List<Question> {
  kinds = Kind.all.flat_map(kind => List.filled(kind.tenths, kind))
  List.filled_by(n, _ => {
    kind = kinds[rng.below(kinds.size)]
    subject = library.any_subject(edit rng, rng.between(0, 6))
    period = made_up.any_period(edit rng)
    number = match kind {
      :count | :breakdown => 0
      :rank | :get => rng.below(history.size())
      :nth => rng.below(max(history.count(subject, period), 1))
      :busiest => rng.between(1, 3)
    }

    Question { kind, subject, period, number }
  })
}

// Two builds that give the same answers have the same sum.
pub type Checksum { pub readonly sum: Int = 0 }

pub fn Checksum.new() -> Checksum { Checksum {} }

pub fn Checksum.ask(edit self, history: History, question: Question) {
  Question { kind, subject, period, number } = question
  match kind {
    :count => @add(history.count(subject, period))
    :rank => @add(history.rank(subject, number))
    :nth => if history.nth(subject, number, period) is some(loan) { @add_loan(loan) }
    :get => if history.get(number) is some(loan) { @add_loan(loan) }
    :breakdown => {
      breakdown = history.breakdown(subject, period)
      @add(breakdown.own)
      @add_list(breakdown.subdivisions)
    }
    :busiest => @add_list(history.busiest(subject, 10, period, levels: number))
  }
}

pub fn Checksum.add_loan(edit self, loan: Loan) {
  @add(loan.position + loan.date.day)
  @add_name(loan.mark)
}

fn Checksum.add_list(edit self, subdivisions: [Subdivision]) {
  for subdivision in subdivisions {
    @add(subdivision.loans)
    @add_name(subdivision.subject)
  }
}

// It reads the text, as a caller would.
fn Checksum.add_name(edit self, name: Str) { @add(name.size + Int(name.bytes.last() else 0)) }

fn Checksum.add(edit self, n: Int) { @sum = @sum *% 31 +% n }
