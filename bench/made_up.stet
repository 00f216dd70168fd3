// Ten years of loans at a made-up library, for timing and testing at a real size.
import borrowing { Builder, History, Period }
import random
import time { Date }

const days = 3652

pub data Entry { date: Date, title: Size }

// Loans refer to titles by their positions in `marks`.
pub data Library { marks: List<Text>, loans: List<Entry> }

pub fn Library.new(edit rng: random.Rng, titles: Size, loans: Size) -> Library {
  marks = List.filled_by(titles, _ => dewey_mark(edit rng))

  // A title's popularity is inversely proportional to its place in the list, as in Zipf's law.
  entries = List.filled_by(loans, position => {
    place = F64(titles).pow(rng.float()).to_int_clamped(1, titles)
    Entry { date: day(position * days / loans), title: place - 1 }
  })

  Library { marks, loans: entries }
}

pub fn Library.history(self) -> History {
  var builder = Builder.new()
  for loan in @loans { builder.add(loan.date, @marks[loan.title]) }
  builder.finish()
}

// The beginning of a mark that was borrowed.
pub fn Library.any_subject(self, edit rng: random.Rng, length: Size) -> Text {
  @marks[@loans[rng.below(@loans.size)].title].first_bytes(length)
}

// Twelve weeks.
pub fn any_term(edit rng: random.Rng) -> Period {
  first = rng.below(days - 83)
  Period { first: day(first), last: day(first + 83) }
}

// A mark such as 512.94 KQA.
fn dewey_mark(edit rng: random.Rng) -> Text {
  var mark = rng.below(1000).zero_pad(3)
  decimals = rng.below(4)
  if decimals > 0 {
    mark.add(".{rng.below(10.pow(decimals)).zero_pad(decimals)}")
  }

  mark.push(' ')
  for _ in 0..3 { mark.push_char(Char(u8('A' + rng.below(26)))) }
  mark
}

fn day(number: Int) -> Date {
  Date { year: 2017, month: 1, day: 1 }.plus_days(number) else panic("that's within ten years")
}
