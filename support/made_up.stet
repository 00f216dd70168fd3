// Ten years of loans at a made-up library, for timing and testing at a real size.
import borrowing { Builder, History, Period }
import random
import time { Date }

pub const days = 3652

pub data Entry { date: Date, title: Size }

// Loans refer to titles by their positions in `marks`.
pub data Library { marks: List<Text>, loans: List<Entry> }

// Each title has its own mark, and goes out at least once.
pub fn Library.new(edit rng: random.Rng, titles: Size, loans: Size) -> Library {
  require titles <= loans

  var classes = List.filled_by(1000, number => number), marks = Set<Text>()
  rng.shuffle(edit classes)
  while marks.size < titles {
    marks.add(dewey_mark(edit rng, classes[zipf(edit rng, 1000)]))
  }

  var borrowed = List.filled_by(loans, n => if n < titles { n } else { zipf(edit rng, titles) })
  rng.shuffle(edit borrowed)
  Library {
    marks: marks.keys(),
    loans: List.filled_by(loans, n => Entry { date: day(n * days / loans), title: borrowed[n] }),
  }
}

pub fn Library.history(self) -> History {
  var builder = Builder.new()
  for loan in @loans { builder.add(loan.date, @marks[loan.title]) }
  builder.finish()
}

// The beginning of a mark that was borrowed.
pub fn Library.any_subject(self, edit rng: random.Rng, length: Size) -> Text {
  @marks[@loans[rng.below(@loans.size)].title].first_bytes(length)
}

// From a week to a year.
pub fn any_period(edit rng: random.Rng) -> Period {
  length = rng.between(7, 365)
  first = rng.below(days - length + 1)
  Period { first: day(first), last: day(first + length - 1) }
}

// Chooses a place in a list, with a chance that's inversely proportional to it, as in Zipf's law.
fn zipf(edit rng: random.Rng, size: Size) -> Size {
  F64(size + 1).pow(rng.float()).to_int_clamped(1, size) - 1
}

// A mark of 7 to 20 characters, such as 823.914 ROW or 512.94 KQA 2019b.
fn dewey_mark(edit rng: random.Rng, class: Int) -> Text {
  var mark = class.zero_pad(3)
  decimals = rng.below(7)
  if decimals > 0 { mark.push('.') }
  for _ in 0..decimals { mark.add_int(9 - zipf(edit rng, 10)) }
  mark.push(' ')
  for _ in 0..3 { mark.push_char(Char(u8('A' + rng.below(26)))) }
  if rng.chance(0.2) {
    mark.add(" {rng.between(1950, 2026)}{Char(u8('a' + rng.below(3)))}")
  }

  mark
}

pub fn day(number: Int) -> Date {
  Date { year: 2017, month: 1, day: 1 }.plus_days(number) else panic("that's within ten years")
}
