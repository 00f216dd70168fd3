// Checks that building a history doesn't stall, on marks that were chosen to be slow.
import borrowing { Builder, History }
import random
import time { Date }
import ../support/checking { insist }

const wide = 10_000_000

// Where a huge mark has its bulk, and the order in which a library's other marks come.
type Bulk = indent | all_spaces | beginning | middle | end
type Order = rising | falling | from_both_ends | shuffled

fn main() {
  var rng = random.new(1)
  for bulk in Bulk.all {
    for order in Order.all {
      for run in 1..=4 {
        (name, marks) = ("{bulk.name}, {order.name}, run {run}", any_marks(edit rng, bulk, order))
        history = built_quickly(name, marks)
        is_exact = history.loans().all(loan => loan.mark == marks[loan.position])
        insist(is_exact, "all are read back ({name})")
      }
    }
  }

  check_a_wide_indent()
  check_a_wide_indent_past_the_class()
}

// Many small marks that begin alike, and a few huge ones that may belong anywhere among them. The
// text takes a few hundredths of a second to read, but seconds if each small mark rereads a huge
// one.
fn any_marks(edit rng: random.Rng, bulk: Bulk, order: Order) -> List<Text> {
  count = 100_000
  beginning = " ".repeat([0, 1, 30][rng.below(3)]) + "7".repeat([0, 12, 17, 40][rng.below(4)])
  var marks = List.filled_by(count, n => {
    number = match order {
      :rising | :shuffled => n
      :falling => count - 1 - n
      :from_both_ends => if n % 2 == 0 { n / 2 } else { count - 1 - n / 2 }
    }

    beginning + number.zero_pad(6)
  })

  if order is :shuffled { rng.shuffle(edit marks) }
  for _ in 0..rng.between(1, 3) {
    size = wide + rng.below(2)
    number = [0, rng.below(count), count][rng.below(3)].zero_pad(6)
    huge = match bulk {
      :indent => " ".repeat(size) + beginning + number
      :all_spaces => " ".repeat(size)
      :beginning => "7".repeat(size) + number
      :middle => beginning + "9".repeat(size) + number
      :end => beginning + number + " ".repeat(size)
    }

    marks.insert([0, rng.below(marks.size), marks.size][rng.below(3)], huge)
  }

  marks
}

// The first mark begins as all the others do and is shelved after them, so a sort may compare it
// with each one.
fn check_a_wide_indent() {
  first = " ".repeat(wide) + "Main Library 999"
  others = List.filled_by(1_000_000, n => "Main Library 512.{n.zero_pad(6)}")
  history = built_quickly("a wide indent", [first] + others)
  breakdown = history.breakdown("Main Library ")
  parts = breakdown.subdivisions.map(found => "{found.subject}: {found.loans}").join(", ")
  insist(history.count("Main") == 1_000_001, "every loan is counted")
  insist(breakdown.own == 0, "none is the subject's own")
  insist(parts == "Main Library 5: 1000000, Main Library 9: 1", "they're broken down")
  insist(history.get(0)?.mark == first, "the first keeps its spaces")
}

fn check_a_wide_indent_past_the_class() {
  first = " ".repeat(wide) + "512.5 STRANG 1000000"
  others = List.filled_by(1_000_000, n => "512.5 STRANG {n.zero_pad(7)}")
  history = built_quickly("a wide indent, and one class", [first] + others)
  insist(history.count("512.5") == 1_000_001, "every loan is counted")
}

fn built_quickly(name: Str, marks: [Text]) -> History {
  started = Clock.monotonic()
  var builder = Builder.new()
  for mark in marks { builder.add(Date { year: 2027, month: 1, day: 9 }, mark) }
  added = Clock.monotonic()
  history = builder.finish()
  (adding, finishing) = (added - started, Clock.monotonic() - added)
  Console.print("{name}: add {adding.ms()} ms, finish {finishing.ms()} ms")
  insist(adding < 1s and finishing < 1s, "adding and finishing each take under a second ({name})")
  history
}
