# borrowing

A Stet package that says which subjects a library lent in any stretch of time. A loan is a date and
a shelf mark, and a subject is any beginning of a mark. The list is stored as a wavelet trie, so a
question takes only a walk through a tree, however many loans the period has.

Add it with `stet add PATH/TO/THIS/FOLDER library/borrowing`, and then:

```stet
import time { Date }
import library/borrowing { Builder, Period }

fn january(day: time.Day) -> Date { Date { year: 2027, month: 1, day } }

fn main() {
  var builder = Builder.new()
  builder.add(january(4), "512.5 STR")
  builder.add(january(5), "823.7 AUS")
  builder.add(january(5), "516 COX")
  builder.add(january(8), "512.7 HAR")
  builder.add(january(20), "516 COX")
  history = builder.finish()

  week = Period(january(4), january(10))
  Console.print("{history.count("51", week)}")  // 3
  if history.nth("51", 1, week) is some(loan) {
    Console.print("{loan.date} {loan.mark}")  // 2027-01-05 516 COX
  }

  for found in history.busiest("51", 5, week) {
    Console.print("{found.subject}: {found.loans}")  // 512: 2, and then 516: 1
  }
}
```

demo/main.stet is a longer example. Build it with `stet build demo/main.stet -o tmp/demo`.

## Calls
Loans go into a `Builder` in date order. `add` fails on one that's dated before the last, or if
there would be more than 2^32 - 1 different marks. `finish` gives a `History`, which never changes.

| Call on a History | What it returns |
|-|-|
| `count(subject, period)` | The number of loans whose marks begin with the subject. `""` is everything. |
| `nth(subject, n, period)` | The nth of those loans, or none. |
| `busiest(subject, limit, period, levels)` | The busiest subdivisions, with ties in shelf order. `levels` is 1 or more, and says how far down to look. |
| `breakdown(subject, period)` | The subject's own loans, and each subdivision's, in shelf order. |
| `rank(subject, position)` | The subject's loans before a position, which has to be from 0 to `size()`. |
| `get(position)` | The loan at a position in the whole list, or none. |
| `loans(period)` | All the period's loans in order, for a `for` loop. |
| `size()` | The number of loans. |

Positions and `n` count from 0. A period includes both its dates, and is all time if it's left out.
`Period(first, last)` fails if they're the wrong way round.

A subdivision is the subject and one more character, after any ASCII spaces or punctuation. So 51
has 512, and that has 512.5. A loan whose mark has no such character is the subject's own.

## Speed and size
bench/main.stet makes up ten million loans of a million titles, over ten years, and asks a million
mixed questions on subjects of up to 6 characters and periods from a week to a year. The History
takes 49 MB, or under 5 bytes a loan. These times are from a shared four-core server, where a cache
miss takes nearly 200 ns. Most of a question's time is those misses.

| Job | Time |
|-|-|
| Adding the loans | 0.6 s |
| `finish` | 0.2 s |
| The million questions | 1.3 s |
| Reading everything back | 0.2 s |
| `count` or `rank` | 0.5 µs |
| `get`, `nth` or `breakdown` | 1.5 to 2.3 µs |
| The `busiest` 10, one to three levels down | 4.3 µs |

`finish` and `loans` use all the cores for a large list, and take about twice as long on one.
Everything else stays on the caller's core. bench/unusual.stet times tiny and odd libraries.

## What's proved, and what's tested
Proved:
- A builder refuses a loan only for the two reasons above, always refuses one that's out of order,
  and is left as it was by a refusal. Its count of different marks, which decides the second
  reason, is only tested, and not at the limit itself.
- A period is refused exactly when it ends before it starts.
- The calendar keeps each loan's date, and turns a period into the positions of exactly the loans
  that fall in it.
- The search for the nth one within a single word of bits finds the right bit.

The numbering and sorting of marks, the trie and the rest of its bit vector are only tested, and so
are all the answers that come from them: that the marks are read back exactly, that counts and nth
loans are right, that a count is the subject's own loans plus its subdivisions', and that no omitted
subdivision is busier than one on the list. The tests compare them with a plain list on generated
loans. test/large.stet also reads back and questions two million loans, and a trie that's 10,000
levels deep. Indexes and sums that the compiler can't prove safe are checked at run time.
