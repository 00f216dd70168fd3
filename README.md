# borrowing

This Stet package tells a library which subjects it lent in any stretch of time. You give it the
loans, each of which is a date and a shelf mark, such as "512.5 STR". A subject is any beginning of
a mark, such as "51". The package can then count a subject's loans, fetch the nth of them, list its
busiest subdivisions, and say which of those rose from one season to another.

The loans are stored as a wavelet trie, which is a tree of the marks' shared beginnings. So a
question takes only a walk through that tree, however many loans the period has.

## Getting started
You need `stet` on your PATH. In a folder outside this one, make a project and add the package to
it, putting the path of this folder in place of PATH/TO/THIS/FOLDER:

```sh
stet new loans tool empty
cd loans
stet add PATH/TO/THIS/FOLDER library/borrowing
```

Save this program as src/main.stet, in place of the one that's there. It adds five loans, and asks
about the subject 51 in one week.

```stet
import time { Date }
import library/borrowing { Builder, Period }

fn january(day: time.Day) -> Date { Date { year: 2027, month: 1, day } }

fn main() {
  var builder = Builder.new()
  builder.add(january(4), "512.5 STR")
  builder.add(january(5), "823.7 AUS")
  builder.add(january(5), "516 COX")
  builder.add(january(8), "512.7 HAR")
  builder.add(january(20), "516 COX")
  history = builder.finish()

  week = Period(january(4), january(10))
  Console.print("{history.count("51", week)}")
  if history.nth("51", 1, week) is some(loan) {
    Console.print("{loan.date} {loan.mark}")
  }

  for found in history.busiest("51", 5, week) {
    Console.print("{found.subject}: {found.loans}")
  }
}
```

Run it with `stet run`. It prints the week's count, the second of those loans, and the busiest
subdivisions:

```text
3
2027-01-05 516 COX
512: 2
516: 1
```

When your program is ready, `stet release` proves it and builds it as out/main. That takes a minute
or two the first time. For a longer example, run `stet run demo/main.stet` in this package's folder.

## Calls
Loans go into a `Builder` in date order. `add` fails on one that's dated before the last, or if
there would be more than 2^32 - 1 different marks. `finish` gives a `History`, which never changes.

**A loan can't be taken back,** so one mistyped year can shut out the rest of a file. After a loan
dated 2207-01-01, one on 2027-01-02 is refused, and so is every other before 2207. An import should
stop at a refusal, and not skip it. Look at both the dates in its `:out_of_order(date, latest)`,
since the wrong one may be the loan's that was already added. Then mend the file, and start again.

| Call on a History | What it returns |
|-|-|
| `count(subject, period)` | The number of loans whose marks begin with the subject. `""` is everything. |
| `nth(subject, n, period)` | The nth of those loans, or none. |
| `busiest(subject, limit, period, levels)` | The busiest subdivisions, with ties in shelf order. `levels` is 1 or more, and says how far down to look. |
| `breakdown(subject, period)` | The subject's own loans, and each subdivision's, in shelf order. |
| `rank(subject, position)` | The subject's loans before a position, which has to be from 0 to `size()`. |
| `get(position)` | The loan at a position in the whole list, or none. |
| `loans(period)` | All the period's loans in order, for a `for` loop. |
| `size()` | The number of loans. |

Positions and `n` count from 0. A period includes both its dates, and is all time if it's left out.
`Period(first, last)` fails if they're the wrong way round.

For a list with no limit, give `Size.largest()` as the `limit`. That's 2^56, and anything larger
panics, so `Int.max_value()` won't do.

## Seasons
A `Season` is a set of days, which needn't be unbroken. It belongs to no one history, so make it
once and ask as many questions of it as you like.

| To make one | Its days |
|-|-|
| `Season(periods)` | Those in any of the periods, which may overlap, repeat and come in any order. `Season([])` is empty. |
| `Season.yearly(first, last)` | From one `MonthDay { month, day }` to another, including both, in every year from 0 to 9999. |
| `a.union(b)` | Those in either season. |
| `a.intersection(b)` | Those in both. |
| `a.difference(b)` | Those in `a` but not in `b`. |

A yearly season runs over New Year if `last` comes earlier in the year than `first`. A day is in it
by its month and day alone, so either end may be 29 February. One that no year has, such as 31
April, fails with a `NoSuchDay`, which you can catch. It's `:first(given)` or `:last(given)`.

Each call that takes a period has a twin that takes a season in its place, and keeps the same rules:
`count_during`, `nth_during`, `busiest_during`, `breakdown_during` and `loans_during`. The nth loan
and reading back pass over the gaps, and a position is still a place in the whole list.

## Risers
`history.risers(subject, first, second, limit, levels)` lists the subdivisions that have more loans
in the second season than in the first, each with both counts. The greatest gain comes first, with
ties in shelf order. `limit` and `levels` are as for `busiest`. The seasons may overlap, and either
may be the earlier, so swap them to see what fell.

**Seasons of different lengths aren't evened out.** A gain is a plain number of loans, so nearly
everything rises from one autumn to two, or from a short term to a long one.

This program compares two autumns, without half-term. You can run it as you did the first.

```stet
import time { Date }
import library/borrowing { Builder, MonthDay, Period, Season }

fn whole_year(year: time.Year) -> Season {
  Season([Period(Date { year, month: 1, day: 1 }, Date { year, month: 12, day: 31 })])
}

fn main() {
  var builder = Builder.new()
  builder.add(Date { year: 2025, month: 9, day: 10 }, "512.5 STR")
  builder.add(Date { year: 2025, month: 11, day: 3 }, "519 FEL")
  builder.add(Date { year: 2026, month: 9, day: 1 }, "512.7 HAR")
  builder.add(Date { year: 2026, month: 9, day: 8 }, "516 COX")
  builder.add(Date { year: 2026, month: 10, day: 27 }, "512 LAN")
  builder.add(Date { year: 2026, month: 11, day: 5 }, "516.3 HAR")
  builder.add(Date { year: 2026, month: 12, day: 1 }, "512 LAN")
  history = builder.finish()

  term = Season.yearly(MonthDay { month: 9, day: 1 }, MonthDay { month: 12, day: 15 })
  half_term = Season.yearly(MonthDay { month: 10, day: 26 }, MonthDay { month: 10, day: 30 })
  autumn = term.difference(half_term)
  Console.print("{history.count_during("51", autumn)}")  // 6

  before = autumn.intersection(whole_year(2025))
  after = autumn.intersection(whole_year(2026))
  for riser in history.risers("51", before, after, 10) {
    // 516: 0 to 2, and then 512: 1 to 2
    Console.print("{riser.subject}: {riser.first} to {riser.second}")
  }
}
```

## Subjects, classes and subdivisions
A subject is a plain beginning of a mark, compared byte by byte. So QA7 covers QA76.

Spaces at the front of a mark or a subject are passed over, however many there are, in every
question about a period or a season. So " 512.7 HAR" is counted under 51, " 512" and "512" make one
line of a list, and no subdivision's name begins with a space. Classes, subdivisions and shelf order
are all found without them. A subject of nothing but spaces is the whole library, and such a mark is
one of the whole library's own loans. That's only the ordinary ASCII space, and only at the very
front. A tab, a no-break space, a byte-order mark (U+FEFF) or punctuation there still matters, as
does a space anywhere else. An exported file may begin with a byte-order mark, so take that off, or
its first loan may not be counted under its subject.

A loan that you fetch or read back has its mark exactly as you gave it, with its spaces in front.

A mark's class is all of it before the first space that comes anywhere after its first digit, or the
whole mark if there's no such space. A digit is 0 to 9, and a space is the ordinary ASCII one. So
the class of "516.3 HAR" is 516.3, and that of "QA 76.73 .P98 2019" is "QA 76.73".

A subdivision is the subject and one more character of the class, after any ASCII spaces or
punctuation. So 51 has 512, and that has 512.5. A loan whose class has no such character is the
subject's own, as "516 COX" is 516's. When `busiest` looks several levels down, a loan whose class
ends before that level takes no place, and uses none of the limit.

To ask about authors, give a subject that itself has a space after a digit. That's divided to the
end of the mark, so "512 " has "512 A" and "512 L". The other calls always go by the whole mark.

No rule can tell where every library's classes end, and this one has its limits:
- A mark with no digit, such as "F SMI", or with no space after one, such as "516/COX", is all
  class. So its author's letters are still subdivisions.
- A number with a space in it is cut there. The class of "621.381 5 HOR" is 621.381.
- A location with a digit in it is taken for the whole class, since a mark can't say which part of
  it is a location. So "2F 512.7 HAR" and "2F 823 AUS" are both the own loans of "2F", which has no
  subdivisions. The cure is to leave the location off the marks that you add.

## What's proved, and what's tested
These rules are proved, for every list of loans:
- `add` puts exactly that loan at the end of the list, and leaves the earlier ones alone. It refuses
  a loan exactly when it's out of order, or its mark would be one too many, and then changes
  nothing. A refusal gives a true reason, with the right dates.
- The History that `finish` returns has the same list. That `finish` always returns is only tested.
- `get` and `loans` give back the loans exactly, with their dates, positions and any spaces in
  front. `loans` has all of the period's, in order, and no others.
- `count`, `rank` and `nth` give what you'd get by counting through the list by hand.
- `breakdown` lists each subdivision that has loans in the period, once, in shelf order and with its
  true count. The subject's own loans are those in no subdivision, and with the subdivisions' they
  add up to the subject's count.
- `busiest` lists real subdivisions with their true counts, busiest first, with ties in shelf order.
  It omits one that has loans only if the list is full, and all those on it are busier, or as busy
  and earlier on the shelf.
- `risers` lists real subdivisions that gained, with both their true counts, greatest gain first and
  with ties in shelf order. It omits one that gained only if the list is full, and all those on it
  gained more, or as much and are earlier on the shelf.
- No list shows anything that comes after a mark's class, such as an author's letters, unless the
  subject that you asked about goes past the class.
- Spaces in front of a mark or a subject never change which subjects a loan is counted under, and no
  name on any list begins with a space.
- `Period(first, last)` fails exactly when it ends before it starts, and names those dates.
- A season has exactly the days that the table under Seasons gives, however it was put together.
  `Season.yearly` fails exactly when one of its ends is a day that no year has, and names that day.
- Each rule about a period's answers holds of a season's. A loan counts once if its date is one of
  the season's days, and otherwise not at all.
- Adding a loan, making a season, asking a question and reading back never panic or run forever,
  given enough memory and arguments that are in range. A `limit` has to be from 0 to 2^56, `levels`
  from 1 to 2^56, and `rank`'s position from 0 to `size()`. Anything else panics, even
  `Int.max_value()` as a limit.

Those rules are the claims in borrowing.stet, during.stet, reading.stet, season.stet, yearly.stet
and proved.stet. The proofs go down through the trie, its bit vector and packed rows, the hash table
and the sort. They take the claims of Stet's standard library as given, and that work which is
shared among cores gives the result that it would on one.

These rules are only tested:
- `finish` always returns. Its indexes and sums are checked as it runs, so a slip there would panic,
  and not give a wrong History. tests/odd.tests gives it odd lists, and test/large.stet gives it two
  million loans, and a trie that's 10,000 levels deep.
- Nobody can stall the adding of loans, or `finish`, by choosing their marks or their order.
  test/timed.sh runs timed/stalls.stet, which puts marks of ten million bytes among many small ones,
  in several orders, and allows a second for each job. catalog.tests adds 200,000 marks that crowd
  one part of the builder's hash table, within a test's time limit. What's proved is just that a
  search of that table ends within 32 slots. Marks that find no room there, and all those over 23
  bytes, go in one of Stet's Maps, which is trusted to be quick whatever the keys.
- Reading back a season never takes much longer than reading back everything. test/timed.sh runs
  timed/reading.stet, which allows twice as long for everyday and generated seasons.
- A refusal has the right wording.
- A period or `levels` that's left out means all time or one level.
- A yearly season's refusal names the first end, if neither end exists.

The tests also compare every answer with a plain list, on generated loans and seasons.
test/large.stet asks about a season of every other day in 10,000 years, and about marks with up to
ten million spaces in front. The limit on different marks is tested on a catalog that holds at most
256.

Speed and memory are otherwise only measured, by bench/, and so is the rule that only reading back
goes through the loans. A busiest list or the risers may have to look at every subdivision at that
level, however small the limit.

## Speed and size
bench/main.stet makes up ten million loans of a million titles, over ten years, and asks a million
mixed questions on subjects of up to 6 characters and periods from a week to a year. The History
takes 50 MB, or about 5 bytes a loan. These times are from a shared four-core server, where a cache
miss takes nearly 200 ns. Most of a question's time is those misses.

| Job | Time |
|-|-|
| Adding the loans | 0.6 s |
| `finish` | 0.2 s |
| The million questions | 1.3 s |
| Reading everything back | 0.2 s |
| `count` or `rank` | 0.5 µs |
| `get`, `nth` or `breakdown` | 1.5 to 2.3 µs |
| The `busiest` 10, one to three levels down | 4.3 µs |

`finish` and reading back use all the cores for a large list, and take about twice as long on one.
Everything else stays on the caller's core. bench/unusual.stet times tiny and odd libraries.

bench/indents.stet asks the same questions with spaces in front of every mark, and they're about as
quick. But each width of a mark is stored, and counts as a different mark. With 1 to 4 spaces that
vary from loan to loan, the History takes 87 MB. With 1 to 100 it takes 381 MB, and `get` and `nth`
take about a third longer. A mark with ten million spaces in front, among a million others, adds a
few hundredths of a second to building.

A season's question takes time for each of its unbroken stretches that has loans, and next to none
for the rest. bench/seasons.stet asks about ten autumns of the same library, as a yearly season.

| Question | Of the season | Of each autumn in turn |
|-|-|-|
| The count | 2.2 µs | 2.1 µs |
| The nth loan | 3 µs | 13 µs |
| The breakdown | 4 µs | 7.5 µs |
| The busiest 10 | 16 µs | 27 µs |
| The top 10 risers, from five autumns to ten | 25 µs | |

A yearly season keeps a stretch for each of its 10,000 years, so making one takes about 0.2 ms.

A call that reads back unpacks the period's loans, or the season's first stretch, before it returns.
Reading back a season takes at most about twice as long as reading back everything, and needs about
as much memory at most. A season of a few stretches is unpacked one stretch at a time. If that looks
like being slower than reading everything, the rest are unpacked together, along with their gaps.
timed/reading.stet times this in the same library, and in one whose million titles are lent evenly.

| Reading back | In the same library | With titles lent evenly |
|-|-|-|
| Everything | 0.2 s | 0.2 s |
| Weekdays | 0.2 s | 0.2 s |
| Every other day | 0.2 s | 0.2 s |
| Saturdays | 0.13 s | 0.11 s |
| Ten autumns | 0.11 s | 0.12 s |
| One day a year | 0.02 s | 0.04 s |

## Working on the package
The rest of this page is for someone who changes the package. AGENTS.md says which file does what,
and NOTES.md has the rules that must always hold. Every change has to pass these two commands:

```sh
stet prove --thorough
stet test --thorough --scripts
```

| Folder | What it holds | How to run it |
|-|-|-|
| tests/ | These tests compare the public calls with a plain list. A private module's own tests are beside it. | `stet test` |
| test/ | These are scripts, which check what needs a built program. Stet only looks for scripts in a folder of this name. | `stet test --scripts` |
| timed/ | These programs check the rules about time by a real clock, and pass or fail. | test/timed.sh runs them. |
| slow/ | This checks that importers can be released, which takes too long for the commands above. | `slow/release.sh` |
| bench/ | These programs only measure, and never fail. | `stet build bench/main.stet -o tmp/bench`, and then `tmp/bench` |

support/ has the made-up library and the helpers that test/, timed/ and bench/ share.

### Checking that importers can be released
Run `slow/release.sh` after any change, and after `stet prove --prune` or an upgrade of Stet. It
takes about five minutes, and exits with 1 if a program can't be released or prints a wrong answer.

It follows the steps under Getting started to release this page's two examples, a program that uses
every call, and one with claims of its own, each in a new project with an empty cache. `stet prove`
in this folder doesn't show that they can be released, since a program's release proves the package
again, for just the code that it uses.
