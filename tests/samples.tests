// Lists of loans for the tests, and a way to make a History of one.
import borrowing { Builder, History, Period }
import random
import time { Date }

pub data Entry { date: Date, mark: Text }

pub fn history_of(entries: [Entry]) -> History {
  var builder = Builder.new()
  for entry in entries {
    builder.add(entry.date, entry.mark) catch e { panic("a sample was refused: {e}") }
  }

  builder.finish()
}

// Day 1 is the first of January 2027.
pub fn day(number: Int) -> Date {
  Date { year: 2026, month: 12, day: 31 }.plus_days(number)
    else panic("day {number} is too far off")
}

// The period between two days, whichever is given first.
pub fn days(a: Int, b: Int) -> Period { Period { first: day(min(a, b)), last: day(max(a, b)) } }

pub fn january() -> List<Entry> {
  [
    Entry { date: day(1), mark: "512.5" },
    Entry { date: day(1), mark: "823" },
    Entry { date: day(2), mark: "516" },
    Entry { date: day(4), mark: "512" },
    Entry { date: day(4), mark: "512.7" },
    Entry { date: day(4), mark: "512.5" },
    Entry { date: day(7), mark: "530" },
    Entry { date: day(9), mark: "823" },
  ]
}

// With so few symbols, marks often repeat and begin one another. The accented letters share their
// first byte, so that some forks fall inside a character, and NUL must not pass for a mark's end.
pub table Symbol | spelling: Str {
  one            | "1"
  two            | "2"
  space          | " "
  letter         | "Q"
  point          | "."
  nul            | "\u{0}"
  acute          | "é"
  grave          | "è"
  picture        | "📚"
}

pub type Mark = List<Symbol> where it.size <= 4
pub type DayNumber = Int where 0 <= it <= 7
pub data Draft { day: DayNumber, mark: Mark }

pub fn spelled(mark: Mark) -> Text { mark.map(symbol => Text(symbol.spelling)).join("") }

pub fn entries_of(drafts: [Draft]) -> List<Entry> {
  drafts
    .map(draft => Entry { date: day(draft.day), mark: spelled(draft.mark) })
    .sorted_by(entry => entry.date)
}

// Generated lists are short, so this makes one whose forks take many words of bits.
pub fn long_list(seed: Int, size: Size) -> List<Entry> {
  var rng = random.new(seed)
  entries_of(List.filled_by(size, _ => {
    mark = List.filled_by(rng.below(5), _ => Symbol.all[rng.below(1 + rng.below(Symbol.all.size))])
    Draft { day: rng.below(8), mark }
  }))
}

// Every beginning of every mark, and beside each a subject that may be in none.
pub fn subjects_near(entries: [Entry]) -> List<Text> {
  var subjects = Set.of([Text(""), "0", "~"])
  for entry in entries {
    for length in 1..=entry.mark.char_count() {
      subjects.add(entry.mark.first_chars(length))
      subjects.add("{entry.mark.first_chars(length - 1)}ê")
      subjects.add("{entry.mark.first_chars(length)}3")
    }
  }

  subjects.keys()
}
