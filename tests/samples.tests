// The tests' dates and lists of loans, both written out and generated.
import borrowing { Builder, History, Period }
import random
import time { Date }

pub data Entry { date: Date, mark: Text }

pub fn history_of(entries: [Entry]) -> History {
  var builder = Builder.new()
  for entry in entries {
    builder.add(entry.date, entry.mark) catch e { panic("a sample was refused: {e}") }
  }

  builder.finish()
}

// Day 1 is the first of January 2027.
pub fn day(number: Int) -> Date {
  Date { year: 2026, month: 12, day: 31 }.plus_days(number)
    else panic("day {number} is too far off")
}

// The period between two days, whichever is given first.
pub fn days(a: Int, b: Int) -> Period { Period { first: day(min(a, b)), last: day(max(a, b)) } }

pub fn date(text: Str) -> Date { Date.parse(text) else panic("{text} isn't a date") }

pub fn period(first: Str, last: Str) -> Period { Period { first: date(first), last: date(last) } }

pub fn on_one_day(marks: [Text]) -> List<Entry> { marks.map(mark => Entry { date: day(1), mark }) }

// Each line has a date, one space and a mark.
pub fn entries_in(lines: Str) -> List<Entry> {
  lines.lines().map(line => Entry { date: date(line[..10]), mark: line[11..] })
}

// Each mark is lent so many times on one day.
pub fn repeated(day_text: Str, marks: [(Str, Size)]) -> List<Entry> {
  marks.flat_map(((mark, times)) => List.filled(times, Entry { date: date(day_text), mark }))
}

// Each loan has its day's number.
pub fn on_days(loans: [(Int, Text)]) -> List<Entry> {
  loans.map(((number, mark)) => Entry { date: day(number), mark })
}

pub fn january() -> List<Entry> {
  on_days([
    (1, "512.5"),
    (1, "823"),
    (2, "516"),
    (4, "512"),
    (4, "512.7"),
    (4, "512.5"),
    (7, "530"),
    (9, "823"),
  ])
}

pub fn four_days() -> List<Entry> {
  on_days([(4, "516 COX"), (5, "512 LAN"), (6, "510 HAR"), (7, "516 COX")])
}

// Some fall on the first or last day of an autumn, and some just outside one.
pub fn two_years() -> List<Entry> {
  entries_in("""
    2025-09-10 512.5 STR
    2025-10-28 823.7 AUS
    2025-12-15 516 COX
    2025-12-16 512.7 HAR
    2026-01-01 823.7 AUS
    2026-08-31 516 COX
    2026-09-01 512.7 HAR
    2026-10-27 516.3 HAR
    2026-11-05 512 LAN
    """)
}

pub fn two_autumns() -> List<Entry> {
  repeated("2025-10-01", [("510", 9), ("512 LAN", 1), ("515", 2), ("519", 4)])
    + repeated("2026-10-01", [("510", 10), ("512.7 HAR", 2), ("512 LAN", 2), ("515", 2)])
    + repeated("2026-10-01", [("516 COX", 3), ("519", 1), ("51", 5)])
}

pub fn algebra() -> List<Entry> {
  on_one_day([
    "512 ART", "512 ART", "512 ART", "512 LAN", "512 LAN", "512.7 HAR", "512.7 HAR", "512.5 STR",
    "512",
  ])
}

// Some marks have spaces in front, as they do in a file that was exported in columns.
pub fn exported() -> List<Entry> {
  entries_in("""
    2025-10-01 512.5 STR
    2025-10-02  512.7 HAR
    2025-10-02 823.7 AUS
    2026-10-01   516 COX
    2026-10-01  823.7 AUS
    2026-10-05 516 COX
    2026-10-06    516.3 HAR
    2026-10-06 512 LAN
    """)
}

// With so few symbols, marks often repeat and begin one another. The accented letters share their
// first byte, so that some forks fall inside a character, and NUL must not pass for a mark's end.
pub table Symbol | spelling: Str {
  one            | "1"
  two            | "2"
  space          | " "
  letter         | "Q"
  point          | "."
  nul            | "\u{0}"
  acute          | "é"
  grave          | "è"
  picture        | "📚"
}

pub type Mark = List<Symbol> where it.size <= 4
pub type DayNumber = Int where 0 <= it <= 7
pub data Draft { day: DayNumber, mark: Mark }

// A generated question's limit, and how far down it looks.
pub type Limit = Int where 0 <= it <= 6
pub type Levels = Int where 1 <= it <= 3

pub fn spelled(mark: Mark) -> Text { mark.map(symbol => Text(symbol.spelling)).join("") }

pub fn entries_of(drafts: [Draft]) -> List<Entry> {
  drafts
    .map(draft => Entry { date: day(draft.day), mark: spelled(draft.mark) })
    .sorted_by(entry => entry.date)
}

// Generated lists are short, so this makes one whose forks take many words of bits.
pub fn long_list(seed: Int, size: Size) -> List<Entry> {
  var rng = random.new(seed)
  entries_of(List.filled_by(size, _ => {
    mark = List.filled_by(rng.below(5), _ => Symbol.all[rng.below(1 + rng.below(Symbol.all.size))])
    Draft { day: rng.below(8), mark }
  }))
}

// Every beginning of every mark, and beside each a subject that may be in none.
pub fn subjects_near(entries: [Entry]) -> List<Text> {
  var subjects = Set.of([Text(""), "0", "~"])
  for entry in entries {
    for length in 1..=entry.mark.char_count() {
      subjects.add(entry.mark.first_chars(length))
      subjects.add("{entry.mark.first_chars(length - 1)}ê")
      subjects.add("{entry.mark.first_chars(length)}3")
    }
  }

  subjects.keys()
}
