// Each different shelf mark once, in byte order.
import ./packed { Table }
import ./spreading

pub type Shelf {
  text: Text,
  // A row for each mark, and then one for where the last of them ends.
  rows: Table<2>,
  pub readonly size: Size,
  pub readonly longest: Size,
  // The most bytes that any mark has beyond one for each of its levels.
  pub readonly most_spare: Size,
}

// Where a mark starts in the text, and how many levels it has.
const start_column = 0
const levels_column = 1

// `starts` has where each mark starts in the text, and then where the last one ends.
pub fn Shelf.new(take text: Text, starts: [Size]) -> Shelf {
  size = starts.size - 1
  levels = spreading.sizes(size, at => levels_in(text.bytes[starts[at]..starts[at + 1]]))
  var longest = 0, most_spare = 0
  for at in 0..size {
    longest = max(longest, starts[at + 1] - starts[at])
    most_spare = max(most_spare, starts[at + 1] - starts[at] - levels[at])
  }

  rows = Table<2>.filled_by(starts.size, [text.size, longest], at => {
    [starts[at], if at < size { levels[at] } else { 0 }]
  })

  Shelf { text, rows, size, longest, most_spare }
}

pub inline fn Shelf.mark(self, number: Int) -> Str { @text[@start(number)..@start(number + 1)] }

// The same as `mark`, without reading the text to see that it's cut between characters.
pub inline fn Shelf.bytes(self, number: Int) -> [u8] {
  @text.bytes[@start(number)..@start(number + 1)]
}

pub inline fn Shelf.levels(self, number: Int) -> Int { @rows.get(number, levels_column) }

// Starts loading the two rows that say where a mark is. They may be in two cache lines.
pub inline fn Shelf.prefetch_row(self, number: Int) {
  @rows.prefetch(number)
  @rows.prefetch(number + 2)
}

// Starts loading both ends of a mark's text, which has to wait for its rows.
pub inline fn Shelf.prefetch_mark(self, number: Int) {
  @text.bytes.prefetch(@start(number))
  @text.bytes.prefetch(@start(number + 1))
}

// Starts loading the rows of some marks that are next to each other.
pub inline fn Shelf.prefetch_rows(self, first: Size, marks: Size) {
  @rows.prefetch_all(first, first + marks)
}

// Starts loading their text, which has to wait for their rows. It stops after a few cache lines.
pub inline fn Shelf.prefetch_text(self, first: Size, marks: Size) {
  start = @start(first)
  for at in start..min(@start(first + marks) + 63, start + 512) by 64 { @text.bytes.prefetch(at) }
}

inline fn Shelf.start(self, number: Int) -> Int { @rows.get(number, start_column) }

// Counts the levels of a subject's name. Each ends with a character that isn't ASCII spacing or
// punctuation. A character that's cut short isn't counted.
pub fn levels_in(beginning: [u8]) -> Size { beginning.trim_partial_char().count(starts_level) }

// Returns a mark's first `start` bytes and then some more levels, which it has to have.
pub inline fn with_more_levels(mark: Str, start: Size, levels: Size) -> Str {
  var end = start, passed = 0
  while passed < levels {
    passed += Int(starts_level(mark[end]))
    end += 1
  }

  while not mark.is_boundary(end) { end += 1 }
  mark[..end]
}

// Whether it's a digit, a letter, or the first byte of a character beyond ASCII.
inline fn starts_level(byte: u8) -> Bool { byte.is_digit() | byte.is_letter() | (byte >= 0xc0) }
