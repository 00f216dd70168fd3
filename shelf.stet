// Each different shelf mark once, in shelf order. Only `as_given` returns a mark with its indent,
// so twins look the same to the other calls.
import ./catalog { spells }
import ./levels {
  all_unindented, class_in, class_of, indent_has_no_levels, indent_of, level_count, levels_in,
  unindented,
}
import ./packed { Table }
import ./spreading

pub type Shelf {
  text: Text,
  // A row for each mark, and then one for where the last of them ends.
  rows: Table<5>,
  pub readonly size: Size,
  pub readonly longest: Size,
  // The most bytes that any mark has beyond one for each of its levels.
  pub readonly most_spare: Size,
  // The marks with their indents, and without.
  pub readonly given: ProofOnly<List<Text>>,
  pub readonly marks: ProofOnly<List<Text>>,
}
  claim @marks == all_unindented(@given)
  claim @size == @marks.size == @given.size, every row in 0..@size + 1 { @rows.has(row) }
  claim every number in 0..@size { has_mark(@text, @rows, number, @given[number]) }

spec fn has_mark(text: [u8], rows: Table<5>, number: Int, given: [u8]) -> Bool {
  opaque

  (start, end) = (rows.cell(number, start_column), rows.cell(number + 1, start_column))
  mark = unindented(given)
  start <= end <= text.size
    and text[start..end] == given
    and text.is_boundary(start)
    and text.is_boundary(end - mark.size)
    and text.is_boundary(end)
    and rows.cell(number, levels_column) == level_count(mark)
    and rows.cell(number, class_column) == class_of(mark).size
    and rows.cell(number, class_spare_column) == class_of(mark).size - level_count(class_of(mark))
    and rows.cell(number, indent_column) == given.size - mark.size
}

// Where a mark starts in the text, and how many levels it has. Then the size of its class, and the
// spare bytes in that, which take fewer bits than its levels would. Last is the size of its indent,
// which takes no bits in a library that has none.
const start_column = 0
const levels_column = 1
const class_column = 2
const class_spare_column = 3
const indent_column = 4

// `starts` has where each mark starts in the text, and then where the last one ends.
pub fn Shelf.new(take text: Text, starts: [Size], given: ProofOnly<List<Text>>) -> Shelf {
  proved require spells(text, starts, given)
  claim result.given == given

  size = starts.size - 1
  levels = spreading.sizes(size, at => levels_in(text.bytes[starts[at]..starts[at + 1]]))
  var longest = 0, most_spare = 0, widest = 0
  for at in 0..size {
    mark = text.bytes[starts[at]..starts[at + 1]]
    indent = indent_of(mark)
    longest = max(longest, mark.size - indent)
    most_spare = max(most_spare, mark.size - indent - levels[at])
    widest = max(widest, indent)
  }

  rows = Table<5>.filled_by(starts.size, [text.size, longest, longest, most_spare, widest], at => {
    if at == size { return [starts[at], 0, 0, 0, 0] }
    mark = text.bytes[starts[at]..starts[at + 1]]
    indent = indent_of(mark)
    class = class_in(mark[indent..])
    [starts[at], levels[at], class.size, class.size - levels_in(class), indent]
  })

  prove every at in 0..size + 1 { text.is_boundary(starts[at]) }

  prove every at in 0..size { has_mark(text, rows, at, given[at]) } by {
    spec indent = given[at].size - unindented(given[at]).size
    prove text.bytes[starts[at]..starts[at + 1]] == given[at].bytes
    indent_has_no_levels(given[at])
    prove text.is_boundary(starts[at] + indent)
  }

  Shelf { text, rows, size, longest, most_spare, given, marks: proof_only(all_unindented(given)) }
}

pub inline fn Shelf.as_given(self, number: Int) -> Str {
  proved require 0 <= number < @size
  claim never panics
  claim result == @given[number]

  proof unfold has_mark(@text, @rows, number, @given[number])
  @text[@start(number)..@start(number + 1)]
}

pub inline fn Shelf.mark(self, number: Int) -> Str {
  proved require 0 <= number < @size
  claim never panics
  claim result == @marks[number]

  proof unfold has_mark(@text, @rows, number, @given[number])
  @text[@after_indent(number)..@start(number + 1)]
}

// The same as `mark`, without reading the text to see that it's cut between characters.
pub inline fn Shelf.bytes(self, number: Int) -> [u8] {
  require 0 <= number < @size
  claim never panics
  claim result == @marks[number].bytes

  proof unfold has_mark(@text, @rows, number, @given[number])
  @text.bytes[@after_indent(number)..@start(number + 1)]
}

// A claim about a closure only covers the calls that are known to return. In this package's own
// folder `never panics` shows that they do, but an importer's release leaves those claims out.
pub proof fn bytes_returns(shelf: Shelf, number: Int) {
  require 0 <= number < shelf.size
  claim shelf.bytes(number) returns _

  // This says that the mark is inside the text.
  unfold has_mark(shelf.text, shelf.rows, number, shelf.given[number])
}

pub inline fn Shelf.levels(self, number: Int) -> Int {
  proved require 0 <= number < @size
  claim never panics
  claim result == level_count(@marks[number])

  @rows.get(number, levels_column)
}

pub inline fn Shelf.class_size(self, number: Int) -> Int {
  proved require 0 <= number < @size
  claim never panics
  claim result == class_of(@marks[number]).size

  @rows.get(number, class_column)
}

pub inline fn Shelf.class_levels(self, number: Int) -> Int {
  proved require 0 <= number < @size
  claim never panics
  claim result == level_count(class_of(@marks[number]))

  @class_size(number) - @rows.get(number, class_spare_column)
}

// Starts loading the two rows that say where a mark is. They may be in two cache lines.
pub inline fn Shelf.prefetch_row(self, number: Int) {
  @rows.prefetch(number)
  @rows.prefetch(number + 2)
}

// Starts loading both ends of a mark's text, which has to wait for its rows.
pub inline fn Shelf.prefetch_mark(self, number: Int) {
  proved require 0 <= number < @size
  claim never panics

  @text.bytes.prefetch(@start(number))
  @text.bytes.prefetch(@start(number + 1))
}

// Starts loading the rows of some marks that are next to each other.
pub inline fn Shelf.prefetch_rows(self, first: Size, marks: Size) {
  proved require first + marks < 1 << 48
  claim never panics

  @rows.prefetch_all(first, first + marks)
}

// Starts loading their text, which has to wait for their rows. It stops after a few cache lines.
pub inline fn Shelf.prefetch_text(self, first: Size, marks: Size) {
  proved require first + marks <= @size
  claim never panics

  start = @start(first)
  for at in start..min(@start(first + marks) + 63, start + 512) by 64 { @text.bytes.prefetch(at) }
}

inline fn Shelf.start(self, number: Int) -> Int { @rows.get(number, start_column) }

inline fn Shelf.after_indent(self, number: Int) -> Int {
  @start(number) + @rows.get(number, indent_column)
}
