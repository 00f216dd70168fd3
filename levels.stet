// The levels of a subject's name. Each ends with a character that isn't ASCII spacing or
// punctuation, so 512.5 has four. A mark's class is the part before its author's letters, and its
// indent is the spaces at its front.
part proofs/levels

// All of a mark or a subject but the ASCII spaces at its front.
pub spec fn unindented(mark: [u8]) -> [u8] {
  opaque

  claim result.size <= mark.size, result == mark[mark.size - result.size..]
  claim every at in 0..mark.size - result.size { mark[at] == ' ' }
  claim not is_indented(result)

  mark[mark.find_where(byte => byte != ' ') else mark.size..]
}

pub spec fn all_unindented(marks: [Text]) -> List<Text> {
  opaque

  claim result.size == marks.size
  claim every at in 0..marks.size { result[at].bytes == unindented(marks[at]) }

  marks.map(mark => unindented_text(mark))
}

spec fn unindented_text(mark: Text) -> Text {
  claim result.bytes == unindented(mark)

  mark[mark.size - unindented(mark).size..]
}

pub spec fn is_indented(name: [u8]) -> Bool { name.size > 0 and name[0] == ' ' }

// The number of letters, digits and characters beyond ASCII.
pub spec fn level_count(name: [u8]) -> Int {
  name.count(byte => byte is '0'..='9' | 'A'..='Z' | 'a'..='z' | 0xc0..=0xff)
}

// The name has this many levels, and would have fewer without its last character.
pub spec fn is_name(name: [u8], levels: Int) -> Bool {
  opaque

  is_utf8(name) and level_count(name) == levels and every end in 0..name.size {
    if name.is_boundary(end) { level_count(name[..end]) < levels }
  }
}

// It has a space somewhere after a digit.
pub spec fn is_past_class(name: [u8]) -> Bool {
  opaque

  any space in 0..name.size {
    name[space] == ' ' and any digit in 0..space { name[digit] is '0'..='9' }
  }
}

// All of a mark before the first space that comes after a digit, or all of it if there's none.
pub spec fn class_of(mark: [u8]) -> [u8] {
  opaque

  claim result.is_prefix_of(mark), not is_past_class(result)
  claim result == mark or is_past_class(mark[..result.size + 1])

  mark[..class_end(mark, mark.size)]
}

// The name is the subject and this many more levels. It's only past the class if the subject is.
// Here and in `is_own`, the subject and the mark have had their indents taken off.
pub spec fn is_subdivision(name: [u8], subject: [u8], levels: Int) -> Bool {
  subject.is_prefix_of(name)
    and not is_indented(name)
    and is_name(name, level_count(subject) + levels)
    and (is_past_class(subject) or not is_past_class(name))
}

// The mark's class is the subject and no more levels. For a subject that's past the class, the
// whole mark is.
pub spec fn is_own(mark: [u8], subject: [u8]) -> Bool {
  divided = if is_past_class(subject) { mark } else { class_of(mark) }
  subject.is_prefix_of(divided) and level_count(divided[subject.size..]) == 0
}

// The beginning of a mark that has this many levels, or all of it if it has fewer.
pub spec fn name_in(mark: [u8], levels: Int) -> [u8] {
  opaque

  claim result.is_prefix_of(mark)

  mark[..name_end(mark, levels, 0)]
}

// The levels in the whole characters among a mark's first bytes.
pub spec fn whole_levels(mark: [u8], end: Int) -> Int {
  require 0 <= end <= mark.size
  decreases end
  claim 0 <= result <= end

  if end == 0 or mark.is_boundary(end) {
    level_count(mark[..end])
  } else {
    whole_levels(mark, end - 1)
  }
}

// Counts the spaces at the front of a mark or a subject.
pub inline fn indent_of(mark: [u8]) -> Size {
  claim never panics
  claim result == mark.size - unindented(mark).size

  if mark.first() == ' ' { mark.skip(1, " ") } else { 0 }
}

pub inline fn without_indent(mark: Str) -> Str {
  claim never panics
  claim result.bytes == unindented(mark)

  mark[indent_of(mark)..]
}

// Returns the bytes of a mark's class.
pub inline fn class_in(mark: [u8]) -> [u8] {
  claim never panics
  claim result == class_of(mark)

  digit = mark.find_where(byte => byte.is_digit()) else return mark
  mark[..digit + mark[digit..].find_or_end(' ')]
}

pub inline fn is_all_class(name: [u8]) -> Bool {
  claim never panics
  claim result == not is_past_class(name)

  class_in(name).size == name.size
}

pub fn levels_in(name: [u8]) -> Size {
  claim result == level_count(name)

  name.count(starts_level)
}

// Counts the levels in a mark's first bytes. A character that's cut short isn't counted.
pub inline fn levels_before(mark: [u8], end: Size) -> Size {
  require end <= mark.size
  claim result == whole_levels(mark, end)
  claim never panics
  claim terminates

  var whole = end
  while 0 < whole < mark.size and mark[whole] is 0x80..=0xbf { whole -= 1 }

  levels_in(mark[..whole])
}

// Returns a mark's first `start` bytes and then some more levels.
pub inline fn with_more_levels(mark: Str, start: Size, levels: Size) -> Str {
  spec wanted = level_count(mark.bytes[..start]) + levels

  proved require start <= mark.size, levels > 0, wanted <= level_count(mark)
  claim never panics
  claim result.bytes == name_in(mark, wanted)

  var end = start, passed = 0
  while passed < levels {
    invariant level_count(mark.bytes[..end]) == wanted - levels + passed
    invariant name_end(mark, wanted, 0) == name_end(mark, wanted, end)
    decreases mark.size - end

    passed += Int(starts_level(mark[end]))
    end += 1
  }

  while not mark.is_boundary(end) {
    invariant name_end(mark, wanted, 0) == name_end(mark, wanted, end)
    decreases mark.size - end

    end += 1
  }

  mark[..end]
}

// Whether it's a digit, a letter, or the first byte of a character beyond ASCII.
inline fn starts_level(byte: u8) -> Bool { byte.is_digit() | byte.is_letter() | (byte >= 0xc0) }
