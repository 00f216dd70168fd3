// Why each mark with enough levels begins with exactly one name, and when that's within its class.
part of levels

// The first edge of a character, from `at` on, that has this many levels before it.
spec fn name_end(mark: [u8], levels: Int, at: Int) -> Int {
  require 0 <= at <= mark.size
  decreases mark.size - at
  claim at <= result <= mark.size, mark.is_boundary(result)
  claim result == mark.size or level_count(mark[..result]) >= levels
  claim every end in at..result {
    if mark.is_boundary(end) { level_count(mark[..end]) < levels }
  }

  is_end = at == mark.size or (mark.is_boundary(at) and level_count(mark[..at]) >= levels)
  if is_end { at } else { name_end(mark, levels, at + 1) }
}

// No character has two levels.
proof fn levels_are_not_skipped(mark: [u8], levels: Int, end: Int) {
  require 0 <= end <= mark.size, levels > 0
  require every at in 0..end {
    if mark.is_boundary(at) { level_count(mark[..at]) < levels }
  }

  decreases end
  claim level_count(mark[..end]) <= levels

  if end > 0 { levels_are_not_skipped(mark, levels, end - 1) }
}

pub proof fn name_in_is_name(mark: [u8], levels: Int) {
  require is_utf8(mark), 0 < levels <= level_count(mark)
  claim is_name(name_in(mark, levels), levels)

  end = name_end(mark, levels, 0)
  levels_are_not_skipped(mark, levels, end)
}

pub proof fn name_is_only_one(mark: [u8], name: [u8], levels: Int) {
  require is_utf8(mark), is_name(name, levels), name.is_prefix_of(mark), levels > 0
  claim levels <= level_count(mark), name_in(mark, levels) == name

  utf8_match(mark, name, 0)
}

proof fn whole_levels_reach(mark: [u8], at: Int, end: Int) {
  require 0 <= at <= end <= mark.size, mark.is_boundary(at)
  decreases end
  claim level_count(mark[..at]) <= whole_levels(mark, end)

  if at < end { whole_levels_reach(mark, at, end - 1) }
}

// Marks that agree on enough levels have the same name.
pub proof fn name_is_shared(mark: [u8], shared: Int, levels: Int) {
  require 0 <= shared <= mark.size, 0 < levels <= whole_levels(mark, shared)
  claim levels <= level_count(mark), name_in(mark, levels).size <= shared
}

// Otherwise no name is part of what they share.
pub proof fn name_is_not_shared(mark: [u8], shared: Int, name: [u8], levels: Int) {
  require is_utf8(mark), 0 <= shared <= mark.size, whole_levels(mark, shared) < levels
  require is_name(name, levels)
  claim not name.is_prefix_of(mark[..shared])

  if name.is_prefix_of(mark[..shared]) {
    utf8_match(mark, name, 0)
    whole_levels_reach(mark, name.size, shared)
  }
}

// The size of the longest beginning, of up to `end` bytes, that isn't past the class.
spec fn class_end(mark: [u8], end: Int) -> Int {
  require 0 <= end <= mark.size
  decreases end
  claim 0 <= result <= end, not is_past_class(mark[..result])
  claim result == end or is_past_class(mark[..result + 1])

  if end > 0 and is_past_class(mark[..end]) { class_end(mark, end - 1) } else { end }
}

// A beginning of a mark is part of its class exactly if it has no space after a digit.
pub proof fn class_reaches(mark: [u8], name: [u8]) {
  require name.is_prefix_of(mark)
  claim name.is_prefix_of(class_of(mark)) == not is_past_class(name)
}

// Marks that agree past the end of one's class have the same class.
pub proof fn class_is_shared(mark: [u8], other: [u8], shared: Int) {
  require class_of(mark).size < shared <= mark.size, mark[..shared].is_prefix_of(other)
  claim class_of(other) == class_of(mark)
}

// A mark's name is within its class exactly if the class has that many levels.
pub proof fn class_has_name(mark: [u8], name: [u8], levels: Int) {
  require is_utf8(mark), is_name(name, levels), name.is_prefix_of(mark)
  claim (level_count(class_of(mark)) >= levels) == not is_past_class(name)

  class = class_of(mark)
  class_reaches(mark, name)
  if is_past_class(name) {
    prove mark[class.size] == ' '
    prove name[..class.size] == class and name.is_boundary(class.size)
  }
}

// A mark is a subject's own unless it has a further level, which may have to be in its class.
pub proof fn own_has_no_more_levels(mark: [u8], subject: [u8]) {
  spec has_more = level_count(mark) > level_count(subject)
    and (is_past_class(subject) or level_count(class_of(mark)) > level_count(subject))
  claim is_own(mark, subject) == (subject.is_prefix_of(mark) and not has_more)

  if subject.is_prefix_of(mark) { class_reaches(mark, subject) }
}

pub proof fn indent_has_no_levels(mark: [u8]) {
  claim level_count(unindented(mark)) == level_count(mark)
}
