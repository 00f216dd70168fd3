// The words in which claims say which mark a key stands for.
part of mark_keys

pub spec fn is_key_of(key: Key, mark: [u8], long_marks: Map<Text, ()>) -> Bool {
  opaque

  if mark.size <= longest_short {
    is_short_key(key, mark)
  } else {
    is_long_key(key, mark, position_in(key))
      and position_in(key) < long_marks.size
      and long_marks.entry_list()[position_in(key)].key == mark
  }
}

spec fn is_short_key(key: Key, mark: [u8]) -> Bool {
  key[tag_at] == mark.size and every at in 0..longest_short { key[at] == (mark.get(at) else 0) }
}

spec fn is_long_key(key: Key, mark: [u8], position: Int) -> Bool {
  position_at <= mark.size
    and (every at in 0..position_at { key[at] == mark[at] })
    and key[tag_at] == long_tag
    and position_in(key) == position
}

spec fn position_in(key: Key) -> Int {
  claim 0 <= result

  big_endian(key[position_at..tag_at])
}

pub spec fn are_indents_of(indents: [Size], long_marks: Map<Text, ()>) -> Bool {
  indents.size == long_marks.size and every at in 0..indents.size {
    indents[at] == long_marks.key_at(at).size - unindented(long_marks.key_at(at)).size
  }
}

// The head starts with the mark's first bytes, with zeros for any that it lacks.
pub spec fn is_padded(head: Head, mark: [u8]) -> Bool {
  every at in 0..head_size { head[at] == (mark.get(at) else 0) }
}
