// Why a catalog gives each different mark one number, and loses none of the loans.
part of catalog

spec fn is_key_of(key: Key, mark: [u8], long_marks: Map<Text, ()>) -> Bool {
  opaque

  if mark.size <= longest_short {
    is_short_key(key, mark)
  } else {
    is_long_key(key, mark, position_in(key))
      and position_in(key) < long_marks.size
      and long_marks.entry_list()[position_in(key)].key == mark
  }
}

spec fn is_short_key(key: Key, mark: [u8]) -> Bool {
  key[23] == mark.size and every at in 0..longest_short { key[at] == (mark.get(at) else 0) }
}

spec fn is_long_key(key: Key, mark: [u8], position: Int) -> Bool {
  16 <= mark.size
    and (every at in 0..16 { key[at] == mark[at] })
    and key[23] == long_tag
    and position_in(key) == position
}

spec fn position_in(key: Key) -> Int {
  claim 0 <= result

  big_endian(key[16..23])
}

spec fn are_keys_of(keys: [Key], marks: [Text], long_marks: Map<Text, ()>) -> Bool {
  keys.size == marks.size
    and every at in 0..keys.size { is_key_of(keys[at], marks[at], long_marks) }
}

spec fn hashed(key: Key) -> u64 {
  opaque

  hash_of(key)
}

// Whether a search from `home` passes this place before it comes to `end`.
spec fn is_between(home: Int, place: Int, end: Int) -> Bool {
  if home <= end { home <= place < end } else { home <= place or place < end }
}

spec fn is_power_of_two(size: Size) -> Bool { size > 0 and size & (size - 1) == 0 }

// A search for the key with this number would come to its slot before it came to an empty one.
spec fn Index.can_find(self, number: Int) -> Bool {
  0 <= number < @keys.size
    and number < @places.size
    and is_findable(@slots, hashed(@keys[number]), number, @places[number])
}

spec fn is_findable(slots: [u32], hash: u64, number: Int, place: Int) -> Bool {
  0 <= place < slots.size
    and slots[place] != 0
    and agrees(slots[place], hash, slots.size)
    and number_in(slots[place], slots.size) == number
    and every passed in 0..slots.size {
      if is_between(home_of(hash, slots.size), passed, place) { slots[passed] != 0 }
    }
}

spec fn home_of(hash: u64, slots: Int) -> Int {
  opaque

  claim if 0 < slots <= 1 << 48 { 0 <= result < slots }

  if 0 < slots <= 1 << 48 { Int.wrap(hash) & (slots - 1) } else { 0 }
}

spec fn mask_of(slots: Int) -> u32 { u32((slots - 1).clamp(0, u32.max_value())) }

spec fn agrees(slot: u32, hash: u64, slots: Int) -> Bool {
  opaque

  (slot ^ u32(hash >> 32)) <= mask_of(slots)
}

spec fn number_in(slot: u32, slots: Int) -> u32 {
  opaque

  (slot & mask_of(slots)) -% 1
}

spec fn Index.is_valid(self) -> Bool {
  is_power_of_two(@slots.size)
    and @keys == different(@seen)
    and @places.size == @keys.size
    and every number in 0..@keys.size { @can_find(number) }
}

proof fn next_place(place: Size, slots: Size) {
  require is_power_of_two(slots), place < slots
  claim (place + 1) & (slots - 1) == if place + 1 == slots { 0 } else { place + 1 } by bits
}

// A mark has only one key, and a key stands for only one mark.
proof fn keys_match_marks(a: Key, a_mark: Text, b: Key, b_mark: Text, long_marks: Map<Text, ()>) {
  require is_key_of(a, a_mark, long_marks), is_key_of(b, b_mark, long_marks)
  claim (a == b) == (a_mark == b_mark)
}

proof fn key_is_among(key: Key, mark: Text, keys: [Key], marks: [Text], long_marks: Map<Text, ()>) {
  require is_key_of(key, mark, long_marks), are_keys_of(keys, marks, long_marks)
  claim keys.has(key) == marks.has(mark)
}

proof fn different_keys(keys: [Key], marks: [Text], long_marks: Map<Text, ()>) {
  require are_keys_of(keys, marks, long_marks)
  decreases keys.size
  claim are_keys_of(different(keys), different(marks), long_marks)

  if keys.size > 0 {
    last = keys.size - 1
    different_keys(keys[..last], marks[..last], long_marks)
    key_is_among(keys[last], marks[last], keys[..last], marks[..last], long_marks)
  }
}

proof fn different_grows<T: Exact>(xs: [T], end: Int) {
  require 0 <= end <= xs.size
  decreases xs.size
  claim 0 <= different(xs).size - different(xs[..end]).size <= xs.size - end

  if end < xs.size { different_grows(xs[..xs.size - 1], end) }
}

proof fn key_outlasts_insert(key: Key, mark: Text, before: Map<Text, ()>, after: Map<Text, ()>) {
  require is_key_of(key, mark, before), before.entry_list().is_prefix_of(after.entry_list())
  claim is_key_of(key, mark, after)
}
