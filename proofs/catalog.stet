// Why a catalog gives each different mark one number, and loses none of the loans.
part of catalog

spec fn are_keys_of(keys: [Key], marks: [Text], long_marks: Map<Text, ()>) -> Bool {
  keys.size == marks.size
    and every at in 0..keys.size { is_key_of(keys[at], marks[at], long_marks) }
}

spec fn hashed(key: Key) -> u64 {
  opaque

  hash_of(key)
}

spec fn is_power_of_two(size: Int) -> Bool { size > 0 and size & (size - 1) == 0 }

// A search for the key with this number passes only used slots until it comes to its own. Or else
// it finds them all used, and the key is among those that were crowded out.
spec fn Index.can_find(self, number: Int) -> Bool {
  if not 0 <= number < min(@keys.size, @places.size) { return false }
  (hash, place) = (hashed(@keys[number]), @places[number])
  home = home_of(hash, @homes())
  0 <= home <= place <= home + longest_search <= @slots.size
    and (every passed in home..place { @slots[passed] != 0 })
    and if place < home + longest_search {
      @slots[place] != 0
        and agrees(@slots[place], hash, @homes())
        and number_in(@slots[place], @homes()) == number
    } else {
      @crowded_out.get(@keys[number]) is some(found) and found == number
    }
}

spec fn home_of(hash: u64, homes: Int) -> Int {
  opaque

  claim if 0 < homes <= 1 << 48 { 0 <= result < homes }

  if 0 < homes <= 1 << 48 { Int.wrap(hash) & (homes - 1) } else { 0 }
}

spec fn mask_of(homes: Int) -> u32 { u32((homes - 1).clamp(0, u32.max_value())) }

spec fn agrees(slot: u32, hash: u64, homes: Int) -> Bool {
  opaque

  (slot ^ u32(hash >> 32)) <= mask_of(homes)
}

spec fn number_in(slot: u32, homes: Int) -> u32 {
  opaque

  (slot & mask_of(homes)) -% 1
}

// Each key that has a place can be found, and the table has no others.
spec fn Index.is_table(self) -> Bool {
  is_power_of_two(@homes())
    and @places.size <= @keys.size
    and (every number in 0..@places.size { @can_find(number) })
    and (every slot in @slots { slot == 0 or number_in(slot, @homes()) < @places.size })
    and every key, number in @crowded_out { number < @places.size and @keys[number] == key }
}

spec fn Index.is_valid(self) -> Bool {
  @is_table() and @keys == different(@seen) and @places.size == @keys.size
}

// A mark has only one key, and a key stands for only one mark.
proof fn keys_match_marks(a: Key, a_mark: Text, b: Key, b_mark: Text, long_marks: Map<Text, ()>) {
  require is_key_of(a, a_mark, long_marks), is_key_of(b, b_mark, long_marks)
  claim (a == b) == (a_mark == b_mark)
}

proof fn key_is_among(key: Key, mark: Text, keys: [Key], marks: [Text], long_marks: Map<Text, ()>) {
  require is_key_of(key, mark, long_marks), are_keys_of(keys, marks, long_marks)
  claim keys.has(key) == marks.has(mark)
}

proof fn different_keys(keys: [Key], marks: [Text], long_marks: Map<Text, ()>) {
  require are_keys_of(keys, marks, long_marks)
  decreases keys.size
  claim are_keys_of(different(keys), different(marks), long_marks)

  if keys.size > 0 {
    last = keys.size - 1
    different_keys(keys[..last], marks[..last], long_marks)
    key_is_among(keys[last], marks[last], keys[..last], marks[..last], long_marks)
  }
}

proof fn different_grows<T: Exact>(xs: [T], end: Int) {
  require 0 <= end <= xs.size
  decreases xs.size
  claim 0 <= different(xs).size - different(xs[..end]).size <= xs.size - end

  if end < xs.size { different_grows(xs[..xs.size - 1], end) }
}

proof fn key_outlasts_insert(key: Key, mark: Text, before: Map<Text, ()>, after: Map<Text, ()>) {
  require is_key_of(key, mark, before), before.entry_list().is_prefix_of(after.entry_list())
  claim is_key_of(key, mark, after)
}
