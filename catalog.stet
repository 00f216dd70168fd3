// Gives each different shelf mark a number, and keeps the list of loans as those numbers.
//
// A large library's marks don't fit in the processor's caches, so looking up one at a time would be
// nearly all waiting. They're collected instead, and looked up a batch at a time.
part shelving

import parallel
import ./spreading

// Says which of the different marks a loan has.
pub type MarkNumber = u32

const most_marks = (1 << 32) - 1

// This many lookups wait for memory together.
const largest_batch = 128

// A mark in a form that's compared and hashed without a loop. A short one has its bytes, then
// zeros, and its size in the last byte. A long one has its first 16 bytes, its position among the
// long marks, and then `long_tag`.
type Key = [u8; 24]

const blank_key: Key = [0; 24]
const longest_short = 23
const long_tag: u8 = 255

pub type Catalog {
  index: Index = Index {},
  long_marks: Map<Text, ()> = Map(),
  numbered: List<MarkNumber> = [],
  // The first `waiting` of these are loans that haven't been looked up yet, and the rest are blank.
  // It's never larger than the room that's left for new marks, so `has_room_for` can ignore it.
  batch: List<Key> = List.filled(32, blank_key),
  waiting: Size = 0,
}

// A hash table of keys, which are numbered in the order that they came.
type Index {
  keys: List<Key> = [],
  // A power of two of them, and at most half are used. An empty one is 0. Any other has a key's
  // number plus 1, and part of its hash in the bits that no number needs yet.
  slots: List<u32> = [0],
}

pub fn Catalog.new() -> Catalog { Catalog {} }

// Whether `add` can be called, which it can unless the marks have used up their 32-bit numbers.
pub inline fn Catalog.has_room_for(self, mark: Str) -> Bool {
  claim result == (@index.keys.size + 1 < 1 << 32 or @has_numbered(mark))

  @index.keys.size < most_marks or @has_numbered(mark)
}

fn Catalog.has_numbered(self, mark: Str) -> Bool {
  if mark.size > longest_short { return @long_marks.has(mark) }
  var key = blank_key
  write_short_key(mark, edit key)
  @index.slots[@index.place_of(key, hash_of(key))] != 0
}

// A caller often waits for memory to fetch each mark. The shorter this is, the more of those waits
// overlap.
pub inline fn Catalog.add(edit self, mark: Str) {
  if mark.size <= longest_short {
    write_short_key(mark, edit @batch[@waiting])
  } else {
    @batch[@waiting] = long_key(mark, @long_marks.position_or_insert(mark, ()))
  }

  @waiting += 1
  if @waiting == @batch.size { @start_next_batch() }
}

fn Catalog.start_next_batch(edit self) {
  @number_waiting()
  room = most_marks - @index.keys.size
  size = min(2 * @batch.size, largest_batch)
  @batch.clear()
  @batch.grow_by(max(min(size, room), 1), blank_key)
}

fn Catalog.number_waiting(edit self) {
  start = @numbered.size
  @numbered.grow_by(@waiting, 0)
  @index.number(@batch[..@waiting], edit @numbered[start..])
  @waiting = 0
}

// Finds each key's number, and adds those that are new. Each loop starts loading what the next one
// reads.
fn Index.number(edit self, keys: [Key], edit numbers: [MarkNumber]) {
  require keys.size == numbers.size, keys.size <= largest_batch

  if 2 * (@keys.size + keys.size) > @slots.size { @make_room(@keys.size + keys.size) }
  var hashes = [u64(0); largest_batch]
  for at, key in keys {
    hashes[at] = hash_of(key)
    @slots.prefetch(@home(hashes[at]))
  }

  for at in 0..keys.size {
    numbers[at] = @number_at(@search(hashes[at], _ => true))
    @keys.prefetch(numbers[at])
  }

  for at, key in keys {
    if @keys.get(numbers[at]) is some(likely) and is_same(likely, key) { continue }
    place = @place_of(key, hashes[at])
    if @slots[place] == 0 {
      @slots[place] = @slot_for(hashes[at], @keys.size)
      @keys.push(key)
    }

    numbers[at] = @number_at(place)
  }
}

fn Index.make_room(edit self, keys: Size) {
  @slots = List.filled(1 << (2 * keys - 1).bit_width(), u32(0))
  for number, key in @keys {
    if @keys.get(number + 32) is some(later) { @slots.prefetch(@home(hash_of(later))) }
    hash = hash_of(key)
    place = @search(hash, _ => false)
    @slots[place] = @slot_for(hash, number)
  }
}

// Returns the place of the key's slot, or of the empty one where it would go.
inline fn Index.place_of(self, key: Key, hash: u64) -> Size {
  @search(hash, number => is_same(@keys[number], key))
}

// Returns the place of the first slot that agrees with the hash and is wanted, or is empty.
inline fn Index.search(self, hash: u64, is_wanted: fn(MarkNumber) -> Bool) -> Size {
  var place = @home(hash)
  while @slots[place] != 0 {
    if (@slots[place] ^ u32(hash >> 32)) <= @number_mask() and is_wanted(@number_at(place)) {
      break
    }

    place = (place + 1) & (@slots.size - 1)
  }

  place
}

inline fn Index.home(self, hash: u64) -> Size { Int.wrap(hash) & (@slots.size - 1) }

inline fn Index.number_mask(self) -> u32 { u32(min(@slots.size - 1, u32.max_value())) }

inline fn Index.slot_for(self, hash: u64, number: Size) -> u32 {
  (u32(hash >> 32) & ~@number_mask()) | u32(number + 1)
}

// An empty slot's number wraps round to one that no key has.
inline fn Index.number_at(self, place: Size) -> MarkNumber { (@slots[place] & @number_mask()) -% 1 }

// The key has to be blank.
inline fn write_short_key(mark: [u8], edit key: Key) {
  require mark.size <= longest_short

  key[..mark.size].copy_from(mark)
  key[23] = u8(mark.size)
}

fn long_key(mark: [u8], position: Size) -> Key {
  var key = blank_key
  key[..16].copy_from(mark[..16])
  key.store_be64(16, (u64(position) << 8) | long_tag)
  key
}

inline fn is_same(a: Key, b: Key) -> Bool {
  var differences: u64 = 0
  for word in 0..3 { differences |= a.load_le64(8 * word) ^ b.load_le64(8 * word) }
  differences == 0
}

// It has no secret seed, so marks that were made to collide would slow a build.
inline fn hash_of(key: Key) -> u64 {
  var hash: u64 = 0
  for word in 0..3 { hash = scrambled(hash ^ key.load_le64(8 * word)) }
  hash
}

inline fn scrambled(n: u64) -> u64 {
  multiplier: u64 = 0x9e37_79b9_7f4a_7c15
  (n *% multiplier) ^ n.mul_high(multiplier)
}
