// Gives each different shelf mark a number, and keeps the list of loans as those numbers.
//
// A large library's marks don't fit in the processor's caches, so looking up one at a time would be
// nearly all waiting. They're collected instead, and looked up a batch at a time.
part shelving, proofs/catalog, proofs/shelving

import parallel
import ./levels { all_unindented, indent_of, unindented }
import ./mark_keys {
  Head, Key, are_indents_of, blank_key, hash_of, head_of, is_key_of, is_padded, is_same, long_key,
  longest_short, spelling, unindented_spelling, write_short_key,
}
import ./spreading

// Says which of the different marks a loan has.
pub type MarkNumber = u32

// How many different marks a catalog can hold. Only tests ask for fewer than the numbers allow.
pub type Capacity = Int where 1 <= it <= u32.max_value()

// This many lookups wait for memory together.
const largest_batch = 128

// A search of the table looks at no more slots than this, however the marks collide.
const longest_search = 32

pub type Catalog {
  pub readonly capacity: Capacity,
  index: Index = Index {},
  long_marks: Map<Text, ()> = Map(),
  numbered: List<MarkNumber> = [],
  // The first `waiting` of these are loans that haven't been looked up yet, and the rest are blank.
  batch: List<Key>,
  waiting: Size = 0,
  // Each loan's mark, in time order.
  pub readonly added: ProofOnly<List<Text>> = proof_only([]),
}
  // Each loan has its mark's number, or else its mark's key in the batch.
  claim @added.size == @numbered.size + @waiting, @waiting < @batch.size <= largest_batch
  claim @index.is_valid(), @index.has_numbers(@numbered)
  claim are_keys_of(@index.seen, @added[..@numbered.size], @long_marks)
  claim are_keys_of(@batch[..@waiting], @added[@numbered.size..], @long_marks)
  claim every at in @waiting..@batch.size { @batch[at] == blank_key }
  claim every mark, _ in @long_marks { @added.has(mark) }
  claim different(@added).size <= @capacity
  // The batch is never larger than the room that's left, so `has_room_for` can ignore it.
  claim @index.keys.size <= @capacity, @batch.size <= max(@capacity - @index.keys.size, 1)

// Each item once, in the order that they first come.
pub spec fn different<T: Exact>(items: [T]) -> List<T> {
  decreases items.size
  claim result.size <= items.size
  claim every item in items { result.has(item) }
  claim every item in result { items.has(item) }
  claim every j in 0..result.size {
    every i in 0..j { result[i] != result[j] }
  }

  last = items.last() else return []
  earlier = items[..items.size - 1]
  if earlier.has(last) { different(earlier) } else { different(earlier) + [last] }
}

// A hash table of keys, which are numbered in the order that they came.
type Index {
  keys: List<Key> = [],
  // A search starts at a key's home. There's a power of two of those, at least two for each key,
  // and then room for the last one's search. An empty slot is 0. Any other has a key's number plus
  // 1, and part of its hash in the bits that no number needs yet.
  slots: List<u32> = List.filled(1 + longest_search, u32(0)),
  // The keys whose search found no empty slot. They're rare, unless they were made to collide. A
  // Map's hash has a secret seed, so they won't collide here too.
  crowded_out: Map<Key, MarkNumber> = Map(),
  // Every key that has been looked up, and the place where each different one's search ended.
  seen: ProofOnly<List<Key>> = proof_only([]),
  places: ProofOnly<List<Int>> = proof_only([]),
}

spec fn Index.has_numbers(self, numbers: [MarkNumber]) -> Bool {
  numbers.size == @seen.size and every at in 0..numbers.size { @keys.get(numbers[at]) == @seen[at] }
}

pub fn Catalog.new(capacity: Capacity = u32.max_value()) -> Catalog {
  claim result.added == [] and result.capacity == capacity

  Catalog { capacity, batch: List.filled(min(32, capacity), blank_key) }
}

// Whether `add` can be called, which it can unless the marks have used up their numbers.
pub inline fn Catalog.has_room_for(self, mark: Str) -> Bool {
  claim result == (different(@added).size < @capacity or @added.has(mark))

  proof different_keys(@index.seen, @added[..@numbered.size], @long_marks)
  proof different_grows(@added, @numbered.size)
  @index.keys.size < @capacity or @has_numbered(mark)
}

fn Catalog.has_numbered(self, mark: Str) -> Bool {
  claim if @waiting == 0 { result == @added.has(mark) }

  prove every at in 0..@numbered.size {
    @added[at].size <= longest_short or @long_marks.has(@added[at])
  }

  if mark.size > longest_short { return @long_marks.has(mark) }
  var key = blank_key
  write_short_key(mark, edit key)
  proof key_is_among(key, mark, @index.seen, @added[..@numbered.size], @long_marks)
  @index.number_of(key, hash_of(key)) is not none
}

// A caller often waits for memory to fetch each mark. The shorter this is, the more of those waits
// overlap.
pub inline fn Catalog.add(edit self, mark: Str) {
  proved require different(@added).size < @capacity or @added.has(mark)
  claim @added == old @added + [mark] and @capacity == old @capacity

  if mark.size <= longest_short {
    write_short_key(mark, edit @batch[@waiting])
  } else {
    @batch[@waiting] = long_key(mark, @long_marks.position_or_insert(mark, ()))
  }

  prove is_key_of(@batch[@waiting], mark, @long_marks)
  prove (old @long_marks).entry_list().is_prefix_of(@long_marks.entry_list())
  prove every at in 0..@numbered.size { is_key_of(@index.seen[at], @added[at], @long_marks) } by {
    key_outlasts_insert(@index.seen[at], @added[at], old @long_marks, @long_marks)
  }

  @added = proof_only(@added + [mark])
  @waiting += 1
  if @waiting == @batch.size {
    proof different_keys(@index.seen + @batch, @added, @long_marks)
    @index.number_more(@batch, edit @numbered)
    renew(edit @batch, @capacity - @index.keys.size)
    @waiting = 0
  }
}

fn renew(edit batch: List<Key>, room: Int) {
  claim if old batch.size > 0 { 0 < batch.size <= min(max(room, 1), largest_batch) }
  claim every key in batch { key == blank_key }

  size = min(2 * batch.size, largest_batch)
  batch.clear()
  batch.grow_by(max(min(size, room), 1), blank_key)
}

fn Index.number_more(edit self, keys: [Key], edit numbered: List<MarkNumber>) {
  proved require @is_valid(), @has_numbers(numbered), keys.size <= largest_batch
  proved require different(@seen + keys).size <= u32.max_value()
  claim @is_valid(), @has_numbers(numbered), @seen == old @seen + keys

  start = numbered.size
  numbered.grow_by(keys.size, 0)
  @number(keys, edit numbered[start..])
}

// Finds each key's number, and adds those that are new. Each loop starts loading what the next one
// reads.
fn Index.number(edit self, keys: [Key], edit numbers: [MarkNumber]) {
  require keys.size == numbers.size, keys.size <= largest_batch
  proved require @is_valid(), different(@seen + keys).size <= u32.max_value()
  claim never panics
  claim @is_valid(), @seen == old @seen + keys, (old @keys).is_prefix_of(@keys)
  claim every at in 0..keys.size { @keys.get(numbers[at]) == keys[at] }

  proof different_grows(@seen + keys, @seen.size)
  if 2 * (@keys.size + keys.size) > @homes() { @make_room(@keys.size + keys.size) }
  var hashes = [u64(0); largest_batch]
  for at, key in keys {
    invariant every done in 0..at { hashes[done] == hashed(keys[done]) }

    hashes[at] = hash_of(key)
    @slots.prefetch(@home(hashes[at]))
  }

  for at in 0..keys.size {
    if @search(hashes[at], _ => true) is some(place) { numbers[at] = @number_at(place) }
    @keys.prefetch(numbers[at])
  }

  for at, key in keys {
    invariant @is_valid() and @seen == old @seen + keys[..at] and (old @keys).is_prefix_of(@keys)

    // Even if all the rest are new, the table will be at most half full.
    invariant 2 * (@keys.size + keys.size - at) <= @homes()
    invariant every done in 0..at { @keys.get(numbers[done]) == keys[done] }

    proof different_grows(old @seen + keys, @seen.size + 1)
    @seen = proof_only(@seen + [key])
    if @keys.get(numbers[at]) is some(likely) and is_same(likely, key) { continue }
    if @number_of(key, hashes[at]) is some(number) {
      numbers[at] = number
    } else {
      numbers[at] = MarkNumber(@keys.size)
      @keys.push(key)
      @enter(numbers[at], hashes[at])
    }
  }
}

fn Index.make_room(edit self, keys: Size) {
  proved require @keys.size <= min(keys, u32.max_value()), 0 < keys <= 1 << 48
  proved require @keys == different(@seen)
  claim never panics
  claim @is_table(), 2 * keys <= @homes()
  claim @keys == old @keys, @seen == old @seen, @places.size == @keys.size

  @slots = List.filled((1 << (2 * keys - 1).bit_width()) + longest_search, u32(0))
  @crowded_out = Map()
  @places = proof_only([])
  for number in 0..@keys.size {
    if @keys.get(number + 32) is some(later) { @slots.prefetch(@home(hash_of(later))) }
    @enter(MarkNumber(number), hash_of(@keys[number]))
  }
}

// Makes the next of the keys one that `number_of` finds.
inline fn Index.enter(edit self, number: MarkNumber, hash: u64) {
  proved require @is_table(), number == @places.size < @keys.size, hash == hashed(@keys[number])
  proved require 2 * @keys.size <= @homes(), not @keys[..number].has(@keys[number])
  proved require number < u32.max_value()
  claim @is_table(), @places.size == number + 1
  claim @keys == old @keys, @seen == old @seen, @slots.size == old @slots.size

  if @search(hash, _ => false) is some(place) {
    @slots[place] = @slot_for(hash, number)
    @places = proof_only(@places + [place])
  } else {
    @crowded_out[@keys[number]] = number
    @places = proof_only(@places + [home_of(hash, @homes()) + longest_search])
  }
}

inline fn Index.number_of(self, key: Key, hash: u64) -> MarkNumber? {
  proved require @is_table(), @places.size == @keys.size, hash == hashed(key)
  claim if result is some(number) { @keys.get(number) == key } else { not @keys.has(key) }

  place = @search(hash, number => is_same(@keys[number], key)) else return @crowded_out.get(key)
  if @slots[place] == 0 { none } else { @number_at(place) }
}

// Returns the place of the first slot that agrees with the hash and is wanted, or is empty. Returns
// none if there's no such slot near the hash's home.
inline fn Index.search(self, hash: u64, is_wanted: fn(MarkNumber) -> Bool) -> Size? {
  spec first = home_of(hash, @homes())

  proved require is_power_of_two(@homes())
  claim if result is some(place) {
    first <= place < first + longest_search
      and (@slots[place] == 0 or is_wanted(number_in(@slots[place], @homes())))
  }

  claim every passed in first..(result else first + longest_search) {
    @slots[passed] != 0
      and not (agrees(@slots[passed], hash, @homes())
        and is_wanted(number_in(@slots[passed], @homes())))
  }

  home = @home(hash)
  for place in home..home + longest_search {
    if @slots[place] == 0 { return place }
    if (@slots[place] ^ u32(hash >> 32)) <= @number_mask() and is_wanted(@number_at(place)) {
      return place
    }
  }

  none
}

inline fn Index.homes(self) -> Int { @slots.size - longest_search }

inline fn Index.home(self, hash: u64) -> Size {
  proved require @homes() > 0
  claim result == home_of(hash, @homes())

  Int.wrap(hash) & (@homes() - 1)
}

inline fn Index.number_mask(self) -> u32 { u32(min(@homes() - 1, u32.max_value())) }

inline fn Index.slot_for(self, hash: u64, number: Size) -> u32 {
  proved require is_power_of_two(@homes()), number + 1 < @homes()
  claim result != 0, agrees(result, hash, @homes()), number_in(result, @homes()) == number

  (u32(hash >> 32) & ~@number_mask()) | u32(number + 1)
}

// An empty slot's number wraps round to one that no key has.
inline fn Index.number_at(self, place: Size) -> MarkNumber {
  claim place < @slots.size and result == number_in(@slots[place], @homes())

  (@slots[place] & @number_mask()) -% 1
}
