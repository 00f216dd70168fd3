// A fixed row of bits that counts the ones before any position in constant time, and finds the nth
// one or zero by a short search. These are usually called rank and select.
part proofs/bit_vector

import ./bit_lists {
  bit_at, count_until, lowest_bits, no_bits_past_width, ones_grow, ones_until, word_holds,
}

// A block is one cache line. The counts are kept at two levels, so that the lower one fits in 16
// bits. That's a 32nd of the size of the bits, and often stays in the cache when they don't.
const block_shift = 9
pub const block_bits = 1 << block_shift
const block_words = block_bits / 64
const page_blocks = 128

pub type BitVector {
  // The first bit is the lowest of the first word. Zeros fill out the last block, and there's
  // always at least one of them, so that `size` itself is a position that can be looked up.
  words: List<u64>,
  // The ones before each block, and then before the end of the last, counted from its page's start.
  block_ones: List<u16>,
  // The ones before each page.
  page_ones: List<Size>,
  pub readonly size: Size,
  pub readonly list: ProofOnly<List<Bool>>,
}
  claim @size == @list.size, @size < 64 * @words.size, words_hold(@words, @list)
  claim @words.size == (@block_ones.size - 1) * block_words
  claim every block in 0..@block_ones.size { is_counted(@page_ones, @block_ones, @list, block) }

// Collects the bits of a BitVector, up to a word at a time.
pub type BitWriter {
  words: List<u64> = [],
  // The last `size % 64` bits, which don't fill a word yet.
  pending: u64 = 0,
  pub readonly size: Size = 0,
  pub readonly list: ProofOnly<List<Bool>> = proof_only([]),
}
  claim @size == @list.size, @words.size == @size / 64
  claim words_hold(@words, @list), word_holds(@pending, @list, 64 * @words.size)

pub fn BitWriter.new() -> BitWriter {
  claim result.list == []

  BitWriter {}
}

// Adds the lowest `count` bits of a word, lowest first. Its other bits have to be zeros.
pub inline fn BitWriter.add(edit self, word: u64, count: Int) {
  require 0 <= count <= 64, word.bit_width() <= count
  claim @list == old @list + lowest_bits(word, count)

  used = @size % 64
  spec longer = @list + lowest_bits(word, count)
  prove every k in count..64 { not has_bit(word, k) }

  @pending |= word <<% used
  if used + count >= 64 {
    @words.push(@pending)
    @pending = if used == 0 { 0 } else { word >> (64 - used) }
  }

  @size += count
  @list = proof_only(longer)
}

pub fn BitWriter.append(edit self, more: BitWriter) {
  claim @list == old @list + more.list

  for at, word in more.words {
    invariant @list == old @list + more.list[..64 * at]

    @add(word, 64)
  }

  @add(more.pending, more.size % 64)
}

// Makes exactly the room that a vector of this many more bits will need, so that it's never moved.
pub fn BitWriter.reserve(edit self, more: Size) {
  claim @list == old @list

  @words.reserve_exact(((@size + more) / 64 + 1).round_up(block_words) - @words.size)
}

pub fn BitWriter.finish(take self) -> BitVector {
  claim result.list == @list

  spec list = @list
  var words = take @words
  words.push(@pending)
  words.grow_to(words.size.round_up(block_words), 0)
  words.shrink_to_fit()

  blocks = words.size / block_words
  var block_ones = List.filled(blocks + 1, u16(0))
  var page_ones = List.filled(blocks / page_blocks + 1, Size(0))
  var ones = 0
  for block in 0..blocks + 1 {
    invariant ones == ones_until(list, min(block, blocks) * block_bits)

    if block % page_blocks == 0 { page_ones[block / page_blocks] = ones }
    block_ones[block] = u16(ones - page_ones[block / page_blocks])
    if block < blocks {
      proof ones_in_words(words, list, block * block_words, (block + 1) * block_words)
      ones += words.chunk(block, block_words).sum(word => word.count_ones())
    }
  }

  BitVector { words, block_ones, page_ones, size: @size, list: proof_only(list) }
}

pub inline fn BitVector.is_one(self, at: Size) -> Bool {
  proved require at <= @size
  claim never panics
  claim result == bit_at(@list, at)

  ((@words[at / 64] >> (at % 64)) & 1) == 1
}

// Returns the 64 bits that start at a position, lowest first, with zeros for any past the end.
pub inline fn BitVector.word_at(self, at: Size) -> u64 {
  proved require at <= @size
  claim never panics
  claim word_holds(result, @list, at)

  next = @words.get(at / 64 + 1) else 0
  (@words[at / 64] >> (at % 64)) | (next <<% 1 <<% (63 - at % 64))
}

// Counts the ones before a position, which may be the end. It starts from the nearer edge of the
// block, so it reads only half of that.
pub inline fn BitVector.ones_before(self, at: Size) -> Size {
  proved require at <= @size
  claim never panics
  claim result == ones_until(@list, at)

  half = at / (block_bits / 2)
  words = @words.chunk(half, 4)
  word = at / 64 % 4
  proof {
    ones_in_word(@words, @list, 4 * half)
    ones_in_word(@words, @list, 4 * half + 1)
    ones_in_word(@words, @list, 4 * half + 2)
    ones_in_word(@words, @list, 4 * half + 3)
    ones_in_part_of_word(@words[at / 64], @list, 64 * (at / 64), at % 64)
  }

  // The compiler chooses among these without branches, which couldn't be predicted.
  in_one = words[0].count_ones()
  in_two = in_one + words[1].count_ones()
  in_three = in_two + words[2].count_ones()
  in_half = in_three + words[3].count_ones()
  if_early = if word == 0 { 0 } else { in_one }
  if_late = if word == 2 { in_two } else { in_three }
  from_half = (if word < 2 { if_early } else { if_late }) + ones_below(words[word], at % 64)
  @ones_before_block((half + 1) / 2) + from_half - in_half * (half % 2)
}

// Counts the bits with this value before a position, which may be the end.
pub inline fn BitVector.count_before(self, bit: Bool, at: Size) -> Size {
  proved require at <= @size
  claim never panics
  claim result == count_until(@list, bit, at)

  ones = @ones_before(at)
  if bit { ones } else { at - ones }
}

// Guesses at `ones_before` without reading any bits, as if the block's ones were evenly spread. A
// position that's itself a guess may be anywhere.
pub inline fn BitVector.guess_ones_before(self, at: Int) -> Int {
  claim never panics

  block = (at >> block_shift).clamp(0, @block_ones.size - 2)
  proof ones_grow(@list, block * block_bits, (block + 1) * block_bits)
  before = @ones_before_block(block)
  before + (((@ones_before_block(block + 1) - before) * (at & (block_bits - 1))) >> block_shift)
}

// Starts loading the bits at a position, which may be anywhere.
pub inline fn BitVector.prefetch(self, at: Int) { @words.prefetch(at >> 6) }

// Starts loading the count that goes with them.
pub inline fn BitVector.prefetch_count(self, at: Int) { @block_ones.prefetch(at >> block_shift) }

// Returns the position of the bit with this value that has n like it before it. There has to be
// one. `near` may be anywhere, but the closer it is, the shorter the search.
pub inline fn BitVector.find_nth(self, bit: Bool, n: Size, near: Int) -> Size {
  proved require n < count_until(@list, bit, @size)
  claim never panics
  claim result < @size and @list[result] == bit and count_until(@list, bit, result) == n

  block = @block_with(bit, n, near)
  prove n < count_until(@list, bit, (block + 1) * block_bits)
  words = @words.chunk(block, block_words)
  flip = if bit { 0 } else { u64.max_value() }
  in_block = n - @count_before_block(bit, block)
  var word = 0, before_word = 0, seen = 0
  spec start = block * block_bits
  for at in 0..block_words - 1 {
    invariant seen == count_until(@list, bit, start + 64 * at) - count_until(@list, bit, start)
    invariant 0 <= word <= at and before_word <= in_block
    invariant before_word
      == count_until(@list, bit, start + 64 * word) - count_until(@list, bit, start)
    invariant word == at
      or (in_block < seen and n < count_until(@list, bit, start + 64 * word + 64))

    proof ones_in_word(@words, @list, block * block_words + at)
    proof flipping(words[at], 0)
    seen += (words[at] ^ flip).count_ones()
    word += Int(seen <= in_block)
    before_word = if seen <= in_block { seen } else { before_word }
  }

  proof ones_in_word(@words, @list, block * block_words + word)
  proof flipping(words[word], 0)
  in_word = find_nth_one(words[word] ^ flip, in_block - before_word)
  spec found = start + 64 * word + in_word
  proof {
    flipping(words[word], in_word)
    ones_in_part_of_word(words[word], @list, start + 64 * word, in_word)
    prove count_until(@list, bit, found) == n
    prove has_bit(words[word], in_word) == bit_at(@list, found)
    if found >= @size { ones_grow(@list, @size, found) }
  }

  block * block_bits + 64 * word + in_word
}

// Guesses at `find_nth` without reading any bits. Here n may be a guess too.
pub inline fn BitVector.guess_nth(self, bit: Bool, n: Int, near: Int) -> Int {
  claim never panics

  block = @block_with(bit, n, near)
  before = @count_before_block(bit, block)
  in_block = @count_before_block(bit, block + 1) - before
  block * block_bits + (n -% before).clamp(0, block_bits) * block_bits / max(in_block, 1)
}

// Returns the last block with at most n of these bits before it, or else the first block. The steps
// away from `near` double until they pass it, and then halve.
inline fn BitVector.block_with(self, bit: Bool, n: Int, near: Int) -> Size {
  claim never panics
  claim result < @block_ones.size - 1
  claim result == 0 or count_until(@list, bit, result * block_bits) <= n
  claim result == @block_ones.size - 2 or n < count_until(@list, bit, (result + 1) * block_bits)

  blocks = @block_ones.size - 1
  var low = (near >> block_shift).clamp(0, blocks - 1), high = low + 1, step = 1
  while low > 0 and @count_before_block(bit, low) > n {
    invariant 0 <= low < high <= blocks and step >= 1
    invariant step <= 2 * blocks and (low == 0 or step <= blocks - low)
    decreases low

    (low, high, step) = (max(low - step, 0), low, 2 * step)
  }

  while high < blocks and @count_before_block(bit, high) <= n {
    invariant low == 0 or count_until(@list, bit, low * block_bits) <= n
    invariant step <= 2 * blocks
      and (high == blocks or step <= high or count_until(@list, bit, high * block_bits) > n)
    decreases blocks - high

    (low, high, step) = (high, min(high + step, blocks), 2 * step)
  }

  low + (high - low - 1).partition_point(later => @count_before_block(bit, low + 1 + later) <= n)
}

inline fn BitVector.count_before_block(self, bit: Bool, block: Size) -> Int {
  proved require block < @block_ones.size
  claim never panics
  claim result == count_until(@list, bit, block * block_bits)

  ones = @ones_before_block(block)
  if bit { ones } else { block * block_bits - ones }
}

inline fn BitVector.ones_before_block(self, block: Size) -> Int {
  proved require block < @block_ones.size
  claim never panics
  claim result == ones_until(@list, block * block_bits)

  @page_ones[block / page_blocks] + Int(@block_ones[block])
}

inline fn ones_below(word: u64, bit: Int) -> Int {
  require 0 <= bit < 64

  (word & ((u64(1) << bit) - 1)).count_ones()
}

// Returns the position of the one that has n ones below it, by halving the word without branches.
inline fn find_nth_one(word: u64, n: Int) -> Int {
  require 0 <= n < word.count_ones()
  claim 0 <= result < 64 and ((word >> result) & 1) == 1
  claim ones_below(word, result) == n

  var at = 0
  at += 32 * Int(ones_below(word, at + 32) <= n)
  at += 16 * Int(ones_below(word, at + 16) <= n)
  at += 8 * Int(ones_below(word, at + 8) <= n)
  at += 4 * Int(ones_below(word, at + 4) <= n)
  at += 2 * Int(ones_below(word, at + 2) <= n)
  at += Int(ones_below(word, at + 1) <= n)
  prove ones_below(word, at) <= n
  prove if at < 63 { n < ones_below(word, at + 1) }
  proof one_more_bit(word, at)
  at
}
