// A fixed row of bits that counts the ones before any position in constant time, and finds the nth
// one or zero by a short search. These are usually called rank and select.

// The counts are kept at two levels, so that the lower one fits in 16 bits and adds only an eighth
// to the size of the bits.
const block_bits = 128
const page_bits = 65_536

// A search starts between two signposts, which are this many ones apart, or this many zeros.
const signpost_gap = 2048

pub type BitVector {
  // The first bit is the lowest of the first word. Zeros fill out the last block, and there's
  // always at least one of them, so that `size` itself is a position that can be looked up.
  words: List<u64>,
  // The ones before each block, counted from the start of its page.
  block_ones: List<u16>,
  // The ones before each page.
  page_ones: List<Size>,
  // For the zeros and then the ones, the block that has every `signpost_gap`th of them. Each list
  // ends with the last block.
  signposts: [List<Size>; 2],
  pub readonly size: Size,
}

// Collects the bits of a BitVector, up to a word at a time.
pub type BitWriter {
  words: List<u64> = [],
  // The last `size % 64` bits, which don't fill a word yet.
  pending: u64 = 0,
  pub readonly size: Size = 0,
}

pub fn BitWriter.new() -> BitWriter { BitWriter {} }

// Adds the lowest `count` bits of a word, lowest first. Its other bits have to be zeros.
pub inline fn BitWriter.add(edit self, word: u64, count: Int) {
  require 0 <= count <= 64, word.bit_width() <= count

  used = @size % 64
  @pending |= word <<% used
  if used + count >= 64 {
    @words.push(@pending)
    @pending = if used == 0 { 0 } else { word >> (64 - used) }
  }

  @size += count
}

pub fn BitWriter.append(edit self, more: BitWriter) {
  for word in more.words { @add(word, 64) }
  @add(more.pending, more.size % 64)
}

pub fn BitWriter.finish(take self) -> BitVector {
  var words = take @words
  words.push(@pending)
  if words.size % 2 == 1 { words.push(0) }
  words.shrink_to_fit()

  var block_ones = List.filled(words.size / 2, u16(0)), page_ones = List<Size>()
  var zero_posts = List<Size>(), one_posts = List<Size>()
  var ones = 0, ones_before_page = 0
  for block in 0..block_ones.size {
    if block % (page_bits / block_bits) == 0 {
      page_ones.push(ones)
      ones_before_page = ones
    }

    block_ones[block] = u16(ones - ones_before_page)
    ones += words[2 * block].count_ones() + words[2 * block + 1].count_ones()
    zeros = (block + 1) * block_bits - ones
    if zeros > zero_posts.size * signpost_gap { zero_posts.push(block) }
    if ones > one_posts.size * signpost_gap { one_posts.push(block) }
  }

  zero_posts.push(block_ones.size - 1)
  one_posts.push(block_ones.size - 1)
  BitVector { words, block_ones, page_ones, signposts: [zero_posts, one_posts], size: @size }
}

pub inline fn BitVector.is_one(self, at: Size) -> Bool { ((@words[at / 64] >> (at % 64)) & 1) == 1 }

// Counts the ones before a position, which may be the end.
pub inline fn BitVector.ones_before(self, at: Size) -> Int {
  block = at / block_bits

  // A product and not an `if`, since which half of its block a position is in can't be predicted.
  in_earlier_word = @words[2 * block].count_ones() * (at / 64 % 2)
  @ones_before_block(block) + in_earlier_word + ones_below(@words[at / 64], at % 64)
}

// Counts the bits with this value before a position, which may be the end.
pub inline fn BitVector.count_before(self, bit: Bool, at: Size) -> Size {
  ones = @ones_before(at)
  if bit { ones } else { at - ones }
}

// Starts loading what `ones_before` will read for this position.
pub inline fn BitVector.prefetch(self, at: Size) {
  @words.prefetch(at / 64)
  @block_ones.prefetch(at / block_bits)
}

// Returns the position of the bit with this value that has n like it before it. There has to be
// one.
pub fn BitVector.find_nth(self, bit: Bool, n: Size) -> Size {
  posts = @signposts[Int(bit)]
  var block = posts[n / signpost_gap]
  var candidates = posts[n / signpost_gap + 1] - block + 1
  while candidates > 1 {
    half = candidates / 2
    block += half * Int(@count_before_block(bit, block + half) <= n)
    candidates -= half
  }

  flip = if bit { 0 } else { u64.max_value() }
  in_block = n - @count_before_block(bit, block)
  in_first_word = (@words[2 * block] ^ flip).count_ones()
  words_skipped = Int(in_block >= in_first_word)
  word = 2 * block + words_skipped
  64 * word + find_nth_one(@words[word] ^ flip, in_block - in_first_word * words_skipped)
}

inline fn BitVector.count_before_block(self, bit: Bool, block: Size) -> Int {
  ones = @ones_before_block(block)
  if bit { ones } else { block * block_bits - ones }
}

inline fn BitVector.ones_before_block(self, block: Size) -> Int {
  @page_ones[block / (page_bits / block_bits)] + Int(@block_ones[block])
}

inline fn ones_below(word: u64, bit: Int) -> Int {
  require 0 <= bit < 64

  (word & ((u64(1) << bit) - 1)).count_ones()
}

// Returns the position of the one that has n ones below it, by halving the word without branches.
inline fn find_nth_one(word: u64, n: Int) -> Int {
  require 0 <= n < word.count_ones()
  claim 0 <= result < 64 and ((word >> result) & 1) == 1
  claim ones_below(word, result) == n

  var at = 0
  at += 32 * Int(ones_below(word, at + 32) <= n)
  at += 16 * Int(ones_below(word, at + 16) <= n)
  at += 8 * Int(ones_below(word, at + 8) <= n)
  at += 4 * Int(ones_below(word, at + 4) <= n)
  at += 2 * Int(ones_below(word, at + 2) <= n)
  at += Int(ones_below(word, at + 1) <= n)
  prove ones_below(word, at) <= n
  prove if at < 63 { n < ones_below(word, at + 1) }
  proof one_more_bit(word, at)
  at
}

proof fn one_more_bit(word: u64, at: Int) {
  require 0 <= at < 64
  claim ones_below(word, at) + Int((word >> at) & 1)
    == if at < 63 { ones_below(word, at + 1) } else { word.count_ones() } by bits
}
