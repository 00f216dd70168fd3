// A fixed row of bits that counts the ones before any position in constant time.

// The counts are kept at two levels, so that the lower one fits in 16 bits and adds only an eighth
// to the size of the bits.
const block_bits = 128
const page_bits = 65_536

pub type BitVector {
  // The first bit is the lowest of the first word. Zeros fill out the last block, and there's
  // always at least one of them, so that `size` itself is a position that can be looked up.
  words: List<u64>,
  // The ones before each block, counted from the start of its page.
  block_ones: List<u16>,
  // The ones before each page.
  page_ones: List<Size>,
  pub readonly size: Size,
}

// Collects the bits of a BitVector, up to a word at a time.
pub type BitWriter {
  words: List<u64> = [],
  // The last `size % 64` bits, which don't fill a word yet.
  pending: u64 = 0,
  pub readonly size: Size = 0,
}

pub fn BitWriter.new() -> BitWriter { BitWriter {} }

// Adds the lowest `count` bits of a word, lowest first. Its other bits have to be zeros.
pub fn BitWriter.add(edit self, word: u64, count: Int) {
  require 0 <= count <= 64, word.bit_width() <= count

  used = @size % 64
  @pending |= word <<% used
  if used + count >= 64 {
    @words.push(@pending)
    @pending = if used == 0 { 0 } else { word >> (64 - used) }
  }

  @size += count
}

pub fn BitWriter.finish(take self) -> BitVector {
  var words = take @words
  words.push(@pending)
  if words.size % 2 == 1 { words.push(0) }
  words.shrink_to_fit()

  var block_ones = List.filled(words.size / 2, u16(0)), page_ones = List<Size>()
  var ones = 0, ones_before_page = 0
  for block in 0..block_ones.size {
    if block % (page_bits / block_bits) == 0 {
      page_ones.push(ones)
      ones_before_page = ones
    }

    block_ones[block] = u16(ones - ones_before_page)
    ones += words[2 * block].count_ones() + words[2 * block + 1].count_ones()
  }

  BitVector { words, block_ones, page_ones, size: @size }
}

pub inline fn BitVector.is_one(self, at: Size) -> Bool { ((@words[at / 64] >> (at % 64)) & 1) == 1 }

// Counts the ones before a position, which may be the end.
pub inline fn BitVector.ones_before(self, at: Size) -> Int {
  block = at / block_bits

  // A product and not an `if`, since which half of its block a position is in can't be predicted.
  in_earlier_word = @words[2 * block].count_ones() * (at / 64 % 2)
  @ones_before_block(block) + in_earlier_word + ones_below(@words[at / 64], at % 64)
}

inline fn BitVector.ones_before_block(self, block: Size) -> Int {
  @page_ones[block / (page_bits / block_bits)] + Int(@block_ones[block])
}

inline fn ones_below(word: u64, bit: Int) -> Int {
  require 0 <= bit < 64

  (word & ((u64(1) << bit) - 1)).count_ones()
}
