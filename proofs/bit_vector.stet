// Why a bit vector's words and counts agree with its list of bits.
part of bit_vector

// Each word has its 64 of the bits.
spec fn words_hold(words: [u64], bits: [Bool]) -> Bool {
  every at in 0..words.size { word_holds(words[at], bits, 64 * at) }
}

// The ones before this block are stored, in two parts.
spec fn is_counted(page_ones: [Size], block_ones: [u16], bits: [Bool], block: Int) -> Bool {
  0 <= block < block_ones.size
    and block / page_blocks < page_ones.size
    and page_ones[block / page_blocks] + block_ones[block] == ones_until(bits, block * block_bits)
}

proof fn one_more_bit(word: u64, at: Int) {
  require 0 <= at < 64
  claim ones_below(word, at) + Int((word >> at) & 1)
    == if at < 63 { ones_below(word, at + 1) } else { word.count_ones() } by bits
}

proof fn ones_in_part_of_word(word: u64, bits: [Bool], start: Int, count: Int) {
  require 0 <= start, 0 <= count < 64, word_holds(word, bits, start)
  decreases count
  claim ones_until(bits, start + count) == ones_until(bits, start) + ones_below(word, count)

  if count > 0 {
    ones_in_part_of_word(word, bits, start, count - 1)
    one_more_bit(word, count - 1)
  }
}

proof fn ones_in_word(words: [u64], bits: [Bool], at: Int) {
  require words_hold(words, bits), 0 <= at < words.size
  claim ones_until(bits, 64 * at + 64) == ones_until(bits, 64 * at) + words[at].count_ones()

  ones_in_part_of_word(words[at], bits, 64 * at, 63)
  one_more_bit(words[at], 63)
}

proof fn ones_in_words(words: [u64], bits: [Bool], first: Int, end: Int) {
  require words_hold(words, bits), 0 <= first <= end <= words.size
  decreases end - first
  claim ones_until(bits, 64 * end)
    == ones_until(bits, 64 * first) + words[first..end].sum(word => word.count_ones())

  if first < end {
    ones_in_words(words, bits, first, end - 1)
    ones_in_word(words, bits, end - 1)
  }
}

proof fn flipping(word: u64, at: Int) {
  require 0 <= at < 64
  claim (word ^ u64.max_value()).count_ones() == 64 - word.count_ones() by bits
  claim ones_below(word ^ u64.max_value(), at) == at - ones_below(word, at) by bits
  claim has_bit(word ^ u64.max_value(), at) != has_bit(word, at) by bits
}
