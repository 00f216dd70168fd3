// The words in which claims speak of bits, and some facts about them. None of this is compiled.

// A list of bits goes on with zeros.
pub spec fn bit_at(bits: [Bool], at: Int) -> Bool { 0 <= at < bits.size and bits[at] }

pub spec fn ones_until(bits: [Bool], end: Int) -> Int {
  decreases end
  claim 0 <= result <= max(end, 0)
  claim if 0 <= end <= bits.size { result == bits[..end].count(bit => bit) }

  if end <= 0 { 0 } else { ones_until(bits, end - 1) + Int(bit_at(bits, end - 1)) }
}

pub spec fn count_until(bits: [Bool], bit: Bool, end: Int) -> Int {
  if bit { ones_until(bits, end) } else { end - ones_until(bits, end) }
}

// The word has the 64 bits that start at this position, lowest first.
pub spec fn word_holds(word: u64, bits: [Bool], start: Int) -> Bool {
  every k in 0..64 { has_bit(word, k) == bit_at(bits, start + k) }
}

pub spec fn lowest_bits(word: u64, count: Int) -> List<Bool> {
  claim result.size == max(count, 0), every k in 0..count { result[k] == has_bit(word, k) }

  range_list(0, count).map(k => has_bit(word, k))
}

pub proof fn ones_grow(bits: [Bool], start: Int, end: Int) {
  require 0 <= start <= end
  decreases end - start
  claim 0 <= ones_until(bits, end) - ones_until(bits, start) <= end - start

  if start < end { ones_grow(bits, start, end - 1) }
}

pub proof fn no_bits_past_width(word: u64, k: Int) {
  require 0 <= k < 64
  claim if k >= word.bit_width() { not has_bit(word, k) } by bits
}
