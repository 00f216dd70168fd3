import random

// Writes the bits in pieces of the given size, so that the pieces straddle words.
fn vector_of(bits: [Bool], piece_size: Int) -> BitVector {
  var writer = BitWriter.new()
  for piece in bits.chunks(piece_size) {
    var word: u64 = 0
    for at, bit in piece {
      if bit { word |= u64(1) << at }
    }

    writer.add(word, piece.size)
  }

  writer.finish()
}

fn expect_same_as_list(bits: [Bool], piece_size: Int) {
  vector = vector_of(bits, piece_size)
  expect vector.size == bits.size
  var ones = 0
  for at, bit in bits {
    expect vector.is_one(at) == bit
    expect vector.ones_before(at) == ones
    later = at % 61 + at % 4
    expect (((vector.word_at(at) >> later) & 1) == 1) == (bits.get(at + later) else false)
    n = if bit { ones } else { at - ones }
    expect vector.count_before(bit, at) == n

    // A search may start anywhere, even outside the vector.
    near = (at * 7919) % (2 * bits.size) - bits.size / 2
    expect vector.find_nth(bit, n, near) == at
    expect (vector.guess_nth(bit, n, near) - at).abs() < block_bits
    expect (vector.guess_ones_before(at) - ones).abs() <= block_bits / 4
    if bit { ones += 1 }
  }

  expect vector.ones_before(bits.size) == ones
}

type PieceSize = Int where 1 <= it <= 64

test "a vector agrees with a list of Bools" (seed: u32, size: u8, piece_size: PieceSize) {
  var rng = random.new(seed)
  expect_same_as_list(List.filled_by(5 * Int(size), _ => rng.below(2) == 1), piece_size)
}

test "a vector can end at the edge of a word, a block or a page" {
  size = each(0, 1, 63, 64, 65, 127, 128, 129, 255, 256, 257, 511, 512, 513, 65_535, 65_536, 65_537)
  expect_same_as_list(List.filled(size, each(false, true)), 64)
}

test "counts and searches carry across pages, however rare the ones or the zeros are" {
  var rng = random.new(7)
  one_in = each(2, 50, 30_000)
  rare = each(false, true)
  expect_same_as_list(List.filled_by(200_000, _ => (rng.below(one_in) == 0) == rare), 37)
}

test "the wildest guess still finds the right bit" {
  vector = vector_of(List.filled_by(2000, at => at % 3 == 0), 64)
  wild = each(Int.min_value(), -1, 2000, Int.max_value())
  expect vector.find_nth(true, 500, wild) == 1500 and vector.find_nth(false, 0, wild) == 1
  expect vector.guess_nth(each(false, true), wild, wild) >= 0
  expect 0 <= vector.guess_ones_before(wild) <= 667
}
