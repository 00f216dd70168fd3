// Why a table gives back the numbers that it was filled with.
part of packed

spec fn byte_bit(bytes: [u8], at: Int) -> Bool {
  0 <= at < 8 * bytes.size and has_bit(bytes[at / 8], at % 8)
}

// The bits that a row's first few columns take.
spec fn width_before<n>(largest: [Size; n], column: Int) -> Int {
  require 0 <= column <= n
  decreases column
  claim 0 <= result <= 57 * column

  if column == 0 {
    0
  } else {
    width_before(largest, column - 1) + largest[column - 1].bit_width()
  }
}

spec fn word_in(numbers: [Int], column: Int) -> u64 {
  u64((numbers.get(column) else 0).clamp(0, 1 << 56))
}

spec fn row_bits<n>(numbers: [Int], largest: [Size; n], columns: Int) -> List<Bool> {
  require 0 <= columns <= n
  decreases columns
  claim result.size == width_before(largest, columns)

  if columns == 0 { return [] }
  last = columns - 1
  row_bits(numbers, largest, last) + lowest_bits(word_in(numbers, last), largest[last].bit_width())
}

// The bytes from `start` have the numbers end to end, lowest bit first.
spec fn has_packed<n>(bytes: [u8], numbers: [Int], largest: [Size; n]) -> Bool {
  opaque
  numbers.size == n
    and (every column in 0..n { 0 <= numbers[column] <= largest[column] })
    and every at in 0..width_before(largest, n) {
      byte_bit(bytes, at) == row_bits(numbers, largest, n)[at]
    }
}

spec fn has_row<n>(
  bytes: [u8],
  row_size: Int,
  row: Int,
  numbers: [Int],
  largest: [Size; n],
) -> Bool {
  opaque

  0 <= row * row_size <= row * row_size + row_size <= bytes.size
    and has_packed(bytes[row * row_size..row * row_size + row_size], numbers, largest)
}

spec fn is_column<n>(column: Column, largest: [Size; n], at: Int) -> Bool {
  0 <= at < n
    and 8 * column.byte + column.bit == width_before(largest, at)
    and column.mask == (1 << largest[at].bit_width()) - 1
}

spec fn field(bytes: [u8], row_start: Int, column: Column) -> Int {
  claim 0 <= result <= column.mask

  at = row_start + column.byte
  if 0 <= at <= bytes.size - 8 {
    Int.wrap(bytes.load_le64(at) >> column.bit) & column.mask
  } else {
    0
  }
}

proof fn column_in_row<n>(numbers: [Int], largest: [Size; n], column: Int, columns: Int) {
  require 0 <= column < columns <= n
  decreases columns
  claim width_before(largest, column) + largest[column].bit_width()
    <= width_before(largest, columns)
  claim every k in 0..largest[column].bit_width() {
    row_bits(numbers, largest, columns)[width_before(largest, column) + k]
      == has_bit(word_in(numbers, column), k)
  }

  if column < columns - 1 { column_in_row(numbers, largest, column, columns - 1) }
}

proof fn bit_of_load(bytes: [u8], at: Int, k: Int) {
  require 0 <= at <= bytes.size - 8, 0 <= k < 64
  claim has_bit(bytes.load_le64(at), k) == byte_bit(bytes, 8 * at + k)

  bit_of_byte(bytes.load_le64(at), k)
}

proof fn bit_of_byte(word: u64, k: Int) {
  require 0 <= k < 64
  claim has_bit(word, k) == has_bit(byte_of(word, k / 8), k % 8) by bits
}

proof fn masked_bits(word: u64, bit: Int, width: Int, number: Size) {
  require 0 <= bit < 8, 0 <= width <= 57, number < 1 << width
  require every k in 0..64 {
    k >= width or has_bit(word, bit + k) == has_bit(u64(number), k)
  }

  claim Int.wrap(word >> bit) & ((1 << width) - 1) == number by bits
}

proof fn row_reads_back<n>(
  bytes: [u8],
  rows: Int,
  row: Int,
  row_size: Int,
  numbers: [Int],
  largest: [Size; n],
  column: Column,
  at: Int,
) {
  require 0 <= row < rows,
    rows * row_size + 8 <= bytes.size,
    width_before(largest, n) <= 8 * row_size
  require has_row(bytes, row_size, row, numbers, largest), is_column(column, largest, at)
  claim numbers.get(at) == field(bytes, row * row_size, column)

  start = row * row_size
  unfold has_packed(bytes[start..start + row_size], numbers, largest)
  column_in_row(numbers, largest, at, n)
  width = largest[at].bit_width()
  word = bytes.load_le64(start + column.byte)
  prove every k in 0..width {
    has_bit(word, column.bit + k) == has_bit(word_in(numbers, at), k)
  } by {
    bit_of_load(bytes, start + column.byte, column.bit + k)
    prove byte_bit(bytes[start..start + row_size], width_before(largest, at) + k)
      == has_bit(word_in(numbers, at), k)
  }

  masked_bits(word, column.bit, width, numbers[at])
}

spec fn Table.is_laid_out(self, row: Int, largest: [Size; n]) -> Bool {
  opaque

  0 <= row
    and (row + 1) * @row_size + 8 <= @bytes.size
    and width_before(largest, n) <= 8 * @row_size
    and every at in 0..n { is_column(@columns[at], largest, at) }
}

proof fn rows_read_back<n>(packed: Table<n>, row: Int, numbers: [Int], largest: [Size; n]) {
  require packed.is_laid_out(row, largest),
    has_row(packed.bytes, packed.row_size, row, numbers, largest)
  claim packed.has(row), packed.row(row) == numbers

  prove every at in 0..n { numbers.get(at) == packed.cell(row, at) } by {
    row_reads_back(
      packed.bytes,
      row + 1,
      row,
      packed.row_size,
      numbers,
      largest,
      packed.columns[at],
      at,
    )
  }
}
