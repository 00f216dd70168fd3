// A fixed table of numbers, in which each column takes only the bits that its largest number needs.
part proofs/packed

import ./bit_lists { bit_at, lowest_bits, no_bits_past_width, word_holds }

pub type Table<n> {
  // The rows, and then some spare bytes, so that any number can be read by loading a word.
  bytes: List<u8>,
  row_size: Int where 1 <= it <= 255,
  columns: [Column; n],
}
  claim every column in @columns { column.byte <= @row_size }

pub spec fn Table.has(self, row: Int) -> Bool {
  0 <= row and 0 <= row * @row_size and row * @row_size + @row_size + 8 <= @bytes.size
}

// The number in a row and a column, for claims.
pub spec fn Table.cell(self, row: Int, column: Int) -> Int {
  opaque

  claim 0 <= result < 1 << 57

  if 0 <= column < n { field(@bytes, row * @row_size, @columns[column]) } else { 0 }
}

pub spec fn Table.row(self, row: Int) -> List<Int> {
  opaque

  claim result.size == n, every column in 0..n { result[column] == @cell(row, column) }

  range_list(0, n).map(column => @cell(row, column))
}

// The row was packed from these numbers, so it reads back as them.
pub spec fn Table.holds(self, row: Int, numbers: [Int], largest: [Size; n]) -> Bool {
  claim if result { @has(row) and @row(row) == numbers } by {
    rows_read_back(self, row, numbers, largest)
  }

  @is_laid_out(row, largest) and has_row(@bytes, @row_size, row, numbers, largest)
}

// Where a column starts in its row, and which bits from there are its own.
type Column { byte: u8, bit: BitInByte, mask: Int where 0 <= it < 1 << 57 }
type BitInByte = Int where 0 <= it < 8

const rows_per_task = 8192

// Makes the rows on all cores. No number may be above its column's in `largest`.
pub inline fn Table.filled_by(
  rows: Size,
  largest: [Size; n],
  row_at: pure fn(Size) -> [Size; n],
) -> Table<n> {
  claim every row in 0..rows { result.has(row) and result.row(row) == row_at(row) }

  var columns = [Column { byte: 0, bit: 0, mask: 0 }; n], bits = 0
  for at, number in largest {
    invariant bits == width_before(largest, at)
    invariant every done in 0..at { is_column(columns[done], largest, done) }

    columns[at] = Column { byte: u8(bits / 8), bit: bits % 8, mask: (1 << number.bit_width()) - 1 }
    bits += number.bit_width()
  }

  row_size = max(bits.ceil_div(8), 1)
  prove width_before(largest, n) <= 8 * row_size
  var bytes = List.filled(rows * row_size + 9, u8(0))
  bytes[..rows * row_size].parallel_chunks(rows_per_task * row_size, (start, edit chunk) => {
    invariant every done in 0..rows {
      if done * row_size < start { has_row(bytes, row_size, done, row_at(done), largest) }
    }

    first = start / row_size
    for row in 0..chunk.size / row_size {
      invariant every done in 0..row {
        has_row(chunk, row_size, done, row_at(first + done), largest)
      }

      pack(row_at(first + row), largest, edit chunk.chunk(row, row_size))
    }

    // A chunk holds whole rows. Saying so saves each release a long search.
    prove start == first * row_size and chunk.size == chunk.size / row_size * row_size

    // So each row that starts in this chunk has been packed.
    prove every done in 0..rows {
      if start <= done * row_size < start + chunk.size {
        done * row_size + row_size <= start + chunk.size
          and has_row(chunk, row_size, done - first, row_at(done), largest)
      }
    }

    // And the earlier rows end before it.
    prove every done in 0..rows {
      if done * row_size < start { done * row_size + row_size <= start }
    }
  })

  prove every at in 0..n { columns[at].byte <= row_size } by { column_in_row([], largest, at, n) }
  packed = Table { bytes, row_size, columns }
  prove every row in 0..rows { packed.is_laid_out(row, largest) }
  prove every row in 0..rows { packed.holds(row, row_at(row), largest) }
  packed
}

inline fn pack<n>(numbers: [Size; n], largest: [Size; n], edit row: [u8]) {
  claim has_packed(row, numbers, largest)

  var pending: u64 = 0, bits = 0, at = 0
  for column, number in numbers {
    invariant 0 <= bits < 8
      and 0 <= at <= row.size
      and 8 * at + bits == width_before(largest, column)
    invariant every k in 0..8 * at { byte_bit(row, k) == row_bits(numbers, largest, column)[k] }
    invariant word_holds(pending, row_bits(numbers, largest, column), 8 * at)

    if number > largest[column] { panic("a number is too large for its column") }
    spec longer = row_bits(numbers, largest, column + 1)
    prove every k in largest[column].bit_width()..64 { not has_bit(u64(number), k) }

    pending |= u64(number) <<% bits
    bits += largest[column].bit_width()
    while bits >= 8 {
      invariant 0 <= bits <= 64 and 0 <= at <= row.size and 8 * at + bits == longer.size
      invariant every k in 0..8 * at { byte_bit(row, k) == longer[k] }

      row[at] = u8.wrap(pending)
      pending >>= 8
      bits -= 8
      at += 1
    }
  }

  if bits > 0 { row[at] = u8(pending) }
}

pub inline fn Table.get(self, row: Int, column: Size) -> Int {
  claim result == @cell(row, column)

  Column { byte, bit, mask } = @columns[column]
  Int.wrap(@bytes.load_le64(row * @row_size + byte) >> bit) & mask
}

// Starts loading a row, which needn't exist.
pub inline fn Table.prefetch(self, row: Int) { @bytes.prefetch(row *% @row_size) }

// Starts loading the rows from `first` to `last`, including both.
pub inline fn Table.prefetch_all(self, first: Size, last: Size) {
  proved require first <= last < 1 << 48
  claim never panics

  for line in first * @row_size / 64..=(last * @row_size + 7) / 64 { @bytes.prefetch(64 * line) }
}
