// A fixed table of numbers, in which each column takes only the bits that its largest number needs.

pub type Table<n> {
  // The rows, and then some spare bytes, so that any number can be read by loading a word.
  bytes: List<u8>,
  row_size: Int where 1 <= it <= 255,
  columns: [Column; n],
}

// Where a column starts in its row, and which bits from there are its own.
type Column { byte: u8, bit: BitInByte, mask: Int where 0 <= it < 1 << 57 }
type BitInByte = Int where 0 <= it < 8

const rows_per_task = 8192

// Makes the rows on all cores. No number may be above its column's in `largest`.
pub inline fn Table.filled_by(
  rows: Size,
  largest: [Size; n],
  row_at: pure fn(Size) -> [Size; n],
) -> Table<n> {
  var columns = [Column { byte: 0, bit: 0, mask: 0 }; n], bits = 0
  for at, number in largest {
    columns[at] = Column { byte: u8(bits / 8), bit: bits % 8, mask: (1 << number.bit_width()) - 1 }
    bits += number.bit_width()
  }

  row_size = max(bits.ceil_div(8), 1)
  var bytes = List.filled(rows * row_size + 9, u8(0))
  bytes[..rows * row_size].parallel_chunks(rows_per_task * row_size, (start, edit chunk) => {
    first = start / row_size
    for row in 0..chunk.size / row_size {
      pack(row_at(first + row), largest, edit chunk.chunk(row, row_size))
    }
  })

  Table { bytes, row_size, columns }
}

inline fn pack<n>(numbers: [Size; n], largest: [Size; n], edit row: [u8]) {
  var pending: u64 = 0, bits = 0, at = 0
  for column, number in numbers {
    if number > largest[column] { panic("a number is too large for its column") }
    pending |= u64(number) <<% bits
    bits += largest[column].bit_width()
    while bits >= 8 {
      row[at] = u8.wrap(pending)
      pending >>= 8
      bits -= 8
      at += 1
    }
  }

  if bits > 0 { row[at] = u8(pending) }
}

pub inline fn Table.get(self, row: Int, column: Size) -> Int {
  Column { byte, bit, mask } = @columns[column]
  Int.wrap(@bytes.load_le64(row * @row_size + byte) >> bit) & mask
}

// Starts loading a row, which needn't exist.
pub inline fn Table.prefetch(self, row: Int) { @bytes.prefetch(row *% @row_size) }

// Starts loading the rows from `first` to `last`, including both.
pub inline fn Table.prefetch_all(self, first: Size, last: Size) {
  for line in first * @row_size / 64..=(last * @row_size + 7) / 64 { @bytes.prefetch(64 * line) }
}
