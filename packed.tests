import random

type Width = Int where 0 <= it <= 56

fn expect_same_as_list(seed: Int, size: Size, widths: [Width; 3]) {
  var rng = random.new(seed)
  largest: [Size; 3] = [1 << widths[0], (1 << widths[1]) - 1, (1 << widths[2]) - 1]
  var rows = List.filled(size, largest)
  for edit row in rows {
    for edit number in row {
      if rng.chance(0.8) { number = rng.between(0, number) }
    }
  }

  packed = Table<3>.filled_by(size, largest, at => rows[at])
  for at, row in rows {
    for column, number in row { expect packed.get(at, column) == number }
  }
}

test "a table agrees with a list of rows" (seed: u32, size: u8, widths: [Width; 3]) {
  expect_same_as_list(seed, size, widths)
}

test "a column can be empty or as wide as a size" {
  expect_same_as_list(1, 9, [each(0, 6, 7, 56), each(0, 56), each(0, 56)])
}

test "a table can be made in several parts" { expect_same_as_list(1, 20_000, [20, 5, 8]) }
