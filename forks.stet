// The table of forks: what each row says, and which column has what.
part of trie

type Fork {
  // A mark goes right if the byte after the shared beginning is at least this. One with no such
  // byte goes left.
  pivot: Size,
  // Adding this to a loan's place gives the position of its bit.
  shift: Size,
  left_marks: Size,
  // The number of bytes that all of the fork's marks begin with.
  shared: Size,
  // Those bytes, less the levels in them. This takes fewer bits than the levels would.
  spare: Size,
}

// The pivot of a fork between twins, which have no byte after what they share. UTF-8 never uses
// this one.
const twins_pivot = 0xff

const pivot_column = 0
const shift_column = 1
const left_marks_column = 2
const shared_column = 3
const spare_column = 4
const fork_columns = 5

inline fn Fork.row(self) -> [Size; fork_columns] {
  var row = [Size(0); fork_columns]
  row[pivot_column] = @pivot
  row[shift_column] = @shift
  row[left_marks_column] = @left_marks
  row[shared_column] = @shared
  row[spare_column] = @spare
  row
}

inline fn Trie.pivot(self, fork: Int) -> Int { @forks.get(fork, pivot_column) }

inline fn Trie.shift(self, fork: Int) -> Int {
  proved require @forks.has(fork)
  claim never panics

  @forks.get(fork, shift_column)
}

inline fn Trie.left_marks(self, fork: Int) -> Int {
  proved require @forks.has(fork)
  claim never panics

  @forks.get(fork, left_marks_column)
}

inline fn Trie.shared(self, fork: Int) -> Int { @forks.get(fork, shared_column) }

// The number of levels in the beginning that a fork's marks share.
inline fn Trie.shared_levels(self, fork: Int) -> Int {
  @shared(fork) - @forks.get(fork, spare_column)
}
