// How a fork's loans divide between its two sides, and how a loop steps through a word's ones.
part of trie

// A fork's bits: whether each of its loans goes right.
spec fn sides_of(loans: [MarkNumber], first_right: Int) -> List<Bool> {
  claim result.size == loans.size
  claim every at in 0..loans.size { result[at] == (loans[at] >= first_right) }

  loans.map(mark => mark >= first_right)
}

// Those of the first few loans that go to one side.
spec fn dealt(loans: [MarkNumber], first_right: Int, is_right: Bool, end: Int) -> List<MarkNumber> {
  require 0 <= end <= loans.size
  decreases end
  claim result.size <= end

  if end == 0 { return [] }
  earlier = dealt(loans, first_right, is_right, end - 1)
  if (loans[end - 1] >= first_right) == is_right { earlier + [loans[end - 1]] } else { earlier }
}

// The left side's loans, and then the right side's.
spec fn parted(loans: [MarkNumber], first_right: Int) -> List<MarkNumber> {
  dealt(loans, first_right, false, loans.size) + dealt(loans, first_right, true, loans.size)
}

// `ones` has a bit for each loan of one side, among the 64 from `start`, that isn't `passed` yet.
spec fn are_to_come(
  ones: u64,
  loans: [MarkNumber],
  first_right: Int,
  is_right: Bool,
  start: Int,
  passed: Int,
) -> Bool {
  opaque

  0 <= start and 0 <= passed <= 64 and start + passed <= loans.size and every k in 0..64 {
    has_bit(ones, k)
      == (passed <= k and start + k < loans.size and (loans[start + k] >= first_right) == is_right)
  }
}

proof fn all_are_dealt(loans: [MarkNumber], first_right: Int, end: Int) {
  require 0 <= end <= loans.size
  decreases end
  claim dealt(loans, first_right, false, end).size + dealt(loans, first_right, true, end).size
    == end

  if end > 0 { all_are_dealt(loans, first_right, end - 1) }
}

proof fn none_is_dealt(
  loans: [MarkNumber],
  first_right: Int,
  is_right: Bool,
  start: Int,
  end: Int,
) {
  require 0 <= start <= end <= loans.size
  require every at in start..end { (loans[at] >= first_right) != is_right }
  decreases end
  claim dealt(loans, first_right, is_right, end) == dealt(loans, first_right, is_right, start)

  if start < end { none_is_dealt(loans, first_right, is_right, start, end - 1) }
}

proof fn next_to_come(
  ones: u64,
  loans: [MarkNumber],
  first_right: Int,
  is_right: Bool,
  start: Int,
  passed: Int,
) {
  require ones != 0, are_to_come(ones, loans, first_right, is_right, start, passed)

  spec next = ones.trailing_zeros()
  claim 0 <= start, 0 <= passed <= next < 64, start + next < loans.size
  claim (loans[start + next] >= first_right) == is_right
  claim every at in start + passed..start + next { (loans[at] >= first_right) != is_right }
  claim dealt(loans, first_right, is_right, start + next + 1)
    == dealt(loans, first_right, is_right, start + passed) + [loans[start + next]]
  claim are_to_come(ones & (ones - 1), loans, first_right, is_right, start, next + 1)

  none_is_dealt(loans, first_right, is_right, start + passed, start + next)
}

proof fn none_to_come(
  loans: [MarkNumber],
  first_right: Int,
  is_right: Bool,
  start: Int,
  passed: Int,
) {
  require are_to_come(0, loans, first_right, is_right, start, passed)

  spec end = min(start + 64, loans.size)
  claim 0 <= start, 0 <= passed, start + passed <= end
  claim every at in start + passed..end { (loans[at] >= first_right) != is_right }
  claim dealt(loans, first_right, is_right, end)
    == dealt(loans, first_right, is_right, start + passed)
}
