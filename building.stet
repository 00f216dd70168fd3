// Builds a trie from the top down, by dealing each fork's loans out to its two children.
part of trie

pub fn Trie.new(take shelved: Shelved) -> Trie {
  Shelved { text, starts, loans_before, sequence } = take shelved
  grow(Shelf { text, starts }, loans_before, sequence)
}

// `loans_before[m]` counts the loans of all the marks before m. That's also where a node whose
// first mark is m keeps its loans, in one of two lists that the levels of the tree use by turns.
fn grow(take shelf: Shelf, loans_before: [Size], take sequence: List<MarkNumber>) -> Trie {
  var forks = List<Fork>(), writer = BitWriter.new(), ones = 0
  var at_odd_depth = List.filled(sequence.size, MarkNumber(0)), at_even_depth = sequence
  var waiting: List<(Node, Bool)> = [(shelf.root(), true)]
  while waiting.pop() is some((node, is_even)) {
    if not node.is_fork() { continue }
    last_mark = node.first_mark + node.marks - 1
    shared = shelf.mark(node.first_mark).bytes.common_prefix(shelf.mark(last_mark).bytes).size
    divide = fairest_divide(shelf, loans_before, node, shared)
    fork = Fork {
      start: writer.size,
      ones_before: ones,
      shared,
      pivot: shelf.mark(divide)[shared],
      left_marks: u32(divide - node.first_mark),
    }

    start = loans_before[node.first_mark]
    end = loans_before[last_mark + 1]
    left_loans = loans_before[divide] - start
    first_right = MarkNumber(divide)
    if is_even {
      deal(
        at_even_depth[start..end],
        first_right,
        left_loans,
        edit at_odd_depth[start..end],
        edit writer,
      )
    } else {
      deal(
        at_odd_depth[start..end],
        first_right,
        left_loans,
        edit at_even_depth[start..end],
        edit writer,
      )
    }

    ones += end - loans_before[divide]
    forks.push(fork)
    waiting.push((node.child(fork, true), not is_even))
    waiting.push((node.child(fork, false), not is_even))
  }

  forks.shrink_to_fit()
  Trie { shelf, forks, bits: writer.finish() }
}

// Returns the first mark of a fork's right side. The divide has to fall between two marks whose
// bytes differ just after the shared beginning. Taking the one that's nearest to halving the loans
// keeps busy subjects near the root, so that they take fewer bits and fewer steps.
fn fairest_divide(shelf: Shelf, loans_before: [Size], node: Node, shared: Size) -> Size {
  first = node.first_mark
  end = first + node.marks
  half = (loans_before[first] + loans_before[end]) / 2
  middle = first + loans_before[first + 1..end].partition_point(loans => loans <= half)

  // The marks from `low` up to `high` have the same byte there as the middle loan has.
  byte = shelf.byte_or_end(middle, shared)
  low = shelf.first_reaching(byte, shared, first, middle)
  high = shelf.first_reaching(byte + 1, shared, middle, end)
  if low == first { return high }
  if high == end { return low }
  if half - loans_before[low] <= loans_before[high] - half { low } else { high }
}

// Returns a byte of a mark, or -1 just after its end, which is how marks sort.
fn Shelf.byte_or_end(self, number: Size, at: Size) -> Int {
  mark = @mark(number)
  if at == mark.size { -1 } else { Int(mark[at]) }
}

// Among marks that agree before `at`, finds the first whose byte there is at least the given one.
fn Shelf.first_reaching(self, byte: Int, at: Size, first: Size, end: Size) -> Size {
  var low = first, high = end
  while low < high {
    middle = low + (high - low) / 2
    if @byte_or_end(middle, at) < byte { low = middle + 1 } else { high = middle }
  }

  low
}

// Writes a fork's bits, and copies its loans to `sides`, with the left child's first.
fn deal(
  loans: [MarkNumber],
  first_right: MarkNumber,
  left_loans: Size,
  edit sides: [MarkNumber],
  edit writer: BitWriter,
) {
  var left = 0, right = left_loans
  for group in loans.chunks(64) {
    var word: u64 = 0
    for at, mark in group {
      // The side can't be predicted, so it's used as a number and not in a branch.
      side = Int(mark >= first_right)
      word |= u64(side) << at
      sides[left + side * (right - left)] = mark
      left += 1 - side
      right += side
    }

    writer.add(word, group.size)
  }
}
