// Builds a trie from the top down, by dealing each fork's loans out to its two children.
part of trie

// What the shape of the tree is worked out from.
type Plan {
  // For each mark, the loans of all the marks before it, and then the total.
  loans_before: List<Size>,
  // For each mark but the first, the number of bytes that it shares with the one before.
  shared: List<Size>,
}

// Some forks that follow each other in the trie: their bits, and each one's marks on the left.
type Run { bits: BitWriter, left_marks: List<u32> }

// A node with over `task_size` loans may have its two sides built on different cores.
pub fn Trie.new(take shelved: Shelved, task_size: Size = 65_536) -> Trie {
  proved require shelved.is_valid()

  Shelved { text, starts, loans_before, sequence, marks } = take shelved
  shelf = Shelf(text, take starts, marks)
  shared = spreading.sizes(shelf.size, mark => {
    shelf.bytes(max(mark - 1, 0)).common_prefix(shelf.bytes(mark)).size
  })

  plan = Plan { loans_before, shared }
  runs = plan.grow_all(root_of(shelf), sequence, task_size)
  size = runs.sum(run => run.bits.size)
  (forks, bits) = spreading.both(
    shelf.size,
    () => plan.forks(shelf, runs.flat_map(run => run.left_marks), size),
    () => joined_bits(runs, size),
  )

  Trie { shelf, forks, bits }
}

fn joined_bits(runs: [Run], size: Size) -> BitVector {
  var writer = BitWriter.new()
  writer.reserve(size)
  for run in runs { writer.append(run.bits) }
  writer.finish()
}

// It takes the sequence, so that its memory is freed before the runs are joined.
fn Plan.grow_all(self, root: Node, take sequence: List<MarkNumber>, task_size: Size) -> List<Run> {
  var loans = sequence
  @grow_on_cores(root, edit loans, task_size, parallel_levels)
}

// Makes the forks below a node, given its loans in time order, which it leaves in shelf order.
// allow(may-not-terminate): `levels` falls by one with each call, and stops it at 0.
simd fn Plan.grow_on_cores(
  self,
  node: Node,
  edit loans: [MarkNumber],
  task_size: Size,
  levels: Size,
) -> List<Run> {
  if levels == 0 or loans.size <= task_size or not node.is_fork() {
    return [@grow(node, edit loans)]
  }

  var run = Run { bits: BitWriter.new(), left_marks: [] }, spare = List<MarkNumber>()
  run.bits.reserve(loans.size)
  (left, right) = @add_fork(node, edit loans, edit spare, edit run)
  _ = take spare  // The sides need the memory.
  bounds = [0, @loans_of(left), loans.size]
  sides = parallel.map_parts(edit loans, bounds, (side, edit its_loans) => {
    @grow_on_cores(if side == 0 { left } else { right }, edit its_loans, task_size, levels - 1)
  })

  var runs: List<Run> = [run]
  for below in take sides { runs.append(below) }
  runs
}

simd fn Plan.grow(self, top: Node, edit loans: [MarkNumber]) -> Run {
  var run = Run { bits: BitWriter.new(), left_marks: [] }
  var spare = List<MarkNumber>(), waiting = List<Node>()
  run.left_marks.reserve_exact(top.marks - 1)
  if top.is_fork() { waiting.push(top) }
  while waiting.pop() is some(node) {
    start = @loans_before[node.first_mark] - @loans_before[top.first_mark]
    (left, right) =
      @add_fork(node, edit loans[start..start + @loans_of(node)], edit spare, edit run)
    if right.is_fork() { waiting.push(right) }
    if left.is_fork() { waiting.push(left) }
  }

  run
}

// Adds a fork to the run, moves its left child's loans to the front, and returns the two children.
inline fn Plan.add_fork(
  self,
  node: Node,
  edit loans: [MarkNumber],
  edit spare: List<MarkNumber>,
  edit run: Run,
) -> (Node, Node) {
  left_marks = @fairest_divide(node) - node.first_mark
  right = node.child(left_marks, true)
  spare.grow_to(@loans_of(right) + 1, 0)
  deal(edit loans, MarkNumber(right.first_mark), edit spare, edit run.bits)
  run.left_marks.push(u32(left_marks))
  (node.child(left_marks, false), right)
}

inline fn Plan.loans_of(self, node: Node) -> Size {
  @loans_before[node.first_mark + node.marks] - @loans_before[node.first_mark]
}

// Returns the first mark of a fork's right side. The divide has to fall between two marks that
// share no more than all the fork's marks do. Taking the one that's nearest to halving the loans
// keeps busy subjects near the root, so that they take fewer bits and fewer steps.
inline fn Plan.fairest_divide(self, node: Node) -> Size {
  first = node.first_mark
  end = first + node.marks
  twice_half = @loans_before[first] + @loans_before[end]
  var best = first + 1, least_shared = Int.max_value(), least_unfair = 0
  for mark in first + 1..end {
    shared = @shared[mark]
    if shared > least_shared { continue }
    unfair = (2 * @loans_before[mark] - twice_half).abs()
    if shared < least_shared or unfair < least_unfair {
      (best, least_shared, least_unfair) = (mark, shared, unfair)
    }
  }

  best
}

// Writes a fork's bits, and puts the left child's loans before the right child's. `spare` needs
// room for one more than the right child's.
inline fn deal(
  edit loans: [MarkNumber],
  first_right: MarkNumber,
  edit spare: [MarkNumber],
  edit writer: BitWriter,
) {
  spec before = old loans

  claim loans == parted(before, first_right)
  claim writer.list == old writer.list + sides_of(before, first_right)

  var left = 0, right = 0
  while left + right + 64 <= loans.size {
    invariant 0 <= left and 0 <= right <= spare.size and left + right <= loans.size
    invariant loans[..left] == dealt(before, first_right, false, left + right)
    invariant spare[..right] == dealt(before, first_right, true, left + right)
    invariant loans[left + right..] == before[left + right..]
    invariant writer.list == old writer.list + sides_of(before, first_right)[..left + right]

    start = left + right
    group = loans[start..start + 64]
    word = masks.bitmask_x64(at => group[at] >= first_right)
    prove every k in 0..64 { has_bit(word, k) == (before[start + k] >= first_right) }
    prove every k in 0..64 { has_bit(~word, k) == (before[start + k] < first_right) } by {
      inverted(word, k)
    }

    prove lowest_bits(word, 64) == sides_of(before, first_right)[start..start + 64]
    writer.add(word, 64)
    var ones = word, zeros = ~word
    spec var passed = 0
    while ones != 0 {
      invariant 0 <= passed <= 64 and are_to_come(ones, before, first_right, true, start, passed)
      invariant 0 <= right <= spare.size
        and spare[..right] == dealt(before, first_right, true, start + passed)

      proof next_to_come(ones, before, first_right, true, start, passed)
      spec passed = ones.trailing_zeros() + 1
      spare[right] = group[ones.trailing_zeros()]
      right += 1
      ones &= ones - 1
    }

    proof none_to_come(before, first_right, true, start, passed)
    spec passed = 0
    while zeros != 0 {
      invariant 0 <= passed <= 64 and are_to_come(zeros, before, first_right, false, start, passed)
      invariant 0 <= left <= start + passed
        and loans[..left] == dealt(before, first_right, false, start + passed)
      invariant loans[start + passed..] == before[start + passed..]

      proof next_to_come(zeros, before, first_right, false, start, passed)
      spec passed = zeros.trailing_zeros() + 1
      loans[left] = loans[start + zeros.trailing_zeros()]
      left += 1
      zeros &= zeros - 1
    }

    proof none_to_come(before, first_right, false, start, passed)
    proof all_are_dealt(before, first_right, start + 64)
  }

  start = left + right
  var word: u64 = 0
  for at in start..loans.size {
    invariant 0 <= right <= min(at, spare.size)
      and loans[..at - right] == dealt(before, first_right, false, at)
    invariant spare[..right] == dealt(before, first_right, true, at) and loans[at..] == before[at..]
    invariant every k in 0..64 {
      has_bit(word, k) == (k < at - start and before[start + k] >= first_right)
    }

    // The side can't be predicted, so the loan is written to both, and only one of them keeps it.
    mark = loans[at]
    side = Int(mark >= first_right)
    prove every k in 0..64 {
      has_bit(word | (u64(side) <<% (at - start)), k)
        == (has_bit(word, k) or (k == at - start and side == 1))
    } by {
      with_bit(word, at - start, side, k)
    }

    word |= u64(side) <<% (at - start)
    loans[at - right] = mark
    spare[right] = mark
    right += side
  }

  prove lowest_bits(word, loans.size - start) == sides_of(before, first_right)[start..]
  writer.add(word, loans.size - start)
  loans[loans.size - right..].copy_from(spare[..right])
}

// Makes the table of forks, given the marks on the left of each, and the size of all their bits.
// Its columns are read by `Trie.pivot` and the functions after that.
fn Plan.forks(self, shelf: Shelf, left_marks: [u32], bits: Size) -> Table<5> {
  var shifts = List.filled(left_marks.size, Size(0))
  var first_marks = List.filled(left_marks.size, MarkNumber(0))
  var marks = List.filled(left_marks.size, u32(shelf.size))

  // A fork comes before its children, and fills in what they need from it.
  var start = 0, ones = 0
  for fork, on_left in left_marks {
    node = Node { fork, first_mark: first_marks[fork], marks: marks[fork] }
    shifts[fork] = start - shifts[fork]
    for is_right in [false, true] {
      child = node.child(on_left, is_right)
      if not child.is_fork() { continue }
      shifts[child.fork] = if is_right { ones } else { start - ones }
      first_marks[child.fork] = MarkNumber(child.first_mark)
      marks[child.fork] = u32(child.marks)
    }

    start += @loans_of(node)
    ones += @loans_of(node.child(on_left, true))
  }

  // A shared beginning may end inside a character, which makes its first byte spare too.
  largest: [Size; 5] = [u8.max_value(), bits, shelf.size, shelf.longest, shelf.most_spare + 1]
  Table<5>.filled_by(left_marks.size, largest, fork => {
    @row(shelf, first_marks[fork], left_marks[fork], shifts[fork])
  })
}

fn Plan.row(self, shelf: Shelf, first_mark: MarkNumber, left_marks: u32, shift: Size) -> [Size; 5] {
  divide = Int(first_mark) + left_marks
  mark = shelf.bytes(divide)
  shared = @shared[divide]
  [mark[shared], shift, left_marks, shared, shared - levels_before(mark, shared)]
}
