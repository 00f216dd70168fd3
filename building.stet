// Builds a trie from the top down, by dealing each fork's loans out to its two children.
part of trie

// What the shape of the tree is worked out from.
type Plan {
  // For each mark, the loans of all the marks before it, and then the total.
  loans_before: List<Size>,
  // For each mark but the first, the number of bytes that it shares with the one before, or
  // `all_shared` if they're twins.
  shared: List<Size>,
  marks: ProofOnly<List<Text>>,
  sequence: ProofOnly<List<MarkNumber>>,
}
  claim @loans_before.size == @marks.size + 1, @shared.size == @marks.size <= u32.max_value()
  claim every mark in 0..@loans_before.size { @loans_before[mark] == loans_below(@sequence, mark) }
  claim every mark in 1..@marks.size { share(@marks[mark - 1], @marks[mark], @shared[mark]) }

// It's more than any other marks can share, so a fork only parts twins if it has no other marks.
const all_shared: Size = 1 << 56

// Some forks that follow each other in the trie: their bits, and each one's marks on the left.
type Run { bits: BitWriter, left_marks: List<u32> }

// A node with over `task_size` loans may have its two sides built on different cores.
pub fn Trie.new(take shelved: Shelved, task_size: Size = loans_per_task) -> Trie {
  proved require shelved.is_valid()
  claim result.sequence == shelved.sequence
  claim every at in 0..shelved.sequence.size {
    result.given()[at] == shelved.marks[shelved.sequence[at]]
  }

  Shelved { text, starts, loans_before, sequence, marks: given } = take shelved
  shelf = Shelf(text, take starts, given)
  marks = shelf.marks

  // The claim about the sizes only covers the calls that return.
  prove every mark in 0..shelf.size { shelf.bytes(mark) returns _ } by {
    // This saves an importer's release a long search.
    bytes_returns(shelf, mark)
  }

  shared = spreading.sizes(shelf.size, mark => {
    shared_by(shelf.bytes(max(mark - 1, 0)), shelf.bytes(mark))
  })

  plan = Plan { loans_before, shared, marks, sequence: proof_only(sequence) }
  proof root_has_all_loans(root_of(shelf), sequence, sequence.size)
  runs = plan.grow_all(root_of(shelf), sequence, task_size)
  size = runs.sum(run => run.bits.size)
  proof whole_run(plan, left_marks_in(runs), bits_in(runs))
  (forks, bits) = spreading.both(
    shelf.size,
    () => plan.forks(shelf, runs.flat_map(run => run.left_marks), size),
    () => joined_bits(runs, size),
  )

  prove every fork in 0..plan.nodes().size {
    is_stored(marks, plan.sequence, forks, bits.list, plan.nodes(), plan.starts(), fork)
      and plan.start(fork) <= bits.size
  } by {
    fork_is_stored(plan, forks, fork)
    fork_has_its_bits(plan, fork)
  }

  proof if shelf.size > 1 { fork_is_stored(plan, forks, 0) }
  Trie {
    shelf,
    forks,
    bits,
    sequence: plan.sequence,
    nodes: proof_only(plan.nodes()),
    starts: proof_only(plan.starts()),
  }
}

inline fn shared_by(a: [u8], b: [u8]) -> Size {
  claim share(a, b, result)

  shared = a.common_prefix(b).size
  if shared == a.size == b.size { all_shared } else { shared }
}

fn joined_bits(runs: [Run], size: Size) -> BitVector {
  claim result.list == bits_in(runs)

  var writer = BitWriter.new()
  writer.reserve(size)
  for run in runs { writer.append(run.bits) }
  writer.finish()
}

// It takes the sequence, so that its memory is freed before the runs are joined.
fn Plan.grow_all(self, root: Node, take sequence: List<MarkNumber>, task_size: Size) -> List<Run> {
  proved require root.fits(@marks.size), sequence == root.all_loans(@sequence)
  claim @is_run_of(left_marks_in(result), bits_in(result), @forks_from(root))

  var loans = sequence
  @grow_on_cores<parallel_levels>(root, edit loans, task_size)
}

// Makes the forks below a node, given its loans in time order, which it leaves in shelf order.
// It shares out `depth` more levels.
simd fn Plan.grow_on_cores<depth>(
  self,
  node: Node,
  edit loans: [MarkNumber],
  task_size: Size,
) -> List<Run> {
  proved require node.fits(@marks.size), loans == node.all_loans(@sequence)
  claim @is_run_of(left_marks_in(result), bits_in(result), @forks_from(node))

  if depth == 0 { return [@grow(node, edit loans)] }
  if loans.size <= task_size or not node.is_fork() { return [@grow(node, edit loans)] }

  var run = Run { bits: BitWriter.new(), left_marks: [] }, spare = List<MarkNumber>()
  run.bits.reserve(loans.size)
  (left, right) = @add_fork(node, edit loans, edit spare, edit run)
  proof loans_are_counted(left, @sequence, @sequence.size)
  _ = take spare  // The sides need the memory.
  middle = @loan_count(left)
  (on_left, on_right) = spreading.both_parts(
    edit loans[..middle],
    edit loans[middle..],
    (edit its_loans) => @grow_on_cores<depth - 1>(left, edit its_loans, task_size),
    (edit its_loans) => @grow_on_cores<depth - 1>(right, edit its_loans, task_size),
  )

  proof run_of_one(self, node)
  var runs: List<Run> = [run]
  runs.append(on_left)
  runs.append(on_right)
  runs
}

simd fn Plan.grow(self, top: Node, edit loans: [MarkNumber]) -> Run {
  proved require top.fits(@marks.size), loans == top.all_loans(@sequence)
  claim terminates
  claim @is_run_of(result.left_marks, result.bits.list, @forks_from(top))

  var run = Run { bits: BitWriter.new(), left_marks: [] }
  var spare = List<MarkNumber>(), waiting = List<Node>()
  run.left_marks.reserve_exact(top.marks - 1)
  if top.is_fork() { waiting.push(top) }
  spec var done = List<Node>()
  proof loans_are_counted(top, @sequence, @sequence.size)
  proof run_of_one(self, top)
  while waiting.pop() is some(node) {
    invariant done + @forks_to_come(waiting) == @forks_from(top)

    // The run has the bits and the divides of the forks that are done.
    invariant @is_run_of(run.left_marks, run.bits.list, done)
    invariant every other in waiting { @is_fork(other) and @is_ready(top, other, loans) }
    invariant every j in 0..waiting.size {
      every i in 0..j {
        waiting[j].first_mark + waiting[j].marks <= waiting[i].first_mark
      }
    }

    decreases @forks_from(top).size - done.size

    spec (before, earlier) = (loans, run)
    proof unfold @is_ready(top, node, loans)
    start = @loans_before[node.first_mark] - @loans_before[top.first_mark]
    (left, right) =
      @add_fork(node, edit loans[start..start + @loan_count(node)], edit spare, edit run)
    proof {
      runs_join(
        self,
        earlier.left_marks,
        earlier.bits.list,
        done,
        [@on_left(node)],
        @bits_of(node),
        [node],
      )
      sides_are_ready(self, top, node, before, loans)
      prove every other in waiting { @is_ready(top, other, loans) } by {
        stays_ready(self, top, other, node.first_mark + node.marks, before, loans)
      }
    }

    spec done = done + [node]
    spec rest = @forks_to_come(waiting)
    if right.is_fork() { waiting.push(right) }
    prove @forks_to_come(waiting) == @forks_from(right) + rest
    if left.is_fork() { waiting.push(left) }
    prove @forks_to_come(waiting) == @forks_from(left) + @forks_from(right) + rest
  }

  run
}

// Adds a fork to the run, moves its left child's loans to the front, and returns the two children.
inline fn Plan.add_fork(
  self,
  node: Node,
  edit loans: [MarkNumber],
  edit spare: List<MarkNumber>,
  edit run: Run,
) -> (Node, Node) {
  proved require @is_fork(node), loans == node.all_loans(@sequence)
  claim result == (@side(node, false), @side(node, true))
  claim loans == result.0.all_loans(@sequence) + result.1.all_loans(@sequence)
  claim run.left_marks == old run.left_marks + [@on_left(node)]
  claim run.bits.list == old run.bits.list + @bits_of(node)

  left_marks = @fairest_divide(node) - node.first_mark
  proof {
    child_is_dealt(node, @side(node, false), @divide(node), false, @sequence, @sequence.size)
    child_is_dealt(node, @side(node, true), @divide(node), true, @sequence, @sequence.size)
  }

  right = node.child(left_marks, true)
  spare.grow_to(@loan_count(right) + 1, 0)
  deal(edit loans, MarkNumber(right.first_mark), edit spare, edit run.bits)
  run.left_marks.push(u32(left_marks))
  (node.child(left_marks, false), right)
}

inline fn Plan.loan_count(self, node: Node) -> Size {
  @loans_before[node.first_mark + node.marks] - @loans_before[node.first_mark]
}

// Returns the first mark of a fork's right side. The divide has to fall between two marks that
// share no more than all the fork's marks do. Taking the one that's nearest to halving the loans
// keeps busy subjects near the root, so that they take fewer bits and fewer steps.
inline fn Plan.fairest_divide(self, node: Node) -> Size {
  proved require @is_fork(node)
  claim never panics
  claim terminates
  claim node.first_mark < result < node.first_mark + node.marks
  claim every mark in node.first_mark + 1..node.first_mark + node.marks {
    @shared[result] <= @shared[mark]
  }

  first = node.first_mark
  end = first + node.marks
  twice_half = @loans_before[first] + @loans_before[end]
  var best = first + 1, least_shared = Int.max_value(), least_unfair = 0
  for mark in first + 1..end {
    invariant first < best < end
      and least_shared == if mark == first + 1 { Int.max_value() } else { @shared[best] }

    shared = @shared[mark]
    if shared > least_shared { continue }
    unfair = (2 * @loans_before[mark] - twice_half).abs()
    if shared < least_shared or unfair < least_unfair {
      (best, least_shared, least_unfair) = (mark, shared, unfair)
    }
  }

  best
}

// Writes a fork's bits, and puts the left child's loans before the right child's. `spare` needs
// room for one more than the right child's.
inline fn deal(
  edit loans: [MarkNumber],
  first_right: MarkNumber,
  edit spare: [MarkNumber],
  edit writer: BitWriter,
) {
  spec before = old loans

  claim loans == parted(before, first_right)
  claim writer.list == old writer.list + sides_of(before, first_right)

  var left = 0, right = 0
  while left + right + 64 <= loans.size {
    invariant loans[..left] == dealt(before, first_right, false, left + right)
    invariant spare[..right] == dealt(before, first_right, true, left + right)
    invariant loans[left + right..] == before[left + right..]
    invariant writer.list == old writer.list + sides_of(before, first_right)[..left + right]

    start = left + right
    group = loans[start..start + 64]
    word = masks.bitmask_x64(at => group[at] >= first_right)
    writer.add(word, 64)
    var ones = word, zeros = ~word
    spec var passed = 0
    while ones != 0 {
      invariant 0 <= right <= spare.size
        and spare[..right] == dealt(before, first_right, true, start + passed)

      proof next_to_come(ones, before, first_right, true, start, passed)
      spec passed = ones.trailing_zeros() + 1
      spare[right] = group[ones.trailing_zeros()]
      right += 1
      ones &= ones - 1
    }

    proof none_to_come(before, first_right, true, start, passed)
    spec passed = 0
    while zeros != 0 {
      invariant 0 <= left <= start + passed
        and loans[..left] == dealt(before, first_right, false, start + passed)
      invariant loans[start + passed..] == before[start + passed..]

      proof next_to_come(zeros, before, first_right, false, start, passed)
      spec passed = zeros.trailing_zeros() + 1
      loans[left] = loans[start + zeros.trailing_zeros()]
      left += 1
      zeros &= zeros - 1
    }

    proof none_to_come(before, first_right, false, start, passed)
    proof all_are_dealt(before, first_right, start + 64)
  }

  start = left + right
  var word: u64 = 0
  for at in start..loans.size {
    invariant 0 <= right <= min(at, spare.size)
      and loans[..at - right] == dealt(before, first_right, false, at)
    invariant spare[..right] == dealt(before, first_right, true, at) and loans[at..] == before[at..]
    invariant every k in 0..64 {
      has_bit(word, k) == (k < at - start and before[start + k] >= first_right)
    }

    // The side can't be predicted, so the loan is written to both, and only one of them keeps it.
    mark = loans[at]
    side = Int(mark >= first_right)
    word |= u64(side) <<% (at - start)
    loans[at - right] = mark
    spare[right] = mark
    right += side
  }

  writer.add(word, loans.size - start)
  loans[loans.size - right..].copy_from(spare[..right])
}

// Makes the table of forks, given the marks on the left of each, and the size of all their bits.
fn Plan.forks(self, shelf: Shelf, left_marks: [u32], bits: Size) -> Table<fork_columns> {
  proved require shelf.marks == @marks, is_in_shelf_order(@marks), left_marks.size == @nodes().size
  proved require every fork in 0..left_marks.size { left_marks[fork] == @on_left(@nodes()[fork]) }
  claim @has_rows(result)

  var shifts = List.filled(left_marks.size, Size(0))
  var first_marks = List.filled(left_marks.size, MarkNumber(0))
  var marks = List.filled(left_marks.size, u32(shelf.size))

  // A fork comes before its children, and fills in what they need from it.
  var start = 0, ones = 0
  prove every fork in 0..left_marks.size {
    -1 <= @parent(fork).0 < fork and (@parent(fork).0 == -1) == (fork == 0)
  } by {
    fork_has_parent(self, fork)
  }

  for fork, on_left in left_marks {
    invariant start == @start(fork) and ones == ones_until(@bits(), start)
    invariant every done in 0..fork {
      first_marks[done] == @nodes()[done].first_mark and shifts[done] == @start(done) - @base(done)
    }

    invariant every later in fork..left_marks.size {
      if @parent(later).0 < fork {
        first_marks[later] == @nodes()[later].first_mark
          and marks[later] == @nodes()[later].marks
          and shifts[later] == @base(later)
      }
    }

    spec planned = @nodes()[fork]
    proof {
      fork_is_in_tree(self, fork)
      fork_has_its_bits(self, fork)
      loans_are_counted(planned, @sequence, @sequence.size)
      loans_are_counted(@side(planned, true), @sequence, @sequence.size)
      prove every later in 0..left_marks.size {
        if @parent(later).0 == fork {
          @side(planned, @parent(later).1).fork == later
            and @side(planned, @parent(later).1).marks > 1
        }
      } by {
        fork_has_parent(self, later)
      }
    }

    node = Node { fork, first_mark: first_marks[fork], marks: marks[fork] }
    shifts[fork] = start - shifts[fork]
    for side, is_right in [false, true] {
      invariant every later in fork + 1..left_marks.size {
        if @parent(later).0 < fork or (@parent(later).0 == fork and Int(@parent(later).1) < side) {
          first_marks[later] == @nodes()[later].first_mark
            and marks[later] == @nodes()[later].marks
            and shifts[later] == @base(later)
        }
      }

      child = node.child(on_left, is_right)
      if not child.is_fork() { continue }
      shifts[child.fork] = if is_right { ones } else { start - ones }
      first_marks[child.fork] = MarkNumber(child.first_mark)
      marks[child.fork] = u32(child.marks)
    }

    start += @loan_count(node)
    ones += @loan_count(node.child(on_left, true))
  }

  largest = Fork {
    pivot: u8.max_value(),
    shift: bits,
    left_marks: shelf.size,
    shared: shelf.longest,
    // A shared beginning may end inside a character, which makes its first byte spare too.
    spare: shelf.most_spare + 1,
  }

  prove every fork in 0..left_marks.size {
    @can_divide_at(first_marks[fork] + left_marks[fork])
  } by {
    // This says that the node is a fork, which saves the next lemma a long search.
    fork_is_in_tree(self, fork)
    fork_divides_its_marks(self, @nodes()[fork])
  }

  // The table's claim only covers the calls that return.
  prove every fork in 0..left_marks.size {
    @row(shelf, first_marks[fork], left_marks[fork], shifts[fork]) returns _
  } by {
    // Only an importer's release needs this step. See `bytes_returns`.
    row_returns(self, shelf, first_marks[fork], left_marks[fork], shifts[fork])
  }

  Table<fork_columns>.filled_by(left_marks.size, largest.row(), fork => {
    @row(shelf, first_marks[fork], left_marks[fork], shifts[fork])
  })
}

fn Plan.row(
  self,
  shelf: Shelf,
  first_mark: MarkNumber,
  left_marks: u32,
  shift: Size,
) -> [Size; fork_columns] {
  claim if shelf.marks == @marks { @is_row(result, first_mark, left_marks, shift) }

  divide = Int(first_mark) + left_marks
  mark = shelf.bytes(divide)
  are_twins = @shared[divide] == all_shared
  shared = if are_twins { mark.size } else { @shared[divide] }
  pivot = if are_twins { twins_pivot } else { mark[shared] }
  Fork { pivot, shift, left_marks, shared, spare: shared - levels_before(mark, shared) }.row()
}
