// The forks that a plan calls for, in the order that they're stored.
part of trie

spec fn Plan.is_fork(self, node: Node) -> Bool { node.fits(@marks.size) and node.marks > 1 }

spec fn Plan.on_left(self, node: Node) -> u32 {
  opaque

  claim if @is_fork(node) { 0 < result < node.marks }

  if @is_fork(node) { u32(@fairest_divide(node) - node.first_mark) } else { 0 }
}

spec fn Plan.divide(self, node: Node) -> Int { node.first_mark + @on_left(node) }

spec fn Plan.side(self, node: Node, is_right: Bool) -> Node {
  if @is_fork(node) { node.side(@on_left(node), is_right) } else { node }
}

// A fork, then all those on its left, and then all those on its right.
spec fn Plan.forks_from(self, node: Node) -> List<Node> {
  decreases node.marks
  claim result.size == if @is_fork(node) { node.marks - 1 } else { 0 }

  if not @is_fork(node) { return [] }
  [node] + @forks_from(@side(node, false)) + @forks_from(@side(node, true))
}

// The forks that a stack of them still stands for.
spec fn Plan.forks_to_come(self, waiting: [Node]) -> List<Node> {
  decreases waiting.size

  last = waiting.last() else return []
  @forks_from(last) + @forks_to_come(waiting[..waiting.size - 1])
}

spec fn Plan.bits_of(self, node: Node) -> List<Bool> {
  opaque

  sides_of(node.all_loans(@sequence), @divide(node))
}

spec fn Plan.is_run_of(self, left_marks: [u32], bits: [Bool], forks: [Node]) -> Bool {
  opaque

  left_marks == forks.map(fork => @on_left(fork)) and bits == forks.flat_map(fork => @bits_of(fork))
}

spec fn left_marks_in(runs: [Run]) -> List<u32> { runs.flat_map(run => run.left_marks) }

spec fn bits_in(runs: [Run]) -> List<Bool> { runs.flat_map(run => run.bits.list) }

// Where the loans of a mark start, among those of a node that has it.
spec fn Plan.offset(self, top: Node, mark: Int) -> Int {
  loans_below(@sequence, mark) - loans_below(@sequence, top.first_mark)
}

// The node's part of the list has its loans, in time order.
spec fn Plan.is_ready(self, top: Node, node: Node, loans: [MarkNumber]) -> Bool {
  opaque

  (start, end) = (@offset(top, node.first_mark), @offset(top, node.first_mark + node.marks))
  0 <= start <= end <= loans.size and loans[start..end] == node.all_loans(@sequence)
}

// The two marks have exactly this many bytes in common, unless they're twins.
spec fn share(a: [u8], b: [u8], shared: Int) -> Bool {
  opaque

  if a == b { return shared == all_shared }
  0 <= shared <= min(a.size, b.size)
    and shared < all_shared
    and a[..shared] == b[..shared]
    and (shared == min(a.size, b.size) or a[shared] != b[shared])
}

proof fn runs_join(
  plan: Plan,
  a_marks: [u32],
  a_bits: [Bool],
  a: [Node],
  b_marks: [u32],
  b_bits: [Bool],
  b: [Node],
) {
  require plan.is_run_of(a_marks, a_bits, a), plan.is_run_of(b_marks, b_bits, b)
  claim plan.is_run_of(a_marks + b_marks, a_bits + b_bits, a + b)
}

proof fn run_of_one(plan: Plan, node: Node) {
  claim plan.is_run_of([], [], []), plan.is_run_of([plan.on_left(node)], plan.bits_of(node), [node])
}

// Dealing a fork's loans leaves its sides ready, and doesn't disturb the marks after it.
proof fn sides_are_ready(
  plan: Plan,
  top: Node,
  node: Node,
  before: [MarkNumber],
  after: [MarkNumber],
) {
  spec (start, end) =
    (plan.offset(top, node.first_mark), plan.offset(top, node.first_mark + node.marks))

  require plan.is_fork(node), 0 <= start <= end <= before.size, after.size == before.size
  require after[start..end]
    == plan.side(node, false).all_loans(plan.sequence)
      + plan.side(node, true).all_loans(plan.sequence)

  claim plan.is_ready(top, plan.side(node, false), after),
    plan.is_ready(top, plan.side(node, true), after)

  loans_are_counted(plan.side(node, false), plan.sequence, plan.sequence.size)
}

proof fn stays_ready(
  plan: Plan,
  top: Node,
  node: Node,
  changed: Int,
  before: [MarkNumber],
  after: [MarkNumber],
) {
  spec end = plan.offset(top, changed)

  require plan.is_ready(top, node, before), changed <= node.first_mark
  require 0 <= end <= before.size, after.size == before.size, after[end..] == before[end..]

  claim plan.is_ready(top, node, after)
}
