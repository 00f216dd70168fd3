// Why each row of the table of forks leads to that fork's bits and children.
part of trie

spec fn Plan.root(self) -> Node {
  Node { fork: 0, first_mark: 0, marks: min(@marks.size, u32.max_value()) }
}

spec fn Plan.nodes(self) -> List<Node> {
  opaque

  @forks_from(@root())
}

// The bits of the first few forks.
spec fn Plan.bits_until(self, end: Int) -> List<Bool> {
  decreases end

  if 0 < end <= @nodes().size { @bits_until(end - 1) + @bits_of(@nodes()[end - 1]) } else { [] }
}

spec fn Plan.bits(self) -> List<Bool> {
  opaque

  @bits_until(@nodes().size)
}

// The position of a fork's first bit.
spec fn Plan.start(self, fork: Int) -> Int {
  opaque

  claim result >= 0

  @bits_until(fork).size
}

// Finds a fork's parent among those from `top` down, and which side of it the fork is on.
spec fn Plan.parent_under(self, top: Node, fork: Int) -> (Int, Bool) {
  decreases top.marks

  if not @is_fork(top) { return (-1, false) }
  is_right = fork >= @side(top, true).fork
  if @side(top, is_right).fork == fork {
    (top.fork, is_right)
  } else {
    @parent_under(@side(top, is_right), fork)
  }
}

spec fn Plan.parent(self, fork: Int) -> (Int, Bool) {
  opaque

  if fork == 0 { (-1, false) } else { @parent_under(@root(), fork) }
}

// The place of a fork's first loan.
spec fn Plan.base(self, fork: Int) -> Int {
  (parent, is_right) = @parent(fork)
  if fork == 0 { 0 } else { count_until(@bits(), is_right, @start(parent)) }
}

spec fn Plan.is_parent(self, node: Node, is_right: Bool) -> Bool {
  child = @side(node, is_right)
  child.marks <= 1
    or (@nodes().get(child.fork) == child and @parent(child.fork) == (node.fork, is_right))
}

// The mark is a twin of the one before it, or has a byte that comes after what they share.
spec fn Plan.can_divide_at(self, divide: Int) -> Bool {
  0 <= divide < @marks.size
    and (@shared[divide] == all_shared or @shared[divide] < @marks[divide].size)
}

// The bytes that the marks of a fork share, given the first on its right.
spec fn Plan.shared_at(self, divide: Int) -> Int {
  if not 0 <= divide < @marks.size { return 0 }
  if @shared[divide] == all_shared { @marks[divide].size } else { @shared[divide] }
}

spec fn Plan.is_row(self, row: [Int], first_mark: Int, left_marks: Int, shift: Int) -> Bool {
  opaque

  divide = first_mark + left_marks
  @can_divide_at(divide)
    and row.size == fork_columns
    and row[pivot_column] == pivot_in(@marks[divide], @shared_at(divide))
    and row[shift_column] == shift
    and row[left_marks_column] == left_marks
    and row[shared_column] == @shared_at(divide)
    and row[shared_column] - row[spare_column] == whole_levels(@marks[divide], @shared_at(divide))
}

proof fn children_follow(plan: Plan, top: Node, at: Int, is_right: Bool) {
  require 0 <= at < plan.forks_from(top).size
  decreases top.marks

  spec node = plan.forks_from(top)[at]
  spec child = plan.side(node, is_right)
  claim plan.is_fork(node),
    node.fork == top.fork + at,
    node.fork + node.marks <= top.fork + top.marks
  claim if child.marks > 1 {
    plan.forks_from(top).get(child.fork - top.fork) == child
      and plan.parent_under(top, child.fork) == (node.fork, is_right)
  }

  (left, right) = (plan.side(top, false), plan.side(top, true))
  if at == 0 {} else if at < left.marks {
    children_follow(plan, left, at - 1, is_right)
  } else {
    children_follow(plan, right, at - left.marks, is_right)
  }
}

proof fn parent_comes_first(plan: Plan, top: Node, at: Int) {
  require 0 < at < plan.forks_from(top).size
  decreases top.marks

  spec (parent, is_right) =
    (plan.parent_under(top, top.fork + at).0, plan.parent_under(top, top.fork + at).1)
  claim 0 <= parent - top.fork < at
  claim plan.side(plan.forks_from(top)[parent - top.fork], is_right).fork == top.fork + at
  claim plan.side(plan.forks_from(top)[parent - top.fork], is_right).marks > 1

  child = plan.side(top, top.fork + at >= plan.side(top, true).fork)
  if child.fork != top.fork + at { parent_comes_first(plan, child, top.fork + at - child.fork) }
}

proof fn fork_is_in_tree(plan: Plan, fork: Int) {
  require 0 <= fork < plan.nodes().size

  spec node = plan.nodes()[fork]
  claim plan.is_fork(node), node.fork == fork, if fork == 0 { node == plan.root() }
  claim plan.is_parent(node, false), plan.is_parent(node, true)

  children_follow(plan, plan.root(), fork, false)
  children_follow(plan, plan.root(), fork, true)
}

proof fn fork_has_parent(plan: Plan, fork: Int) {
  require 0 <= fork < plan.nodes().size

  spec (parent, is_right) = (plan.parent(fork).0, plan.parent(fork).1)
  claim -1 <= parent < fork, (parent == -1) == (fork == 0)
  claim if fork > 0 {
    plan.side(plan.nodes()[parent], is_right).fork == fork
      and plan.side(plan.nodes()[parent], is_right).marks > 1
  }

  if fork > 0 { parent_comes_first(plan, plan.root(), fork) }
}

proof fn bits_are_joined(plan: Plan, end: Int) {
  require 0 <= end <= plan.nodes().size
  decreases end
  claim plan.bits_until(end) == plan.nodes()[..end].flat_map(fork => plan.bits_of(fork))

  if end > 0 { bits_are_joined(plan, end - 1) }
}

proof fn whole_run(plan: Plan, left_marks: [u32], bits: [Bool]) {
  require plan.is_run_of(left_marks, bits, plan.forks_from(plan.root()))
  claim bits == plan.bits(),
    left_marks.size == plan.nodes().size,
    plan.nodes().size == max(plan.root().marks - 1, 0)
  claim every fork in 0..left_marks.size { left_marks[fork] == plan.on_left(plan.nodes()[fork]) }

  bits_are_joined(plan, plan.nodes().size)
}

proof fn earlier_bits_stay(plan: Plan, fork: Int, end: Int) {
  require 0 <= fork <= end <= plan.nodes().size
  decreases end
  claim plan.bits_until(fork).is_prefix_of(plan.bits_until(end))

  if fork < end { earlier_bits_stay(plan, fork, end - 1) }
}

// The bits have a fork's own from `start` on.
spec fn has_sides(bits: [Bool], start: Int, loans: [MarkNumber], first_right: Int) -> Bool {
  opaque

  0 <= start
    and start + loans.size <= bits.size
    and every at in 0..loans.size { bits[start + at] == (loans[at] >= first_right) }
}

proof fn sides_are_counted(
  bits: [Bool],
  start: Int,
  loans: [MarkNumber],
  first_right: Int,
  is_right: Bool,
  end: Int,
) {
  require has_sides(bits, start, loans, first_right), 0 <= end <= loans.size
  decreases end
  claim 0 <= start, start + loans.size <= bits.size
  claim count_until(bits, is_right, start + end)
    == count_until(bits, is_right, start) + dealt(loans, first_right, is_right, end).size

  if end > 0 {
    sides_are_counted(bits, start, loans, first_right, is_right, end - 1)
  }
}

proof fn fork_has_its_bits(plan: Plan, fork: Int) {
  require 0 <= fork < plan.nodes().size

  spec node = plan.nodes()[fork]
  spec loans = node.all_loans(plan.sequence)
  claim has_sides(plan.bits(), plan.start(fork), loans, plan.divide(node))
  claim plan.start(fork + 1) == plan.start(fork) + loans.size, plan.start(0) == 0
  claim ones_until(plan.bits(), plan.start(fork + 1))
    == ones_until(plan.bits(), plan.start(fork))
      + plan.side(node, true).all_loans(plan.sequence).size

  fork_is_in_tree(plan, fork)
  earlier_bits_stay(plan, fork + 1, plan.nodes().size)
  sides_are_counted(plan.bits(), plan.start(fork), loans, plan.divide(node), true, loans.size)
  child_is_dealt(
    node,
    plan.side(node, true),
    plan.divide(node),
    true,
    plan.sequence,
    plan.sequence.size,
  )
}

proof fn neighbors_share(plan: Plan, first: Int, last: Int, beginning: [u8]) {
  require 0 <= first <= last < plan.marks.size
  require every mark in first + 1..last + 1 { beginning.size <= plan.shared[mark] }
  decreases last - first
  claim beginning.is_prefix_of(plan.marks[first].bytes)
    == beginning.is_prefix_of(plan.marks[last].bytes)

  if first < last { neighbors_share(plan, first, last - 1, beginning) }
}

proof fn neighbors_are_twins(plan: Plan, first: Int, last: Int) {
  require 0 <= first <= last < plan.marks.size
  require every mark in first + 1..last + 1 { plan.shared[mark] == all_shared }
  decreases last - first
  claim plan.marks[first] == plan.marks[last]

  if first < last { neighbors_are_twins(plan, first, last - 1) }
}

proof fn next_bytes_are_in_order(marks: [Text], first: Int, last: Int, shared: Int) {
  require is_in_shelf_order(marks), 0 <= first <= last < marks.size
  require 0 <= shared <= min(marks[first].size, marks[last].size)
  require marks[first].bytes[..shared] == marks[last].bytes[..shared]
  claim byte_at(marks[first], shared) <= byte_at(marks[last], shared)
}

proof fn fork_divides_its_marks(plan: Plan, node: Node) {
  require plan.is_fork(node), is_in_shelf_order(plan.marks)

  spec divide = plan.divide(node)
  spec shared = plan.shared_at(divide)
  claim node.divides(plan.marks, divide, shared)
  claim plan.can_divide_at(divide)

  marks = plan.marks

  // No neighbors share less than those at the divide. So if those are twins, all the marks are.
  prove every mark in node.first_mark + 1..node.first_mark + node.marks {
    plan.shared[divide] <= plan.shared[mark]
  }

  if plan.shared[divide] == all_shared {
    prove every mark in node.first_mark..node.first_mark + node.marks {
      marks[mark] == marks[divide]
    } by {
      // A twin of a twin is a twin.
      neighbors_are_twins(plan, min(mark, divide), max(mark, divide))
    }
  } else {
    next_bytes_are_in_order(marks, divide - 1, divide, shared)
    prove every mark in node.first_mark..node.first_mark + node.marks {
      marks[divide].bytes[..shared].is_prefix_of(marks[mark].bytes)
        and (mark >= divide) == (byte_at(marks[mark], shared) >= marks[divide].bytes[shared])
    } by {
      neighbors_share(plan, min(mark, divide), max(mark, divide), marks[divide].bytes[..shared])
    }
  }
}

// A child that's a fork is where its parent expects, and its first loan has this place.
spec fn is_linked(
  forks: Table<fork_columns>,
  nodes: [Node],
  starts: [Int],
  child: Node,
  base: Int,
) -> Bool {
  child.marks <= 1
    or (nodes.get(child.fork) == child
      and starts.get(child.fork) == forks.cell(child.fork, shift_column) + base)
}

// All that a fork's row and its bits have to say.
spec fn is_stored(
  marks: [Text],
  sequence: [MarkNumber],
  forks: Table<fork_columns>,
  bits: [Bool],
  nodes: [Node],
  starts: [Int],
  fork: Int,
) -> Bool {
  opaque

  node = nodes.get(fork) else return false
  start = starts.get(fork) else return false
  (left_marks, shared) = (forks.cell(fork, left_marks_column), forks.cell(fork, shared_column))
  divide = node.first_mark + left_marks
  node.fork == fork
    and forks.has(fork)
    and node.fits(marks.size)
    and 0 < left_marks < node.marks
    and node.divides(marks, divide, shared)
    and shared <= marks[divide].size
    and forks.cell(fork, pivot_column) == pivot_in(marks[divide], shared)
    and shared - forks.cell(fork, spare_column) == whole_levels(marks[divide], shared)
    and has_sides(bits, start, node.all_loans(sequence), divide)
    and is_linked(
      forks,
      nodes,
      starts,
      node.side(left_marks, false),
      count_until(bits, false, start),
    )
    and is_linked(forks, nodes, starts, node.side(left_marks, true), count_until(bits, true, start))
}

spec fn Plan.starts(self) -> List<Int> {
  claim result.size == @nodes().size, every fork in 0..result.size { result[fork] == @start(fork) }

  range_list(0, @nodes().size).map(fork => @start(fork))
}

spec fn Plan.has_rows(self, forks: Table<fork_columns>) -> Bool {
  every fork in 0..@nodes().size {
    forks.has(fork)
      and @is_row(
        forks.row(fork),
        @nodes()[fork].first_mark,
        @on_left(@nodes()[fork]),
        @start(fork) - @base(fork),
      )
  }
}

proof fn fork_is_stored(plan: Plan, forks: Table<fork_columns>, fork: Int) {
  require 0 <= fork < plan.nodes().size, plan.has_rows(forks), is_in_shelf_order(plan.marks)
  claim is_stored(plan.marks, plan.sequence, forks, plan.bits(), plan.nodes(), plan.starts(), fork)
  claim if fork == 0 {
    is_linked(forks, plan.nodes(), plan.starts(), plan.root(), 0)
  }

  node = plan.nodes()[fork]
  fork_is_in_tree(plan, fork)
  fork_has_its_bits(plan, fork)
  fork_divides_its_marks(plan, node)
  prove every is_right: Bool {
    is_linked(
      forks,
      plan.nodes(),
      plan.starts(),
      plan.side(node, is_right),
      count_until(plan.bits(), is_right, plan.start(fork)),
    )
  } by {
    child = plan.side(node, is_right)
    if child.marks > 1 {
      unfold plan.is_row(
        forks.row(child.fork),
        child.first_mark,
        plan.on_left(child),
        plan.start(child.fork) - plan.base(child.fork),
      )
    }
  }

  prove is_linked(
    forks,
    plan.nodes(),
    plan.starts(),
    plan.side(node, true),
    count_until(plan.bits(), true, plan.start(fork)),
  )
}

proof fn row_returns(
  plan: Plan,
  shelf: Shelf,
  first_mark: MarkNumber,
  left_marks: u32,
  shift: Size,
) {
  require shelf.marks == plan.marks, plan.can_divide_at(first_mark + left_marks)
  claim plan.row(shelf, first_mark, left_marks, shift) returns _

  // Only an importer's release needs this step.
  bytes_returns(shelf, first_mark + left_marks)
}
