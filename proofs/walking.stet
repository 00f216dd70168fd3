// Why counting a fork's bits follows a position down the tree.
part of trie

spec fn Trie.has_node(self, node: Node) -> Bool {
  node.fits(@shelf.size) and node.marks > 0 and (node.marks == 1 or @nodes.get(node.fork) == node)
}

spec fn Trie.side(self, node: Node, is_right: Bool) -> Node {
  node.side(@forks.cell(node.fork, left_marks_column), is_right)
}

// The node's loans before a position in the list.
spec fn Trie.rank(self, node: Node, position: Int) -> Int {
  claim result >= 0

  if 0 <= position <= @sequence.size { node.loans(@sequence, position).size } else { 0 }
}

// The position of the fork's first bit.
spec fn Trie.start(self, node: Node) -> Int { @starts.get(node.fork) else 0 }

// The place leads to the fork's bit for the first of its loans from this position on.
spec fn Trie.is_place(self, node: Node, position: Int, place: Int) -> Bool {
  node.marks <= 1
    or @forks.cell(node.fork, shift_column) + place == @start(node) + @rank(node, position)
}

spec fn Trie.is_branch(self, branch: Branch, span: Span) -> Bool {
  @has_node(branch.node)
    and span.end <= @sequence.size
    and @is_place(branch.node, span.start, branch.span.start)
    and branch.span.end - branch.span.start
      == @rank(branch.node, span.end) - @rank(branch.node, span.start)
}

// The node has all the marks that begin with the subject, and no others.
spec fn Trie.is_subject(self, node: Node, subject: [u8]) -> Bool {
  opaque

  every mark in 0..@shelf.size {
    node.has(mark) == subject.is_prefix_of(@shelf.marks[mark].bytes)
  }
}

// Going toward the target's first mark comes to the target.
spec fn Trie.leads_to(self, node: Node, target: Node) -> Bool {
  decreases node.marks
  claim if result {
    node.first_mark <= target.first_mark
      and target.first_mark + target.marks <= node.first_mark + node.marks
  }

  if node.marks <= target.marks { return node == target }
  child = @side(node, target.first_mark >= @side(node, true).first_mark)
  0 <= child.marks < node.marks and @leads_to(child, target)
}

// The place that some turns take a position to, or -1 if the loan there goes another way.
spec fn place_after(bits: [Bool], turns: [Turn], position: Int) -> Int {
  decreases turns.size

  turn = turns.last() else return position
  place = place_after(bits, turns[..turns.size - 1], position)
  at = turn.shift + place
  goes_on = place >= 0 and 0 <= at < bits.size and bits[at] == turn.is_right
  if goes_on { count_until(bits, turn.is_right, at) } else { -1 }
}

// The path takes each of the branch's loans to its place there.
spec fn Trie.is_path(self, path: [Turn], branch: Branch, span: Span) -> Bool {
  opaque

  every position in span.start..min(span.end, @sequence.size) {
    if branch.node.has(@sequence[position]) {
      place_after(@bits.list, path, position)
        == branch.span.start + @rank(branch.node, position) - @rank(branch.node, span.start)
    }
  }
}

proof fn fork_has_children(trie: Trie, node: Node) {
  require trie.has_node(node), node.marks > 1
  claim trie.forks.has(node.fork), 0 < trie.forks.cell(node.fork, left_marks_column) < node.marks
  claim trie.has_node(trie.side(node, false)), trie.has_node(trie.side(node, true))

  unfold is_stored(
    trie.shelf.marks, trie.sequence, trie.forks, trie.bits.list, trie.nodes, trie.starts, node.fork,
  )
}

proof fn fork_has_text(trie: Trie, node: Node) {
  require trie.has_node(node), node.marks > 1

  spec marks = trie.shelf.marks
  spec divide = trie.side(node, true).first_mark
  spec shared = trie.forks.cell(node.fork, shared_column)
  claim node.first_mark < divide < node.first_mark + node.marks, shared <= marks[divide].size
  claim (trie.forks.cell(node.fork, pivot_column) == twins_pivot) == (shared == marks[divide].size)
  claim shared - trie.forks.cell(node.fork, spare_column) == whole_levels(marks[divide], shared)
  claim every mark in node.first_mark..node.first_mark + node.marks {
    marks[divide].bytes[..shared].is_prefix_of(marks[mark].bytes)
      and if shared < marks[divide].size {
        (mark >= divide)
          == (byte_at(marks[mark], shared) >= trie.forks.cell(node.fork, pivot_column))
      } else {
        marks[mark] == marks[divide]
      }
  }

  unfold is_stored(
    marks, trie.sequence, trie.forks, trie.bits.list, trie.nodes, trie.starts, node.fork,
  )
  text_lacks_twins_pivot(marks[divide])
}

proof fn text_lacks_twins_pivot(text: [u8]) {
  require is_utf8(text)
  decreases text.size
  claim every byte in text { byte != twins_pivot }
}

proof fn loans_only_grow(node: Node, sequence: [MarkNumber], start: Int, end: Int) {
  require 0 <= start <= end <= sequence.size
  decreases end
  claim node.loans(sequence, start).is_prefix_of(node.loans(sequence, end))

  if start < end { loans_only_grow(node, sequence, start, end - 1) }
}

proof fn one_step(trie: Trie, node: Node, is_right: Bool, position: Int) {
  require trie.has_node(node), node.marks > 1, 0 <= position <= trie.sequence.size

  spec (bits, child) = (trie.bits.list, trie.side(node, is_right))
  spec at = trie.start(node) + trie.rank(node, position)
  claim 0 <= at <= bits.size
  claim count_until(bits, is_right, at)
    == count_until(bits, is_right, trie.start(node)) + trie.rank(child, position)
  claim trie.is_place(child, position, count_until(bits, is_right, at))
  claim if position < trie.sequence.size and node.has(trie.sequence[position]) {
    at < bits.size and bits[at] == trie.side(node, true).has(trie.sequence[position])
  }

  (sequence, divide) = (trie.sequence, trie.side(node, true).first_mark)
  (all, earlier) = (node.all_loans(sequence), node.loans(sequence, position))
  unfold is_stored(trie.shelf.marks, sequence, trie.forks, bits, trie.nodes, trie.starts, node.fork)
  loans_only_grow(node, sequence, position, sequence.size)
  sides_are_counted(bits, trie.start(node), all, divide, is_right, earlier.size)
  child_is_dealt(node, child, divide, is_right, sequence, position)
  dealt_ignores_the_rest(earlier, all[earlier.size..], divide, is_right, earlier.size)
  if position < sequence.size and node.has(sequence[position]) {
    loans_only_grow(node, sequence, position + 1, sequence.size)
    prove all.get(earlier.size) == sequence[position]
  }
}

proof fn root_counts_all(trie: Trie, position: Int) {
  require 0 <= position <= trie.sequence.size
  claim trie.rank(root_of(trie.shelf), position) == position
  claim trie.is_place(root_of(trie.shelf), position, position)
  claim if trie.sequence.size > 0 { trie.has_node(root_of(trie.shelf)) }
}

proof fn leads_on(trie: Trie, top: Node, node: Node, is_right: Bool) {
  require trie.leads_to(top, node), trie.has_node(node), node.marks > 1
  decreases top.marks
  claim trie.leads_to(top, trie.side(node, is_right))

  if top.marks > node.marks {
    leads_on(
      trie,
      trie.side(top, node.first_mark >= trie.side(top, true).first_mark),
      node,
      is_right,
    )
  }
}

proof fn path_goes_on(
  trie: Trie,
  path: [Turn],
  turn: Turn,
  branch: Branch,
  child: Branch,
  span: Span,
) {
  require trie.is_path(path, branch, span), trie.is_branch(branch, span), branch.node.marks > 1
  require turn.shift == trie.forks.cell(branch.node.fork, shift_column),
    child.node == trie.side(branch.node, turn.is_right)
  require child.span.start
    == count_until(trie.bits.list, turn.is_right, turn.shift + branch.span.start)
  claim trie.is_path(path + [turn], child, span)

  unfold trie.is_path(path, branch, span)
  fork_has_children(trie, branch.node)
  one_step(trie, branch.node, turn.is_right, span.start)
  prove every position in span.start..span.end {
    if child.node.has(trie.sequence[position]) {
      place_after(trie.bits.list, path + [turn], position)
        == child.span.start + trie.rank(child.node, position) - trie.rank(child.node, span.start)
    }
  } by {
    one_step(trie, branch.node, turn.is_right, position)
    loans_only_grow(branch.node, trie.sequence, span.start, position)
  }
}

proof fn subject_is_counted(trie: Trie, node: Node, subject: [u8], position: Int) {
  require trie.is_subject(node, subject), 0 <= position <= trie.sequence.size
  decreases position
  claim trie.rank(node, position) == loans_until(trie.marks(), subject, position)

  if position > 0 { subject_is_counted(trie, node, subject, position - 1) }
}

// A mark of the subject goes the way that the subject does, at a fork inside the subject.
proof fn subject_goes_one_way(trie: Trie, node: Node, subject: [u8], mark: Int) {
  spec shared = trie.forks.cell(node.fork, shared_column)

  require trie.has_node(node), node.marks > 1, shared < subject.size
  require node.has(mark), subject.is_prefix_of(trie.shelf.marks[mark].bytes)

  claim trie.side(node, subject[shared] >= trie.forks.cell(node.fork, pivot_column)).has(mark)

  fork_has_text(trie, node)
}

// Past the end of the subject, one of a node's marks speaks for them all.
proof fn marks_agree(trie: Trie, node: Node, subject: [u8], a: Int, b: Int) {
  require trie.has_node(node),
    node.marks == 1 or trie.forks.cell(node.fork, shared_column) >= subject.size
  require node.has(a), node.has(b)
  claim subject.is_prefix_of(trie.shelf.marks[a].bytes)
    == subject.is_prefix_of(trie.shelf.marks[b].bytes)

  if node.marks > 1 { fork_has_text(trie, node) }
}

spec fn no_marks() -> Node { Node { fork: 0, first_mark: 0, marks: 0 } }

proof fn branch_divides(trie: Trie, branch: Branch, whole: Span, is_right: Bool) {
  require trie.is_branch(branch, whole), branch.node.marks > 1

  spec (bits, child) = (trie.bits.list, trie.side(branch.node, is_right))
  spec (first, last) = (
    trie.forks.cell(branch.node.fork, shift_column) + branch.span.start,
    trie.forks.cell(branch.node.fork, shift_column) + branch.span.end,
  )
  claim trie.has_node(child),
    0 < trie.forks.cell(branch.node.fork, left_marks_column) < branch.node.marks
  claim trie.forks.has(branch.node.fork), last <= bits.size
  claim count_until(bits, is_right, first) <= count_until(bits, is_right, last)
  claim trie.is_place(child, whole.start, count_until(bits, is_right, first))
  claim count_until(bits, is_right, last) - count_until(bits, is_right, first)
    == trie.rank(child, whole.end) - trie.rank(child, whole.start)

  fork_has_children(trie, branch.node)
  one_step(trie, branch.node, is_right, whole.start)
  one_step(trie, branch.node, is_right, whole.end)
  ones_grow(bits, first, last)
}
