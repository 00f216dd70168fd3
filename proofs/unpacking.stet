// Why merging each fork's sides gives back the list.
part of trie

// The marks of the node's loans in a span of the list.
spec fn Trie.lent_below(self, node: Node, whole: Span) -> List<MarkNumber> {
  opaque

  if whole.end > @sequence.size { [] } else { node.all_loans(@sequence[whole.start..whole.end]) }
}

// These are the fork's first bit in the span, and the sizes of its sides there.
spec fn Trie.can_merge(self, node: Node, whole: Span, first_bit: Int, left_loans: Int) -> Bool {
  (loans, divide) = (@lent_below(node, whole), @side(node, true).first_mark)
  (left, right) = (@lent_below(@side(node, false), whole), @lent_below(@side(node, true), whole))
  has_sides(@bits.list, first_bit, loans, divide)
    and left == dealt(loans, divide, false, loans.size)
    and right == dealt(loans, divide, true, loans.size)
    and left.size == left_loans
    and left.size + right.size == loans.size
}

// What `unpack_branch` is in the middle of. Once `loans` are written after those that are `done`,
// the jobs that are waiting and the merges of these forks will make the goal.
spec fn Trie.will_unpack(
  self,
  waiting: [Job],
  merges: [Merge],
  forks: [Node],
  done: [MarkNumber],
  loans: [MarkNumber],
  whole: Span,
  goal: [MarkNumber],
) -> Bool {
  opaque

  decreases merges.size
  claim if result { done.size + loans.size <= goal.size }

  merge = merges.last() else return waiting.size == 0 and done.size == 0 and loans == goal
  node = forks.last() else return false
  (left, right) = (@lent_below(@side(node, false), whole), @lent_below(@side(node, true), whole))
  (outer_merges, outer_forks, all) =
    (merges[..merges.size - 1], forks[..forks.size - 1], @lent_below(node, whole))
  if not @can_merge(node, whole, merge.first_bit, merge.left_loans)
      or not 0 < merge.left_loans < merge.loans
      or merge.loans != all.size {
    return false
  }

  if done.size != merge.start {
    return merge.start <= done.size
      and done[merge.start..] == left
      and loans == right
      and @will_unpack(waiting, outer_merges, outer_forks, done[..merge.start], all, whole, goal)
  }

  job = waiting.last() else return false
  loans == left
    and job.start == merge.start + merge.left_loans
    and job.branch.node == @side(node, true)
    and @is_branch(job.branch, whole)
    and @will_unpack(waiting[..waiting.size - 1], outer_merges, outer_forks, done, all, whole, goal)
}

proof fn loans_split(node: Node, sequence: [MarkNumber], start: Int, end: Int, more: Int) {
  require 0 <= start <= end <= sequence.size, 0 <= more <= end - start
  decreases more
  claim node.loans(sequence, start + more)
    == node.loans(sequence, start) + node.loans(sequence[start..end], more)

  if more > 0 { loans_split(node, sequence, start, end, more - 1) }
}

proof fn loans_are_below(node: Node, sequence: [MarkNumber], end: Int) {
  require 0 <= end <= sequence.size
  decreases end
  claim every mark in node.loans(sequence, end) { node.has(mark) }

  if end > 0 { loans_are_below(node, sequence, end - 1) }
}

proof fn branch_has_its_loans(trie: Trie, branch: Branch, whole: Span) {
  require trie.is_branch(branch, whole)
  claim trie.lent_below(branch.node, whole).size == branch.span.end - branch.span.start
  claim every mark in trie.lent_below(branch.node, whole) { branch.node.has(mark) }

  loans_split(branch.node, trie.sequence, whole.start, whole.end, whole.end - whole.start)
  loans_are_below(branch.node, trie.sequence[whole.start..whole.end], whole.end - whole.start)
}

proof fn fork_can_merge(trie: Trie, branch: Branch, whole: Span) {
  require trie.is_branch(branch, whole), branch.node.marks > 1

  spec node = branch.node
  claim trie.can_merge(
    node,
    whole,
    trie.forks.cell(node.fork, shift_column) + branch.span.start,
    trie.lent_below(trie.side(node, false), whole).size,
  )

  (sequence, divide, size) =
    (trie.sequence, trie.side(node, true).first_mark, whole.end - whole.start)
  (some_loans, loans) = (sequence[whole.start..whole.end], trie.lent_below(node, whole))
  unfold is_stored(
    trie.shelf.marks, sequence, trie.forks, trie.bits.list, trie.nodes, trie.starts, node.fork,
  )
  unfold trie.lent_below(node, whole)
  child_is_dealt(node, trie.side(node, false), divide, false, some_loans, size)
  child_is_dealt(node, trie.side(node, true), divide, true, some_loans, size)
  all_are_dealt(loans, divide, loans.size)
  loans_split(node, sequence, whole.start, whole.end, size)
  loans_only_grow(node, sequence, whole.end, sequence.size)
}

proof fn dealing_only_grows(
  loans: [MarkNumber],
  first_right: Int,
  is_right: Bool,
  start: Int,
  end: Int,
) {
  require 0 <= start <= end <= loans.size
  decreases end
  claim dealt(loans, first_right, is_right, start)
    .is_prefix_of(dealt(loans, first_right, is_right, end))

  if start < end {
    dealing_only_grows(loans, first_right, is_right, start, end - 1)
  }
}

// The next of one side's loans to be put back is the next that was dealt to it.
proof fn next_to_put_back(
  ones: u64,
  loans: [MarkNumber],
  first_right: Int,
  is_right: Bool,
  start: Int,
  passed: Int,
) {
  require ones != 0, are_to_come(ones, loans, first_right, is_right, start, passed)

  spec next = ones.trailing_zeros()
  spec side = dealt(loans, first_right, is_right, loans.size)
  claim 0 <= start, 0 <= passed <= next < 64, start + next < loans.size
  claim (loans[start + next] >= first_right) == is_right
  claim every at in start + passed..start + next { (loans[at] >= first_right) != is_right }
  claim dealt(loans, first_right, is_right, start + next + 1).size
    == dealt(loans, first_right, is_right, start + passed).size + 1
  claim side.get(dealt(loans, first_right, is_right, start + passed).size) == loans[start + next]
  claim start + next + 1
    <= dealt(loans, first_right, is_right, start + next + 1).size
      + dealt(loans, first_right, not is_right, loans.size).size
  claim are_to_come(ones & (ones - 1), loans, first_right, is_right, start, next + 1)

  next_to_come(ones, loans, first_right, is_right, start, passed)
  dealing_only_grows(loans, first_right, is_right, start + next + 1, loans.size)
  dealing_only_grows(loans, first_right, not is_right, start + next + 1, loans.size)
  all_are_dealt(loans, first_right, start + next + 1)
}

proof fn word_has_sides(
  word: u64,
  bits: [Bool],
  first_bit: Int,
  loans: [MarkNumber],
  first_right: Int,
  start: Int,
) {
  require has_sides(bits, first_bit, loans, first_right), 0 <= start < loans.size
  require word_holds(word, bits, first_bit + start)

  spec size = min(loans.size - start, 64)
  spec used = u64.max_value() >> (64 - size)
  claim are_to_come(word & used, loans, first_right, true, start, 0)
  claim are_to_come(~word & used, loans, first_right, false, start, 0)
}

proof fn root_is_the_list(trie: Trie, span: Span) {
  require span.start < span.end <= trie.sequence.size
  claim trie.is_branch(Branch { node: root_of(trie.shelf), span }, span)
  claim trie.lent_below(root_of(trie.shelf), span) == trie.sequence[span.start..span.end]

  root_has_all_loans(
    root_of(trie.shelf),
    trie.sequence[span.start..span.end],
    span.end - span.start,
  )
}

proof fn one_side_has_all(loans: [MarkNumber], first_right: Int, end: Int) {
  require 0 <= end <= loans.size
  decreases end
  claim if dealt(loans, first_right, false, end).size == 0 {
    dealt(loans, first_right, true, end) == loans[..end]
  }

  claim if dealt(loans, first_right, true, end).size == 0 {
    dealt(loans, first_right, false, end) == loans[..end]
  }

  if end > 0 { one_side_has_all(loans, first_right, end - 1) }
}

// When no merge ends where the loans do, they're a left side, or else they're all that there are.
proof fn right_side_is_next(
  trie: Trie,
  waiting: [Job],
  merges: [Merge],
  forks: [Node],
  marks: [MarkNumber],
  done: Int,
  end: Int,
  whole: Span,
  goal: [MarkNumber],
) {
  require 0 <= done <= end <= marks.size == goal.size
  require trie.will_unpack(waiting, merges, forks, marks[..done], marks[done..end], whole, goal)
  require if merges.last() is some(merge) { merge.start + merge.loans != end }
  claim if waiting.last() is some(next) {
    next.start == end
      and trie.is_branch(next.branch, whole)
      and trie.lent_below(next.branch.node, whole).size > 0
      and trie.will_unpack(
        waiting[..waiting.size - 1],
        merges,
        forks,
        marks[..end],
        trie.lent_below(next.branch.node, whole),
        whole,
        goal,
      )
  } else {
    marks == goal
  }
}
