// Reads back a whole span of the list, by undoing what building did. Merging each fork's two sides
// goes through memory in order, so it's much faster than walking down the tree for each loan.
part of trie

// The marks of the loans from a position on, and the work that it took to unpack them.
pub data Unpacked { start: Size, marks: List<MarkNumber>, work: Work }

pub inline fn Unpacked.end(self) -> Int { @start + @marks.size }

pub spec fn Unpacked.is_from(self, trie: Trie) -> Bool {
  @end() <= trie.sequence.size and @marks == trie.sequence[@start..@end()]
}

// A branch, and where its marks go in the list.
type Job { branch: Branch, start: Size }

// A fork whose loans are to be put back in time order, once both its sides are.
type Merge { first_bit: Size, start: Size, left_loans: Size, loans: Size }

// A caller that reads marks in turn has the text loaded this far ahead, and the rows twice as far.
const marks_ahead = 24

// Returns the number of each mark in a span of the list. A branch with over `task_size` loans may
// have its two sides unpacked on different cores.
pub fn Trie.unpack(self, span: Span, task_size: Size = loans_per_task) -> Unpacked {
  proved require span.end <= @sequence.size
  claim never panics
  claim result.start == span.start, result.marks == @sequence[span.start..span.end]

  if span.size() == 0 {
    return Unpacked { start: span.start, marks: [], work: Work {} }
  }

  proof root_is_the_list(self, span)
  var marks = List.filled(span.size(), MarkNumber(0))
  root = Branch { node: root_of(@shelf), span }
  work = @unpack_on_cores<parallel_levels>(root, edit marks, task_size, proof_only(span))
  Unpacked { start: span.start, marks, work }
}

// Starts a forecast for some spans of a list of this many loans. Unpacking the whole list reaches
// every fork and leaf, and each loan passes through a fork for each of its bits, and then a leaf.
pub fn Trie.forecast(self, spans: [Span], loans: Size) -> Forecast {
  whole = Work { branches: 2 * @shelf.size - 1, passes: @bits.size + loans }
  Forecast(spans, loans, @shelf.size, whole)
}

// Returns the mark of a loan that was unpacked, and starts loading those that come soon after it.
pub inline fn Trie.mark_in_turn(self, unpacked: Unpacked, position: Size) -> Str {
  from self
  proved require unpacked.is_from(self), unpacked.start <= position < unpacked.end()
  claim result == @given()[position]

  (marks, at) = (unpacked.marks[..], position - unpacked.start)
  number = marks[at]
  if at + 2 * marks_ahead < marks.size {
    @shelf.prefetch_row(marks[at + 2 * marks_ahead])
    @shelf.prefetch_mark(marks[at + marks_ahead])
  }

  @shelf.as_given(number)
}

fn Trie.unpack_on_cores<depth>(
  self,
  branch: Branch,
  edit marks: [MarkNumber],
  task_size: Size,
  whole: ProofOnly<Span>,
) -> Work {
  proved require @is_branch(branch, whole), marks.size == branch.span.size()
  claim never panics
  claim marks == @lent_below(branch.node, whole)

  if depth == 0 { return @unpack_branch(branch, edit marks, whole) }
  if marks.size <= task_size or not branch.node.is_fork() {
    return @unpack_branch(branch, edit marks, whole)
  }

  (left, right) = @children(branch, whole)
  proof {
    fork_can_merge(self, branch, whole)
    branch_has_its_loans(self, branch, whole)
    branch_has_its_loans(self, left, whole)
    branch_has_its_loans(self, right, whole)
  }

  middle = left.span.size()
  (left_work, right_work) = spreading.both_parts(
    edit marks[..middle],
    edit marks[middle..],
    (edit its_marks) => @unpack_on_cores<depth - 1>(left, edit its_marks, task_size, whole),
    (edit its_marks) => @unpack_on_cores<depth - 1>(right, edit its_marks, task_size, whole),
  )
  var spare = List<MarkNumber>()
  @merge(@first_bit(branch), middle, edit marks, edit spare, proof_only(branch.node), whole)
  left_work.plus(right_work).plus(Work { branches: 1, passes: marks.size })
}

fn Trie.unpack_branch(self, top: Branch, edit marks: [MarkNumber], whole: ProofOnly<Span>) -> Work {
  spec goal = @lent_below(top.node, whole)

  proved require @is_branch(top, whole), marks.size == top.span.size()
  claim never panics
  claim marks == goal

  proof branch_has_its_loans(self, top, whole)
  spec var forks = List<Node>()
  var waiting = List<Job>(), merges = List<Merge>(), spare = List<MarkNumber>(), work = Work {}
  if not marks.is_empty() { waiting.push(Job { branch: top, start: 0 }) }
  while waiting.pop() is some(job) {
    invariant marks.size == goal.size
    decreases waiting.sum(later => max(2 * later.branch.node.marks - 1, 1))
    invariant if waiting.last() is some(next) {
      next.start <= marks.size
        and @is_branch(next.branch, whole)
        and @lent_below(next.branch.node, whole).size > 0
        and @will_unpack(
          waiting[..waiting.size - 1],
          merges,
          forks,
          marks[..next.start],
          @lent_below(next.branch.node, whole),
          whole,
          goal,
        )
    } else {
      marks == goal
    }

    Job { branch, start } = job
    proof branch_has_its_loans(self, branch, whole)
    prove @will_unpack(
      waiting,
      merges,
      forks,
      marks[..start],
      @lent_below(branch.node, whole),
      whole,
      goal,
    )
    loans = branch.span.size()
    work = work.plus(Work { branches: 1, passes: loans })
    if branch.node.is_fork() {
      (left, right) = @children(branch, whole)
      proof {
        fork_has_children(self, branch.node)
        fork_can_merge(self, branch, whole)
        branch_has_its_loans(self, left, whole)
        branch_has_its_loans(self, right, whole)
        one_side_has_all(@lent_below(branch.node, whole), right.node.first_mark, loans)
      }

      left_loans = left.span.size()
      if left_loans < loans {
        waiting.push(Job { branch: right, start: start + left_loans })
      }

      if left_loans > 0 { waiting.push(Job { branch: left, start }) }
      if 0 < left_loans < loans {
        merges.push(Merge { first_bit: @first_bit(branch), start, left_loans, loans })
        spec forks = forks + [branch.node]
        proof unfold @will_unpack(
          waiting[..waiting.size - 1],
          merges,
          forks,
          marks[..start],
          @lent_below(left.node, whole),
          whole,
          goal,
        )
      }

      continue
    }

    // The leaves are reached from left to right, so this finishes each fork that ends here.
    end = start + loans
    spec before = marks[..start]
    marks[start..end].fill(MarkNumber(branch.node.first_mark))
    prove marks[..start] == before and marks[start..end] == @lent_below(branch.node, whole)
    spec var done = Int(start)
    while merges.last() is some(merge) and merge.start + merge.loans == end {
      invariant 0 <= done <= end <= marks.size == goal.size
      invariant @will_unpack(waiting, merges, forks, marks[..done], marks[done..end], whole, goal)

      proof unfold @will_unpack(
        waiting,
        merges,
        forks,
        marks[..done],
        marks[done..end],
        whole,
        goal,
      )
      node: ProofOnly<Node> = proof_only(forks[forks.size - 1])
      spec earlier = marks[..merge.start]
      prove marks[..done][..merge.start] == earlier
      prove marks[merge.start..end] == marks[..done][merge.start..] + marks[done..end]
      @merge(
        merge.first_bit,
        merge.left_loans,
        edit marks[merge.start..end],
        edit spare,
        node,
        whole,
      )
      prove marks[..merge.start] == earlier and marks[merge.start..end] == @lent_below(node, whole)
      spec done = merge.start
      spec forks = forks[..forks.size - 1]
      merges.pop()
    }

    proof right_side_is_next(self, waiting, merges, forks, marks, done, end, whole, goal)
  }

  work
}

inline fn Trie.first_bit(self, branch: Branch) -> Size {
  @shift(branch.node.fork) + branch.span.start
}

// Puts a fork's loans back in time order, given the left child's and then the right child's.
inline fn Trie.merge(
  self,
  first_bit: Size,
  left_loans: Size,
  edit marks: [MarkNumber],
  edit spare: List<MarkNumber>,
  node: ProofOnly<Node>,
  whole: ProofOnly<Span>,
) {
  spec loans = @lent_below(node, whole)
  spec divide = @side(node, true).first_mark

  proved require @can_merge(node, whole, first_bit, left_loans), marks == parted(loans, divide)
  claim never panics
  claim marks == loans

  spare.clear()
  spare.extend(marks[..left_loans])

  // The right side's loans only move toward the front, so none is overwritten before it's read.
  var left = 0, right = left_loans
  for start in 0..marks.size by 64 {
    invariant marks[..start] == loans[..start]
    invariant left == dealt(loans, divide, false, start).size
    invariant right == left_loans + dealt(loans, divide, true, start).size
    invariant every at in right..marks.size { marks[at] == parted(loans, divide)[at] }

    proof {
      all_are_dealt(loans, divide, start)
      dealing_only_grows(loans, divide, false, start, loans.size)
    }

    edit rest = marks[start..]
    word = @bits.word_at(first_bit + start)
    used = u64.max_value() >> max(64 - rest.size, 0)
    var ones = word & used, zeros = ~word & used
    proof word_has_sides(word, @bits.list, first_bit, loans, divide, start)
    spec var passed = 0
    while ones != 0 {
      invariant 0 <= passed <= min(64, rest.size)
        and are_to_come(ones, loans, divide, true, start, passed)
      invariant right == left_loans + dealt(loans, divide, true, start + passed).size
        and start <= right
      invariant every k in 0..passed {
        if loans[start + k] >= divide { rest[k] == loans[start + k] }
      }

      invariant every k in right - start..rest.size { rest[k] == parted(loans, divide)[start + k] }

      decreases 64 - passed

      proof next_to_put_back(ones, loans, divide, true, start, passed)
      spec passed = ones.trailing_zeros() + 1
      rest[ones.trailing_zeros()] = rest[right - start]
      right += 1
      ones &= ones - 1
    }

    spec size = min(64, rest.size)
    proof none_to_come(loans, divide, true, start, passed)
    proof {
      dealing_only_grows(loans, divide, false, start + size, loans.size)
    }

    spec passed = 0
    while zeros != 0 {
      invariant 0 <= passed <= size and are_to_come(zeros, loans, divide, false, start, passed)
      invariant left == dealt(loans, divide, false, start + passed).size
      invariant every k in 0..size {
        if k < passed or loans[start + k] >= divide { rest[k] == loans[start + k] }
      }

      invariant every k in right - start..rest.size { rest[k] == parted(loans, divide)[start + k] }

      decreases 64 - passed

      proof next_to_put_back(zeros, loans, divide, false, start, passed)
      spec passed = zeros.trailing_zeros() + 1
      rest[zeros.trailing_zeros()] = spare[left]
      left += 1
      zeros &= zeros - 1
    }

    proof none_to_come(loans, divide, false, start, passed)
    prove marks[..start] == loans[..start]
  }
}
