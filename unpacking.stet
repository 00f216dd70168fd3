// Reads back a whole span of the list, by undoing what building did. Merging each fork's two sides
// goes through memory in order, so it's much faster than walking down the tree for each loan.
part of trie

// A branch, and where its marks go in the list.
type Job { branch: Branch, start: Size }

// A fork whose loans are to be put back in time order, once both its sides are.
type Merge { first_bit: Size, start: Size, left_loans: Size, loans: Size }

// A caller that reads marks in turn has the text loaded this far ahead, and the rows twice as far.
const marks_ahead = 24

// Returns the number of each mark in a span of the list. A branch with over `task_size` loans may
// have its two sides unpacked on different cores.
pub fn Trie.unpack(self, span: Span, task_size: Size = 65_536) -> List<MarkNumber> {
  var marks = List.filled(span.size(), MarkNumber(0))
  @unpack_on_cores(Branch { node: root_of(@shelf), span }, edit marks, task_size, parallel_levels)
  marks
}

// Returns one of the marks that were unpacked, and starts loading those that come soon after it.
pub inline fn Trie.mark_in_turn(self, marks: [MarkNumber], at: Size) -> Str {
  from self

  if at + 2 * marks_ahead < marks.size {
    @shelf.prefetch_row(marks[at + 2 * marks_ahead])
    @shelf.prefetch_mark(marks[at + marks_ahead])
  }

  @shelf.mark(marks[at])
}

// allow(may-not-terminate): `levels` falls by one with each call, and stops it at 0.
fn Trie.unpack_on_cores(
  self,
  branch: Branch,
  edit marks: [MarkNumber],
  task_size: Size,
  levels: Size,
) {
  if levels == 0 or marks.size <= task_size or not branch.node.is_fork() {
    return @unpack_branch(branch, edit marks)
  }

  (left, right) = @children(branch)
  parallel.parts(edit marks, [0, left.span.size(), marks.size], (side, edit its_marks) => {
    @unpack_on_cores(if side == 0 { left } else { right }, edit its_marks, task_size, levels - 1)
  })

  var spare = List<MarkNumber>()
  @merge(@first_bit(branch), left.span.size(), edit marks, edit spare)
}

fn Trie.unpack_branch(self, top: Branch, edit marks: [MarkNumber]) {
  var waiting = List<Job>(), merges = List<Merge>(), spare = List<MarkNumber>()
  if not marks.is_empty() { waiting.push(Job { branch: top, start: 0 }) }
  while waiting.pop() is some(job) {
    Job { branch, start } = job
    loans = branch.span.size()
    if branch.node.is_fork() {
      (left, right) = @children(branch)
      left_loans = left.span.size()
      if left_loans < loans {
        waiting.push(Job { branch: right, start: start + left_loans })
      }

      if left_loans > 0 { waiting.push(Job { branch: left, start }) }
      if 0 < left_loans < loans {
        merges.push(Merge { first_bit: @first_bit(branch), start, left_loans, loans })
      }

      continue
    }

    // The leaves are reached from left to right, so this finishes each fork that ends here.
    end = start + loans
    marks[start..end].fill(MarkNumber(branch.node.first_mark))
    while merges.last() is some(merge) and merge.start + merge.loans == end {
      @merge(merge.first_bit, merge.left_loans, edit marks[merge.start..end], edit spare)
      merges.pop()
    }
  }
}

inline fn Trie.first_bit(self, branch: Branch) -> Size {
  @shift(branch.node.fork) + branch.span.start
}

// Puts a fork's loans back in time order, given the left child's and then the right child's.
inline fn Trie.merge(
  self,
  first_bit: Size,
  left_loans: Size,
  edit marks: [MarkNumber],
  edit spare: List<MarkNumber>,
) {
  spare.clear()
  spare.extend(marks[..left_loans])

  // The right side's loans only move toward the front, so none is overwritten before it's read.
  var left = 0, right = left_loans
  for start in 0..marks.size by 64 {
    edit rest = marks[start..]
    word = @bits.word_at(first_bit + start)
    used = u64.max_value() >> max(64 - rest.size, 0)
    var ones = word & used, zeros = ~word & used
    while ones != 0 {
      rest[ones.trailing_zeros()] = rest[right - start]
      right += 1
      ones &= ones - 1
    }

    while zeros != 0 {
      rest[zeros.trailing_zeros()] = spare[left]
      left += 1
      zeros &= zeros - 1
    }
  }
}
