// Reads back a whole span of the list, by undoing what building did. Merging each fork's two sides
// goes through memory in order, so it's much faster than walking down the tree for each loan.
part of trie

// A branch, and where its marks go in one of two lists that the levels of the tree use by turns.
type Job {
  branch: Branch,
  start: Size,
  is_even: Bool,
  // A fork is visited twice. This is set for the second time, when both its sides are ready.
  left_loans: Size? = none,
}

// Returns the number of each mark in a span of the list.
pub fn Trie.unpack(self, span: Span) -> List<MarkNumber> {
  var at_even_depth = List.filled(span.size(), MarkNumber(0))
  var at_odd_depth = List.filled(span.size(), MarkNumber(0))
  root = Branch { node: root_of(@shelf), span }
  var waiting: List<Job> = [Job { branch: root, start: 0, is_even: true }]
  while waiting.pop() is some(job) {
    Job { branch, start, is_even, .. } = job
    end = start + branch.span.size()
    if start == end { continue }
    if not branch.node.is_fork() {
      edit marks = if is_even { at_even_depth } else { at_odd_depth }
      marks[start..end].fill(MarkNumber(branch.node.first_mark))
    } else if job.left_loans is some(left_loans) {
      if is_even {
        @merge(branch, at_odd_depth[start..end], left_loans, edit at_even_depth[start..end])
      } else {
        @merge(branch, at_even_depth[start..end], left_loans, edit at_odd_depth[start..end])
      }
    } else {
      (left, right) = @children(branch)
      waiting.push(Job { ..job, left_loans: left.span.size() })
      waiting.push(Job { branch: right, start: start + left.span.size(), is_even: not is_even })
      waiting.push(Job { branch: left, start, is_even: not is_even })
    }
  }

  at_even_depth
}

pub fn Trie.mark(self, number: MarkNumber) -> Str { @shelf.mark(number) }

// Puts a fork's loans back in time order. `sides` has the left child's and then the right child's.
fn Trie.merge(
  self,
  branch: Branch,
  sides: [MarkNumber],
  left_loans: Size,
  edit merged: [MarkNumber],
) {
  first_bit = @shift(branch.node.fork) + branch.span.start
  var left = 0, right = left_loans
  for at in 0..merged.size {
    side = Int(@bits.is_one(first_bit + at))
    merged[at] = sides[left + side * (right - left)]
    left += 1 - side
    right += side
  }
}
