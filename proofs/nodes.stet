// The loans and the marks below a node.
part of trie

spec fn Node.has(self, mark: Int) -> Bool { @first_mark <= mark < @first_mark + @marks }

// How many of some loans are below the node.
spec fn Node.share_of(self, lent: [MarkNumber]) -> Int { lent.count(mark => @has(mark)) }

// It could be in a tree with this many marks.
spec fn Node.fits(self, marks: Int) -> Bool {
  0 <= @fork
    and 0 <= @first_mark
    and 0 <= @marks
    and max(@fork, @first_mark) + @marks <= marks <= u32.max_value()
}

// What `child` returns, for a divide that's inside the node.
spec fn Node.side(self, left_marks: Int, is_right: Bool) -> Node {
  if not @fits(u32.max_value()) or not 0 < left_marks < @marks { return self }
  if not is_right {
    return Node { fork: @fork + 1, first_mark: @first_mark, marks: left_marks }
  }

  Node {
    fork: @fork + left_marks,
    first_mark: @first_mark + left_marks,
    marks: @marks - left_marks,
  }
}

// The node's loans among the first few of the list.
spec fn Node.loans(self, sequence: [MarkNumber], end: Int) -> List<MarkNumber> {
  require 0 <= end <= sequence.size
  decreases end
  claim result.size <= end

  if end == 0 { return [] }
  earlier = @loans(sequence, end - 1)
  if @has(sequence[end - 1]) { earlier + [sequence[end - 1]] } else { earlier }
}

spec fn Node.all_loans(self, sequence: [MarkNumber]) -> List<MarkNumber> {
  @loans(sequence, sequence.size)
}

// The node's marks begin with the same `shared` bytes, and the next one says which side they're on.
// Or else they're twins, and have no more.
spec fn Node.divides(self, marks: [Text], divide: Int, shared: Int) -> Bool {
  opaque

  0 <= @first_mark < divide < @first_mark + @marks <= marks.size
    and 0 <= shared <= marks[divide].size
    and every mark in @first_mark..@first_mark + @marks {
      marks[divide].bytes[..shared].is_prefix_of(marks[mark].bytes)
        and if shared < marks[divide].size {
          (mark >= divide) == (byte_at(marks[mark], shared) >= marks[divide].bytes[shared])
        } else {
          marks[mark] == marks[divide]
        }
    }
}

// A mark that has ended comes before any that goes on.
spec fn byte_at(mark: [u8], at: Int) -> Int {
  if 0 <= at < mark.size { mark[at] } else { -1 }
}

spec fn pivot_in(mark: [u8], shared: Int) -> Int {
  if 0 <= shared < mark.size { mark[shared] } else { twins_pivot }
}

proof fn loans_are_counted(node: Node, sequence: [MarkNumber], end: Int) {
  require 0 <= end <= sequence.size, 0 <= node.marks
  decreases end
  claim node.loans(sequence, end).size
    == loans_below(sequence[..end], node.first_mark + node.marks)
      - loans_below(sequence[..end], node.first_mark)

  if end > 0 { loans_are_counted(node, sequence, end - 1) }
}

proof fn root_has_all_loans(node: Node, sequence: [MarkNumber], end: Int) {
  require 0 <= end <= sequence.size, every mark in sequence { node.has(mark) }
  decreases end
  claim node.loans(sequence, end) == sequence[..end]

  if end > 0 { root_has_all_loans(node, sequence, end - 1) }
}

proof fn dealt_ignores_the_rest(
  loans: [MarkNumber],
  more: [MarkNumber],
  first_right: Int,
  is_right: Bool,
  end: Int,
) {
  require 0 <= end <= loans.size
  decreases end
  claim dealt(loans + more, first_right, is_right, end) == dealt(loans, first_right, is_right, end)

  if end > 0 {
    dealt_ignores_the_rest(loans, more, first_right, is_right, end - 1)
  }
}

// The child has the fork's marks that are on one side of the divide.
spec fn Node.is_side_of(self, node: Node, divide: Int, is_right: Bool) -> Bool {
  node.first_mark < divide < node.first_mark + node.marks
    and @first_mark == (if is_right { divide } else { node.first_mark })
    and @first_mark + @marks == (if is_right { node.first_mark + node.marks } else { divide })
}

proof fn child_is_dealt(
  node: Node,
  child: Node,
  divide: Int,
  is_right: Bool,
  sequence: [MarkNumber],
  end: Int,
) {
  require 0 <= end <= sequence.size, child.is_side_of(node, divide, is_right)
  decreases end

  spec loans = node.loans(sequence, end)
  claim child.loans(sequence, end) == dealt(loans, divide, is_right, loans.size)

  if end > 0 {
    earlier = node.loans(sequence, end - 1)
    child_is_dealt(node, child, divide, is_right, sequence, end - 1)
    dealt_ignores_the_rest(earlier, [sequence[end - 1]], divide, is_right, earlier.size)
  }
}
