// A wavelet trie over a list of shelf marks.
//
// The leaves are the different marks, in shelf order. A fork stands where the marks below it stop
// agreeing, and has one bit for each of their loans, in time order, which says whether that loan
// goes left or right. So counting a fork's ones turns a position among its loans into a position
// among a child's.
//
// The forks go by the marks without their indents, and a subject has to come without its own. Twins
// have a leaf each, so that they're read back as they were given, but they agree on every byte. So
// they part only below all the other forks, where just fetching and reading back need to go.
//
// A trie can be as deep as its marks are long, so nothing here recurses, except to share out work.
part building, bundles, fetching, forks, scouting, searching, subdividing, unpacking
part proofs/asking, proofs/bundles, proofs/dealing, proofs/fetching, proofs/growing, proofs/linking
part proofs/listing, proofs/nodes, proofs/searching, proofs/spans, proofs/unpacking, proofs/walking

import masks
import ./bit_lists { count_until, lowest_bits, ones_grow, ones_until, word_holds }
import ./bit_vector { BitVector, BitWriter, block_bits }
import ./calendar { Span, are_in_order }
import ./catalog { MarkNumber, Shelved, is_in_shelf_order, loans_below }
import ./forecast { Forecast, Work }
import ./levels {
  all_unindented, class_has_name, class_is_shared, class_of, class_reaches, is_past_class,
  is_all_class, is_name, is_own, own_has_no_more_levels, is_subdivision, level_count, levels_before,
  levels_in, name_in, name_in_is_name, name_is_not_shared, name_is_only_one, name_is_shared,
  whole_levels, with_more_levels,
}
import ./packed { Table }
import ./results { Breakdown, Riser, Subdivision, has_or_outgains, has_or_outranks }
import ./shelf { Shelf, bytes_returns }
import ./shortlist { Shortlist, Tally, is_behind }
import ./spreading { loans_per_task }

// Building hands the two sides of a fork to different cores, down to this level. Each level
// is its own instance of a generic function, since proofs can't follow a recursion across cores.
const parallel_levels = 7

// No list can be longer, so a total of different loans always fits in a Size.
const most_loans = Size.largest()

pub type Trie {
  shelf: Shelf,
  // Each fork is followed by all those on its left and then all those on its right. A tree of n
  // marks has n - 1 forks, so a child is found by arithmetic.
  forks: Table<fork_columns>,
  // The bits of all the forks, end to end.
  bits: BitVector,
  // Each loan's mark, in time order. Then each fork, and the position of its first bit.
  pub readonly sequence: ProofOnly<List<MarkNumber>>,
  nodes: ProofOnly<List<Node>>,
  starts: ProofOnly<List<Int>>,
}
  claim is_in_shelf_order(@shelf.marks), @shelf.size <= u32.max_value()
  claim every mark in @sequence { mark < @shelf.size }
  claim is_linked(@forks, @nodes, @starts, root_of(@shelf), 0)
  claim every fork in 0..@nodes.size {
    is_stored(@shelf.marks, @sequence, @forks, @bits.list, @nodes, @starts, fork)
  }

// Each loan's mark as it was given, in time order.
pub spec fn Trie.given(self) -> List<Text> {
  claim result.size == @sequence.size
  claim every at in 0..result.size { result[at] == @shelf.given[@sequence[at]] }

  @sequence.map(mark => @shelf.given[mark])
}

// The same, without their indents.
pub spec fn Trie.marks(self) -> List<Text> {
  claim result.size == @sequence.size
  claim every at in 0..result.size { result[at] == @shelf.marks[@sequence[at]] }

  @sequence.map(mark => @shelf.marks[mark])
}

// How many of the first few loans have marks that begin with the subject.
pub spec fn loans_until(marks: [Text], subject: [u8], end: Int) -> Int {
  decreases end
  claim result >= 0

  if end <= 0 { return 0 }
  loans_until(marks, subject, end - 1)
    + Int(end <= marks.size and subject.is_prefix_of(marks[end - 1].bytes))
}

pub spec fn Trie.loans_in(self, subject: [u8], span: Span) -> Int {
  loans_until(@marks(), subject, span.end) - loans_until(@marks(), subject, span.start)
}

// The marks of a span's loans.
pub spec fn Trie.lent_in(self, span: Span) -> List<MarkNumber> {
  if span.end <= @sequence.size { @sequence[span.start..span.end] } else { [] }
}

// How many of some loans have marks that begin with the subject.
pub spec fn Trie.loans_among(self, subject: [u8], lent: [MarkNumber]) -> Int {
  lent.count(mark => @begins(mark, subject))
}

// A fork or a leaf, and the marks below it. A leaf has one mark, and its `fork` means nothing.
type Node { fork: Int, first_mark: Int, marks: Int }

// A node, and the places of its loans that fall in some period. At the root, a loan's place is its
// position in the list. Below that, it's the number of bits like its own that come before it in the
// parent, counting those of all earlier forks too.
type Branch { node: Node, span: Span }

// One step down the tree: the side taken, the fork's shift, and the places in it and in the child.
type Turn { is_right: Bool, shift: Int, before: Span, after: Span }

fn root_of(shelf: Shelf) -> Node { Node { fork: 0, first_mark: 0, marks: shelf.size } }

inline fn Node.is_fork(self) -> Bool { @marks > 1 }

inline fn Node.child(self, left_marks: Int, is_right: Bool) -> Node {
  Node {
    fork: @fork + if is_right { left_marks } else { 1 },
    first_mark: @first_mark + if is_right { left_marks } else { 0 },
    marks: if is_right { @marks - left_marks } else { left_marks },
  }
}

inline fn Trie.descend(self, branch: Branch, is_right: Bool, whole: ProofOnly<Span>) -> Branch {
  proved require @is_branch(branch, whole), branch.node.marks > 1
  claim never panics
  claim @is_branch(result, whole), result.node == @side(branch.node, is_right)
  claim result.span.start == count_until(
    @bits.list,
    is_right,
    @forks.cell(branch.node.fork, shift_column) + branch.span.start,
  )

  proof branch_divides(self, branch, whole, is_right)
  Branch { node, span } = branch
  shift = @shift(node.fork)
  start = @bits.count_before(is_right, shift + span.start)
  end = @bits.count_before(is_right, shift + span.end)
  Branch { node: node.child(@left_marks(node.fork), is_right), span: Span { start, end } }
}

// The loans that don't go right go left, so one pair of counts serves both sides.
inline fn Trie.children(self, branch: Branch, whole: ProofOnly<Span>) -> (Branch, Branch) {
  proved require @is_branch(branch, whole), branch.node.marks > 1
  claim never panics
  claim @is_branch(result.0, whole), result.0.node == @side(branch.node, false)
  claim @is_branch(result.1, whole), result.1.node == @side(branch.node, true)

  proof {
    branch_divides(self, branch, whole, false)
    branch_divides(self, branch, whole, true)
  }

  Branch { node, span } = branch
  shift = @shift(node.fork)
  right = @descend(branch, true, whole)
  left = Branch {
    node: node.child(@left_marks(node.fork), false),
    span: Span {
      start: shift + span.start - right.span.start,
      end: shift + span.end - right.span.end,
    },
  }

  (left, right)
}

// Returns the branch whose marks are exactly those that begin with the subject, or none if the span
// has no loans of it.
inline fn Trie.find(self, subject: Str, span: Span) -> Branch? {
  proved require span.end <= @sequence.size
  claim never panics
  claim @is_found(result, subject, span)

  var unused = List<Turn>()
  @find_way(subject, span, false, edit unused)
}

spec fn Trie.is_found(self, found: Branch?, subject: [u8], span: Span) -> Bool {
  branch = found else return @loans_in(subject, span) == 0
  @is_branch(branch, span)
    and @is_subject(branch.node, subject)
    and branch.span.end - branch.span.start == @loans_in(subject, span)
    and branch.span.start < branch.span.end
}

// The same, and it can also list each step on the way there.
inline fn Trie.find_way(
  self,
  subject: Str,
  span: Span,
  keeps_path: Bool,
  edit path: List<Turn>,
) -> Branch? {
  proved require span.end <= @sequence.size, path.size == 0
  claim never panics
  claim @is_found(result, subject, span)
  claim if keeps_path and result is some(branch) { @is_path(path, branch, span) }

  if span.size() == 0 { return none }
  proof {
    root_counts_all(self, span.start)
    root_counts_all(self, span.end)
  }

  target = @scout(subject, span)
  @shelf.prefetch_mark(target.first_mark)
  var branch = Branch { node: root_of(@shelf), span }
  prove every position in span.start..span.end { @rank(branch.node, position) == position } by {
    root_counts_all(self, position)
  }

  while branch.node.marks > target.marks {
    invariant @is_branch(branch, span) and @leads_to(branch.node, target)
    invariant if keeps_path { @is_path(path, branch, span) }
    decreases branch.node.marks

    proof fork_has_children(self, branch.node)
    is_right = target.first_mark >= branch.node.first_mark + @left_marks(branch.node.fork)
    child = @descend(branch, is_right, proof_only(span))
    if keeps_path {
      turn = Turn {
        is_right,
        shift: @shift(branch.node.fork),
        before: branch.span,
        after: child.span,
      }

      proof path_goes_on(self, path, turn, branch, child, span)
      path.push(turn)
    }

    branch = child
  }

  spec marks = if subject.bytes.is_prefix_of(@shelf.marks[target.first_mark].bytes) {
    target
  } else {
    no_marks()
  }

  proof {
    subject_is_counted(self, marks, subject, span.start)
    subject_is_counted(self, marks, subject, span.end)
  }

  proof {
    loans_are_counted(no_marks(), @sequence, span.start)
    loans_are_counted(no_marks(), @sequence, span.end)
  }

  if branch.span.size() == 0 { return none }
  if @shelf.bytes(target.first_mark).starts_with(subject) { branch } else { none }
}

// Returns the node whose marks are exactly those that begin with the subject, if there are any.
// Only the bytes at the forks are compared on the way down, so the caller has to check the rest.
//
// Following the span down would wait for memory at each fork in turn. So this guesses where the
// span will be, and starts loading the bits of all the forks at once. A bad guess only costs time.
inline fn Trie.scout(self, subject: Str, span: Span) -> Node {
  proved require @has_node(root_of(@shelf))
  claim never panics
  claim @has_node(result), @leads_to(root_of(@shelf), result)
  claim @is_subject(
    if subject.bytes.is_prefix_of(@shelf.marks[result.first_mark].bytes) {
      result
    } else {
      no_marks()
    },
    subject,
  )

  var node = root_of(@shelf), start: Int = span.start, end: Int = span.end
  while node.is_fork() {
    // None of the subject's marks has been left behind.
    invariant every mark in 0..@shelf.size {
      if subject.bytes.is_prefix_of(@shelf.marks[mark].bytes) { node.has(mark) }
    }

    decreases node.marks

    proof fork_has_children(self, node)
    start +%= @shift(node.fork)
    end +%= @shift(node.fork)
    shared = @shared(node.fork)
    if shared >= subject.size { break }
    @bits.prefetch(start)
    @bits.prefetch(end)
    is_right = subject[shared] >= @pivot(node.fork)
    proof leads_on(self, root_of(@shelf), node, is_right)
    prove every mark in 0..@shelf.size {
      if subject.bytes.is_prefix_of(@shelf.marks[mark].bytes) { @side(node, is_right).has(mark) }
    } by {
      subject_goes_one_way(self, node, subject, mark)
    }

    start = @guess_place(start, is_right)
    end = @guess_place(end, is_right)
    node = node.child(@left_marks(node.fork), is_right)
  }

  prove every mark in node.first_mark..node.first_mark + node.marks {
    subject.bytes.is_prefix_of(@shelf.marks[mark].bytes)
      == subject.bytes.is_prefix_of(@shelf.marks[node.first_mark].bytes)
  } by {
    marks_agree(self, node, subject, mark, node.first_mark)
  }

  node
}

// Guesses what place a position among the bits leads to, in the child on one side.
inline fn Trie.guess_place(self, at: Int, is_right: Bool) -> Int {
  claim never panics

  ones = @bits.guess_ones_before(at)
  if is_right { ones } else { at -% ones }
}

// Counts the loans in a span of the list whose marks begin with the subject.
pub fn Trie.count(self, subject: Str, span: Span) -> Size {
  proved require span.end <= @sequence.size
  claim never panics
  claim result == @loans_in(subject, span)

  if @find(subject, span) is some(branch) { branch.span.size() } else { 0 }
}
