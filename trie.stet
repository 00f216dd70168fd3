// A wavelet trie over a list of shelf marks.
//
// The leaves are the different marks, in shelf order. A fork stands where the marks below it stop
// agreeing, and has one bit for each of their loans, in time order, which says whether that loan
// goes left or right. So counting a fork's ones turns a position among its loans into a position
// among a child's.
//
// A trie can be as deep as its marks are long, so nothing here recurses.
part building, subdividing, unpacking

import ./bit_vector { BitVector, BitWriter }
import ./calendar { Span }
import ./catalog { MarkNumber, Shelved }

pub type Trie {
  shelf: Shelf,
  // Each fork is followed by all those on its left and then all those on its right. A tree of n
  // marks has n - 1 forks, so a child is found by arithmetic.
  forks: List<Fork>,
  // The bits of all the forks, end to end.
  bits: BitVector,
}

// Each different mark once, in byte order. A fork's shared beginning is read from here.
type Shelf {
  text: Text,
  // Where each mark starts in the text, and then where the last one ends.
  starts: List<Size>,
}

type Fork {
  // Where its bits start, and how many ones come before them.
  start: Size,
  ones_before: Size,
  // The number of bytes that all its marks begin with.
  shared: Size,
  // A mark goes right if its next byte is at least this. One with no next byte goes left.
  pivot: u8,
  left_marks: u32,
}

// A fork or a leaf, and the marks below it. A leaf has one mark, and its `fork` means nothing.
type Node { fork: Size, first_mark: Size, marks: Size }

// A node, and the positions among its own loans of those that fall in some period.
type Branch { node: Node, span: Span }

// One step down the tree.
type Turn { fork: Size, is_right: Bool }

fn Shelf.size(self) -> Size { @starts.size - 1 }

inline fn Shelf.mark(self, number: Size) -> Str { @text[@starts[number]..@starts[number + 1]] }

fn Shelf.root(self) -> Node { Node { fork: 0, first_mark: 0, marks: @size() } }

inline fn Node.is_fork(self) -> Bool { @marks > 1 }

inline fn Node.child(self, fork: Fork, is_right: Bool) -> Node {
  left_marks = Int(fork.left_marks)
  Node {
    fork: @fork + if is_right { left_marks } else { 1 },
    first_mark: @first_mark + if is_right { left_marks } else { 0 },
    marks: if is_right { @marks - left_marks } else { left_marks },
  }
}

// Of a fork's loans before a position, counts those that go to one side.
inline fn Trie.loans_before(self, fork: Fork, is_right: Bool, position: Size) -> Size {
  ones = @bits.ones_before(fork.start + position) - fork.ones_before
  if is_right { ones } else { position - ones }
}

// Given a loan's position among a child's loans, returns its position among the fork's.
inline fn Trie.climb(self, turn: Turn, position: Size) -> Size {
  fork = @forks[turn.fork]
  earlier = if turn.is_right { fork.ones_before } else { fork.start - fork.ones_before }
  @bits.find_nth(turn.is_right, earlier + position) - fork.start
}

inline fn Trie.descend(self, branch: Branch, is_right: Bool) -> Branch {
  fork = @forks[branch.node.fork]
  start = @loans_before(fork, is_right, branch.span.start)
  end = @loans_before(fork, is_right, branch.span.end)
  Branch { node: branch.node.child(fork, is_right), span: Span { start, end } }
}

// The loans that don't go right go left, so one pair of counts serves both sides.
inline fn Trie.children(self, branch: Branch) -> (Branch, Branch) {
  right = @descend(branch, true)
  left = Branch {
    node: branch.node.child(@forks[branch.node.fork], false),
    span: Span {
      start: branch.span.start - right.span.start,
      end: branch.span.end - right.span.end,
    },
  }

  (left, right)
}

// Returns the branch whose marks are exactly those that begin with the subject, or none if the span
// has no loans of it. Only the bytes at the forks are compared on the way down, so the rest are
// checked at the end.
fn Trie.find(self, subject: Str, span: Span, on_turn: fn(Turn) = ignore_turn) -> Branch? {
  var branch = Branch { node: @shelf.root(), span }
  while branch.span.size() > 0 and branch.node.is_fork() {
    fork = @forks[branch.node.fork]
    if fork.shared >= subject.size { break }
    is_right = subject[fork.shared] >= fork.pivot
    on_turn(Turn { fork: branch.node.fork, is_right })
    branch = @descend(branch, is_right)
  }

  if branch.span.size() == 0 { return none }
  if @shelf.mark(branch.node.first_mark).starts_with(subject) { branch } else { none }
}

fn ignore_turn(_turn: Turn) {}

// Counts the loans in a span of the list whose marks begin with the subject.
pub fn Trie.count(self, subject: Str, span: Span) -> Size {
  if @find(subject, span) is some(branch) { branch.span.size() } else { 0 }
}

// Returns the position and the mark of the subject's loan that has n before it in the span.
pub fn Trie.nth(self, subject: Str, span: Span, n: Int) -> (Size, Str)? {
  from self

  var path = List<Turn>()
  branch = try @find(subject, span, turn => path.push(turn))
  if not 0 <= n < branch.span.size() { return none }

  var position = branch.span.start + n
  mark = @mark_below(branch.node, position)
  for turn in reverse path { position = @climb(turn, position) }
  (position, mark)
}

// Returns the shelf mark of the loan at a position, which has to be in the list.
pub fn Trie.mark_at(self, position: Size) -> Str { @mark_below(@shelf.root(), position) }

fn Trie.mark_below(self, top: Node, position: Size) -> Str {
  var node = top, at = position
  while node.is_fork() {
    fork = @forks[node.fork]
    is_right = @bits.is_one(fork.start + at)
    at = @loans_before(fork, is_right, at)
    node = node.child(fork, is_right)
  }

  @shelf.mark(node.first_mark)
}
