// Fetches single loans. A loan's bits lead down to its mark, and back up to its position.
//
// Each of those bits says where the next one is, so both ways would wait for memory at every fork.
// Instead they guess where the next few could be, and load those together.
part of trie

// The levels that are guessed at a time. Going down, the guesses double with each level, and going
// up, their errors do.
const levels_down = 3
const levels_up = 4
const inner = (1 << (levels_down - 1)) - 1

// A node with this few marks has all its forks in a few cache lines.
const few_marks = 64

// A step down from a fork: where the span's bits are there, and where that led in the child.
type Turn { is_right: Bool, shift: Size, bits: Span, child_start: Size }

// A node that a loan may pass through, and roughly what its place there would be.
type Guess { fork: Int, marks: Int, place: Int }

// Returns the position and the mark of the subject's loan that has n before it in the span.
pub fn Trie.nth(self, subject: Str, span: Span, n: Int) -> (Size, Str)? {
  from self

  var path = List<Turn>()
  path.reserve(32)
  branch = try @find(subject, span, (above, is_right) => {
    shift = @shift(above.node.fork)
    if edit path.last() is some(turn) { turn.child_start = above.span.start }
    bits = Span { start: shift + above.span.start, end: shift + above.span.end }
    path.push(Turn { is_right, shift, bits, child_start: 0 })
  })

  if not 0 <= n < branch.span.size() { return none }
  if edit path.last() is some(turn) { turn.child_start = branch.span.start }

  var place = branch.span.start + n, loans = branch.span.size()
  var node = branch.node, below = place
  var guesses = [0; levels_up]
  while not path.is_empty() {
    turns = path.last_items(levels_up)
    var guess: Int = place
    for at, turn in reverse turns {
      share = F64(guess - turn.child_start) / F64(loans)
      near = turn.bits.start + (share * F64(turn.bits.size())).to_int_clamped(0, 1 << 56)
      guesses[at] = @bits.guess_nth(turn.is_right, guess, near)
      @bits.prefetch(guesses[at])
      guess = guesses[at] - turn.shift
      loans = turn.bits.size()
    }

    if node.marks > few_marks { (node, below) = @follow_some(node, below) }
    for at, turn in reverse turns {
      place = @bits.find_nth(turn.is_right, place, guesses[at]) - turn.shift
    }

    path.truncate(path.size - turns.size)
  }

  (place, @mark_below(node, below))
}

// Returns the shelf mark of the loan at a position, which has to be in the list.
pub fn Trie.mark_at(self, position: Size) -> Str { @mark_below(root_of(@shelf), position) }

fn Trie.mark_below(self, top: Node, top_place: Size) -> Str {
  var node = top, place = top_place
  while node.marks > few_marks { (node, place) = @follow_some(node, place) }
  if node.is_fork() {
    @forks.prefetch_all(node.fork, node.fork + node.marks - 2)
    @shelf.prefetch_rows(node.first_mark, node.marks)
    at = @shift(node.fork) + place
    for line in 0..3 { @bits.prefetch(at + 512 * line) }
    @shelf.prefetch_text(node.first_mark, node.marks)
  }

  while node.is_fork() { (node, place) = @follow(node, place) }
  @shelf.mark(node.first_mark)
}

// Follows a loan down a few levels from a fork.
inline fn Trie.follow_some(self, top: Node, top_place: Size) -> (Node, Size) {
  var guesses = [Guess { fork: top.fork, marks: top.marks, place: top_place }; 2 * inner + 1]
  for at in 0..2 * inner + 1 {
    Guess { fork, marks, place } = guesses[at]
    bit = @shift(fork) + place
    @bits.prefetch(bit)
    left_marks = @left_marks(fork)
    @forks.prefetch(fork + left_marks)
    if at < inner {
      ones = @bits.guess_ones_before(bit)
      left = Guess { fork: fork + 1, marks: left_marks, place: bit - ones }
      right = Guess { fork: fork + left_marks, marks: marks - left_marks, place: ones }
      guesses[2 * at + 1] = if left.marks > 1 { left } else { guesses[at] }
      guesses[2 * at + 2] = if right.marks > 1 { right } else { guesses[at] }
    } else {
      @bits.prefetch_count(bit)
    }
  }

  var node = top, place = top_place
  for _ in 0..levels_down {
    if not node.is_fork() { break }
    (node, place) = @follow(node, place)
  }

  (node, place)
}

// Returns the child that a loan goes to, and its place there.
inline fn Trie.follow(self, node: Node, place: Size) -> (Node, Size) {
  at = @shift(node.fork) + place
  is_right = @bits.is_one(at)
  (node.child(@left_marks(node.fork), is_right), @bits.count_before(is_right, at))
}
