// Fetches single loans. A loan's bits lead down to its mark, and back up to its position.
//
// Each of those bits says where the next one is, so both ways would wait for memory at every fork.
// Instead they guess where the next few could be, and load those together.
part of trie

// The levels that are guessed at a time. Going down, the guesses double with each level, and going
// up, their errors do.
const levels_down = 3
const levels_up = 4

const guessed_forks = (1 << levels_down) - 1

// A node with this few marks has all its forks in a few cache lines.
const few_marks = 64

// A node that a loan passes through, and its place there.
type Stop { node: Node, place: Int }

// Returns the position and the mark of the subject's loan that has n before it in the span.
pub fn Trie.nth(self, subject: Str, span: Span, n: Int) -> (Size, Str)? {
  from self
  proved require span.end <= @sequence.size
  claim never panics
  claim (result is not none) == (0 <= n < @loans_in(subject, span))
  claim if result is some((position, mark)) {
    span.start <= position < span.end
      and mark == @given()[position]
      and subject.bytes.is_prefix_of(@marks()[position].bytes)
      and loans_until(@marks(), subject, position) - loans_until(@marks(), subject, span.start) == n
  }

  var path = List<Turn>()
  path.reserve(32)
  branch = try @find_way(subject, span, true, edit path)
  if not 0 <= n < branch.span.size() { return none }

  position: ProofOnly<Int> =
    proof_only(@position_of(branch.node, @rank(branch.node, span.start) + n, span.end))
  proof {
    if position < span.start {
      loans_only_grow(branch.node, @sequence, position + 1, span.start)
    }

    prove span.start <= position < span.end
    subject_is_counted(self, branch.node, subject, span.start)
    subject_is_counted(self, branch.node, subject, position)
    unfold @is_subject(branch.node, subject)
    unfold @is_path(path, branch, span)
    prove subject.bytes.is_prefix_of(@marks()[position].bytes)
  }

  // The loan is followed up and down by turns, so that the two ways wait for memory together.
  var place = branch.span.start + n, below = Stop { node: branch.node, place }
  while not path.is_empty() {
    invariant 0 <= place == place_after(@bits.list, path, position) and @is_stop(below, position)
    decreases path.size

    turns = path.last_items(levels_up)
    guesses = @guess_climb(turns, place)
    if below.node.is_fork() { below = @follow_some(below, position) }
    for at, turn in reverse turns {
      invariant 0 <= place == place_after(@bits.list, path[..path.size - turns.size + at], position)

      proof climbing(@bits.list, path, path.size - turns.size + at + 1, position)
      place = @bits.find_nth(turn.is_right, place, guesses[at]) - turn.shift
    }

    path.truncate(path.size - turns.size)
  }

  (place, @mark_below(below, position))
}

// Given a loan's place after the last of some turns, guesses where its bit is at each of them, and
// starts loading those.
inline fn Trie.guess_climb(self, turns: [Turn], place: Size) -> [Int; levels_up] {
  proved require turns.size <= levels_up
  claim never panics

  var guesses = [0; levels_up], guess: Int = place
  for at, turn in reverse turns {
    share = F64(guess -% turn.after.start) / F64(turn.after.size())
    passed = (share * F64(turn.before.size())).to_int_clamped(0, turn.before.size())
    near = turn.shift +% turn.before.start +% passed
    guesses[at] = @bits.guess_nth(turn.is_right, guess, near)
    @bits.prefetch(guesses[at] -% block_bits / 4)
    @bits.prefetch(guesses[at] +% block_bits / 4)
    guess = guesses[at] -% turn.shift
  }

  guesses
}

// Returns the shelf mark of the loan at a position.
pub fn Trie.mark_at(self, position: Size) -> Str {
  proved require position < @sequence.size
  claim never panics
  claim result == @given()[position]

  proof root_counts_all(self, position)
  @mark_below(Stop { node: root_of(@shelf), place: position }, proof_only(position))
}

inline fn Trie.mark_below(self, top: Stop, position: ProofOnly<Int>) -> Str {
  proved require @is_stop(top, position)
  claim never panics
  claim result == @given()[position]

  var stop = top
  while stop.node.is_fork() {
    decreases stop.node.marks

    stop = @follow_some(stop, position)
  }

  @shelf.as_given(stop.node.first_mark)
}

// Follows a loan down from a fork, as far as can be loaded at once.
fn Trie.follow_some(self, top: Stop, position: ProofOnly<Int>) -> Stop {
  proved require @is_stop(top, position), top.node.marks > 1
  claim never panics
  claim @is_stop(result, position), result.node.marks < top.node.marks

  is_small = top.node.marks <= few_marks
  if is_small { @prefetch_all(top) } else { @prefetch_guesses(top) }

  var stop = top
  for level in 0..if is_small { few_marks } else { levels_down } {
    invariant @is_stop(stop, position) and 1 < stop.node.marks <= top.node.marks - level

    proof {
      fork_has_children(self, stop.node)
      one_step(self, stop.node, false, position)
      one_step(self, stop.node, true, position)
    }

    prove @forks.has(stop.node.fork)
      and 0 <= @forks.cell(stop.node.fork, shift_column) + stop.place < @bits.size
    at = @shift(stop.node.fork) + stop.place
    is_right = @bits.is_one(at)
    node = stop.node.child(@left_marks(stop.node.fork), is_right)
    stop = Stop { node, place: @bits.count_before(is_right, at) }
    if not node.is_fork() { break }
  }

  stop
}

// Starts loading all that's below a small fork. Its marks are seldom borrowed as a rule, and then
// their bits closely follow its own.
inline fn Trie.prefetch_all(self, top: Stop) {
  proved require @has_node(top.node), top.node.marks > 1
  claim never panics

  Stop { node, place } = top
  proof fork_has_children(self, node)
  @forks.prefetch_all(node.fork, node.fork + node.marks - 2)
  @shelf.prefetch_rows(node.first_mark, node.marks)
  for line in 0..3 {
    @bits.prefetch(@shift(node.fork) +% place +% line * block_bits)
  }

  @shelf.prefetch_text(node.first_mark, node.marks)
}

// Starts loading the bits that a loan would have at each fork of the next few levels.
inline fn Trie.prefetch_guesses(self, top: Stop) {
  proved require @has_node(top.node), top.node.marks > 1
  claim never panics

  var guesses = [top; guessed_forks]
  for at in 0..guessed_forks {
    invariant every guess in guesses { @has_node(guess.node) and guess.node.marks > 1 }

    Stop { node, place } = guesses[at]
    proof fork_has_children(self, node)
    bit = @shift(node.fork) +% place
    @bits.prefetch(bit)
    @forks.prefetch(node.fork + @left_marks(node.fork))
    if 2 * at + 1 >= guessed_forks {
      @bits.prefetch_count(bit)
      continue
    }

    // A leaf has no bits, so its parent's guess is repeated in its place.
    for is_right in [false, true] {
      invariant every other in guesses { @has_node(other.node) and other.node.marks > 1 }

      child = node.child(@left_marks(node.fork), is_right)
      guess = Stop { node: child, place: @guess_place(bit, is_right) }
      guesses[2 * at + 1 + Int(is_right)] = if child.is_fork() { guess } else { guesses[at] }
    }
  }
}
