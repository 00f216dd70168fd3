// Starts loading what a search for subdivisions is about to read. None of this changes an answer.
part of trie

const scouted_forks = 24

// The first rows have too few branches to keep the memory busy. So this guesses at the spans in the
// first forks that a search may split, and starts loading all their bits.
fn Trie.scout_below(self, top: Branch, levels: Int) {
  proved require @has_node(top.node)
  claim never panics

  var forks = [(top.node, Int(top.span.start), Int(top.span.end)); scouted_forks + 2]
  var next = 0, size = Int(top.node.is_fork())
  while next < min(size, scouted_forks) {
    invariant 0 <= next and 0 <= size <= scouted_forks + 1
    invariant every at in 0..size { @has_node(forks[at].0) and forks[at].0.marks > 1 }
    decreases scouted_forks - next

    (node, start, end) = forks[next]
    proof fork_has_children(self, node)
    next += 1
    if @shared_levels(node.fork) >= levels { continue }
    first = @shift(node.fork) +% start
    last = @shift(node.fork) +% end
    @bits.prefetch(first)
    @bits.prefetch(last)
    if size >= scouted_forks { continue }
    for side, is_right in [false, true] {
      invariant 0 <= size < scouted_forks + side
      invariant every at in 0..size { @has_node(forks[at].0) and forks[at].0.marks > 1 }

      child = node.child(@left_marks(node.fork), is_right)
      @forks.prefetch(child.fork)
      forks[size] = (child, @guess_place(first, is_right), @guess_place(last, is_right))
      size += Int(child.is_fork())
    }
  }
}

// Starts loading what it takes to follow a span through a fork.
inline fn Trie.prefetch_span(self, node: Node, span: Span) {
  proved require @has_node(node), node.marks > 1
  claim never panics

  for place in [span.start, span.end] {
    @bits.prefetch(@shift(node.fork) + place)
    @bits.prefetch_count(@shift(node.fork) + place)
  }
}

// Starts loading what it takes to look at a fork's children.
inline fn Trie.prefetch_children(self, node: Node) {
  proved require @has_node(node), node.marks > 1
  claim never panics

  proof fork_has_children(self, node)
  right = node.child(@left_marks(node.fork), true)
  @forks.prefetch(node.fork + 1)
  @forks.prefetch(right.fork)
  @shelf.prefetch_row(right.first_mark)
}

// Starts loading the marks that some tallies' names are cut from.
inline fn Trie.prefetch_names(self, tallies: [Tally]) {
  proved require every tally in tallies { tally.first_mark < @shelf.size }
  claim never panics

  for tally in tallies { @shelf.prefetch_mark(tally.first_mark) }
}
