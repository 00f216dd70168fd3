// Divides a subject's loans among its subdivisions.
//
// The forks have two sides and fall between bytes, while a subject has any number of subdivisions
// that are named by whole characters. So a branch is split until its marks agree on such a name.
part of trie

// A narrower subject, and its loans in some period. The name is borrowed from the History.
pub data Subdivision { subject: Str, loans: Size }

pub data Breakdown {
  // The loans that are in none of the subdivisions.
  own: Size,
  // Those that have loans in the period, in shelf order.
  subdivisions: List<Subdivision>,
}

const scouted_forks = 24

// A subdivision that hasn't been named yet.
type Tally { first_mark: Size, loans: Size }

pub fn Trie.breakdown(self, subject: Str, span: Span) -> Breakdown {
  from self
  proved require span.end <= @sequence.size

  top = @find(subject, span) else return Breakdown { own: 0, subdivisions: [] }
  var tallies = List<Tally>()
  tallies.reserve(16)
  @search(top, levels_in(subject) + 1, tally => {
    tallies.push(tally)
    1
  })

  tallies.sort_by(tally => tally.first_mark)
  own = top.span.size() - tallies.sum(tally => tally.loans)
  Breakdown { own, subdivisions: @named(tallies, subject, 1) }
}

// No part of a branch can be busier than the whole. So once the list is full, a branch that's
// quieter than the last on it is never opened.
pub fn Trie.busiest(
  self,
  subject: Str,
  span: Span,
  limit: Size,
  levels: Size,
) -> List<Subdivision> {
  from self
  proved require span.end <= @sequence.size

  if limit == 0 { return [] }
  top = @find(subject, span) else return []
  var best = Heap<Tally>()
  @search(top, levels_in(subject) + levels, tally => {
    if best.size < limit {
      best.push(tally, is_behind)
    } else if best.peek() is some(last) and is_behind(last, tally) {
      _ = best.replace_first(tally, is_behind)
    }

    if best.size == limit and best.peek() is some(last) { last.loans } else { 1 }
  })

  @named(best.unordered().sorted_by(tally => (-tally.loans, tally.first_mark)), subject, levels)
}

// Ties go by shelf order.
inline fn is_behind(a: Tally, b: Tally) -> Bool {
  (a.loans < b.loans) | ((a.loans == b.loans) & (a.first_mark > b.first_mark))
}

// Finds the subdivisions in a branch whose names have this many levels. The first node on the way
// down whose marks agree on that many holds all of a subdivision's loans. `on_found` is given each,
// and returns the fewest loans that are still of interest.
//
// It goes across the tree a row at a time, so that a whole row's bits are loaded together. Busy
// subjects are near the root, so they also tend to be found first.
inline fn Trie.search(self, top: Branch, levels: Int, on_found: fn(Tally) -> Size) {
  var row = List<Branch>(), splitting = List<Branch>(), least = 1
  row.reserve(64)
  splitting.reserve(32)
  @scout_below(top, levels)
  row.push(top)
  while not row.is_empty() {
    for branch in row {
      Branch { node, span } = branch
      if span.size() < least { continue }
      if @levels_of(node) >= levels {
        @shelf.prefetch_row(node.first_mark)
        least = on_found(Tally { first_mark: node.first_mark, loans: span.size() })
      } else if node.is_fork() {
        @prefetch_split(branch)
        splitting.push(branch)
      }
    }

    row.clear()
    for branch in splitting {
      if branch.span.size() < least { continue }
      (left, right) = @children(branch)
      row.push(left)
      row.push(right)
    }

    splitting.clear()
  }
}

// The first rows have too few branches to keep the memory busy. So this guesses at the spans in the
// first forks that a search may split, and starts loading all their bits.
fn Trie.scout_below(self, top: Branch, levels: Int) {
  var forks = [(top.node, Int(top.span.start), Int(top.span.end)); scouted_forks + 2]
  var next = 0, size = Int(top.node.is_fork())
  while next < min(size, scouted_forks) {
    (node, start, end) = forks[next]
    next += 1
    if @shared_levels(node.fork) >= levels { continue }
    first = @shift(node.fork) + start
    last = @shift(node.fork) + end
    @bits.prefetch(first)
    @bits.prefetch(last)
    if size >= scouted_forks { continue }
    for is_right in [false, true] {
      child = node.child(@left_marks(node.fork), is_right)
      @forks.prefetch(child.fork)
      forks[size] = (child, @guess_place(first, is_right), @guess_place(last, is_right))
      size += Int(child.is_fork())
    }
  }
}

// The number of levels that all of a node's marks agree on.
inline fn Trie.levels_of(self, node: Node) -> Size {
  if node.is_fork() { @shared_levels(node.fork) } else { @shelf.levels(node.first_mark) }
}

// Starts loading what it takes to split a fork, and then to look at its children.
inline fn Trie.prefetch_split(self, branch: Branch) {
  Branch { node, span } = branch
  for place in [span.start, span.end] {
    @bits.prefetch(@shift(node.fork) + place)
    @bits.prefetch_count(@shift(node.fork) + place)
  }

  right = node.child(@left_marks(node.fork), true)
  @forks.prefetch(node.fork + 1)
  @forks.prefetch(right.fork)
  @shelf.prefetch_row(right.first_mark)
}

fn Trie.named(self, tallies: [Tally], subject: Str, levels: Size) -> List<Subdivision> {
  from self

  for tally in tallies { @shelf.prefetch_mark(tally.first_mark) }
  tallies.map(tally => {
    name = with_more_levels(@shelf.mark(tally.first_mark), subject.size, levels)
    Subdivision { subject: name, loans: tally.loans }
  })
}
