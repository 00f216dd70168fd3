// Divides a subject's loans among its subdivisions.
//
// The forks have two sides and fall between bytes, while a subject has any number of subdivisions
// that are named by whole characters. So a branch is split until its marks agree on such a name.
part of trie

// A narrower subject, and its loans in some period. The name is borrowed from the History.
pub data Subdivision { subject: Str, loans: Size }

pub data Breakdown {
  // The loans that are in none of the subdivisions.
  own: Size,
  // Those that have loans in the period, in shelf order.
  subdivisions: List<Subdivision>,
}

const scouted_forks = 24
const no_limit = 1 << 56

pub fn Trie.breakdown(self, subject: Str, span: Span) -> Breakdown {
  from self
  proved require span.end <= @sequence.size

  top = @find(subject, span) else return Breakdown { own: 0, subdivisions: [] }
  proof subject_is_closed(self, top.node, subject, level_count(subject) + 1)
  var tallies = @search(top, levels_in(subject) + 1, no_limit, proof_only(span)).into_list()
  tallies.sort_by(tally => tally.first_mark)
  own = top.span.size() - tallies.sum(tally => tally.loans)
  Breakdown { own, subdivisions: @named(tallies, subject, 1) }
}

pub fn Trie.busiest(
  self,
  subject: Str,
  span: Span,
  limit: Size,
  levels: Size,
) -> List<Subdivision> {
  from self
  proved require span.end <= @sequence.size, levels > 0

  if limit == 0 { return [] }
  top = @find(subject, span) else return []
  proof subject_is_closed(self, top.node, subject, level_count(subject) + levels)
  var tallies = @search(top, levels_in(subject) + levels, limit, proof_only(span)).into_list()
  tallies.sort_by(tally => (-tally.loans, tally.first_mark))
  @named(tallies, subject, levels)
}

// Finds the busiest subdivisions in a branch whose names have this many levels. The first node on
// the way down whose marks agree on that many holds all of a subdivision's loans. No part of a
// branch can be busier than the whole, so one that's too quiet for the list is never opened.
//
// It goes across the tree a row at a time, so that a whole row's bits are loaded together. Busy
// subjects are near the root, so they also tend to be found first.
inline fn Trie.search(
  self,
  top: Branch,
  levels: Int,
  limit: Size,
  whole: ProofOnly<Span>,
) -> Shortlist {
  spec goal = Goal { top: top.node, levels, whole }

  proved require @is_branch(top, whole), @is_closed(top.node, levels), levels > 0, limit > 0
  claim @is_searching([], result, goal), result.limit == limit

  var best = Shortlist(limit), row = List<Branch>(), splitting = List<Branch>(), least = 1
  row.reserve(64)
  splitting.reserve(32)
  @scout_below(top, levels)
  row.push(top)
  proof search_starts(self, top, best, goal)
  while not row.is_empty() {
    invariant @is_searching(row, best, goal) and splitting == []
    invariant best.is_least(least) and best.limit == limit

    for at, branch in row {
      invariant @is_searching(row[at..] + splitting, best, goal)
      invariant best.is_least(least) and best.limit == limit
      invariant every fork in splitting {
        fork.node.marks > 1 and @agreed_levels(fork.node) < levels
      }

      spec (rest, before) = (row[at + 1..] + splitting, best)
      prove row[at..] + splitting == [branch] + rest
      proof head_of_queue(self, branch, rest, best, goal)
      Branch { node, span } = branch
      if span.size() < least {
        proof quiet_branch_is_skipped(self, branch, rest, best, goal, least)
        continue
      }

      if @levels_of(node) >= levels {
        @shelf.prefetch_row(node.first_mark)
        tally = Tally { first_mark: node.first_mark, loans: span.size() }
        best.offer(tally)
        proof branch_is_tallied(self, branch, rest, before, best, tally, goal)
        least = best.least()
      } else if node.is_fork() {
        @prefetch_split(branch)
        splitting.push(branch)
        proof branch_goes_to_the_back(self, branch, rest, best, goal)
        prove row[at + 1..] + splitting == rest + [branch]
      } else {
        proof short_mark_is_skipped(self, branch, rest, best, goal)
      }
    }

    row.clear()
    for at, branch in splitting {
      invariant @is_searching(splitting[at..] + row, best, goal)

      spec rest = splitting[at + 1..] + row
      prove splitting[at..] + row == [branch] + rest
      proof head_of_queue(self, branch, rest, best, goal)
      if branch.span.size() < least {
        proof quiet_branch_is_skipped(self, branch, rest, best, goal, least)
        continue
      }

      (left, right) = @children(branch)
      row.push(left)
      row.push(right)
      proof branch_is_split(self, branch, left, right, rest, best, goal)
      prove splitting[at + 1..] + row == rest + [left, right]
    }

    splitting.clear()
  }

  best
}

// The first rows have too few branches to keep the memory busy. So this guesses at the spans in the
// first forks that a search may split, and starts loading all their bits.
fn Trie.scout_below(self, top: Branch, levels: Int) {
  var forks = [(top.node, Int(top.span.start), Int(top.span.end)); scouted_forks + 2]
  var next = 0, size = Int(top.node.is_fork())
  while next < min(size, scouted_forks) {
    (node, start, end) = forks[next]
    next += 1
    if @shared_levels(node.fork) >= levels { continue }
    first = @shift(node.fork) + start
    last = @shift(node.fork) + end
    @bits.prefetch(first)
    @bits.prefetch(last)
    if size >= scouted_forks { continue }
    for is_right in [false, true] {
      child = node.child(@left_marks(node.fork), is_right)
      @forks.prefetch(child.fork)
      forks[size] = (child, @guess_place(first, is_right), @guess_place(last, is_right))
      size += Int(child.is_fork())
    }
  }
}

// The number of levels that all of a node's marks agree on.
inline fn Trie.levels_of(self, node: Node) -> Size {
  claim if @has_node(node) { result == @agreed_levels(node) }

  if node.is_fork() { @shared_levels(node.fork) } else { @shelf.levels(node.first_mark) }
}

// Starts loading what it takes to split a fork, and then to look at its children.
inline fn Trie.prefetch_split(self, branch: Branch) {
  Branch { node, span } = branch
  for place in [span.start, span.end] {
    @bits.prefetch(@shift(node.fork) + place)
    @bits.prefetch_count(@shift(node.fork) + place)
  }

  right = node.child(@left_marks(node.fork), true)
  @forks.prefetch(node.fork + 1)
  @forks.prefetch(right.fork)
  @shelf.prefetch_row(right.first_mark)
}

fn Trie.named(self, tallies: [Tally], subject: Str, levels: Size) -> List<Subdivision> {
  from self

  for tally in tallies { @shelf.prefetch_mark(tally.first_mark) }
  tallies.map(tally => {
    name = with_more_levels(@shelf.mark(tally.first_mark), subject.size, levels)
    Subdivision { subject: name, loans: tally.loans }
  })
}
