// Divides a subject's loans among its subdivisions.
//
// The forks have two sides and fall between bytes, while a subject has any number of subdivisions
// that are named by whole characters. So a branch is split until its marks agree on such a name.
// That name has to be within their class, unless the subject itself goes past it.
part of trie

// A narrower subject, and its loans in some period. The name is borrowed from the History.
pub data Subdivision { subject: Str, loans: Size }

pub data Breakdown {
  // The loans that are in none of the subdivisions.
  own: Size,
  // Those that have loans in the period, in shelf order.
  subdivisions: List<Subdivision>,
}

// It has more loans than the other, or as many and is earlier on the shelf.
pub spec fn Subdivision.is_ahead_of(self, other: [u8], loans: Int) -> Bool {
  @loans > loans or (@loans == loans and @subject.bytes.less(other))
}

// The list has this subdivision, or else it's full of others that are ahead of it.
pub spec fn has_or_outranks(listed: [Subdivision], limit: Int, name: Text, loans: Int) -> Bool {
  (any found in listed { found.subject == name })
    or (listed.size == limit and every found in listed { found.is_ahead_of(name, loans) })
}

// The loans that a question is about. Risers are ranked by how many more of those they have than of
// the baseline's, and the busiest are the risers from an empty baseline.
pub spec data Asked { lent: List<MarkNumber>, baseline: List<MarkNumber> }

pub spec fn only(lent: [MarkNumber]) -> Asked { Asked { lent, baseline: [] } }

pub spec fn Trie.gain(self, name: [u8], asked: Asked) -> Int {
  @loans_among(name, asked.lent) - @loans_among(name, asked.baseline)
}

// These are the subject's subdivisions that gained most, each with its gain, in any order.
pub spec fn Trie.are_busiest(
  self,
  listed: [Subdivision],
  subject: [u8],
  levels: Int,
  limit: Int,
  asked: Asked,
) -> Bool {
  listed.size <= limit
    and (every found in listed {
      is_subdivision(found.subject, subject, levels)
        and 0 < found.loans == @gain(found.subject, asked)
    })
    and every name: Text {
      if is_subdivision(name, subject, levels) and @gain(name, asked) > 0 {
        has_or_outranks(listed, limit, name, @gain(name, asked))
      }
    }
}

pub spec fn is_ranked(listed: [Subdivision]) -> Bool {
  every j in 0..listed.size {
    every i in 0..j { listed[i].is_ahead_of(listed[j].subject, listed[j].loans) }
  }
}

// This is how the subject's share of some loans is divided.
pub spec fn Trie.is_breakdown(self, parts: Breakdown, subject: [u8], lent: [MarkNumber]) -> Bool {
  listed = parts.subdivisions
  parts.own == @own_loans(subject, lent)
    and parts.own + listed.sum(found => found.loans) == @loans_among(subject, lent)
    and @are_busiest(listed, subject, 1, no_limit, only(lent))
    and listed.size < no_limit
    and every j in 0..listed.size {
      every i in 0..j { listed[i].subject.bytes.less(listed[j].subject.bytes) }
    }
}

pub spec fn Trie.own_loans(self, subject: [u8], lent: [MarkNumber]) -> Int {
  lent.count(mark => mark < @shelf.size and is_own(@shelf.marks[mark], subject))
}

// What a search follows down the tree: a node, and where some loans are in it. A period has one
// span there and a season has many, and each gets a search that's compiled for it.
trait Searchable: Copy + Owned {
  node(self) -> Node
  loans(self) -> Size
  baseline(self) -> Size

  children(self, trie: Trie, asked: ProofOnly<Asked>) -> (Self, Self)
    proved require @follows(trie, asked), @node().marks > 1
    claim result.0.follows(trie, asked), result.0.node() == trie.side(@node(), false)
    claim result.1.follows(trie, asked), result.1.node() == trie.side(@node(), true)

  // Starts loading the bits that `children` will count.
  prefetch_bits(self, trie: Trie)
    proved require trie.has_node(@node()), @node().marks > 1

  // It has the node's share of these loans.
  spec follows(self, trie: Trie, asked: Asked) -> Bool
    claim if result {
      trie.has_node(@node())
        and asked.lent.size <= no_limit
        and @loans() == @node().share_of(asked.lent)
        and @baseline() == @node().share_of(asked.baseline)
    }
}

// A branch, and the span of the list that it came from.
type PeriodBranch { branch: Branch, whole: ProofOnly<Span> }

PeriodBranch is Searchable {
  inline fn node(self) -> Node { @branch.node }

  inline fn loans(self) -> Size { @branch.span.size() }

  inline fn baseline(self) -> Size { 0 }

  inline fn children(self, trie: Trie, _asked: ProofOnly<Asked>) -> (PeriodBranch, PeriodBranch) {
    (left, right) = trie.children(@branch, @whole)
    (PeriodBranch { branch: left, whole: @whole }, PeriodBranch { branch: right, whole: @whole })
  }

  inline fn prefetch_bits(self, trie: Trie) { trie.prefetch_span(@branch.node, @branch.span) }

  spec fn follows(self, trie: Trie, asked: Asked) -> Bool {
    proof if trie.is_branch(@branch, @whole) { branch_has_its_share(trie, @branch, @whole) }

    trie.is_branch(@branch, @whole) and asked == only(trie.lent_in(@whole))
  }
}

const scouted_forks = 24
pub const no_limit = 1 << 56

pub fn Trie.breakdown(self, subject: Str, span: Span) -> Breakdown {
  from self
  proved require span.end <= @sequence.size
  claim never panics
  claim @is_breakdown(result, subject, @lent_in(span))

  proof span_is_lent(self, subject, span.start, span.end)
  branch = @find(subject, span) else return Breakdown { own: 0, subdivisions: [] }
  @scout_below(branch, levels_in(subject) + 1)
  top = PeriodBranch { branch, whole: proof_only(span) }
  @breakdown_of(top, subject, proof_only(@lent_in(span)))
}

pub fn Trie.busiest(
  self,
  subject: Str,
  span: Span,
  limit: Size,
  levels: Size,
) -> List<Subdivision> {
  from self
  proved require span.end <= @sequence.size, levels > 0
  claim never panics
  claim @are_busiest(result, subject, levels, limit, only(@lent_in(span))), is_ranked(result)

  if limit == 0 { return [] }
  proof span_is_lent(self, subject, span.start, span.end)
  branch = @find(subject, span) else return []
  @scout_below(branch, levels_in(subject) + levels)
  top = PeriodBranch { branch, whole: proof_only(span) }
  @leaders(top, subject, limit, levels, proof_only(only(@lent_in(span)))).0
}

inline fn Trie.breakdown_of<B: Searchable>(
  self,
  top: B,
  subject: Str,
  lent: ProofOnly<List<MarkNumber>>,
) -> Breakdown {
  from self
  proved require top.follows(self, only(lent)), @is_subject(top.node(), subject)
  claim never panics
  claim @is_breakdown(result, subject, lent)

  spec goal = goal_for(subject, 1, top.node(), only(lent))
  proof subject_is_closed(self, top.node(), subject, level_count(subject) + 1)
  best =
    @search(top, levels_in(subject) + 1, is_all_class(subject), no_limit, proof_only(only(lent)))
  spec found = best
  var tallies = best.into_list()
  tallies.sort_by(tally => tally.first_mark)
  proof search_has_ended(self, found, tallies, goal)
  proof own_loans_are_the_rest(self, goal, subject)
  prove top.loans() == @loans_among(subject, lent)
  own = top.loans() - tallies.sum(tally => tally.loans)
  prove every tally in tallies {
    @begins(tally.first_mark, subject) and @is_deep(tally.first_mark, goal.levels)
  } by {
    tally_is_subdivision(self, tally, subject, 1, goal)
  }

  subdivisions = @named(tallies, subject, 1)

  proof tallies_are_listed(self, tallies, subdivisions, subject, 1, no_limit, goal)
  Breakdown { own, subdivisions }
}

// Lists the subdivisions that gained most, in order, and then the tally that each came from.
inline fn Trie.leaders<B: Searchable>(
  self,
  top: B,
  subject: Str,
  limit: Size,
  levels: Size,
  asked: ProofOnly<Asked>,
) -> (List<Subdivision>, List<Tally>) {
  from self
  proved require top.follows(self, asked), @is_subject(top.node(), subject), limit > 0, levels > 0
  claim never panics
  claim @are_busiest(result.0, subject, levels, limit, asked), is_ranked(result.0)
  claim result.1.size == result.0.size
  claim every at, found in result.0 {
    result.1[at].baseline == @loans_among(found.subject, asked.baseline)
  }

  spec goal = goal_for(subject, levels, top.node(), asked)
  proof subject_is_closed(self, top.node(), subject, level_count(subject) + levels)
  best = @search(top, levels_in(subject) + levels, is_all_class(subject), limit, asked)
  spec found = best
  var tallies = best.into_list()
  tallies.sort_by(tally => (-tally.loans, tally.first_mark))
  proof search_has_ended(self, found, tallies, goal)

  listed = @named(tallies, subject, levels)

  proof tallies_are_listed(self, tallies, listed, subject, levels, limit, goal)
  (listed, tallies)
}

// Finds the busiest subdivisions in a branch whose names have this many levels. The first node on
// the way down whose marks agree on that many holds all of a subdivision's loans. No part of a
// branch can gain more than the whole has loans, so one that's too quiet for the list is never
// opened. Nor, if the search keeps to the class, is one whose class has ended with too few levels.
// A branch's own gain says nothing of its parts', since one may have risen while another fell.
//
// It goes across the tree a row at a time, so that a whole row's bits are loaded together. Busy
// subjects are near the root, so they also tend to be found first.
inline fn Trie.search<B: Searchable>(
  self,
  top: B,
  levels: Int,
  keeps_to_class: Bool,
  limit: Size,
  asked: ProofOnly<Asked>,
) -> Shortlist {
  spec goal = Goal { top: top.node(), levels, keeps_to_class, asked }

  proved require top.follows(self, asked), @is_closed(top.node(), levels), levels > 0, limit > 0
  claim never panics
  claim @is_searching([], result, goal), result.limit == limit

  var best = Shortlist(limit), row = List<B>(), splitting = List<B>(), least = 1
  row.reserve(64)
  splitting.reserve(32)
  row.push(top)
  spec var widest = top.node().marks
  proof search_starts(self, top.node(), best, goal)
  while not row.is_empty() {
    invariant @is_searching(nodes_of(row), best, goal) and splitting.size == 0
    invariant best.is_least(least) and best.limit == limit
    invariant every branch in row {
      branch.follows(self, asked) and 0 < branch.node().marks <= widest
    }

    invariant widest >= 0
    decreases widest

    for at, branch in row {
      invariant @is_searching(nodes_of(row)[at..] + nodes_of(splitting), best, goal)
      invariant best.is_least(least) and best.limit == limit
      invariant every fork in splitting {
        fork.follows(self, asked)
          and 1 < fork.node().marks <= widest
          and @agreed_levels(fork.node()) < levels
      }

      node = branch.node()
      spec (rest, before) = (nodes_of(row)[at + 1..] + nodes_of(splitting), best)
      prove nodes_of(row)[at..] + nodes_of(splitting) == [node] + rest
      if branch.loans() < least {
        proof quiet_branch_is_skipped(self, node, rest, best, goal, least)
        continue
      }

      if keeps_to_class and @has_short_class(node, levels) {
        proof short_class_is_skipped(self, node, rest, best, goal)
        continue
      }

      if @levels_of(node) >= levels {
        baseline = branch.baseline()
        if branch.loans() <= baseline {
          proof no_gain_is_skipped(self, node, rest, best, goal)
          continue
        }

        @shelf.prefetch_row(node.first_mark)
        tally = Tally { first_mark: node.first_mark, loans: branch.loans() - baseline, baseline }
        best.offer(tally)
        proof branch_is_tallied(self, node, rest, before, best, tally, goal)
        least = best.least()
      } else if @has_unlike_marks(node) {
        branch.prefetch_bits(self)
        @prefetch_children(node)
        splitting.push(branch)
        proof branch_goes_to_the_back(self, node, rest, best, goal)
        prove nodes_of(row)[at + 1..] + nodes_of(splitting) == rest + [node]
      } else {
        proof short_mark_is_skipped(self, node, rest, best, goal)
      }
    }

    row.clear()
    for at, branch in splitting {
      invariant @is_searching(nodes_of(splitting)[at..] + nodes_of(row), best, goal)
      invariant every child in row {
        child.follows(self, asked) and 0 < child.node().marks < widest
      }

      spec (node, rest) = (branch.node(), nodes_of(splitting)[at + 1..] + nodes_of(row))
      prove nodes_of(splitting)[at..] + nodes_of(row) == [node] + rest
      if branch.loans() < least {
        proof quiet_branch_is_skipped(self, node, rest, best, goal, least)
        continue
      }

      proof fork_has_children(self, node)
      (left, right) = branch.children(self, asked)
      spec sides = [left.node(), right.node()]
      proof branch_is_split(self, node, left.node(), right.node(), rest, best, goal)
      row.push(left)
      row.push(right)
      prove nodes_of(splitting)[at + 1..] + nodes_of(row) == rest + sides
    }

    splitting.clear()
    spec widest -= 1
  }

  best
}

// The first rows have too few branches to keep the memory busy. So this guesses at the spans in the
// first forks that a search may split, and starts loading all their bits.
fn Trie.scout_below(self, top: Branch, levels: Int) {
  proved require @has_node(top.node)
  claim never panics

  var forks = [(top.node, Int(top.span.start), Int(top.span.end)); scouted_forks + 2]
  var next = 0, size = Int(top.node.is_fork())
  while next < min(size, scouted_forks) {
    invariant 0 <= next and 0 <= size <= scouted_forks + 1
    invariant every at in 0..size { @has_node(forks[at].0) and forks[at].0.marks > 1 }
    decreases scouted_forks - next

    (node, start, end) = forks[next]
    proof fork_has_children(self, node)
    next += 1
    if @shared_levels(node.fork) >= levels { continue }
    first = @shift(node.fork) +% start
    last = @shift(node.fork) +% end
    @bits.prefetch(first)
    @bits.prefetch(last)
    if size >= scouted_forks { continue }
    for side, is_right in [false, true] {
      invariant 0 <= size < scouted_forks + side
      invariant every at in 0..size { @has_node(forks[at].0) and forks[at].0.marks > 1 }

      child = node.child(@left_marks(node.fork), is_right)
      @forks.prefetch(child.fork)
      forks[size] = (child, @guess_place(first, is_right), @guess_place(last, is_right))
      size += Int(child.is_fork())
    }
  }
}

// The number of levels that all of a node's marks agree on.
inline fn Trie.levels_of(self, node: Node) -> Size {
  proved require @has_node(node)
  claim never panics
  claim result == @agreed_levels(node)

  proof if node.marks > 1 {
    fork_has_children(self, node)
    fork_has_text(self, node)
  }

  if node.is_fork() { @shared_levels(node.fork) } else { @shelf.levels(node.first_mark) }
}

// Whether it's a fork whose marks differ in more than their indents.
inline fn Trie.has_unlike_marks(self, node: Node) -> Bool {
  proved require @has_node(node)
  claim never panics
  claim result == not @is_one_mark(node)

  node.is_fork() and @pivot(node.fork) != twins_pivot
}

// Whether a node's marks agree past the end of their class, and it has fewer levels than this.
inline fn Trie.has_short_class(self, node: Node, levels: Int) -> Bool {
  proved require @has_node(node)
  claim never panics
  claim result == @ends_early(node, levels)

  @shelf.class_levels(node.first_mark) < levels
    and (not node.is_fork() or @shelf.class_size(node.first_mark) < @shared(node.fork))
}

// Starts loading what it takes to follow a span through a fork.
inline fn Trie.prefetch_span(self, node: Node, span: Span) {
  proved require @has_node(node), node.marks > 1
  claim never panics

  for place in [span.start, span.end] {
    @bits.prefetch(@shift(node.fork) + place)
    @bits.prefetch_count(@shift(node.fork) + place)
  }
}

// Starts loading what it takes to look at a fork's children.
inline fn Trie.prefetch_children(self, node: Node) {
  proved require @has_node(node), node.marks > 1
  claim never panics

  proof fork_has_children(self, node)
  right = node.child(@left_marks(node.fork), true)
  @forks.prefetch(node.fork + 1)
  @forks.prefetch(right.fork)
  @shelf.prefetch_row(right.first_mark)
}

fn Trie.named(self, tallies: [Tally], subject: Str, levels: Size) -> List<Subdivision> {
  from self
  proved require levels > 0
  proved require every tally in tallies {
    @begins(tally.first_mark, subject) and @is_deep(tally.first_mark, level_count(subject) + levels)
  }

  claim never panics
  claim @has_names(result, tallies, level_count(subject) + levels)

  for tally in tallies { @shelf.prefetch_mark(tally.first_mark) }
  var listed = List<Subdivision>()
  listed.reserve_exact(tallies.size)
  for at, tally in tallies {
    invariant @has_names(listed, tallies[..at], level_count(subject) + levels)

    name = with_more_levels(@shelf.mark(tally.first_mark), subject.size, levels)
    listed.push(Subdivision { subject: name, loans: tally.loans })
  }

  listed
}
