// Searches below a subject for its subdivisions, in a period or a season.
//
// The forks have two sides and fall between bytes, while a subject has any number of subdivisions
// that are named by whole characters. So a branch is split until its marks agree on such a name.
// That name has to be within their class, unless the subject itself goes past it.
part of trie

// What a search follows down the tree: a node, and where some loans are in it. A period has one
// span there and a season has many, and each gets a search that's compiled for it.
trait Searchable: Copy + Owned {
  node(self) -> Node
  loans(self) -> Size
  baseline(self) -> Size

  children(self, trie: Trie, asked: ProofOnly<Asked>) -> (Self, Self)
    proved require @follows(trie, asked), @node().marks > 1
    claim result.0.follows(trie, asked), result.0.node() == trie.side(@node(), false)
    claim result.1.follows(trie, asked), result.1.node() == trie.side(@node(), true)

  // Starts loading the bits that `children` will count.
  prefetch_bits(self, trie: Trie)
    proved require trie.has_node(@node()), @node().marks > 1

  // It has the node's share of these loans.
  spec follows(self, trie: Trie, asked: Asked) -> Bool
    claim if result {
      trie.has_node(@node())
        and asked.lent.size <= most_loans
        and @loans() == @node().share_of(asked.lent)
        and @baseline() == @node().share_of(asked.baseline)
    }
}

// A branch, and the span of the list that it came from.
type PeriodBranch { branch: Branch, whole: ProofOnly<Span> }

PeriodBranch is Searchable {
  inline fn node(self) -> Node { @branch.node }

  inline fn loans(self) -> Size { @branch.span.size() }

  inline fn baseline(self) -> Size { 0 }

  inline fn children(self, trie: Trie, _asked: ProofOnly<Asked>) -> (PeriodBranch, PeriodBranch) {
    (left, right) = trie.children(@branch, @whole)
    (PeriodBranch { branch: left, whole: @whole }, PeriodBranch { branch: right, whole: @whole })
  }

  inline fn prefetch_bits(self, trie: Trie) { trie.prefetch_span(@branch.node, @branch.span) }

  spec fn follows(self, trie: Trie, asked: Asked) -> Bool {
    proof if trie.is_branch(@branch, @whole) { branch_has_its_share(trie, @branch, @whole) }

    trie.is_branch(@branch, @whole) and asked == only(trie.lent_in(@whole))
  }
}

// Finds the subdivisions in a branch that gained most, among those whose names have this many
// levels. The first node on the way down whose marks agree on that many holds all of a
// subdivision's loans.
//
// No part of a branch can gain more than the whole has loans, so one that's too quiet for the list
// is never opened. Nor, if the search keeps to the class, is one whose class has ended with too few
// levels. A branch's own gain says nothing of its parts', since one may have risen while another
// fell.
//
// It goes across the tree a row at a time, so that a whole row's bits are loaded together. Busy
// subjects are near the root, so they also tend to be found first.
inline fn Trie.search<B: Searchable>(
  self,
  top: B,
  levels: Int,
  keeps_to_class: Bool,
  limit: Size,
  asked: ProofOnly<Asked>,
) -> Shortlist {
  spec goal = Goal { top: top.node(), levels, keeps_to_class, asked }

  proved require top.follows(self, asked), @is_closed(top.node(), levels), levels > 0, limit > 0
  claim never panics
  claim @is_searching([], result, goal), result.limit == limit

  var best = Shortlist(limit), row = List<B>(), splitting = List<B>(), least = 1
  row.reserve(64)
  splitting.reserve(32)
  row.push(top)
  spec var widest = top.node().marks
  proof search_starts(self, top.node(), best, goal)
  while not row.is_empty() {
    invariant @is_searching(nodes_of(row), best, goal) and splitting.size == 0
    invariant best.is_least(least) and best.limit == limit
    invariant every branch in row {
      branch.follows(self, asked) and 0 < branch.node().marks <= widest
    }

    invariant widest >= 0
    decreases widest

    for at, branch in row {
      invariant @is_searching(nodes_of(row)[at..] + nodes_of(splitting), best, goal)
      invariant best.is_least(least) and best.limit == limit
      invariant every fork in splitting {
        fork.follows(self, asked)
          and 1 < fork.node().marks <= widest
          and @agreed_levels(fork.node()) < levels
      }

      node = branch.node()
      spec (rest, before) = (nodes_of(row)[at + 1..] + nodes_of(splitting), best)
      prove nodes_of(row)[at..] + nodes_of(splitting) == [node] + rest
      if branch.loans() < least {
        proof quiet_branch_is_skipped(self, node, rest, best, goal, least)
        continue
      }

      if keeps_to_class and @has_short_class(node, levels) {
        proof short_class_is_skipped(self, node, rest, best, goal)
        continue
      }

      if @levels_of(node) >= levels {
        tally = Tally {
          first_mark: node.first_mark,
          loans: branch.loans(),
          baseline: branch.baseline(),
        }

        if tally.gain() <= 0 {
          proof no_gain_is_skipped(self, node, rest, best, goal)
          continue
        }

        @shelf.prefetch_row(node.first_mark)
        best.offer(tally)
        proof branch_is_tallied(self, node, rest, before, best, tally, goal)
        least = best.least()
      } else if @has_unlike_marks(node) {
        branch.prefetch_bits(self)
        @prefetch_children(node)
        splitting.push(branch)
        proof branch_goes_to_the_back(self, node, rest, best, goal)
        prove nodes_of(row)[at + 1..] + nodes_of(splitting) == rest + [node]
      } else {
        proof short_mark_is_skipped(self, node, rest, best, goal)
      }
    }

    row.clear()
    for at, branch in splitting {
      invariant @is_searching(nodes_of(splitting)[at..] + nodes_of(row), best, goal)

      // Each row's branches have fewer marks than the last one's widest, so the search ends.
      invariant every child in row {
        child.follows(self, asked) and 0 < child.node().marks < widest
      }

      spec (node, rest) = (branch.node(), nodes_of(splitting)[at + 1..] + nodes_of(row))
      prove nodes_of(splitting)[at..] + nodes_of(row) == [node] + rest
      if branch.loans() < least {
        proof quiet_branch_is_skipped(self, node, rest, best, goal, least)
        continue
      }

      proof fork_has_children(self, node)
      (left, right) = branch.children(self, asked)
      spec sides = [left.node(), right.node()]
      proof branch_is_split(self, node, left.node(), right.node(), rest, best, goal)
      row.push(left)
      row.push(right)
      prove nodes_of(splitting)[at + 1..] + nodes_of(row) == rest + sides
    }

    splitting.clear()
    spec widest -= 1
  }

  best
}

// The number of levels that all of a node's marks agree on.
inline fn Trie.levels_of(self, node: Node) -> Size {
  proved require @has_node(node)
  claim never panics
  claim result == @agreed_levels(node)

  proof if node.marks > 1 {
    fork_has_children(self, node)
    fork_has_text(self, node)
  }

  if node.is_fork() { @shared_levels(node.fork) } else { @shelf.levels(node.first_mark) }
}

// Whether it's a fork whose marks differ in more than their indents.
inline fn Trie.has_unlike_marks(self, node: Node) -> Bool {
  proved require @has_node(node)
  claim never panics
  claim result == not @is_one_mark(node)

  node.is_fork() and @pivot(node.fork) != twins_pivot
}

// Whether a node's marks agree past the end of their class, and it has fewer levels than this.
inline fn Trie.has_short_class(self, node: Node, levels: Int) -> Bool {
  proved require @has_node(node)
  claim never panics
  claim result == @ends_early(node, levels)

  @shelf.class_levels(node.first_mark) < levels
    and (not node.is_fork() or @shelf.class_size(node.first_mark) < @shared(node.fork))
}
