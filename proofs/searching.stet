// Why a search finds each subdivision once, with all of its loans. Its subdivisions have names with
// some number of levels, and each is known by the first mark that begins with its name.
part of trie

spec fn Trie.is_deep(self, mark: Int, levels: Int) -> Bool {
  0 <= mark < @shelf.size and level_count(@shelf.marks[mark]) >= levels
}

spec fn Trie.name(self, mark: Int, levels: Int) -> [u8] {
  if 0 <= mark < @shelf.size { name_in(@shelf.marks[mark], levels) } else { [] }
}

spec fn Trie.begins(self, mark: Int, name: [u8]) -> Bool {
  0 <= mark < @shelf.size and name.is_prefix_of(@shelf.marks[mark].bytes)
}

// It has the first mark, the loans and the baseline of a subdivision that gained.
spec fn Trie.is_tally(self, tally: Tally, levels: Int, asked: Asked) -> Bool {
  opaque

  name = @name(tally.first_mark, levels)
  @is_deep(tally.first_mark, levels)
    and (every earlier in 0..tally.first_mark { not @begins(earlier, name) })
    and tally.loans == @loans_among(name, asked.lent)
    and tally.baseline == @loans_among(name, asked.baseline)
    and tally.gain() > 0
}

// No subdivision is partly in the node and partly outside it.
spec fn Trie.is_closed(self, node: Node, levels: Int) -> Bool {
  opaque

  every mark in node.first_mark..node.first_mark + node.marks {
    every other in 0..@shelf.size {
      if @is_deep(mark, levels) and @begins(other, @name(mark, levels)) { node.has(other) }
    }
  }
}

// The levels that all of the node's marks agree on.
spec fn Trie.agreed_levels(self, node: Node) -> Int {
  if node.marks > 1 {
    return @forks.cell(node.fork, shared_column) - @forks.cell(node.fork, spare_column)
  }

  if 0 <= node.first_mark < @shelf.size { level_count(@shelf.marks[node.first_mark]) } else { 0 }
}

// It's a leaf, or all its marks are twins.
spec fn Trie.is_one_mark(self, node: Node) -> Bool {
  node.marks <= 1 or @forks.cell(node.fork, pivot_column) == twins_pivot
}

// The node's first mark has a class with fewer levels than this, and the others agree past its end.
spec fn Trie.ends_early(self, node: Node, levels: Int) -> Bool {
  if not 0 <= node.first_mark < @shelf.size { return false }
  class = class_of(@shelf.marks[node.first_mark])
  level_count(class) < levels
    and (node.marks <= 1 or class.size < @forks.cell(node.fork, shared_column))
}

// The mark is in some subdivision.
spec fn Trie.reaches(self, mark: Int, goal: Goal) -> Bool {
  @is_deep(mark, goal.levels)
    and (not goal.keeps_to_class or level_count(class_of(@shelf.marks[mark])) >= goal.levels)
}

// What a search is for.
spec data Goal { top: Node, levels: Int, keeps_to_class: Bool, asked: Asked }

spec fn goal_for(subject: [u8], levels: Int, top: Node, asked: Asked) -> Goal {
  keeps_to_class = not is_past_class(subject)
  Goal { top, levels: level_count(subject) + levels, keeps_to_class, asked }
}

// The node's loans that are in some subdivision.
spec fn Trie.deep_in(self, node: Node, goal: Goal) -> Int {
  goal.asked.lent.count(mark => node.has(mark) and @reaches(mark, goal))
}

spec fn Trie.is_wanted(self, tally: Tally, goal: Goal) -> Bool {
  @is_tally(tally, goal.levels, goal.asked)
    and goal.top.has(tally.first_mark)
    and @reaches(tally.first_mark, goal)
}

spec fn Trie.is_unsearched(self, node: Node, goal: Goal) -> Bool {
  @has_node(node)
    and @is_closed(node, goal.levels)
    and goal.top.first_mark <= node.first_mark
    and node.first_mark + node.marks <= goal.top.first_mark + goal.top.marks
}

spec fn nodes_of<B: Searchable>(branches: [B]) -> List<Node> {
  branches.map(branch => branch.node())
}

spec fn holding(nodes: [Node], mark: Int) -> Int { nodes.count(node => node.has(mark)) }

spec fn Trie.deep_in_all(self, nodes: [Node], goal: Goal) -> Int {
  nodes.sum(node => @deep_in(node, goal))
}

// The shortlist accounts for every subdivision that isn't in one of the branches that are queued.
spec fn Trie.is_searching(self, queue: [Node], best: Shortlist, goal: Goal) -> Bool {
  opaque

  goal.levels > 0
    and (every node in queue { @is_unsearched(node, goal) })
    and (every tally in best.tallies() { @is_wanted(tally, goal) })
    and (every mark: Size {
      holding(queue, mark) + best.tallies().count(kept => kept.first_mark == mark) <= 1
    })
    and (every tally: Tally {
      if @is_wanted(tally, goal) {
        best.accounts_for(tally) or holding(queue, tally.first_mark) > 0
      }
    })
    and (best.tallies().size == best.limit
      or goal.asked.baseline != []
      or best.tallies().sum(kept => kept.loans) + @deep_in_all(queue, goal)
        == @deep_in(goal.top, goal))
}

proof fn mark_has_name(trie: Trie, mark: Int, levels: Int) {
  require trie.is_deep(mark, levels), levels > 0
  claim is_name(trie.name(mark, levels), levels), trie.begins(mark, trie.name(mark, levels))

  name_in_is_name(trie.shelf.marks[mark], levels)
}

proof fn mark_has_one_name(trie: Trie, mark: Int, name: [u8], levels: Int) {
  require trie.begins(mark, name), is_name(name, levels), levels > 0
  claim trie.is_deep(mark, levels), trie.name(mark, levels) == name

  name_is_only_one(trie.shelf.marks[mark], name, levels)
}

// A fork whose marks don't yet agree on a name doesn't come between two marks that have one.
proof fn name_stays_on_one_side(trie: Trie, node: Node, levels: Int, mark: Int, other: Int) {
  require trie.has_node(node), node.marks > 1, trie.agreed_levels(node) < levels, levels > 0
  require node.has(mark),
    node.has(other),
    trie.is_deep(mark, levels),
    trie.begins(other, trie.name(mark, levels))
  claim trie.side(node, true).has(mark) == trie.side(node, true).has(other)

  (name, shared) = (trie.name(mark, levels), trie.forks.cell(node.fork, shared_column))
  middle = trie.shelf.marks[trie.side(node, true).first_mark].bytes
  fork_has_text(trie, node)
  mark_has_name(trie, mark, levels)
  name_is_not_shared(middle, shared, name, levels)
}

proof fn side_is_closed(trie: Trie, node: Node, levels: Int, is_right: Bool) {
  require trie.has_node(node), node.marks > 1, trie.agreed_levels(node) < levels, levels > 0
  require trie.is_closed(node, levels)
  claim trie.is_closed(trie.side(node, is_right), levels)

  child = trie.side(node, is_right)
  prove every mark in child.first_mark..child.first_mark + child.marks {
    every other in 0..trie.shelf.size {
      if trie.is_deep(mark, levels) and trie.begins(other, trie.name(mark, levels)) {
        child.has(other)
      }
    }
  } by {
    name_stays_on_one_side(trie, node, levels, mark, other)
  }
}

// A node whose marks agree on a name is that subdivision.
proof fn node_is_subdivision(trie: Trie, node: Node, levels: Int) {
  require trie.has_node(node), trie.is_closed(node, levels), trie.agreed_levels(node) >= levels > 0

  spec name = trie.name(node.first_mark, levels)
  claim every mark in 0..trie.shelf.size { node.has(mark) == trie.begins(mark, name) }
  claim every mark in 0..trie.shelf.size {
    if node.has(mark) {
      trie.is_deep(mark, levels) and trie.name(mark, levels) == name
    }
  }

  divide = if node.marks > 1 { trie.side(node, true).first_mark } else { node.first_mark }
  if node.marks > 1 {
    fork_has_text(trie, node)
    name_is_shared(trie.shelf.marks[divide], trie.forks.cell(node.fork, shared_column), levels)
  }

  mark_has_name(trie, divide, levels)
  prove every mark in 0..trie.shelf.size {
    if node.has(mark) {
      trie.begins(mark, trie.name(divide, levels))
        and trie.is_deep(mark, levels)
        and trie.name(mark, levels) == trie.name(divide, levels)
    }
  } by {
    mark_has_one_name(trie, mark, trie.name(divide, levels), levels)
  }
}

// If a search tallies a node, all of its marks are in the subdivision.
proof fn class_reaches_subdivision(trie: Trie, node: Node, goal: Goal) {
  require trie.has_node(node), trie.is_closed(node, goal.levels)
  require trie.agreed_levels(node) >= goal.levels > 0
  require not (goal.keeps_to_class and trie.ends_early(node, goal.levels))
  claim every mark in 0..trie.shelf.size {
    if node.has(mark) { trie.reaches(mark, goal) }
  }

  (first, name) = (trie.shelf.marks[node.first_mark].bytes, trie.name(node.first_mark, goal.levels))
  node_is_subdivision(trie, node, goal.levels)
  mark_has_name(trie, node.first_mark, goal.levels)
  class_has_name(first, name, goal.levels)
  if node.marks > 1 { fork_has_text(trie, node) }

  prove not (goal.keeps_to_class and is_past_class(name))
}

proof fn search_starts(trie: Trie, top: Node, best: Shortlist, goal: Goal) {
  require goal.top == top, goal.levels > 0, best.tallies() == []
  require trie.has_node(top), trie.is_closed(top, goal.levels)
  claim trie.is_searching([top], best, goal)
}

// What's known of the branch at the head of the queue, and of the queue without it.
proof fn head_of_queue(trie: Trie, node: Node, rest: [Node], best: Shortlist, goal: Goal) {
  require trie.is_searching([node] + rest, best, goal)
  claim goal.levels > 0,
    trie.is_unsearched(node, goal),
    every other in rest { trie.is_unsearched(other, goal) }
  claim every mark: Size {
    holding([node] + rest, mark) == Int(node.has(mark)) + holding(rest, mark)
  }

  claim trie.deep_in_all([node] + rest, goal)
    == trie.deep_in(node, goal) + trie.deep_in_all(rest, goal)
}

proof fn quiet_branch_is_skipped(
  trie: Trie,
  node: Node,
  rest: [Node],
  best: Shortlist,
  goal: Goal,
  least: Int,
) {
  require trie.is_searching([node] + rest, best, goal), node.share_of(goal.asked.lent) < least
  require best.is_least(least)
  claim trie.is_searching(rest, best, goal)

  prove every tally: Tally {
    if trie.is_wanted(tally, goal) and node.has(tally.first_mark) { 0 < tally.gain() < least }
  }
}

proof fn short_mark_is_skipped(trie: Trie, node: Node, rest: [Node], best: Shortlist, goal: Goal) {
  require trie.is_searching([node] + rest, best, goal)
  require trie.is_one_mark(node), trie.agreed_levels(node) < goal.levels
  claim trie.is_searching(rest, best, goal)

  head_of_queue(trie, node, rest, best, goal)
  if node.marks > 1 { fork_has_text(trie, node) }
  prove every mark in 0..trie.shelf.size {
    if node.has(mark) { not trie.reaches(mark, goal) }
  }
}

proof fn short_class_is_skipped(trie: Trie, node: Node, rest: [Node], best: Shortlist, goal: Goal) {
  require trie.is_searching([node] + rest, best, goal)
  require goal.keeps_to_class, trie.ends_early(node, goal.levels)
  claim trie.is_searching(rest, best, goal)

  prove every mark in 0..trie.shelf.size {
    if node.has(mark) { not trie.reaches(mark, goal) }
  } by {
    if node.marks > 1 {
      fork_has_text(trie, node)
      class_is_shared(
        trie.shelf.marks[node.first_mark],
        trie.shelf.marks[mark],
        trie.forks.cell(node.fork, shared_column),
      )
    }
  }
}

proof fn no_gain_is_skipped(trie: Trie, node: Node, rest: [Node], best: Shortlist, goal: Goal) {
  require trie.is_searching([node] + rest, best, goal), trie.agreed_levels(node) >= goal.levels
  require node.share_of(goal.asked.lent) <= node.share_of(goal.asked.baseline)
  claim trie.is_searching(rest, best, goal)

  node_is_subdivision(trie, node, goal.levels)
  prove trie.gain(trie.name(node.first_mark, goal.levels), goal.asked) <= 0
}

proof fn branch_is_tallied(
  trie: Trie,
  node: Node,
  rest: [Node],
  before: Shortlist,
  after: Shortlist,
  tally: Tally,
  goal: Goal,
) {
  require trie.is_searching([node] + rest, before, goal), trie.agreed_levels(node) >= goal.levels
  require not (goal.keeps_to_class and trie.ends_early(node, goal.levels))
  require tally.first_mark == node.first_mark, tally.baseline == node.share_of(goal.asked.baseline)
  require tally.loans == node.share_of(goal.asked.lent), tally.gain() > 0
  require after.was_offered(tally, before)
  claim trie.is_searching(rest, after, goal)

  head_of_queue(trie, node, rest, before, goal)
  node_is_subdivision(trie, node, goal.levels)
  class_reaches_subdivision(trie, node, goal)
  prove trie.is_tally(tally, goal.levels, goal.asked)
}

proof fn branch_goes_to_the_back(
  trie: Trie,
  node: Node,
  rest: [Node],
  best: Shortlist,
  goal: Goal,
) {
  require trie.is_searching([node] + rest, best, goal)
  claim trie.is_searching(rest + [node], best, goal)
}

proof fn branch_is_split(
  trie: Trie,
  node: Node,
  left: Node,
  right: Node,
  rest: [Node],
  best: Shortlist,
  goal: Goal,
) {
  require trie.is_searching([node] + rest, best, goal)
  require node.marks > 1, trie.agreed_levels(node) < goal.levels
  require left == trie.side(node, false)
  require right == trie.side(node, true)
  claim trie.is_searching(rest + [left, right], best, goal)

  head_of_queue(trie, node, rest, best, goal)
  fork_has_children(trie, node)
  side_is_closed(trie, node, goal.levels, false)
  prove every mark: Size {
    holding(rest + [left, right], mark) == holding([node] + rest, mark)
  }
}

// A subject's subdivisions are all inside it.
proof fn subject_is_closed(trie: Trie, node: Node, subject: [u8], levels: Int) {
  require trie.has_node(node), trie.is_subject(node, subject), level_count(subject) < levels
  claim trie.is_closed(node, levels)
}
