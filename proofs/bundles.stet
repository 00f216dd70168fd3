// Why a bundle has all of a node's loans in a season, though it drops the spans that have none.
part of trie

spec fn Node.part_of(self, lent: [MarkNumber]) -> List<MarkNumber> {
  lent.filter(mark => @has(mark))
}

// The marks of all the loans in the spans that some strands came from.
spec fn Trie.lent_along(self, strands: [Strand]) -> List<MarkNumber> {
  strands.flat_map(strand => @lent_in(strand.whole))
}

// The strands have the node's share of these loans.
spec fn Trie.are_strands(self, strands: Strands, node: Node, lent: [MarkNumber]) -> Bool {
  opaque

  claim if result { strands.loans == node.share_of(lent) }

  strands.loans == node.share_of(lent)
    and node.part_of(@lent_along(strands.list)) == node.part_of(lent)
    and every strand in strands.list {
      @is_branch(Branch { node, span: strand.span }, strand.whole)
    }
}

// This is what becomes of earlier strands when they're given a span.
spec fn Strands.were_given(self, span: Span, whole: Span, earlier: Strands) -> Bool {
  @loans == earlier.loans + span.size()
    and identical(
      @list,
      if span.size() == 0 {
        earlier.list
      } else {
        earlier.list + [Strand { span, whole: proof_only(whole) }]
      },
    )
}

proof fn strand_is_added(
  trie: Trie,
  before: Strands,
  after: Strands,
  branch: Branch,
  whole: Span,
  lent: [MarkNumber],
) {
  require trie.are_strands(before, branch.node, lent), trie.is_branch(branch, whole)
  require after.were_given(branch.span, whole, before)
  claim trie.are_strands(after, branch.node, lent + trie.lent_in(whole))

  branch_has_its_share(trie, branch, whole)

  (node, along, more) = (branch.node, trie.lent_along(before.list), trie.lent_in(whole))
  if branch.span.size() == 0 {
    // A span that's dropped has none of the node's loans. An importer's release needs to be told.
    prove node.part_of(more).size == node.share_of(more) == 0
  } else {
    // One that's kept adds the same loans to the strands as to the season.
    prove node.part_of(trie.lent_along(after.list)) == node.part_of(along) + node.part_of(more)
  }
}

// Lists that have the same loans at a node have the same at each node below it.
proof fn parts_agree(node: Node, child: Node, lent: [MarkNumber]) {
  require node.first_mark <= child.first_mark
  require child.first_mark + child.marks <= node.first_mark + node.marks
  decreases lent.size
  claim child.part_of(node.part_of(lent)) == child.part_of(lent)

  if lent.size > 0 { parts_agree(node, child, lent[..lent.size - 1]) }
}

proof fn side_has_strands(
  trie: Trie,
  node: Node,
  is_right: Bool,
  above: Strands,
  below: Strands,
  lent: [MarkNumber],
) {
  spec (child, along) = (trie.side(node, is_right), trie.lent_along(above.list))

  require trie.has_node(node), node.marks > 1
  require trie.are_strands(above, node, lent), trie.are_strands(below, child, along)

  claim trie.are_strands(below, child, lent)

  parts_agree(node, child, lent)
  parts_agree(node, child, along)
}

proof fn side_is_no_busier(trie: Trie, node: Node, is_right: Bool, lent: [MarkNumber]) {
  claim trie.side(node, is_right).share_of(lent) <= node.share_of(lent)
}

// No strand's loans can make a side's total overflow.
proof fn strand_is_counted(trie: Trie, strands: Strands, node: Node, lent: [MarkNumber], at: Int) {
  require trie.are_strands(strands, node, lent), 0 <= at < strands.list.size

  spec (strand, done) = (strands.list[at], trie.lent_along(strands.list[..at]))
  claim trie.is_branch(Branch { node, span: strand.span }, strand.whole)
  claim trie.lent_along(strands.list[..at + 1]) == done + trie.lent_in(strand.whole)
  claim every is_right: Bool {
    side = trie.side(node, is_right)
    side.share_of(done) + side.share_of(trie.lent_in(strand.whole)) <= strands.loans
  } by {
    side_is_no_busier(trie, node, is_right, done + trie.lent_in(strand.whole))
  }

  (along, rest) = (trie.lent_along(strands.list), trie.lent_along(strands.list[at + 1..]))
  prove along == trie.lent_along(strands.list[..at + 1]) + rest

  prove node.share_of(along) == node.part_of(along).size == node.part_of(lent).size == strands.loans
}
