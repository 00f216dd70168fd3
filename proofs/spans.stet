// Why a count by a span's two ends agrees with a count of the loans in it. The questions about a
// period and those about a season both rest on this.
part of trie

pub proof fn span_is_lent(trie: Trie, subject: [u8], start: Size, end: Size) {
  require start <= end <= trie.sequence.size
  decreases end

  spec span = Span { start, end }
  claim trie.loans_among(subject, trie.lent_in(span)) == trie.loans_in(subject, span)
  claim trie.own_loans(subject, trie.lent_in(span))
    == trie.marks()[start..end].count(mark => is_own(mark, subject))

  if start < end { span_is_lent(trie, subject, start, end - 1) }
}

proof fn span_is_ranked(trie: Trie, node: Node, start: Size, end: Size) {
  require start <= end <= trie.sequence.size
  decreases end
  claim node.share_of(trie.lent_in(Span { start, end }))
    == trie.rank(node, end) - trie.rank(node, start)

  if start < end { span_is_ranked(trie, node, start, end - 1) }
}

proof fn branch_has_its_share(trie: Trie, branch: Branch, whole: Span) {
  require trie.is_branch(branch, whole)
  claim branch.span.size() == branch.node.share_of(trie.lent_in(whole))

  span_is_ranked(trie, branch.node, whole.start, whole.end)
}
