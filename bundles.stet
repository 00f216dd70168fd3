// Follows all of a season's spans down the tree together. A subdivision may lead the season without
// leading in any one span, so a search has to see their total at each node.
part of trie

// The places of a node's loans in one span of the list.
type Strand { span: Span, whole: ProofOnly<Span> }

// Those of a season. A span that has no loans at a node is dropped there, so a quiet branch is
// cheap however many spans the season has.
type Strands { list: List<Strand> = [], loans: Size = 0 }

// Only a search for risers has a baseline, which is its first season.
type Bundle { node: Node, strands: Strands, baseline: Strands }

// The marks of some spans' loans.
pub spec fn Trie.lent_during(self, spans: [Span]) -> List<MarkNumber> {
  spans.flat_map(span => @lent_in(span))
}

// Returns the bundle whose marks are exactly those that begin with the subject. It's only none if
// the spans have no loans of it.
fn Trie.find_bundle(self, subject: Str, spans: [Span], baseline: [Span]) -> Bundle? {
  spec asked = Asked { lent: @lent_during(spans), baseline: @lent_during(baseline) }

  proved require are_in_order(spans, @sequence.size), are_in_order(baseline, @sequence.size)
  claim never panics
  claim if result is some(found) {
    found.follows(self, asked) and @is_subject(found.node, subject)
  } else {
    @loans_among(subject, asked.lent) == 0
  }

  first = try spans.first()
  target = @scout(subject, first)
  if not @shelf.mark(target.first_mark).starts_with(subject) { return none }

  var bundle = Bundle {
    node: root_of(@shelf),
    strands: @strands_at_root(spans),
    baseline: @strands_at_root(baseline),
  }

  while bundle.node.marks > target.marks {
    invariant bundle.follows(self, asked) and @leads_to(bundle.node, target)
    decreases bundle.node.marks

    (left, right) = bundle.children(self, proof_only(asked))
    bundle = if target.first_mark >= right.node.first_mark { right } else { left }
  }

  bundle
}

fn Trie.strands_at_root(self, spans: [Span]) -> Strands {
  spec root = root_of(@shelf)

  proved require are_in_order(spans, @sequence.size)
  claim never panics
  claim @are_strands(result, root, @lent_during(spans)), @lent_during(spans).size <= most_loans

  var strands = Strands {}
  strands.list.reserve_exact(spans.size)
  for at, span in spans {
    // The strands have the loans of the spans so far, which can't overflow as they don't overlap.
    invariant @are_strands(strands, root, @lent_during(spans[..at]))
    invariant @lent_during(spans[..at]).size <= if at == 0 { 0 } else { spans[at - 1].end }

    spec (before, lent) = (strands, @lent_during(spans[..at]))
    proof root_counts_all(self, span.start)
    proof root_counts_all(self, span.end)
    strands.add(span, proof_only(span))
    proof strand_is_added(self, before, strands, Branch { node: root, span }, span, lent)
  }

  strands
}

inline fn Strands.add(edit self, span: Span, whole: ProofOnly<Span>) {
  proved require @loans + span.size() <= most_loans
  claim never panics
  claim @were_given(span, whole, old self)

  if span.size() == 0 { return }
  @list.push(Strand { span, whole })
  @loans += span.size()
}

// Divides a fork's strands between its two sides.
fn Trie.split(
  self,
  node: Node,
  strands: Strands,
  lent: ProofOnly<List<MarkNumber>>,
) -> (Strands, Strands) {
  proved require @has_node(node), node.marks > 1, @are_strands(strands, node, lent)
  claim never panics
  claim @are_strands(result.0, @side(node, false), lent)
  claim @are_strands(result.1, @side(node, true), lent)

  var left = Strands {}, right = Strands {}
  left.list.reserve_exact(strands.list.size)
  right.list.reserve_exact(strands.list.size)
  for at, strand in strands.list {
    invariant @are_strands(left, @side(node, false), @lent_along(strands.list[..at]))
    invariant @are_strands(right, @side(node, true), @lent_along(strands.list[..at]))

    spec (before, done) = ((left, right), @lent_along(strands.list[..at]))
    proof strand_is_counted(self, strands, node, lent, at)
    sides = @children(Branch { node, span: strand.span }, strand.whole)
    proof branch_has_its_share(self, sides.0, strand.whole)
    proof branch_has_its_share(self, sides.1, strand.whole)
    left.add(sides.0.span, strand.whole)
    right.add(sides.1.span, strand.whole)
    proof strand_is_added(self, before.0, left, sides.0, strand.whole, done)
    proof strand_is_added(self, before.1, right, sides.1, strand.whole, done)
  }

  proof side_has_strands(self, node, false, strands, left, lent)
  proof side_has_strands(self, node, true, strands, right, lent)
  (left, right)
}

Bundle is Searchable {
  inline fn node(self) -> Node { @node }

  inline fn loans(self) -> Size { @strands.loans }

  inline fn baseline(self) -> Size { @baseline.loans }

  fn children(self, trie: Trie, asked: ProofOnly<Asked>) -> (Bundle, Bundle) {
    proof fork_has_children(trie, @node)
    (left, right) = trie.split(@node, @strands, proof_only(asked.lent))
    (left_baseline, right_baseline) = trie.split(@node, @baseline, proof_only(asked.baseline))
    left_marks = trie.left_marks(@node.fork)
    (
      Bundle { node: @node.child(left_marks, false), strands: left, baseline: left_baseline },
      Bundle { node: @node.child(left_marks, true), strands: right, baseline: right_baseline },
    )
  }

  fn prefetch_bits(self, trie: Trie) {
    for strand in @strands.list { trie.prefetch_span(@node, strand.span) }
    for strand in @baseline.list { trie.prefetch_span(@node, strand.span) }
  }

  spec fn follows(self, trie: Trie, asked: Asked) -> Bool {
    trie.has_node(@node)
      and asked.lent.size <= most_loans
      and trie.are_strands(@strands, @node, asked.lent)
      and trie.are_strands(@baseline, @node, asked.baseline)
  }
}
