// The questions about a subject's subdivisions: its breakdown, its busiest and its risers. Each
// finds the subject, searches below it for tallies, and then puts those in order and names them.
part of trie

pub const no_limit = 1 << 56

pub fn Trie.breakdown(self, subject: Str, span: Span) -> Breakdown {
  from self
  proved require span.end <= @sequence.size
  claim never panics
  claim @is_breakdown(result, subject, @lent_in(span))

  proof span_is_lent(self, subject, span.start, span.end)
  branch = @find(subject, span) else return Breakdown { own: 0, subdivisions: [] }
  @scout_below(branch, levels_in(subject) + 1)
  top = PeriodBranch { branch, whole: proof_only(span) }
  @breakdown_of(top, subject, proof_only(@lent_in(span)))
}

pub fn Trie.breakdown_during(self, subject: Str, spans: [Span]) -> Breakdown {
  from self
  proved require are_in_order(spans, @sequence.size)
  claim never panics
  claim @is_breakdown(result, subject, @lent_during(spans))

  top = @find_bundle(subject, spans, []) else return Breakdown { own: 0, subdivisions: [] }
  @breakdown_of(top, subject, proof_only(@lent_during(spans)))
}

pub fn Trie.busiest(
  self,
  subject: Str,
  span: Span,
  limit: Size,
  levels: Size,
) -> List<Subdivision> {
  from self
  proved require span.end <= @sequence.size, levels > 0
  claim never panics
  claim @are_busiest(result, subject, levels, limit, only(@lent_in(span))), is_ranked(result)

  if limit == 0 { return [] }
  proof span_is_lent(self, subject, span.start, span.end)
  branch = @find(subject, span) else return []
  @scout_below(branch, levels_in(subject) + levels)
  top = PeriodBranch { branch, whole: proof_only(span) }
  @leaders(top, subject, limit, levels, proof_only(only(@lent_in(span)))).0
}

pub fn Trie.busiest_during(
  self,
  subject: Str,
  spans: [Span],
  limit: Size,
  levels: Size,
) -> List<Subdivision> {
  from self
  proved require are_in_order(spans, @sequence.size), levels > 0
  claim never panics
  claim @are_busiest(result, subject, levels, limit, only(@lent_during(spans))), is_ranked(result)

  if limit == 0 { return [] }
  top = @find_bundle(subject, spans, []) else return []
  @leaders(top, subject, limit, levels, proof_only(only(@lent_during(spans)))).0
}

pub fn Trie.risers(
  self,
  subject: Str,
  first: [Span],
  second: [Span],
  limit: Size,
  levels: Size,
) -> List<Riser> {
  spec asked = Asked { lent: @lent_during(second), baseline: @lent_during(first) }

  from self
  proved require are_in_order(first, @sequence.size), are_in_order(second, @sequence.size)
  proved require levels > 0
  claim never panics
  claim result.size <= limit
  claim every found in result {
    is_subdivision(found.subject, subject, levels)
      and found.gain() > 0
      and found.first == @loans_among(found.subject, asked.baseline)
      and found.second == @loans_among(found.subject, asked.lent)
  }

  claim every name: Text {
    if is_subdivision(name, subject, levels) and @gain(name, asked) > 0 {
      has_or_outgains(result, limit, name, @gain(name, asked))
    }
  }

  claim every j in 0..result.size {
    every i in 0..j { result[i].is_ahead_of(result[j].subject, result[j].gain()) }
  }

  if limit == 0 { return [] }
  top = @find_bundle(subject, second, first) else return []
  (gains, tallies) = @leaders(top, subject, limit, levels, proof_only(asked))
  List.filled_by(gains.size, at => {
    baseline = tallies[at].baseline
    Riser { subject: gains[at].subject, first: baseline, second: baseline + gains[at].loans }
  })
}

inline fn Trie.breakdown_of<B: Searchable>(
  self,
  top: B,
  subject: Str,
  lent: ProofOnly<List<MarkNumber>>,
) -> Breakdown {
  from self
  proved require top.follows(self, only(lent)), @is_subject(top.node(), subject)
  claim never panics
  claim @is_breakdown(result, subject, lent)

  spec goal = goal_for(subject, 1, top.node(), only(lent))
  proof subject_is_closed(self, top.node(), subject, level_count(subject) + 1)
  best =
    @search(top, levels_in(subject) + 1, is_all_class(subject), no_limit, proof_only(only(lent)))
  spec found = best
  var tallies = best.into_list()
  tallies.sort_by(tally => tally.first_mark)
  proof search_has_ended(self, found, tallies, goal)
  proof own_loans_are_the_rest(self, goal, subject)
  prove top.loans() == @loans_among(subject, lent)
  own = top.loans() - tallies.sum(tally => tally.loans)
  prove every tally in tallies {
    @begins(tally.first_mark, subject) and @is_deep(tally.first_mark, goal.levels)
  } by {
    tally_is_subdivision(self, tally, subject, 1, goal)
  }

  subdivisions = @named(tallies, subject, 1)

  proof tallies_are_listed(self, tallies, subdivisions, subject, 1, no_limit, goal)
  Breakdown { own, subdivisions }
}

// Lists the subdivisions that gained most, in order, and then the tally that each came from.
inline fn Trie.leaders<B: Searchable>(
  self,
  top: B,
  subject: Str,
  limit: Size,
  levels: Size,
  asked: ProofOnly<Asked>,
) -> (List<Subdivision>, List<Tally>) {
  from self
  proved require top.follows(self, asked), @is_subject(top.node(), subject), limit > 0, levels > 0
  claim never panics
  claim @are_busiest(result.0, subject, levels, limit, asked), is_ranked(result.0)
  claim result.1.size == result.0.size
  claim every at, found in result.0 {
    result.1[at].baseline == @loans_among(found.subject, asked.baseline)
  }

  spec goal = goal_for(subject, levels, top.node(), asked)
  proof subject_is_closed(self, top.node(), subject, level_count(subject) + levels)
  best = @search(top, levels_in(subject) + levels, is_all_class(subject), limit, asked)
  spec found = best
  var tallies = best.into_list()
  tallies.sort_by(tally => (-tally.loans, tally.first_mark))
  proof search_has_ended(self, found, tallies, goal)

  listed = @named(tallies, subject, levels)

  proof tallies_are_listed(self, tallies, listed, subject, levels, limit, goal)
  (listed, tallies)
}

fn Trie.named(self, tallies: [Tally], subject: Str, levels: Size) -> List<Subdivision> {
  from self
  proved require levels > 0
  proved require every tally in tallies {
    @begins(tally.first_mark, subject) and @is_deep(tally.first_mark, level_count(subject) + levels)
  }

  claim never panics
  claim @has_names(result, tallies, level_count(subject) + levels)

  for tally in tallies { @shelf.prefetch_mark(tally.first_mark) }
  var listed = List<Subdivision>()
  listed.reserve_exact(tallies.size)
  for at, tally in tallies {
    invariant @has_names(listed, tallies[..at], level_count(subject) + levels)

    name = with_more_levels(@shelf.mark(tally.first_mark), subject.size, levels)
    listed.push(Subdivision { subject: name, loans: tally.loans })
  }

  listed
}
