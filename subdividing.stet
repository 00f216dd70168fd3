// The questions about a subject's subdivisions: its breakdown, its busiest and its risers. Each
// finds the subject, searches below it for tallies, and then puts those in order and names them.
part of trie

// A breakdown is searched for as a busiest list that can never fill up.
const no_limit = Size.largest()

pub fn Trie.breakdown(self, subject: Str, span: Span) -> Breakdown {
  from self
  proved require span.end <= @sequence.size
  claim never panics
  claim @is_breakdown(result, subject, @lent_in(span))

  proof span_is_lent(self, subject, span.start, span.end)
  branch = @find(subject, span) else return Breakdown { own: 0, subdivisions: [] }
  @scout_below(branch, levels_in(subject) + 1)
  top = PeriodBranch { branch, whole: proof_only(span) }
  @breakdown_of(top, subject, proof_only(@lent_in(span)))
}

pub fn Trie.breakdown_during(self, subject: Str, spans: [Span]) -> Breakdown {
  from self
  proved require are_in_order(spans, @sequence.size)
  claim never panics
  claim @is_breakdown(result, subject, @lent_during(spans))

  top = @find_bundle(subject, spans, []) else return Breakdown { own: 0, subdivisions: [] }
  @breakdown_of(top, subject, proof_only(@lent_during(spans)))
}

pub fn Trie.busiest(
  self,
  subject: Str,
  span: Span,
  limit: Size,
  levels: Size,
) -> List<Subdivision> {
  from self
  proved require span.end <= @sequence.size, levels > 0
  claim never panics
  claim @are_busiest(result, subject, levels, limit, @lent_in(span)), is_ranked(result)

  if limit == 0 { return [] }
  proof span_is_lent(self, subject, span.start, span.end)
  branch = @find(subject, span) else return []
  @scout_below(branch, levels_in(subject) + levels)
  top = PeriodBranch { branch, whole: proof_only(span) }
  @busiest_of(top, subject, limit, levels, proof_only(@lent_in(span)))
}

pub fn Trie.busiest_during(
  self,
  subject: Str,
  spans: [Span],
  limit: Size,
  levels: Size,
) -> List<Subdivision> {
  from self
  proved require are_in_order(spans, @sequence.size), levels > 0
  claim never panics
  claim @are_busiest(result, subject, levels, limit, @lent_during(spans)), is_ranked(result)

  if limit == 0 { return [] }
  top = @find_bundle(subject, spans, []) else return []
  @busiest_of(top, subject, limit, levels, proof_only(@lent_during(spans)))
}

pub fn Trie.risers(
  self,
  subject: Str,
  first: [Span],
  second: [Span],
  limit: Size,
  levels: Size,
) -> List<Riser> {
  spec asked = Asked { lent: @lent_during(second), baseline: @lent_during(first) }

  from self
  proved require are_in_order(first, @sequence.size), are_in_order(second, @sequence.size)
  proved require levels > 0
  claim never panics
  claim result.size <= limit
  claim every found in result {
    is_subdivision(found.subject, subject, levels)
      and found.gain() > 0
      and found.first == @loans_among(found.subject, asked.baseline)
      and found.second == @loans_among(found.subject, asked.lent)
  }

  claim every name: Text {
    if is_subdivision(name, subject, levels) and @gain(name, asked) > 0 {
      has_or_outgains(result, limit, name, @gain(name, asked))
    }
  }

  claim every j in 0..result.size {
    every i in 0..j { result[i].is_ahead_of(result[j].subject, result[j].gain()) }
  }

  if limit == 0 { return [] }
  top = @find_bundle(subject, second, first) else return []
  tallies = @leaders(top, subject, limit, levels, proof_only(asked))
  @prefetch_names(tallies)
  tallies.map(tally => {
    Riser { subject: @name_of(tally, subject, levels), first: tally.baseline, second: tally.loans }
  })
}

inline fn Trie.breakdown_of<B: Searchable>(
  self,
  top: B,
  subject: Str,
  lent: ProofOnly<List<MarkNumber>>,
) -> Breakdown {
  from self
  proved require top.follows(self, only(lent)), @is_subject(top.node(), subject)
  claim never panics
  claim @is_breakdown(result, subject, lent)

  spec goal = goal_for(subject, 1, top.node(), only(lent))
  proof subject_is_closed(self, top.node(), subject, level_count(subject) + 1)
  best =
    @search(top, levels_in(subject) + 1, is_all_class(subject), no_limit, proof_only(only(lent)))
  spec found = best
  var tallies = best.into_list()
  tallies.sort_by(tally => tally.first_mark)
  proof search_has_ended(self, found, tallies, goal)
  proof own_loans_are_the_rest(self, goal, subject)
  prove top.loans() == @loans_among(subject, lent)
  own = top.loans() - tallies.sum(tally => tally.loans)
  proof tallies_are_leaders(self, tallies, subject, 1, no_limit, goal)
  subdivisions = @named(tallies, subject, 1)
  proof leaders_are_busiest(self, tallies, subdivisions, subject, 1, no_limit, lent)
  Breakdown { own, subdivisions }
}

inline fn Trie.busiest_of<B: Searchable>(
  self,
  top: B,
  subject: Str,
  limit: Size,
  levels: Size,
  lent: ProofOnly<List<MarkNumber>>,
) -> List<Subdivision> {
  from self
  proved require top.follows(self, only(lent)), @is_subject(top.node(), subject)
  proved require limit > 0, levels > 0
  claim never panics
  claim @are_busiest(result, subject, levels, limit, lent), is_ranked(result)

  tallies = @leaders(top, subject, limit, levels, proof_only(only(lent)))
  listed = @named(tallies, subject, levels)
  proof leaders_are_busiest(self, tallies, listed, subject, levels, limit, lent)
  listed
}

// Tallies the subdivisions that gained most, greatest gain first and with ties in shelf order.
inline fn Trie.leaders<B: Searchable>(
  self,
  top: B,
  subject: Str,
  limit: Size,
  levels: Size,
  asked: ProofOnly<Asked>,
) -> List<Tally> {
  proved require top.follows(self, asked), @is_subject(top.node(), subject), limit > 0, levels > 0
  claim never panics
  claim @are_leaders(result, subject, levels, limit, asked)
  claim @are_ranked(result, level_count(subject) + levels)

  spec goal = goal_for(subject, levels, top.node(), asked)
  proof subject_is_closed(self, top.node(), subject, level_count(subject) + levels)
  best = @search(top, levels_in(subject) + levels, is_all_class(subject), limit, asked)
  spec found = best
  var tallies = best.into_list()
  tallies.sort_by(tally => (-tally.gain(), tally.first_mark))
  proof search_has_ended(self, found, tallies, goal)
  proof tallies_are_leaders(self, tallies, subject, levels, limit, goal)
  tallies
}

fn Trie.named(self, tallies: [Tally], subject: Str, levels: Size) -> List<Subdivision> {
  from self
  proved require levels > 0, every tally in tallies { @can_name(tally, subject, levels) }
  claim never panics
  claim @has_names(result, tallies, level_count(subject) + levels)

  @prefetch_names(tallies)
  tallies.map(tally => Subdivision {
    subject: @name_of(tally, subject, levels),
    loans: tally.loans,
  })
}

inline fn Trie.name_of(self, tally: Tally, subject: Str, levels: Size) -> Str {
  from self
  proved require levels > 0, @can_name(tally, subject, levels)
  claim never panics
  claim result.bytes == @name(tally.first_mark, level_count(subject) + levels)

  with_more_levels(@shelf.mark(tally.first_mark), subject.size, levels)
}
