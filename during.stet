// The questions that are asked of a season. Each keeps the rules that it has for a period. Reading
// one back is in reading.stet.
part of borrowing

pub spec fn Entry.is_during(self, subject: [u8], season: Season) -> Bool {
  @is_under(subject) and season.has(@date)
}

// Counts a subject's loans in a season by hand.
pub spec fn season_count(entries: [Entry], subject: [u8], season: Season) -> Int {
  entries.count(entry => entry.is_during(subject, season))
}

// Counts the season's loans whose shelf marks begin with the subject.
pub fn History.count_during(self, subject: Str, season: Season) -> Size {
  claim never panics
  claim terminates
  claim result == season_count(@entries, subject, season)

  spans = @spans(season)
  proof whole_season_is_counted(self, season, spans)
  wanted = without_indent(subject)
  var loans = 0
  for at, span in spans {
    invariant loans == @trie.loans_among(wanted, @trie.lent_during(spans[..at]))

    proof next_span_is_counted(self, subject, season, spans, at)
    loans += @trie.count(wanted, span)
  }

  loans
}

// Returns the subject's nth loan in the season, counting from 0, or none if there's no such loan.
pub fn History.nth_during(self, subject: Str, n: Int, season: Season) -> Loan? {
  from self
  claim never panics
  claim terminates
  claim (result is not none) == (0 <= n < season_count(@entries, subject, season))
  claim if result is some(loan) {
    loan.is_from(@entries)
      and @entries[loan.position].is_during(subject, season)
      and season_count(@entries[..loan.position], subject, season) == n
  }

  if n < 0 { return none }
  spans = @spans(season)
  proof whole_season_is_counted(self, season, spans)
  wanted = without_indent(subject)
  var left = n
  for at, span in spans {
    invariant 0 <= left == n - @trie.loans_among(wanted, @trie.lent_during(spans[..at]))

    proof next_span_is_counted(self, subject, season, spans, at)
    loans = @trie.count(wanted, span)
    if left < loans {
      (position, mark) = try @trie.nth(wanted, span, left)
      proof inside_is_counted(self, subject, season, span.start, position)
      return Loan { position, date: @calendar.date_at(position), mark }
    }

    left -= loans
  }

  none
}

// Divides the subject's loans in the season into its own and those of each subdivision.
pub fn History.breakdown_during(self, subject: Str, season: Season) -> Breakdown {
  from self
  claim never panics
  claim terminates
  claim result.own + result.subdivisions.sum(found => found.loans)
    == season_count(@entries, subject, season)
  claim result.own
    == @entries.count(entry => entry.is_during(subject, season) and entry.is_own(subject))
  claim every found in result.subdivisions {
    is_subdivision(found.subject, unindented(subject), 1)
      and 0 < found.loans == season_count(@entries, found.subject, season)
  }

  claim every name: Text {
    if is_subdivision(name, unindented(subject), 1) and season_count(@entries, name, season) > 0 {
      any found in result.subdivisions { found.subject == name }
    }
  }

  claim every j in 0..result.subdivisions.size {
    every i in 0..j {
      result.subdivisions[i].subject.bytes.less(result.subdivisions[j].subject.bytes)
    }
  }

  spans = @spans(season)
  proof whole_season_is_counted(self, season, spans)
  @trie.breakdown_during(without_indent(subject), spans)
}

// Lists up to `limit` of the subject's subdivisions that have loans in the season, busiest first,
// with ties in shelf order. With `levels: 2` it lists their subdivisions instead, and so on.
pub fn History.busiest_during(
  self,
  subject: Str,
  limit: Size,
  season: Season,
  levels: Size = 1,
) -> List<Subdivision> {
  from self
  require levels >= 1
  claim never panics
  claim terminates
  claim result.size <= limit
  claim every found in result {
    is_subdivision(found.subject, unindented(subject), levels)
      and 0 < found.loans == season_count(@entries, found.subject, season)
  }

  claim every name: Text {
    if is_subdivision(name, unindented(subject), levels)
        and season_count(@entries, name, season) > 0 {
      has_or_outranks(result, limit, name, season_count(@entries, name, season))
    }
  }

  claim every j in 0..result.size {
    every i in 0..j { result[i].is_ahead_of(result[j].subject, result[j].loans) }
  }

  spans = @spans(season)
  proof whole_season_is_counted(self, season, spans)
  @trie.busiest_during(without_indent(subject), spans, limit, levels)
}

// Lists up to `limit` of the subject's subdivisions that have more loans in the second season than
// in the first, with the greatest gain first and ties in shelf order. `levels` is as for `busiest`.
//
// A gain is a plain number of loans, so seasons of different lengths aren't evened out.
pub fn History.risers(
  self,
  subject: Str,
  first: Season,
  second: Season,
  limit: Size,
  levels: Size = 1,
) -> List<Riser> {
  from self
  require levels >= 1
  claim never panics
  claim terminates
  claim result.size <= limit
  claim every found in result {
    is_subdivision(found.subject, unindented(subject), levels)
      and found.first == season_count(@entries, found.subject, first)
      and found.second == season_count(@entries, found.subject, second)
      and found.first < found.second
  }

  claim every name: Text {
    gain = season_count(@entries, name, second) - season_count(@entries, name, first)
    if is_subdivision(name, unindented(subject), levels) and gain > 0 {
      has_or_outgains(result, limit, name, gain)
    }
  }

  claim every j in 0..result.size {
    every i in 0..j { result[i].is_ahead_of(result[j].subject, result[j].gain()) }
  }

  (first_spans, second_spans) = (@spans(first), @spans(second))
  proof whole_season_is_counted(self, first, first_spans)
  proof whole_season_is_counted(self, second, second_spans)
  @trie.risers(without_indent(subject), first_spans, second_spans, limit, levels)
}

fn History.spans(self, season: Season) -> List<Span> {
  claim @are_spans_of(result, season)

  @calendar.spans(season)
}
