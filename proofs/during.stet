// Why the trie's answers about some spans of positions are answers about a season's loans.
part of borrowing

spec fn History.are_spans_of(self, spans: [Span], season: Season) -> Bool {
  are_in_order(spans, @entries.size) and every position in 0..@entries.size {
    has_position(spans, position) == season.has(@entries[position].date)
  }
}

spec fn own_count(entries: [Entry], subject: [u8], season: Season) -> Int {
  entries.count(entry => entry.is_during(subject, season) and entry.is_own(subject))
}

// The gap in the list that comes after some spans, and before the rest.
spec fn is_in_gap(spans: [Span], done: Int, position: Int) -> Bool {
  0 <= done <= spans.size
    and (done == 0 or spans[done - 1].end <= position)
    and (done == spans.size or position <= spans[done].start)
}

// In a span, every loan is in the season.
proof fn inside_is_counted(history: History, subject: [u8], season: Season, start: Int, end: Int) {
  spec (entries, marks) = (history.entries, history.trie.marks())

  require 0 <= start <= end <= entries.size
  require every position in start..end { season.has(entries[position].date) }
  decreases end

  claim season_count(entries[..end], subject, season)
    == season_count(entries[..start], subject, season)
      + loans_until(marks, unindented(subject), end)
      - loans_until(marks, unindented(subject), start)
  claim own_count(entries[..end], subject, season)
    == own_count(entries[..start], subject, season)
      + marks[start..end].count(mark => is_own(mark, unindented(subject)))

  if start < end { inside_is_counted(history, subject, season, start, end - 1) }
}

proof fn season_is_counted(
  history: History,
  subject: [u8],
  season: Season,
  spans: [Span],
  done: Int,
  end: Int,
) {
  require history.are_spans_of(spans, season)
  require 0 <= end <= history.entries.size, is_in_gap(spans, done, end)
  decreases end

  spec (entries, lent) = (history.entries[..end], history.trie.lent_during(spans[..done]))
  claim season_count(entries, subject, season)
    == history.trie.loans_among(unindented(subject), lent)
  claim own_count(entries, subject, season) == history.trie.own_loans(unindented(subject), lent)

  if done > 0 and end == spans[done - 1].end {
    start = spans[done - 1].start
    season_is_counted(history, subject, season, spans, done - 1, start)
    inside_is_counted(history, subject, season, start, end)
    span_is_lent(history.trie, unindented(subject), start, spans[done - 1].end)
    prove lent
      == history.trie.lent_during(spans[..done - 1]) + history.trie.lent_in(spans[done - 1])
  } else if end > 0 {
    prove not has_position(spans, end - 1)
    season_is_counted(history, subject, season, spans, done, end - 1)
  }
}

proof fn whole_season_is_counted(history: History, season: Season, spans: [Span]) {
  require history.are_spans_of(spans, season)

  spec (entries, lent) = (history.entries, history.trie.lent_during(spans))
  claim every subject: Text {
    season_count(entries, subject, season) == history.trie.loans_among(unindented(subject), lent)
      and own_count(entries, subject, season) == history.trie.own_loans(unindented(subject), lent)
  } by {
    season_is_counted(history, subject, season, spans, spans.size, entries.size)
  }
}

// What one more span adds to a count.
proof fn next_span_is_counted(
  history: History,
  subject: [u8],
  season: Season,
  spans: [Span],
  at: Int,
) {
  require history.are_spans_of(spans, season), 0 <= at < spans.size

  spec (trie, entries, span) = (history.trie, history.entries, spans[at])
  spec before = trie.loans_among(unindented(subject), trie.lent_during(spans[..at]))
  spec after = trie.loans_among(unindented(subject), trie.lent_during(spans[..at + 1]))
  claim before == season_count(entries[..span.start], subject, season)
  claim after == before + trie.loans_in(unindented(subject), span)
  claim after <= season_count(entries, subject, season), after <= entries.size
  claim span.end <= entries.size
  claim every position in span.start..span.end { season.has(entries[position].date) }

  season_is_counted(history, subject, season, spans, at, span.start)
  season_is_counted(history, subject, season, spans, at + 1, span.end)
  inside_is_counted(history, subject, season, span.start, span.end)
}

proof fn season_is_listed(history: History, season: Season, spans: [Span], done: Int, end: Int) {
  require history.are_spans_of(spans, season)
  require 0 <= end <= history.entries.size, 0 <= done <= spans.size
  require done == 0 or spans[done - 1].start < end
  require done == spans.size or end <= spans[done].start
  decreases end
  claim range_list(0, end).filter(at => history.entries[at].is_during("", season))
    == if done == 0 {
      []
    } else {
      positions_in(spans[..done - 1])
        + range_list(spans[done - 1].start, min(end, spans[done - 1].end))
    }

  if end > 0 {
    is_first = done > 0 and spans[done - 1].start == end - 1
    season_is_listed(history, season, spans, done - Int(is_first), end - 1)
    prove has_position(spans, end - 1) == (done > 0 and end <= spans[done - 1].end)
  }
}
