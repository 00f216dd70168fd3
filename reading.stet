// Reads back the loans of a period or a season. Only these calls unpack any of the list.
part of borrowing

// Reads back all of the period's loans in time order. It keeps four bytes for each of those loans,
// and at first takes two or three times that.
pub fn History.loans(self, period: Period = all_time) -> Loans {
  from self
  claim never panics
  claim terminates
  claim result.entries() == @entries
  claim result.remaining()
    == range_list(0, @entries.size).filter(at => @entries[at].is_in("", period))

  span = @span(period)
  proof span_is_listed(self, period, span, @entries.size)
  @start_reading(if span.size() > 0 { [span] } else { [] })
}

// Reads back all of the season's loans in time order. It unpacks one unbroken stretch at a time, or
// all the rest at once if that would be too slow, so it never takes much more time or memory than
// reading back the whole list.
pub fn History.loans_during(self, season: Season) -> Loans {
  from self
  claim never panics
  claim terminates
  claim result.entries() == @entries
  claim result.remaining()
    == range_list(0, @entries.size).filter(at => @entries[at].is_during("", season))

  spans = @spans(season)
  proof season_is_listed(self, season, spans, spans.size, @entries.size)
  @start_reading(spans)
}

// The first span is unpacked straight away, so that copies of the Loans don't each unpack it again.
inline fn History.start_reading(self, take spans: List<Span>) -> Loans {
  from self
  proved require are_in_order(spans, @entries.size)
  claim never panics
  claim result.entries() == @entries, result.remaining() == positions_in(spans)

  var unpacker = Unpacker(@trie, spans, @size())
  unread = unpacker.next_span(@trie) else Span { start: 0, end: 0 }
  Loans { history: self, unpacker, unread }
}

// Go through these with `for`, or call `list()`.
pub type Loans {
  history: read History,
  unpacker: Unpacker,
  // What's left of the span that's being read.
  unread: Span,
  // The last loan's date, and the position at which a later date takes over.
  date: Date = all_time.first,
  date_ends: Size = 0,
}
  claim @unpacker.is_for(@history.trie), @unpacker.is_at(@unread)
  claim every at in @unread.start..min(@date_ends, @history.entries.size) {
    @history.entries[at].date == @date
  }

// The whole list, and the positions in it that are still to come.
pub spec fn Loans.entries(self) -> List<Entry> { @history.entries }

pub spec fn Loans.remaining(self) -> List<Int> {
  range_list(@unread.start, @unread.end) + @unpacker.remaining()
}

pub Loans is Iterator {
  inline fn next(edit self) -> Loan? {
    claim never panics
    claim terminates
    claim @entries() == (old self).entries()
    claim if result is some(loan) {
      (old self).remaining() == [loan.position] + @remaining() and loan.is_from(@entries())
    } else {
      (old self).remaining() == [] and @remaining() == []
    }

    if @unread.size() == 0 { @unread = try @unpacker.next_span(@history.trie) }
    position = @unread.start
    @unread.start += 1
    if position >= @date_ends {
      @date = @history.calendar.date_at(position)
      @date_ends = @history.calendar.span(@date, @date).end
    }

    Loan { position, date: @date, mark: @history.trie.mark_in_turn(@unpacker.unpacked, position) }
  }
}
