// Goes through the spans that are being read back, and chooses how much of the list to unpack for
// each. That's just the span, unless the forecast says that going on like that would be too slow.
import ./calendar { Span, are_in_order, positions_in }
import ./forecast { Forecast, Work }
import ./trie { Trie, Unpacked }

// Saying this in a type saves the reader a guard on each loan.
pub type NonEmptySpan = Span where it.start < it.end

pub type Unpacker {
  spans: List<Span>,
  // The index of the first span that hasn't been handed out.
  next: Size,
  forecast: Forecast,
  // What was last unpacked, which may go on through later spans.
  pub readonly unpacked: Unpacked,
}
  claim @next <= @spans.size, @next == @spans.size or @unpacked.start <= @spans[@next].start

pub spec fn Unpacker.is_for(self, trie: Trie) -> Bool {
  are_in_order(@spans, trie.sequence.size) and @unpacked.is_from(trie)
}

// The span's marks are unpacked, and it ends before the next one starts.
pub spec fn Unpacker.is_at(self, span: Span) -> Bool {
  @unpacked.start <= span.start
    and span.end <= @unpacked.end()
    and (@next == @spans.size or span.end <= @spans[@next].start)
}

// The positions in the spans that haven't been handed out.
pub spec fn Unpacker.remaining(self) -> List<Int> { positions_in(@spans[@next..]) }

// The spans are in the trie's list, which has this many loans.
pub inline fn Unpacker.new(trie: Trie, take spans: List<Span>, loans: Size) -> Unpacker {
  proved require are_in_order(spans, trie.sequence.size)
  claim never panics
  claim result.is_for(trie), result.remaining() == positions_in(spans)
  claim result.is_at(Span { start: 0, end: 0 })

  forecast = trie.forecast(spans, loans)
  Unpacker { spans, next: 0, forecast, unpacked: Unpacked { start: 0, marks: [], work: Work {} } }
}

// Returns the next span with its marks unpacked, or none if there are no more.
pub inline fn Unpacker.next_span(edit self, trie: Trie) -> NonEmptySpan? {
  proved require @is_for(trie)
  claim never panics
  claim @is_for(trie)
  claim if result is some(span) {
    @is_at(span) and (old self).remaining() == range_list(span.start, span.end) + @remaining()
  } else {
    @remaining() == [] and identical(self, old self)
  }

  span = try @spans.get(@next)
  if span.end > @unpacked.end() {
    // Unpacking all the rest at once, gaps and all, is never more work than the whole list is.
    end = if @forecast.is_too_slow { @spans[@spans.size - 1].end } else { span.end }
    @unpacked = trie.unpack(Span { start: span.start, end })
    @forecast.note(span, @unpacked.work)
  }

  @next += 1
  NonEmptySpan(span)
}
