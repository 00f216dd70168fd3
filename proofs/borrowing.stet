// Why the trie's answers about a span of positions are answers about a period's loans.
part of borrowing

spec fn History.is_span_of(self, span: Span, period: Period) -> Bool {
  span.end <= @entries.size and every position in 0..@entries.size {
    (span.start <= position < span.end) == (period.first <= @entries[position].date <= period.last)
  }
}

proof fn period_is_counted(history: History, subject: [u8], period: Period, span: Span, end: Int) {
  require history.is_span_of(span, period), 0 <= end <= history.entries.size
  decreases end

  spec marks = history.trie.marks()
  claim count_in(history.entries[..end], subject, period)
    == loans_until(marks, unindented(subject), end.clamp(span.start, span.end))
      - loans_until(marks, unindented(subject), span.start)

  if end > 0 { period_is_counted(history, subject, period, span, end - 1) }
}

proof fn span_is_listed(history: History, period: Period, span: Span, end: Int) {
  require history.is_span_of(span, period), 0 <= end <= history.entries.size
  decreases end
  claim range_list(0, end).filter(at => history.entries[at].is_in("", period))
    == range_list(span.start, min(end, span.end))

  if end > 0 { span_is_listed(history, period, span, end - 1) }
}

proof fn every_subject_is_counted(history: History, period: Period, span: Span) {
  require history.is_span_of(span, period)

  spec lent = history.trie.lent_in(span)
  claim every subject: Text {
    count_in(history.entries, subject, period)
      == history.trie.loans_among(unindented(subject), lent)
  } by {
    period_is_counted(history, subject, period, span, history.entries.size)
    span_is_lent(history.trie, unindented(subject), span.start, span.end)
  }

  claim every subject: Text {
    history.entries.count(entry => entry.is_in(subject, period) and entry.is_own(subject))
      == history.trie.own_loans(unindented(subject), lent)
  } by {
    own_loans_are_counted(history, subject, period, span, history.entries.size)
    span_is_lent(history.trie, unindented(subject), span.start, span.end)
  }
}

proof fn own_loans_are_counted(
  history: History,
  subject: [u8],
  period: Period,
  span: Span,
  end: Int,
) {
  require history.is_span_of(span, period), 0 <= end <= history.entries.size
  decreases end

  spec marks = history.trie.marks()[span.start..end.clamp(span.start, span.end)]
  claim history.entries[..end].count(
    entry => entry.is_in(subject, period) and entry.is_own(subject)
  ) == marks.count(mark => is_own(mark, unindented(subject)))

  if end > 0 {
    own_loans_are_counted(history, subject, period, span, end - 1)
  }
}
