// The questions that are asked of a season. Each keeps the rules that it has for a period.
part of borrowing

pub spec fn Entry.is_during(self, subject: [u8], season: Season) -> Bool {
  subject.is_prefix_of(@mark.bytes) and season.has(@date)
}

// Counts a subject's loans in a season by hand.
pub spec fn season_count(entries: [Entry], subject: [u8], season: Season) -> Int {
  entries.count(entry => entry.is_during(subject, season))
}

// Counts the season's loans whose shelf marks begin with the subject.
pub fn History.count_during(self, subject: Str, season: Season) -> Size {
  claim never panics
  claim terminates
  claim result == season_count(@entries, subject, season)

  var loans = 0
  for span in @calendar.spans(season) { loans += @trie.count(subject, span) }
  loans
}

// Returns the subject's nth loan in the season, counting from 0, or none if there's no such loan.
pub fn History.nth_during(self, subject: Str, n: Int, season: Season) -> Loan? {
  from self
  claim never panics
  claim terminates
  claim (result is not none) == (0 <= n < season_count(@entries, subject, season))
  claim if result is some(loan) {
    loan.is_from(@entries)
      and @entries[loan.position].is_during(subject, season)
      and season_count(@entries[..loan.position], subject, season) == n
  }

  if n < 0 { return none }
  var left = n
  for span in @calendar.spans(season) {
    loans = @trie.count(subject, span)
    if left < loans {
      (position, mark) = try @trie.nth(subject, span, left)
      return Loan { position, date: @calendar.date_at(position), mark }
    }

    left -= loans
  }

  none
}

// Reads back all of the season's loans in time order. It unpacks one unbroken stretch at a time.
pub fn History.loans_during(self, season: Season) -> Loans {
  from self
  claim never panics
  claim terminates
  claim result.entries() == @entries
  claim result.remaining()
    == range_list(0, @entries.size).filter(at => @entries[at].is_during("", season))

  Loans { history: self, marks: [], start: 0, position: 0, spans: @calendar.spans(season) }
}
