// The questions that are asked of a season. Each keeps the rules that it has for a period.
part of borrowing

pub spec fn Entry.is_during(self, subject: [u8], season: Season) -> Bool {
  subject.is_prefix_of(@mark.bytes) and season.has(@date)
}

// Counts a subject's loans in a season by hand.
pub spec fn season_count(entries: [Entry], subject: [u8], season: Season) -> Int {
  entries.count(entry => entry.is_during(subject, season))
}

// Counts the season's loans whose shelf marks begin with the subject.
pub fn History.count_during(self, subject: Str, season: Season) -> Size {
  claim never panics
  claim terminates
  claim result == season_count(@entries, subject, season)

  var loans = 0
  for span in @calendar.spans(season) { loans += @trie.count(subject, span) }
  loans
}
