// The words in which the trie's claims say what a question about subdivisions has to return.
part of trie

// The loans that a question is about. A subdivision's gain is how many more of those it has than of
// the baseline's. Only the risers have a baseline, so in any other list a gain is all of its loans.
pub spec data Asked { lent: List<MarkNumber>, baseline: List<MarkNumber> }

pub spec fn only(lent: [MarkNumber]) -> Asked { Asked { lent, baseline: [] } }

pub spec fn Trie.gain(self, name: [u8], asked: Asked) -> Int {
  @loans_among(name, asked.lent) - @loans_among(name, asked.baseline)
}

// These are the subject's subdivisions that have the most of some loans, in any order.
pub spec fn Trie.are_busiest(
  self,
  listed: [Subdivision],
  subject: [u8],
  levels: Int,
  limit: Int,
  lent: [MarkNumber],
) -> Bool {
  listed.size <= limit
    and (every found in listed {
      is_subdivision(found.subject, subject, levels)
        and 0 < found.loans == @loans_among(found.subject, lent)
    })
    and every name: Text {
      if is_subdivision(name, subject, levels) and @loans_among(name, lent) > 0 {
        has_or_outranks(listed, limit, name, @loans_among(name, lent))
      }
    }
}

pub spec fn is_ranked(listed: [Subdivision]) -> Bool {
  every j in 0..listed.size {
    every i in 0..j { listed[i].is_ahead_of(listed[j].subject, listed[j].loans) }
  }
}

// This is how the subject's share of some loans is divided.
pub spec fn Trie.is_breakdown(self, parts: Breakdown, subject: [u8], lent: [MarkNumber]) -> Bool {
  listed = parts.subdivisions
  parts.own == @own_loans(subject, lent)
    and parts.own + listed.sum(found => found.loans) == @loans_among(subject, lent)
    and @are_busiest(listed, subject, 1, no_limit, lent)
    and listed.size < no_limit
    and every j in 0..listed.size {
      every i in 0..j { listed[i].subject.bytes.less(listed[j].subject.bytes) }
    }
}

pub spec fn Trie.own_loans(self, subject: [u8], lent: [MarkNumber]) -> Int {
  lent.count(mark => mark < @shelf.size and is_own(@shelf.marks[mark], subject))
}

// These are the tallies of the subject's subdivisions that gained most, in any order.
spec fn Trie.are_leaders(
  self,
  tallies: [Tally],
  subject: [u8],
  levels: Int,
  limit: Int,
  asked: Asked,
) -> Bool {
  depth = level_count(subject) + levels
  tallies.size <= limit
    and (every tally in tallies {
      name = @name(tally.first_mark, depth)
      @can_name(tally, subject, levels)
        and is_subdivision(name, subject, levels)
        and tally.loans == @loans_among(name, asked.lent)
        and tally.baseline == @loans_among(name, asked.baseline)
        and tally.gain() > 0
    })
    and every name: Text {
      if is_subdivision(name, subject, levels) and @gain(name, asked) > 0 {
        (any tally in tallies { @name(tally.first_mark, depth) == name.bytes })
          or (tallies.size == limit
            and every tally in tallies { @is_ahead(tally, depth, name, @gain(name, asked)) })
      }
    }
}

// The tally's first mark is under the subject, and goes on for this many more levels.
spec fn Trie.can_name(self, tally: Tally, subject: [u8], levels: Int) -> Bool {
  @begins(tally.first_mark, subject) and @is_deep(tally.first_mark, level_count(subject) + levels)
}

// The tally gained more than the other subdivision, or as much and is earlier on the shelf. Its own
// name has `depth` levels.
spec fn Trie.is_ahead(self, tally: Tally, depth: Int, other: [u8], gain: Int) -> Bool {
  tally.gain() > gain or (tally.gain() == gain and @name(tally.first_mark, depth).less(other))
}

spec fn Trie.are_ranked(self, tallies: [Tally], depth: Int) -> Bool {
  every j in 0..tallies.size {
    every i in 0..j {
      @is_ahead(tallies[i], depth, @name(tallies[j].first_mark, depth), tallies[j].gain())
    }
  }
}
