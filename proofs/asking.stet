// The words in which the trie's claims say what a question about subdivisions has to return.
part of trie

// The loans that a question is about. Risers are ranked by how many more of those they have than of
// the baseline's, and the busiest are the risers from an empty baseline.
pub spec data Asked { lent: List<MarkNumber>, baseline: List<MarkNumber> }

pub spec fn only(lent: [MarkNumber]) -> Asked { Asked { lent, baseline: [] } }

pub spec fn Trie.gain(self, name: [u8], asked: Asked) -> Int {
  @loans_among(name, asked.lent) - @loans_among(name, asked.baseline)
}

// These are the subject's subdivisions that gained most, each with its gain, in any order.
pub spec fn Trie.are_busiest(
  self,
  listed: [Subdivision],
  subject: [u8],
  levels: Int,
  limit: Int,
  asked: Asked,
) -> Bool {
  listed.size <= limit
    and (every found in listed {
      is_subdivision(found.subject, subject, levels)
        and 0 < found.loans == @gain(found.subject, asked)
    })
    and every name: Text {
      if is_subdivision(name, subject, levels) and @gain(name, asked) > 0 {
        has_or_outranks(listed, limit, name, @gain(name, asked))
      }
    }
}

pub spec fn is_ranked(listed: [Subdivision]) -> Bool {
  every j in 0..listed.size {
    every i in 0..j { listed[i].is_ahead_of(listed[j].subject, listed[j].loans) }
  }
}

// This is how the subject's share of some loans is divided.
pub spec fn Trie.is_breakdown(self, parts: Breakdown, subject: [u8], lent: [MarkNumber]) -> Bool {
  listed = parts.subdivisions
  parts.own == @own_loans(subject, lent)
    and parts.own + listed.sum(found => found.loans) == @loans_among(subject, lent)
    and @are_busiest(listed, subject, 1, no_limit, only(lent))
    and listed.size < no_limit
    and every j in 0..listed.size {
      every i in 0..j { listed[i].subject.bytes.less(listed[j].subject.bytes) }
    }
}

pub spec fn Trie.own_loans(self, subject: [u8], lent: [MarkNumber]) -> Int {
  lent.count(mark => mark < @shelf.size and is_own(@shelf.marks[mark], subject))
}
