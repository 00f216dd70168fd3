// Finds the subdivisions that gained the most loans from one season to another.
part of trie

// A narrower subject, and its loans in each of two seasons. The name is borrowed from the History.
pub data Riser { subject: Str, first: Size, second: Size }

pub spec fn Riser.gain(self) -> Int { @second - @first }

// It gained more than the other, or as much and is earlier on the shelf.
pub spec fn Riser.is_ahead_of(self, other: [u8], gain: Int) -> Bool {
  @gain() > gain or (@gain() == gain and @subject.bytes.less(other))
}

// The list has this subdivision, or else it's full of others that are ahead of it.
pub spec fn has_or_outgains(listed: [Riser], limit: Int, name: Text, gain: Int) -> Bool {
  (any found in listed { found.subject == name })
    or (listed.size == limit and every found in listed { found.is_ahead_of(name, gain) })
}

pub fn Trie.risers(
  self,
  subject: Str,
  first: [Span],
  second: [Span],
  limit: Size,
  levels: Size,
) -> List<Riser> {
  spec asked = Asked { lent: @lent_during(second), baseline: @lent_during(first) }

  from self
  proved require are_in_order(first, @sequence.size), are_in_order(second, @sequence.size)
  proved require levels > 0
  claim never panics
  claim result.size <= limit
  claim every found in result {
    is_subdivision(found.subject, subject, levels)
      and found.gain() > 0
      and found.first == @loans_among(found.subject, asked.baseline)
      and found.second == @loans_among(found.subject, asked.lent)
  }

  claim every name: Text {
    if is_subdivision(name, subject, levels) and @gain(name, asked) > 0 {
      has_or_outgains(result, limit, name, @gain(name, asked))
    }
  }

  claim every j in 0..result.size {
    every i in 0..j { result[i].is_ahead_of(result[j].subject, result[j].gain()) }
  }

  if limit == 0 { return [] }
  top = @find_bundle(subject, second, first) else return []
  (gains, tallies) = @leaders(top, subject, limit, levels, proof_only(asked))
  List.filled_by(gains.size, at => {
    baseline = tallies[at].baseline
    Riser { subject: gains[at].subject, first: baseline, second: baseline + gains[at].loans }
  })
}
