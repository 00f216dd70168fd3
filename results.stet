// What the questions about subdivisions return, and the words in which claims rank those. Each name
// is borrowed from the History.

// A narrower subject, and its loans in the period or the season that was asked about.
pub data Subdivision { subject: Str, loans: Size }

// How a subject's loans in a period or a season are divided.
pub data Breakdown {
  // The loans that are in none of the subdivisions.
  own: Size,
  // Those that have any of the loans, in shelf order.
  subdivisions: List<Subdivision>,
}

// A narrower subject, and its loans in each of two seasons.
pub data Riser { subject: Str, first: Size, second: Size }

// It has more loans than the other, or as many and is earlier on the shelf.
pub spec fn Subdivision.is_ahead_of(self, other: [u8], loans: Int) -> Bool {
  @loans > loans or (@loans == loans and @subject.bytes.less(other))
}

// The list has this subdivision, or else it's full of others that are ahead of it.
pub spec fn has_or_outranks(listed: [Subdivision], limit: Int, name: Text, loans: Int) -> Bool {
  (any found in listed { found.subject == name })
    or (listed.size == limit and every found in listed { found.is_ahead_of(name, loans) })
}

pub spec fn Riser.gain(self) -> Int { @second - @first }

// It gained more than the other, or as much and is earlier on the shelf.
pub spec fn Riser.is_ahead_of(self, other: [u8], gain: Int) -> Bool {
  @gain() > gain or (@gain() == gain and @subject.bytes.less(other))
}

// The list has this subdivision, or else it's full of others that are ahead of it.
pub spec fn has_or_outgains(listed: [Riser], limit: Int, name: Text, gain: Int) -> Bool {
  (any found in listed { found.subject == name })
    or (listed.size == limit and every found in listed { found.is_ahead_of(name, gain) })
}
