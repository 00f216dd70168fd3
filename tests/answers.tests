// Puts the package's answers in plain forms, which a test can write out or get from the model.
import borrowing { Breakdown, Loans, Riser, Subdivision }

pub fn pairs(subdivisions: [Subdivision]) -> List<(Text, Int)> {
  subdivisions.map(found => (Text(found.subject), Int(found.loans)))
}

// The subject's own loans, and its subdivisions'.
pub fn parts(breakdown: Breakdown) -> (Int, List<(Text, Int)>) {
  (breakdown.own, pairs(breakdown.subdivisions))
}

pub fn rows(risers: [Riser]) -> List<(Text, Int, Int)> {
  risers.map(found => (Text(found.subject), Int(found.first), Int(found.second)))
}

pub fn positions_of(take loans: Loans) -> List<Int> { (take loans).map(loan => Int(loan.position)) }
