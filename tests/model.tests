// Answers each question by reading through a plain list. It shares no code with the package.
import borrowing { Period }
import ./samples { Entry }

// The positions of the subject's loans in the period.
pub fn positions(entries: [Entry], subject: Str, period: Period) -> List<Int> {
  var found = List<Int>()
  for position, entry in entries {
    if period.first <= entry.date <= period.last and entry.mark.starts_with(subject) {
      found.push(position)
    }
  }

  found
}
