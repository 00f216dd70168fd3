// Guesses whether a season is too slow to unpack a span at a time. Each span has its own walk
// through the trie, so many short ones can cost far more than the whole list does. How much depends
// on their marks, so the guess goes by the spans that have been unpacked.
//
// Times are rough nanoseconds, and timed/reading.stet checks them. A bad guess only costs time.
import ./calendar { Span }
import ./spreading { loans_per_task }

// The branches that unpacking reached, and the loans that passed through them.
pub data Work { branches: Int = 0, passes: Int = 0 }

pub inline fn Work.plus(self, other: Work) -> Work {
  Work { branches: @branches +% other.branches, passes: @passes +% other.passes }
}

// Handing a loan to the caller, and reaching a branch that's in the cache or one that isn't. A loan
// takes about 1 to pass through a branch.
const loan_time = 10.0
const near_branch_time = 50.0
const far_branch_time = 100.0

// Branches are in the cache if the trie has few marks, or the loans' marks are near each other.
const cached_marks = 65_536
const near_marks = 128

// Unpacking shares out a large span among the cores, whose number a package can't ask.
const likely_cores = 4.0

// The time to unpack some loans, in a trie that has this many marks.
fn Work.time(self, loans: Size, marks: Size) -> F64 {
  is_scattered = marks > cached_marks and loans < marks / near_marks
  branch_time = if is_scattered { far_branch_time } else { near_branch_time }
  tasks = if loans > loans_per_task { F64(loans) / F64(loans_per_task / 2) } else { 1.0 }
  (F64(@branches) * branch_time + F64(@passes)) / min(tasks, likely_cores)
}

pub type Forecast {
  marks: Size,
  // The time to read back the whole list, less what the season's spans have taken so far.
  time_left: F64,
  spans_left: F64,
  loans_left: F64,
  // The spans that are left look like taking longer than that.
  pub readonly is_too_slow: Bool = false,
}

// `whole` is the work of unpacking the whole list, which has this many loans and different marks.
pub fn Forecast.new(spans: [Span], loans: Size, marks: Size, whole: Work) -> Forecast {
  Forecast {
    marks,
    time_left: whole.time(loans, marks) + F64(loans) * loan_time,
    spans_left: F64(spans.size),
    loans_left: spans.sum(span => F64(span.size())),
  }
}

// Notes the work of the next span, and decides about the rest.
//
// A longer span than this one should take at least as long, and a shorter one at least as long for
// each loan. So one stray day doesn't make some terms look slow, nor one term some days.
pub fn Forecast.note(edit self, span: Span, work: Work) {
  time = work.time(span.size(), @marks)
  @time_left -= time
  @spans_left -= 1.0
  @loans_left -= F64(span.size())
  @is_too_slow = time * min(@spans_left, @loans_left / F64(span.size())) > @time_left
}
