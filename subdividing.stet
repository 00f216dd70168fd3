// Divides a subject's loans among its subdivisions.
//
// The forks have two sides and fall between bytes, while a subject has any number of subdivisions
// that are named by whole characters. So a branch is split until its marks agree on such a name.
part of trie

// A narrower subject, and its loans in some period. The name is borrowed from the History.
pub data Subdivision { subject: Str, loans: Size }

pub data Breakdown {
  // The loans that are in none of the subdivisions.
  own: Size,
  // Those that have loans in the period, in shelf order.
  subdivisions: List<Subdivision>,
}

pub fn Trie.breakdown(self, subject: Str, span: Span) -> Breakdown {
  from self

  var own = 0, subdivisions = List<Subdivision>(), waiting = List<Branch>()
  if @find(subject, span) is some(top) { waiting.push(top) }
  while waiting.pop() is some(branch) {
    if @subdivision_at(branch, subject, 1) is some(subdivision) {
      subdivisions.push(subdivision)
    } else if branch.node.is_fork() {
      @split(branch, child => waiting.push(child))
    } else {
      own += branch.span.size()
    }
  }

  Breakdown { own, subdivisions }
}

// Always splits the busiest branch that's waiting. No part of a branch can be busier than the
// whole, so the subdivisions come out in order, and quiet branches are never opened.
pub fn Trie.busiest(
  self,
  subject: Str,
  span: Span,
  limit: Size,
  levels: Size,
) -> List<Subdivision> {
  from self

  var found = List<Subdivision>(), waiting = Heap<Branch>()
  if @find(subject, span) is some(top) { waiting.push(top, is_ahead) }
  while found.size < limit {
    branch = waiting.pop(is_ahead) else break
    if @subdivision_at(branch, subject, levels) is some(subdivision) {
      found.push(subdivision)
    } else if branch.node.is_fork() {
      @split(branch, child => waiting.push(child, is_ahead))
    }
  }

  found
}

// Ties go by shelf order.
fn is_ahead(a: Branch, b: Branch) -> Bool {
  if a.span.size() != b.span.size() { return a.span.size() > b.span.size() }
  a.node.first_mark < b.node.first_mark
}

// Visits the right child and then the left one, leaving out one that has no loans in the period.
inline fn Trie.split(self, branch: Branch, visit: fn(Branch)) {
  (left, right) = @children(branch)
  for child in [right, left] {
    if child.span.size() == 0 { continue }
    @prefetch(child)
    visit(child)
  }
}

// Nearly all of a search's time goes on waiting for bits. A branch usually waits for its turn, so
// its own can be on their way meanwhile.
inline fn Trie.prefetch(self, branch: Branch) {
  if not branch.node.is_fork() { return }
  start = @shift(branch.node.fork)
  @bits.prefetch(start + branch.span.start)
  @bits.prefetch(start + branch.span.end)
}

// Returns the subdivision that all of a branch's marks are in, if there is one. On the way down
// from the subject, the first branch to have one holds all of that subdivision's loans.
fn Trie.subdivision_at(self, branch: Branch, subject: Str, levels: Size) -> Subdivision? {
  from self

  // A level is at least a byte, which rules out most forks without loading a mark.
  fork_shared = if branch.node.is_fork() { @shared(branch.node.fork) } else { none }
  if fork_shared is some(size) and size - subject.size < levels { return none }

  mark = @shelf.mark(branch.node.first_mark)
  shared = fork_shared else mark.size
  var end = subject.size
  for _ in 0..levels { end = try level_end(mark.bytes[..shared], end) }
  Subdivision { subject: mark[..end], loans: branch.span.size() }
}

const punctuation = ascii_set_where(c => not c.is_digit() and not c.is_letter())

// Returns where the next level of a subject's name ends, which is after one character that isn't
// ASCII spacing or punctuation. Returns none if the bytes run out first.
fn level_end(beginning: [u8], start: Size) -> Size? {
  at = beginning.skip(start, punctuation)
  (_, size) = try beginning.decode_char(at)
  at + size
}
