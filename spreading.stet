// Parallel loops that keep a small job on the caller's core, since waking the others would take
// longer than the job does.
import parallel

const items_per_task = 8192

// Building and unpacking do only a few instructions for each loan, so a task needs more of those.
pub const loans_per_task = 65_536

// Returns the list of `size_at(0)` to `size_at(count - 1)`.
pub inline fn sizes(count: Size, size_at: pure fn(Size) -> Size) -> List<Size> {
  claim result.size == count, every at in 0..count { result[at] == size_at(at) }

  var list = List.filled(count, Size(0))
  list.parallel_chunks(items_per_task, (start, edit chunk) => {
    for at in 0..chunk.size { chunk[at] = size_at(start + at) }
  })

  list
}

// Does two jobs, which between them go through about this many items. Put first the one that needs
// more scratch memory, since it stays on the caller's core, and other cores keep what they free.
pub inline fn both<A: Owned, B: Owned>(
  items: Size,
  first: pure fn() -> A,
  second: pure fn() -> B,
) -> (A, B) {
  if items > items_per_task { parallel.both_complete(first, second) } else { (first(), second()) }
}

// Does two jobs at once, each on its own part of a list.
pub inline fn both_parts<T: Any, R: Owned>(
  edit front: [T],
  edit back: [T],
  first: pure fn(edit [T]) -> R,
  second: pure fn(edit [T]) -> R,
) -> (R, R) {
  parallel.both_complete(() => first(edit front), () => second(edit back))
}
