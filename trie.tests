import random
import ./catalog { Catalog }

fn any_loans(seed: Int, size: Size) -> Shelved {
  var rng = random.new(seed), catalog = Catalog.new()
  for _ in 0..size { catalog.add("{rng.below(1 + rng.below(300))}") }
  catalog.finish()
}

fn marks_of(trie: Trie) -> List<(Text, Int)> {
  List.filled_by(trie.shelf.size, at => (Text(trie.shelf.mark(at)), trie.shelf.levels(at)))
}

fn bits_of(trie: Trie) -> List<Bool> { List.filled_by(trie.bits.size, at => trie.bits.is_one(at)) }

test "a trie is the same however its building is shared out" (seed: u32, size: u8, task_size: u8) {
  shelved = any_loans(seed, 3 * Int(size))
  (shared_out, whole) = (Trie(shelved, task_size), Trie(shelved))
  expect marks_of(shared_out) == marks_of(whole)
  expect shared_out.forks == whole.forks and bits_of(shared_out) == bits_of(whole)
}

test "a span is read back however its unpacking is shared out" (
  seed: u32,
  start: u8,
  size: u8,
  task_size: u8,
) {
  shelved = any_loans(seed, 800)
  span = Span { start, end: start + 2 * Int(size) }
  expect Trie(shelved).unpack(span, task_size).marks == shelved.sequence[span.start..span.end]
}

test "the work of unpacking counts each branch that has loans, however it's shared out" (
  seed: u32,
  size: u8,
  task_size: u8,
) {
  loans = 1 + 3 * Int(size)
  trie = Trie(any_loans(seed, loans))
  expect trie.unpack(Span { start: 0, end: loans }, task_size).work
    == Work { branches: 2 * trie.shelf.size - 1, passes: trie.bits.size + loans }
}
