import random
import ./catalog { Catalog }

test "a trie is the same however its building is shared out" (seed: u32, size: u8, task_size: u8) {
  var rng = random.new(seed), catalog = Catalog.new()
  for _ in 0..3 * Int(size) { catalog.add("{rng.below(1 + rng.below(300))}") }
  shelved = catalog.finish()
  expect Trie(shelved, task_size) == Trie(shelved)
}
