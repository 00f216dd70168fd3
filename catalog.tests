import random
import ./mark_keys { scrambled }

// Marks of every size up to well past the longest short one, which often differ only at the end,
// or in their indents.
fn similar_marks(edit rng: random.Rng, size: Size) -> List<Text> {
  List.filled_by(size, _ => {
    var mark = " ".repeat([0, 0, 1, 2, 13, 24][rng.below(6)]) + "7".repeat(rng.below(28))
    for _ in 0..rng.below(4) { mark.add(["7", "8", "\u{0}", "é"][rng.below(4)]) }
    mark
  })
}

fn bare(mark: Str) -> Text { mark.trim_start_chars(" ") }

fn expect_shelved(marks: [Text]) {
  var catalog = Catalog.new()
  for mark in marks {
    expect catalog.has_room_for(mark)
    catalog.add(mark)
  }

  Shelved { text, starts, loans_before, sequence, .. } = catalog.finish()
  shelf = List.filled_by(starts.size - 1, number => Text(text[starts[number]..starts[number + 1]]))
  expect shelf == Set.of(marks).keys().sorted_by(mark => bare(mark))
  expect sequence.map(number => shelf[number]) == marks

  in_order = sequence.sorted()
  for number in 0..shelf.size {
    expect loans_before[number] == in_order.partition_point(other => other < number)
  }

  expect loans_before.last() == marks.size
}

test "each mark is shelved once, and in order" (seed: u32, size: u8) {
  var rng = random.new(seed)
  expect_shelved(similar_marks(edit rng, 2 * Int(size)))
}

test "any text can be a mark" (marks: List<Text>) { expect_shelved(marks + marks) }

test "the loans can end at the edge of a batch, or fill many" {
  var rng = random.new(3)
  expect_shelved(List.filled_by(each(31, 32, 33, 96, 16_000), _ => "{rng.below(12_000)}"))
}

fn expect_fills_up(capacity: Capacity, marks: [Text]) {
  var catalog = Catalog.new(capacity), added = List<Text>(), known = Set<Text>()

  // Each mark is offered twice, since a known one has to be found once the catalog is full.
  for mark in marks + marks {
    has_room = known.size < capacity or known.has(mark)
    expect catalog.has_room_for(mark) == has_room
    if has_room {
      catalog.add(mark)
      added.push(mark)
      known.add(mark)
    }
  }

  Shelved { text, starts, sequence, .. } = catalog.finish()
  expect sequence.map(number => Text(text[starts[number]..starts[number + 1]])) == added
}

test "a catalog fills up at exactly its capacity, and still takes the marks that it has" (
  seed: u32,
  size: u8,
) {
  var rng = random.new(seed)
  capacity = 1 + Int(size)
  expect_fills_up(capacity, similar_marks(edit rng, 3 * capacity))
}

fn hash_of_mark(mark: Str) -> u64 {
  var key = blank_key
  write_short_key(mark, edit key)
  hash_of(key)
}

// If each of these searched past all the earlier ones, the test would run out of time.
test "marks that were chosen to crowd one part of the table are added quickly" {
  var catalog = Catalog.new(), tried = 0, added = 0
  while added < 200_000 {
    tried += 1
    mark = "{tried}"
    if hash_of_mark(mark) % (1 << 19) < 1 << 16 {
      catalog.add(mark)
      added += 1
    }
  }

  expect catalog.finish().starts.size == added + 1
}

// These all have the same hash, since each one's second eight bytes cancel its first eight.
const colliding_marks: List<Text> = List.filled_by(50_000, n => n.zero_pad(8)).filter_map(first => {
  concat([first, scrambled(first.bytes.load_le64(0)).le_bytes()[..]]).into_text()
})

test "marks that all have one hash are told apart, and found again" (seed: u32, size: u8) {
  expect Set.of(colliding_marks.map(mark => hash_of_mark(mark))).size == 1
  expect colliding_marks.size > 4 * longest_search

  var rng = random.new(seed)
  var marks = similar_marks(edit rng, size)
  for _ in 0..2 * Int(size) { marks.push(colliding_marks[rng.below(colliding_marks.size)]) }
  rng.shuffle(edit marks)
  expect_shelved(marks + marks)
  expect_fills_up(1 + Int(size), marks)
}
