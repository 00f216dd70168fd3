// Puts a catalog's marks in shelf order, and numbers them again in that order.
part of catalog

pub data Shelved {
  // Each different mark once, in byte order.
  text: Text,
  // Where each mark starts in the text, and then where the last one ends.
  starts: List<Size>,
  // For each mark, the loans of all the marks before it, and then the total.
  loans_before: List<Size>,
  // Each loan's mark, in time order.
  sequence: List<MarkNumber>,
}

// A mark to be sorted. Its first eight bytes settle most comparisons.
type Card { beginning: u64, number: MarkNumber }

pub fn Catalog.finish(take self) -> Shelved {
  var catalog = self
  catalog.number_waiting()
  Catalog { index, long_marks, numbered, .. } = take catalog
  Index { keys, .. } = take index
  cards = sorted_cards(keys, long_marks)

  var bytes = List<u8>(), starts = List.filled(keys.size + 1, Size(0))
  var renumbered = List.filled(keys.size, MarkNumber(0))
  for place, card in cards {
    if cards.get(place + 32) is some(later) { keys.prefetch(later.number) }
    bytes.extend(spelling(keys[card.number], long_marks))
    starts[place + 1] = bytes.size
    renumbered[card.number] = MarkNumber(place)
  }

  bytes.shrink_to_fit()
  text = bytes.into_text() else panic("each mark was text")

  var sequence = numbered
  sequence.parallel_chunks(65_536, (_, edit chunk) => {
    for edit number in chunk { number = renumbered[number] }
  })

  var loans_before = List.filled(keys.size + 1, Size(0))
  for number in sequence { loans_before[number + 1] += 1 }
  for number in 0..keys.size { loans_before[number + 1] += loans_before[number] }
  Shelved { text, starts, loans_before, sequence }
}

fn sorted_cards(keys: [Key], long_marks: Map<Text, ()>) -> List<Card> {
  var cards = List.filled_by(keys.size, number => {
    Card { beginning: keys[number].load_be64(0), number: MarkNumber(number) }
  })

  parallel.sort_with(edit cards, (a, b) => {
    if a.beginning != b.beginning { return a.beginning < b.beginning }
    spelling(keys[a.number], long_marks).less(spelling(keys[b.number], long_marks))
  })

  cards
}

inline fn spelling(key: read Key, long_marks: Map<Text, ()>) -> [u8] {
  if key[23] != long_tag { return key[..key[23]] }
  long_marks.key_at(Int(key.load_be64(16) >> 8)).bytes
}
