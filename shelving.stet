// Puts a catalog's marks in shelf order, and numbers them again in that order.
part of catalog

pub data Shelved {
  // Each different mark once, in byte order.
  text: Text,
  // Where each mark starts in the text, and then where the last one ends.
  starts: List<Size>,
  // For each mark, the loans of all the marks before it, and then the total.
  loans_before: List<Size>,
  // Each loan's mark, in time order.
  sequence: List<MarkNumber>,
}

// A mark to be sorted. Its first twelve bytes settle most comparisons.
type Card { first: u64, second: u32, number: MarkNumber }

pub fn Catalog.finish(take self) -> Shelved {
  var catalog = self
  catalog.index.number_more(catalog.batch[..catalog.waiting], edit catalog.numbered)
  Catalog { index, long_marks, numbered, .. } = take catalog
  Index { keys, .. } = take index

  (cards, loans) = spreading.both(
    numbered.size,
    () => sorted_cards(keys, long_marks),
    () => loans_of_each(keys.size, numbered),
  )

  ((text, starts), (places, loans_before)) = spreading.both(
    cards.size,
    () => spelled_out(cards, keys, long_marks),
    () => (places_of(cards), running_totals(cards, loans)),
  )

  var sequence = numbered
  sequence.parallel_chunks(65_536, (_, edit chunk) => {
    for edit number in chunk { number = places[number] }
  })

  Shelved { text, starts, loans_before, sequence }
}

fn loans_of_each(marks: Size, sequence: [MarkNumber]) -> List<Size> {
  var loans = List.filled(marks, Size(0))
  for number in sequence { loans[number] += 1 }
  loans
}

fn sorted_cards(keys: [Key], long_marks: Map<Text, ()>) -> List<Card> {
  var cards = List.filled_by(keys.size, at => {
    Card { first: keys[at].load_be64(0), second: keys[at].load_be32(8), number: MarkNumber(at) }
  })

  parallel.sort_with(edit cards, (a, b) => {
    if (a.first == b.first) & (a.second == b.second) {
      return spelling(keys[a.number], long_marks).less(spelling(keys[b.number], long_marks))
    }

    (a.first < b.first) | ((a.first == b.first) & (a.second < b.second))
  })

  cards
}

// Returns the marks end to end, and where each starts.
fn spelled_out(cards: [Card], keys: [Key], long_marks: Map<Text, ()>) -> (Text, List<Size>) {
  var bytes = List<u8>(), starts = List.filled(cards.size + 1, Size(0))
  bytes.reserve_exact(keys.sum(key => spelling(key, long_marks).size))
  for place, card in cards {
    if cards.get(place + 32) is some(later) { keys.prefetch(later.number) }
    bytes.extend(spelling(keys[card.number], long_marks))
    starts[place + 1] = bytes.size
  }

  (bytes.into_text() else panic("each mark was text"), starts)
}

// Returns each mark's new number, by its old one.
fn places_of(cards: [Card]) -> List<MarkNumber> {
  var places = List.filled(cards.size, MarkNumber(0))
  for place, card in cards { places[card.number] = MarkNumber(place) }
  places
}

fn running_totals(cards: [Card], loans: [Size]) -> List<Size> {
  var totals = List.filled(cards.size + 1, Size(0))
  for place, card in cards { totals[place + 1] = totals[place] + loans[card.number] }
  totals
}

inline fn spelling(key: read Key, long_marks: Map<Text, ()>) -> [u8] {
  if key[23] != long_tag { return key[..key[23]] }
  long_marks.key_at(Int(key.load_be64(16) >> 8)).bytes
}
