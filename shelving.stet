// Puts a catalog's marks in shelf order, and numbers them again in that order. The order passes
// over indents, so twins, which are marks that differ only in those, end up side by side.
part of catalog

pub data Shelved {
  // Each different mark once, as it was given, in shelf order.
  text: Text,
  // Where each mark starts in the text, and then where the last one ends.
  starts: List<Size>,
  // For each mark, the loans of all the marks before it, and then the total.
  loans_before: List<Size>,
  // Each loan's mark, in time order.
  sequence: List<MarkNumber>,
  marks: ProofOnly<List<Text>>,
}

pub spec fn Shelved.is_valid(self) -> Bool {
  spells(@text, @starts, @marks)
    and is_in_shelf_order(all_unindented(@marks))
    and @marks.size <= u32.max_value()
    and (every number in @sequence { number < @marks.size })
    and @loans_before.size == @marks.size + 1
    and every mark in 0..@loans_before.size { @loans_before[mark] == loans_below(@sequence, mark) }
}

pub spec fn spells(text: [u8], starts: [Size], marks: [Text]) -> Bool {
  starts.size == marks.size + 1 and starts[0] == 0 and every at in 0..marks.size {
    starts[at] <= starts[at + 1] <= text.size
      and text[starts[at]..starts[at + 1]] == marks[at].bytes
  }
}

// Twins are the same without their indents, so a mark may come more than once.
pub spec fn is_in_shelf_order(marks: [Text]) -> Bool {
  opaque

  every j in 0..marks.size {
    every i in 0..j { not marks[j].bytes.less(marks[i].bytes) }
  }
}

spec fn is_shelved_before(a: [u8], b: [u8]) -> Bool { unindented(a).less(unindented(b)) }

pub spec fn loans_below(sequence: [MarkNumber], mark: Int) -> Int {
  sequence.count(each => each < mark)
}

// A mark to be sorted. Its head, which is kept here as two numbers, settles most comparisons.
type Card { first: u64, second: u32, number: MarkNumber }

pub fn Catalog.finish(take self) -> Shelved {
  claim result.is_valid(), result.sequence.size == @added.size
  claim every at in 0..@added.size { result.marks[result.sequence[at]] == @added[at] }

  spec added = @added
  marks: ProofOnly<List<Text>> = proof_only(different(added))
  spec seen = @index.seen + @batch[..@waiting]
  prove are_keys_of(seen, added, @long_marks)
  proof different_keys(seen, added, @long_marks)
  proof different_grows(seen, @numbered.size)
  var index = take @index, numbered = take @numbered
  index.number_more(@batch[..@waiting], edit numbered)
  long_marks = take @long_marks
  Index { keys, .. } = take index
  prove every at in 0..added.size { marks.get(numbered[at]) == added[at] } by {
    keys_match_marks(keys[numbered[at]], marks[numbered[at]], seen[at], added[at], long_marks)
  }

  (cards, loans) = spreading.both(
    numbered.size,
    () => sorted_cards(keys, long_marks, marks),
    () => loans_of_each(keys.size, numbered),
  )

  ((text, starts), (places, loans_before)) = spreading.both(
    cards.size,
    () => spelled_out(cards, keys, long_marks, marks),
    () => (places_of(cards), running_totals(cards, loans)),
  )

  spec before = numbered
  sequence = renumbered(numbered, places)
  prove every at in 0..before.size {
    sequence[at] < cards.size and cards[sequence[at]].number == before[at]
  }

  prove every at in 0..cards.size {
    loans[cards[at].number] == sequence.count(each => each == at)
  } by {
    renumbering_keeps_counts(before, sequence, cards[at].number, at)
  }

  prove every mark in 0..loans_before.size {
    loans_before[mark] == loans_below(sequence, mark)
  } by {
    totals_count_loans(loans_before, sequence, mark)
  }

  Shelved { text, starts, loans_before, sequence, marks: proof_only(marks_on(cards, marks)) }
}

fn renumbered(take numbers: List<MarkNumber>, places: [MarkNumber]) -> List<MarkNumber> {
  claim result.size == numbers.size
  claim every at in 0..numbers.size { places.get(numbers[at]) == result[at] }

  var sequence = numbers
  sequence.parallel_chunks(spreading.loans_per_task, (_, edit chunk) => {
    for edit number in chunk { number = places[number] }
  })

  sequence
}

fn loans_of_each(marks: Size, sequence: [MarkNumber]) -> List<Size> {
  claim result.size == marks
  claim every mark in 0..marks { result[mark] == sequence.count(each => each == mark) }

  var loans = List.filled(marks, Size(0))
  for number in sequence { loans[number] += 1 }

  loans
}

fn sorted_cards(
  keys: [Key],
  long_marks: Map<Text, ()>,
  marks: ProofOnly<List<Text>>,
) -> List<Card> {
  proved require are_keys_of(keys, marks, long_marks), keys.size <= u32.max_value()
  claim result.size == keys.size, is_deck(result)
  claim is_in_shelf_order(all_unindented(marks_on(result, marks)))

  var cards = List.filled_by(keys.size, at => {
    head = head_of(keys[at], long_marks)
    Card { first: head.load_be64(0), second: head.load_be32(8), number: MarkNumber(at) }
  })

  // A sort may compare one mark with all the others, so an indent that can be of any width is
  // measured just once. A comparison then reads no more than the shorter of its two marks.
  indents = List.filled_by(long_marks.size, at => indent_of(long_marks.key_at(at)))

  // These are what `is_before` needs.
  prove are_indents_of(indents, long_marks)
  spec unsorted = cards
  prove every card in cards { is_card_for(card, keys, long_marks) }
  prove every a in cards {
    every b in cards {
      is_before(a, b, keys, long_marks, indents, marks)
        == is_shelved_before(marks[a.number], marks[b.number])
    }
  }

  prove is_strict_weak_order(cards, (a, b) => is_shelved_before(marks[a.number], marks[b.number]))
  prove is_strict_weak_order(cards, (a, b) => is_before(a, b, keys, long_marks, indents, marks))
  parallel.sort_with(edit cards, (a, b) => is_before(a, b, keys, long_marks, indents, marks))
  proof permutation_has_same_items(cards, unsorted)
  proof permutation_distinct(cards, unsorted, card => card.number)
  prove every card in cards { is_card_for(card, keys, long_marks) }
  prove every number in 0..cards.size {
    any card in cards { card.number == number }
  } by {
    prove unsorted[number].number == number
  }

  prove is_deck(cards)
  prove every j in 0..cards.size {
    every i in 0..j {
      not is_shelved_before(marks[cards[j].number], marks[cards[i].number])
    }
  } by {
    // The sort went by `is_before`. An importer's release needs this step and the next.
    prove not is_before(cards[j], cards[i], keys, long_marks, indents, marks)

    // That agrees with shelf order on any two of the cards.
    prove is_before(cards[j], cards[i], keys, long_marks, indents, marks)
      == is_shelved_before(marks[cards[j].number], marks[cards[i].number])
  }

  cards
}

inline fn is_before(
  a: Card,
  b: Card,
  keys: [Key],
  long_marks: Map<Text, ()>,
  indents: [Size],
  marks: ProofOnly<List<Text>>,
) -> Bool {
  claim if are_keys_of(keys, marks, long_marks)
      and are_indents_of(indents, long_marks)
      and is_card_for(a, keys, long_marks)
      and is_card_for(b, keys, long_marks) {
    result == is_shelved_before(marks[a.number], marks[b.number])
  }

  proof if are_keys_of(keys, marks, long_marks)
      and is_card_for(a, keys, long_marks)
      and is_card_for(b, keys, long_marks) {
    cards_keep_order(
      head_of(keys[a.number], long_marks),
      unindented(marks[a.number]),
      head_of(keys[b.number], long_marks),
      unindented(marks[b.number]),
    )
  }

  if (a.first == b.first) & (a.second == b.second) {
    return unindented_spelling(keys[a.number], long_marks, indents)
      .less(unindented_spelling(keys[b.number], long_marks, indents))
  }

  (a.first < b.first) | ((a.first == b.first) & (a.second < b.second))
}

// Returns the marks end to end, and where each starts.
fn spelled_out(
  cards: [Card],
  keys: [Key],
  long_marks: Map<Text, ()>,
  marks: ProofOnly<List<Text>>,
) -> (Text, List<Size>) {
  proved require are_keys_of(keys, marks, long_marks),
    every card in cards { card.number < marks.size }
  claim spells(result.0, result.1, marks_on(cards, marks))

  var bytes = List<u8>(), starts = List.filled(cards.size + 1, Size(0))
  bytes.reserve_exact(keys.sum(key => spelling(key, long_marks).size))
  for place, card in cards {
    invariant starts[0] == 0 and starts[place] == bytes.size and starts.size == cards.size + 1
    invariant every at in 0..place {
      starts[at] <= starts[at + 1] <= bytes.size
        and bytes[starts[at]..starts[at + 1]] == marks[cards[at].number].bytes
    }

    if cards.get(place + 32) is some(later) { keys.prefetch(later.number) }
    bytes.extend(spelling(keys[card.number], long_marks))
    starts[place + 1] = bytes.size
  }

  (bytes.into_text() else panic("each mark was text"), starts)
}

// Returns each mark's new number, by its old one.
fn places_of(cards: [Card]) -> List<MarkNumber> {
  proved require is_deck(cards)
  claim result.size == cards.size
  claim every place in 0..cards.size { result[cards[place].number] == place }

  var places = List.filled(cards.size, MarkNumber(0))
  for place, card in cards { places[card.number] = MarkNumber(place) }

  places
}

fn running_totals(cards: [Card], loans: [Size]) -> List<Size> {
  claim result.size == cards.size + 1, result[0] == 0
  claim every place in 0..cards.size {
    loans.get(cards[place].number) == result[place + 1] - result[place]
  }

  var totals = List.filled(cards.size + 1, Size(0))
  for place, card in cards { totals[place + 1] = totals[place] + loans[card.number] }
  totals
}
