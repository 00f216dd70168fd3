// Why shelving puts the marks in order, and leaves each loan with the mark that it had.
part of catalog

spec fn is_card_for(card: Card, keys: [Key], long_marks: Map<Text, ()>) -> Bool {
  card.number < keys.size
    and card.first == head_of(keys[card.number], long_marks).load_be64(0)
    and card.second == head_of(keys[card.number], long_marks).load_be32(8)
}

// There's one card for each number.
spec fn is_deck(cards: [Card]) -> Bool {
  (every card in cards { card.number < cards.size })
    and (every j in 0..cards.size {
      every i in 0..j { cards[i].number != cards[j].number }
    })
    and every number in 0..cards.size {
      any card in cards { card.number == number }
    }
}

spec fn marks_on(cards: [Card], marks: [Text]) -> List<Text> {
  require every card in cards { card.number < marks.size }
  claim result.size == cards.size
  claim every place in 0..cards.size { result[place] == marks[cards[place].number] }

  cards.map(card => marks[card.number])
}

proof fn cards_keep_order(a: Head, a_mark: [u8], b: Head, b_mark: [u8]) {
  require is_padded(a, a_mark), is_padded(b, b_mark)
  claim if a.load_be64(0) != b.load_be64(0) or a.load_be32(8) != b.load_be32(8) {
    a_mark.less(b_mark)
      == (a.load_be64(0) < b.load_be64(0)
        or (a.load_be64(0) == b.load_be64(0) and a.load_be32(8) < b.load_be32(8)))
  }
}

proof fn renumbering_keeps_counts(before: [MarkNumber], after: [MarkNumber], was: Int, now: Int) {
  require before.size == after.size,
    every at in 0..before.size { (before[at] == was) == (after[at] == now) }
  decreases before.size
  claim before.count(each => each == was) == after.count(each => each == now)

  if before.size > 0 {
    renumbering_keeps_counts(before[..before.size - 1], after[..after.size - 1], was, now)
  }
}

proof fn totals_count_loans(totals: [Size], sequence: [MarkNumber], mark: Int) {
  require 0 <= mark < totals.size, totals[0] == 0
  require every at in 0..totals.size - 1 {
    totals[at + 1] == totals[at] + sequence.count(each => each == at)
  }

  decreases mark
  claim totals[mark] == loans_below(sequence, mark)

  if mark > 0 { totals_count_loans(totals, sequence, mark - 1) }
}
