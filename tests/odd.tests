// That `finish` doesn't panic is only tested, so these give it odd lists. They also hold the
// claims' idea of a subdivision to the model's, on more kinds of character than the samples have.
import borrowing { all_time }
import time { Date }
import ./answers { pairs }
import ./model
import ./samples { Entry, history_of, on_one_day }

fn expect_same_answers(entries: [Entry]) {
  history = history_of(entries)
  expect history.loans().list() == model.all_loans(entries)
  for position, entry in entries {
    expect history.get(position) == model.loan_at(entries, position)
    subject = entry.mark.first_chars(position % 3)
    expect history.breakdown(subject).own == model.own_loans(entries, subject, all_time)
    for levels in 1..=2 {
      expect pairs(history.busiest(subject, entries.size, levels: levels))
        == model.busiest(entries, subject, entries.size, all_time, levels)
    }
  }
}

test "any text can be a mark, on any date" (loans: List<(Date, Text)>) {
  entries = loans.map(((date, mark)) => Entry { date, mark }).sorted_by(entry => entry.date)
  expect_same_answers(entries)
}

test "each ASCII character is a level or is passed over" {
  expect_same_answers(on_one_day(List.filled_by(256, n => "{Char(u8(n / 2))}{["", "7"][n % 2]}")))
}

test "a class may be as long as any mark, or have all of its spare bytes" {
  class = each("7", ".", "é", " ").repeat(each(0, 1, 2, 3, 6, 7, 254, 255)) + "7"
  expect_same_answers(on_one_day([class, "{class}{each("", " ", " 7", "7", ". é")}"]))
}

// The tables' columns are only as wide as the longest mark, and the most spare bytes, call for.
test "marks may part at any byte of a character, where a column is at its widest" {
  start = each("7", ".", "é").repeat(each(0, 1, 3, 4, 7, 8, 20, 23, 24, 252, 255, 256))
  other = each("", "\u{0}", "é", "\u{10ffff}", "\u{1f000}", "\u{1f480}", "📖")
  expect_same_answers(on_one_day(["{start}📚", "{start}{other}", "{start}📚"]))
}
