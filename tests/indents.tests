// Every question passes over the spaces at the front of a mark or a subject.
import borrowing { Season }
import random
import ./answers { pairs, parts, rows }
import ./model
import ./recipes { Recipe, yearly }
import ./samples {
  Entry, Levels, exported, history_of, long_list, on_one_day, period, subjects_near,
}

test "a loan is under the subjects that it would be under without its spaces" {
  history = history_of(exported())
  expect history.count("51") == 6 and history.count("823.7 AUS") == 2 and history.count("") == 8
  expect history.count("51", period("2026-10-01", "2026-10-05")) == 2
  expect history.rank("51", 4) == 3
  expect history.nth("51", 3)?.position == 5
}

test "marks that differ in their spaces make one line of a breakdown" {
  history = history_of(exported())
  expect parts(history.breakdown("")) == (0, [("5", 6), ("8", 2)])
  expect parts(history.breakdown("516")) == (2, [("516.3", 1)])
  expect parts(history.breakdown("516 ")) == (0, [("516 C", 2)])
}

test "marks that differ in their spaces make one line of the busiest" {
  history = history_of(exported())
  expect pairs(history.busiest("51", 1)) == [("512", 3)]
  expect pairs(history.busiest("", 10, levels: 3)) == [("512", 3), ("516", 3), ("823", 2)]
}

test "a season's questions and the risers pass over spaces in front" {
  (history, season) = (history_of(exported()), yearly(10, 1, 10, 2))
  expect history.count_during("51", season) == 3
  expect pairs(history.busiest_during("", 10, season)) == [("5", 3), ("8", 2)]

  first = Season([period("2025-01-01", "2025-12-31")])
  second = Season([period("2026-01-01", "2026-12-31")])
  expect rows(history.risers("", first, second, 10, levels: 3)) == [("516", 0, 3)]
}

test "spaces in front of a subject are passed over" {
  history = history_of(exported())
  expect history.count("  51") == 6
    and parts(history.breakdown("  51")) == (0, [("512", 3), ("516", 3)])
  expect history.count(" ") == 8 and parts(history.breakdown(" ")) == parts(history.breakdown(""))
}

test "only the ordinary space is passed over, and only at the front" {
  history = history_of(on_one_day(["   ", "", "-512", "\u{a0}512", " QA 76", "QA  76"]))
  expect history.count("5") == 0 and history.count("QA") == 2 and history.count("QA 7") == 1
  expect parts(history.breakdown("")) == (2, [("-5", 1), ("Q", 2), ("\u{a0}", 1)])
}

test "there may be any number of spaces" {
  marks = List.filled_by(100_000, n => " ".repeat(n % 100) + ["510", "512", "516"][n % 3])
  history = history_of(on_one_day(marks))
  expect history.count("51") == 100_000
  expect pairs(history.busiest("51", 10)) == [("510", 33_334), ("512", 33_333), ("516", 33_333)]
  expect history.loans().map(loan => Text(loan.mark)) == marks
}

test "a loan comes back with its spaces, however it's fetched" {
  (history, always) = (history_of(exported()), yearly(1, 1, 12, 31))
  entries = exported()
  loans = model.all_loans(entries)
  for position, loan in loans {
    expect history.get(position) == loan and history.nth("", position) == loan
    expect history.nth_during(" ", position, always) == loan
  }

  expect history.loans().list() == loans and history.loans_during(always).list() == loans
  expect history.nth("516 COX", 0)?.mark == "  516 COX"
  expect history.nth("516 COX", 1)?.mark == "516 COX"
}

test "a space after a tab isn't at the front" {
  history = history_of(on_one_day(["\t 512", " \t 512", "\t512", "512"]))
  expect parts(history.breakdown("")) == (0, [("\t 5", 2), ("\t5", 1), ("5", 1)])
}

test "a byte-order mark at the front isn't passed over" {
  history = history_of(on_one_day(["\u{feff}512 LAN", "512 LAN"]))
  expect history.count("51") == 1 and history.nth("51", 0)?.position == 1
  expect parts(history.breakdown("")) == (0, [("5", 1), ("\u{feff}", 1)])
  expect history.get(0)?.mark == "\u{feff}512 LAN"
}

test "a longer mark never comes between marks that differ only in their spaces" {
  longer = "51" + each("\u{0}", " ", "2", "\u{10ffff}")
  history = history_of(on_one_day([" 51", longer, "51", " {longer}", "  51"]))
  expect history.count("51") == 5 and history.count(longer) == 2 and history.count("51!") == 0
}

// If each list looked at every width, the test would run out of time.
test "a list is as quick however many widths of spaces a subject's own loans have" {
  (mark, subject) = each(("516", "516"), ("516 COX", "516"), ("516 COX", "516 COX"))
  history = history_of(on_one_day(List.filled_by(4000, width => " ".repeat(width) + mark)))
  for _ in 0..400_000 { expect history.breakdown(subject).own == 4000 }
}

// This compares the package with itself, so it doesn't rest on the model's idea of an indent.
test "more spaces in front change no answer, and begin no name" (
  seed: u16,
  first: Recipe,
  second: Recipe,
  levels: Levels,
) {
  var rng = random.new(seed)
  entries = long_list(seed, 100)
  moved = entries.map(entry => Entry { ..entry, mark: " ".repeat(rng.below(30)) + entry.mark })
  (before, after) = (history_of(entries), history_of(moved))
  (early, late) = (first.season(), second.season())
  for subject in subjects_near(entries) {
    spaced = " ".repeat(rng.below(3)) + subject
    (position, n) = (rng.below(entries.size + 1), rng.below(3))
    expect after.count(spaced) == before.count(subject)
    expect after.rank(spaced, position) == before.rank(subject, position)
    expect after.nth(spaced, n)?.position == before.nth(subject, n)?.position
    expect after.breakdown(spaced) == before.breakdown(subject)
    expect after.count_during(spaced, late) == before.count_during(subject, late)
    expect after.nth_during(spaced, n, late)?.position
      == before.nth_during(subject, n, late)?.position
    expect after.breakdown_during(spaced, late) == before.breakdown_during(subject, late)
    expect after.busiest_during(spaced, 3, late, levels)
      == before.busiest_during(subject, 3, late, levels)
    expect after.risers(spaced, early, late, 3, levels)
      == before.risers(subject, early, late, 3, levels)

    busiest = after.busiest(spaced, entries.size, levels: levels)
    expect busiest == before.busiest(subject, entries.size, levels: levels)
    expect not busiest.any(found => found.subject.starts_with(" "))
  }
}
