// What rose from one season to another.
import borrowing { Season }
import ./answers { rows }
import ./model
import ./recipes { Recipe, autumn, autumn_of }
import ./samples {
  DayNumber, Draft, Entry, Levels, Limit, days, entries_of, history_of, long_list, on_days,
  repeated, subjects_near, two_autumns,
}

test "the greatest gain comes first, and what didn't rise isn't listed" {
  (history, first, second) = (history_of(two_autumns()), autumn_of(2025), autumn_of(2026))
  expect rows(history.risers("51", first, second, 10))
    == [("512", 1, 4), ("516", 0, 3), ("510", 9, 10)]
  expect rows(history.risers("51", first, second, 1)) == [("512", 1, 4)]
  expect history.risers("51", first, second, 0) == []
  expect rows(history.risers("51", first, second, 10, levels: 2)) == [("512.7", 0, 2)]
  expect rows(history.risers("512 ", first, second, 10)) == [("512 L", 1, 2)]
  expect rows(history.risers("51", second, first, 10)) == [("519", 1, 4)]
}

test "the seasons may overlap, be the same or be empty" {
  (history, latest) = (history_of(two_autumns()), autumn_of(2026))
  expect rows(history.risers("51", latest, autumn(), 10))
    == [("510", 10, 19), ("519", 1, 5), ("515", 2, 4), ("512", 4, 5)]
  expect history.risers("51", latest, latest, 10) == []
  expect history.risers("51", autumn(), autumn(), 10) == []
  expect rows(history.risers("51", Season([]), latest, 2)) == [("510", 0, 10), ("512", 0, 4)]
  expect history.risers("51", latest, Season([]), 10) == []
}

test "a riser is found beside a subdivision that fell by more" {
  history = history_of(
    repeated("2025-10-01", [("511", 50)])
      + repeated("2026-10-01", [("510", 3), ("519", 2), ("530", 1)])
  )
  expect rows(history.risers("5", autumn_of(2025), autumn_of(2026), 1, levels: 2))
    == [("510", 0, 3)]
}

test "seasons of different lengths aren't evened out" {
  history = history_of(on_days([
    (4, "512 LAN"),
    (4, "516 COX"),
    (11, "512 LAN"),
    (11, "516 COX"),
    (12, "512 LAN"),
    (12, "516 COX"),
    (13, "516 COX"),
  ]))
  (short, long) = (Season([days(4, 4)]), Season([days(11, 13)]))
  expect rows(history.risers("51", short, long, 10)) == [("516", 1, 3), ("512", 1, 2)]
  expect history.risers("51", long, short, 10) == []
}

test "there are no risers in an empty history, or past the last level" {
  (first, second) = (autumn_of(2025), autumn_of(2026))
  expect history_of([]).risers("", first, second, 10) == []
  expect history_of(two_autumns()).risers("", first, second, 1 << 56, levels: 1 << 56) == []
}

data Question { first: Recipe, second: Recipe, limit: Limit, levels: Levels }

fn expect_same_risers(entries: [Entry], question: Question) {
  history = history_of(entries)
  (first, second) = (question.first.season(), question.second.season())
  for subject in subjects_near(entries) {
    all = model.risers(entries, subject, question.first, question.second, question.levels)
    expect rows(history.risers(subject, first, second, question.limit, question.levels))
      == all.first_items(question.limit)
  }
}

test "the risers agree with a plain list" (drafts: List<Draft>, question: Question) {
  expect_same_risers(entries_of(drafts), question)
}

// Two seasons of a few days each, so that some subdivisions rise and others fall.
test "the risers agree with a long list" (
  seed: u16,
  first: [DayNumber; 3],
  second: [DayNumber; 3],
  limit: Limit,
  levels: Levels,
) {
  expect_same_risers(long_list(seed, 200), Question {
    first: :periods(first.map(day => (day, day))),
    second: :periods(second.map(day => (day, day))),
    limit,
    levels,
  })
}
