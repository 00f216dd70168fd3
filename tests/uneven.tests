// The package guesses where things are, as if loans were spread evenly, and has a short way with
// short marks. These lists are neither even nor short, and have to give the same answers.
import borrowing { all_time }
import random
import ./answers { pairs, parts }
import ./model
import ./samples { Entry, day, days, history_of }

// Each subject goes out in a burst of its own. The marks fall on both sides of 23 bytes.
fn bursts(edit rng: random.Rng, size: Size) -> List<Entry> {
  var entries = List<Entry>(), today = 0
  while entries.size < size {
    subject = "{rng.below(30)}{["", ".", " é", "-".repeat(18)][rng.below(4)]}"
    titles = 1 + rng.below([1, 10, 3000][rng.below(3)])
    for _ in 0..rng.below([5, 900][rng.below(2)]) {
      today += if rng.chance(0.001) { 400 } else { Int(rng.chance(0.05)) }
      entries.push(Entry { date: day(today), mark: "{subject}{rng.below(titles)}" })
    }
  }

  entries
}

test "every answer agrees with a plain list when subjects come in bursts" (seed: u16) {
  var rng = random.new(seed)
  entries = bursts(edit rng, 3000)
  history = history_of(entries)
  loans = model.all_loans(entries)
  expect history.loans().list() == loans
  for _ in 0..10 {
    position = rng.below(entries.size)
    expect history.get(position) == loans[position]

    subject = entries[position].mark.first_chars(rng.below([4, 26][rng.below(2)]))
    expect history.rank(subject, position)
      == model.positions(entries[..position], subject, all_time).size

    period = days(rng.below(300), rng.below(2000))
    positions = model.positions(entries, subject, period)
    expect history.count(subject, period) == positions.size
    for n in 0..positions.size by 37 {
      expect history.nth(subject, n, period) == loans[positions[n]]
    }

    expect parts(history.breakdown(subject, period)) == model.breakdown(entries, subject, period)

    levels = rng.between(1, 4)
    expect pairs(history.busiest(subject, 10, period, levels))
      == model.busiest(entries, subject, 10, period, levels)
  }
}
