// Times libraries that are nothing like the one in main.stet, to show that tuning hasn't cost them.
import random
import time { Date }
import ../support/made_up { Entry, Library }
import ./questions { Checksum }

fn main() {
  var rng = random.new(1)
  time_it("20 loans, 20,000 times", Library.new(edit rng, 10, 20), 20_000, 20)
  time_it("one title", library_of(["823.914 ROW"], 2_000_000, 3652), 1, 100_000)

  scattered = List.filled_by(1_000_000, _ => "{rng.next().hex(16)}")
  time_it("no title twice", library_of(scattered, 1_000_000, 3652), 1, 20_000)
  time_it("all on one day", library_of(scattered[..1000], 2_000_000, 1), 1, 100_000)
  time_it("a loan a day", library_of(scattered[..1000], 2_000_000, 2_000_000), 1, 100_000)

  long = List.filled_by(100_000, _ => "{"Bücherei/".repeat(20)}{rng.next().hex(16)}")
  time_it("long marks", library_of(long, 1_000_000, 3652), 1, 100_000)

  nested = List.filled_by(3000, length => "7".repeat(length))
  time_it("each mark begins the next", library_of(nested, 30_000, 3652), 1, 10_000)
}

// The titles go out in turn.
fn library_of(marks: [Text], loans: Size, days: Size) -> Library {
  start = Date { year: 2017, month: 1, day: 1 }
  entries = List.filled_by(loans, n => {
    date = start.plus_days(n * days / loans) else panic("that's before the year 10000")
    Entry { date, title: n % marks.size }
  })

  Library { marks: marks.list(), loans: entries }
}

fn time_it(name: Str, library: Library, rounds: Size, asked: Size) {
  var rng = random.new(2), checksum = Checksum.new()
  mixed = questions.mixed(edit rng, library, library.history(), asked)
  var building = 0s, asking = 0s, reading = 0s
  for _ in 0..rounds {
    started = Clock.monotonic()
    history = library.history()
    built = Clock.monotonic()
    for question in mixed { checksum.ask(history, question) }
    answered = Clock.monotonic()
    for loan in history.loans() { checksum.add_loan(loan) }
    reading += Clock.monotonic() - answered
    asking += answered - built
    building += built - started
  }

  Console.print(
    "{name}: build {building.ms()} ms, ask {asking.ms()} ms, "
      + "read back {reading.ms()} ms, checksum {checksum.sum}"
  )
}
