// Times ten years of a city library: building ten million loans of a million titles, asking a
// million mixed questions, and reading it all back.
import borrowing { Builder }
import bytes
import random
import ../support/checking { timed }
import ../support/made_up { Library }
import ./questions { Checksum, Kind }

fn main() {
  var rng = random.new(1), checksum = Checksum.new()
  library = Library.new(edit rng, 1_000_000, 10_000_000)

  var builder = Builder.new()
  adding = timed(() => {
    for loan in library.loans { builder.add(loan.date, library.marks[loan.title]) }
  })

  started = Clock.monotonic()
  history = builder.finish()
  finishing = Clock.monotonic() - started

  mixed = questions.mixed(edit rng, library, history, 1_000_000)
  asking = timed(() => {
    for question in mixed { checksum.ask(history, question) }
  })

  reading = timed(() => {
    for loan in history.loans() { checksum.add_loan(loan) }
  })

  Console.print(
    "add {adding.ms()} ms, finish {finishing.ms()} ms, ask {asking.ms()} ms, "
      + "read back {reading.ms()} ms: {(adding + finishing + asking + reading).ms()} ms in all"
  )

  for kind in Kind.all {
    asked = mixed.filter(question => question.kind == kind)
    alone = timed(() => {
      for question in asked { checksum.ask(history, question) }
    })

    Console.print("  {kind.name}: {alone.micros() * 1000 / asked.size} ns")
  }

  size = bytes.memory_size(history) else panic("it's plain data")
  Console.print("the history takes {size.with_commas()} bytes, and the checksum is {checksum.sum}")
}
