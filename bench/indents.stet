// Times main.stet's questions when every mark has spaces in front, against when none has.
import borrowing { Builder, History }
import bytes
import random
import ../support/made_up { Library }
import ./questions { Checksum, Kind, Question }

fn main() {
  var rng = random.new(1)
  library = Library.new(edit rng, 1_000_000, 10_000_000)
  plain = library.history()
  mixed = questions.mixed(edit rng, library, plain, 1_000_000)
  time_it("no spaces", plain, mixed)
  time_it("1 to 4 by title", indented(library, n => 1 + library.loans[n].title % 4), mixed)
  time_it("1 to 4 by loan", indented(library, n => 1 + n % 4), mixed)
  time_it("1 to 100 by loan", indented(library, n => 1 + n % 100), mixed)
}

fn indented(library: Library, indent_at: fn(Size) -> Size) -> History {
  var builder = Builder.new()
  for position, loan in library.loans {
    builder.add(loan.date, " ".repeat(indent_at(position)) + library.marks[loan.title])
  }

  builder.finish()
}

// The first checksum is of the answers that have no marks in them, so it's the same for any spaces.
fn time_it(name: Str, history: History, mixed: [Question]) {
  var line = "{name}:", checksum = Checksum.new(), of_marks = Checksum.new()
  for kind in Kind.all {
    asked = mixed.filter(question => question.kind == kind)
    edit sum = if kind is :nth | :get { of_marks } else { checksum }
    started = Clock.monotonic()
    for question in asked { sum.ask(history, question) }
    line.add(" {kind.name} {(Clock.monotonic() - started).micros() * 1000 / asked.size} ns,")
  }

  size = bytes.memory_size(history) else panic("it's plain data")
  Console.print("{line} {size / 1_000_000} MB, checksums {checksum.sum} and {of_marks.sum}")
}
