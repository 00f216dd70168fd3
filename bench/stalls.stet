// Times the building of histories whose marks were chosen to be slow, and panics if one stalls.
import borrowing { Builder, History }
import time { Date }

const wide = 10_000_000

fn main() {
  check_a_wide_indent()
  check_a_wide_indent_past_the_class()
}

// Cases 3 and 4 of "Programs that can't be released, a stalled build, and slow weekdays".
fn check_a_wide_indent() {
  first = " ".repeat(wide) + "Main Library 999"
  others = List.filled_by(1_000_000, n => "Main Library 512.{n.zero_pad(6)}")
  history = built_quickly("a wide indent", [first] + others)
  breakdown = history.breakdown("Main Library ")
  parts = breakdown.subdivisions.map(found => "{found.subject}: {found.loans}").join(", ")
  insist(history.count("Main") == 1_000_001, "every loan is counted")
  insist(breakdown.own == 0, "none is the subject's own")
  insist(parts == "Main Library 5: 1000000, Main Library 9: 1", "they're broken down")
  insist(history.get(0)?.mark == first, "the first keeps its spaces")
}

fn check_a_wide_indent_past_the_class() {
  first = " ".repeat(wide) + "512.5 STRANG 1000000"
  others = List.filled_by(1_000_000, n => "512.5 STRANG {n.zero_pad(7)}")
  history = built_quickly("a wide indent, and one class", [first] + others)
  insist(history.count("512.5") == 1_000_001, "every loan is counted")
}

fn built_quickly(name: Str, marks: [Text]) -> History {
  started = Clock.monotonic()
  var builder = Builder.new()
  for mark in marks { builder.add(Date { year: 2027, month: 1, day: 9 }, mark) }
  added = Clock.monotonic()
  history = builder.finish()
  (adding, finishing) = (added - started, Clock.monotonic() - added)
  Console.print("{name}: add {adding.ms()} ms, finish {finishing.ms()} ms")
  insist(adding < 1s and finishing < 1s, "each takes under a second")
  history
}

fn insist(holds: Bool, what: Str) {
  if not holds { panic("expected that {what}") }
}
