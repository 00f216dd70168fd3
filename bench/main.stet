// Times each kind of question on ten million loans of half a million titles.
import borrowing { Period }
import bytes
import random
import extra/timing
import ./made_up { Library }

// With this many, the answers to earlier questions are no longer in the processor's nearest caches.
const questions = 20_000

data Question { subject: Text, period: Period, n: Int }

fn main() {
  var rng = random.new(1)
  library = Library.new(edit rng, 500_000, 10_000_000)

  started = Clock.monotonic()
  history = library.history()
  built = Clock.monotonic()
  var mark_bytes = 0
  for loan in history.loans() { mark_bytes += loan.mark.size }
  Console.print("built {history.size()} loans in {built - started}")
  Console.print("read back {mark_bytes} bytes of marks in {Clock.monotonic() - built}")

  Console.print(
    "the history takes {bytes.memory_size(history) else panic("it's plain data")} bytes"
  )

  positions = timing.inputs(List.filled_by(questions, _ => rng.below(history.size())))
  asked = timing.inputs(List.filled_by(questions, _ => {
    subject = library.any_subject(edit rng, 3)
    period = made_up.any_term(edit rng)
    Question { subject, period, n: rng.below(max(history.count(subject, period), 1)) }
  }))

  report = timing.run((edit bench) => {
    bench.time("get", positions, position => history.get(position)?.mark.size)
    bench.time("count", asked, q => history.count(q.subject, q.period))
    bench.time("nth", asked, q => history.nth(q.subject, q.n, q.period)?.position)
    bench.time("breakdown", asked, q => history.breakdown(q.subject, q.period).own)
    bench.time("busiest 5", asked, q => history.busiest(q.subject, 5, q.period).size)
    bench.time("busiest 10 of 1000", asked, q => history.busiest("", 10, q.period, levels: 3).size)
  })

  Console.print(report.text())
}
