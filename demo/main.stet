// A school library's borrowing over two terms.
import borrowing { Builder, History, Period }
import time { Date }

const loans = """
  2026-09-08 510 HAR
  2026-09-08 823.8 DIC
  2026-09-15 512.5 STR
  2026-10-01 512.5 STR
  2026-10-12 941.08 TAY
  2026-10-20 516 COX
  2026-11-03 530 FEY
  2026-12-01 823.8 DIC
  2027-01-11 823.7 AUS
  2027-01-18 822.33 SHA
  2027-02-02 598 SVE
  2027-02-09 823.7 AUS
  2027-03-01 598 SVE
  2027-03-16 821.7 KEA
  """

fn main() {
  var builder = Builder.new()
  for line in loans.lines() { builder.add(date(line[..10]), line[11..]) }
  history = builder.finish()

  report(history, "Autumn", Period(date("2026-09-01"), date("2026-12-18")))
  report(history, "Spring", Period(date("2027-01-05"), date("2027-03-26")))
  if history.nth("823", 2) is some(loan) {
    Console.print("The third novel to be borrowed was {loan.mark}, on {loan.date}.")
  }
}

fn report(history: History, name: Str, term: Period) {
  Console.print("{name}: {history.count("", term)} loans")
  for class in history.busiest("", 2, term) {
    print_bar("  {class.subject}00s", class.loans)
    for section in history.busiest(class.subject, 3, term, levels: 2) {
      print_bar("    {section.subject}", section.loans)
    }
  }
}

fn print_bar(label: Str, count: Size) {
  Console.print("{label.pad_end(9)}{"#".repeat(count)} {count}")
}

fn date(text: Str) -> Date { Date.parse(text) else panic("{text} isn't a date") }
