// Ten years of a million titles, at 2,738 loans a day. The work is what such spans really take.
const whole = Work { branches: 1_999_999, passes: 214_000_000 }
const day = (2738, Work { branches: 28_844, passes: 58_580 })
const half_autumn = (140_000, Work { branches: 382_286, passes: 2_995_986 })
const autumn = (290_000, Work { branches: 676_286, passes: 6_205_995 })

// Returns how many of the spans are unpacked one by one.
fn taken_in_turn(pieces: [(Int, Work)]) -> Int {
  spans = pieces.map(((loans, _)) => Span { start: 0, end: loans })
  var forecast = Forecast(spans, 10_000_000, 1_000_000, whole)
  for at, span in spans {
    if forecast.is_too_slow { return at }
    forecast.note(span, pieces[at].1)
  }

  spans.size
}

test "a few spans are never too slow, even if their sizes are far apart" {
  (days, autumns) = (List.filled(10, day), List.filled(10, autumn))
  pieces = each(days, autumns, List.filled(20, half_autumn), days + autumns, autumns + days)
  expect taken_in_turn(pieces) == pieces.size
}

test "many short spans are found to be too slow by the first of them" {
  expect taken_in_turn(List.filled(500, day)) == 1
  expect taken_in_turn(List.filled(3, autumn) + List.filled(200, day)) == 4
}

test "cheap spans at the start don't hide costly ones after them" {
  cheap = (2738, Work { branches: 20, passes: 54_760 })
  expect taken_in_turn(List.filled(100, cheap) + List.filled(200, day)) == 101
}
