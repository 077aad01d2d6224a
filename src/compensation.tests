import ../share/timeline { spans_of }

// Ten cents a minute, after the first hour.
pub const usual_terms = Terms { hourly_rate: 6.00, grace_minutes: 60 }

fn owed(outages: [(Int, Int)], pauses: [(Int, Int)]) -> Money {
  reckon(usual_terms, spans_of(outages), spans_of(pauses)).amount
}

test "an outage earns nothing until its grace period is over" {
  expect owed([], []) == 0.00 and owed([(0, 60)], []) == 0.00 and owed([(0, 61)], []) == 0.10
}

test "outages that overlap or touch share a grace period, and separate ones each have their own" {
  expect owed([(60, 180), (0, 120), (0, 120)], []) == 12.00
  expect owed([(0, 90), (90, 180)], []) == 12.00
  expect owed([(0, 90), (91, 181)], []) == 6.00
}

test "a pause takes off only the minutes that would have been paid, and only once" {
  expect owed([(0, 180)], [(10, 50), (200, 300)]) == 12.00
  expect owed([(0, 180)], [(30, 90), (80, 100)]) == 8.00
  expect owed([(10, 180)], [(0, 999)]) == 0.00
}

test "the amount is rounded once, and half a cent goes to the customer" {
  cheap = Terms { hourly_rate: 0.10, grace_minutes: 0 }
  expect reckon(cheap, spans_of([(0, 1), (2, 3)]), []).amount == 0.00
  expect reckon(cheap, spans_of([(0, 1), (2, 3), (4, 5)]), []).amount == 0.01
}

test "each minute down is just one of grace, paused and paid" (
  downs: List<(u8, u8)>,
  stops: List<(u8, u8)>,
) {
  found = reckon(usual_terms, small_spans(downs), small_spans(stops))
  expect timeline.merged(found.grace.spans + found.paused.spans + found.paid.spans) == found.down
  expect found.grace.length() + found.paused.length() + found.paid.length() == found.down.length()
}

// They all end by minute 1,000.
pub fn small_spans(drawn: [(u8, u8)]) -> List<Span> {
  drawn.map(((at, length)) => Span { start: Int(at) * 2, end: Int(at) * 2 + length + 1 })
}
