const day = 24 * 60

fn hour_from(start: Int) -> Span { Span { start, end: start + 60 } }

fn scale_of(entered: [Span]) -> Scale { whole(entered) else never }

test "there's a break only after more than two days with nothing in either account" {
  expect not scale_of([hour_from(day), hour_from(3 * day + 60)]).has_breaks()
  expect scale_of([hour_from(3 * day + 61), hour_from(day)]).has_breaks()
  expect not scale_of([Span { start: day, end: 9 * day }, hour_from(day), hour_from(10 * day)])
    .has_breaks()
  expect whole([]) is none
}

test "zooming in on disputes that are weeks apart keeps the break, and leaves out the rest" {
  entered = [hour_from(day), hour_from(20 * day), hour_from(40 * day)]
  expect close_up(entered[..2], entered)?.sections.map(it => it.busy) == entered[..2]
}

// Each has its start and its length, in quarters of a day and in hours.
type Drawn = List<(u8, u8)> where not it.is_empty()

test "every entry is drawn whole, in order and to one scale, and a break hides most of its blank" (
  drawn: Drawn,
) {
  entered = drawn.map(((at, hours)) => {
    start = 10 * day + Int(at) * 6 * 60
    Span { start, end: start + (Int(hours) % 48 + 1) * 60 }
  })

  scale = scale_of(entered)
  for times in entered {
    (left, right) = (scale.percent_along(times.start), scale.percent_along(times.end))
    expect 0.0 < left < right < 100.0
    expect (right - left - scale.width_of(times.length())).abs() < 0.000_001
  }

  for i in 1..scale.sections.size {
    (before, after) = (scale.sections[i - 1], scale.sections[i])
    blank = after.busy.start - before.busy.end
    expect blank > 2 * day and 2 * (after.shown.start - before.shown.end) > blank
    expect scale.percent_along(before.shown.end) < scale.percent_along(after.shown.start)
  }
}
