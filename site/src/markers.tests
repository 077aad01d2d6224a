import ./fitting { overhang, rooms }

// Each bar has its left end and its length, out of 255.
fn numbered(bars: [(u8, u8)]) -> List<Numbered> {
  List.filled_by(bars.size, i => {
    left = F64(bars[i].0) / 2.55
    right = min(100.0, left + F64(bars[i].1) / 2.55)
    Numbered { number: i + 1, times: Span { start: 0, end: 1 }, price: "$6.00", left, right }
  })
}

expect list_of([7]) == "7" and list_of([1, 2, 3]) == "1, 2, 3"
expect list_of([1, 3, 4, 5, 6, 8, 9]) == "1, 3–6, 8, 9"

test "numbers share a marker only where there's no room for both" {
  disputes = numbered([(100, 1), (110, 1), (200, 40)])
  expect lay_out(disputes, 60).map(it => (it.label, it.has_price))
    == [("1", false), ("2", false), ("3", true)]
  expect lay_out(disputes, 18).map(it => (it.label, it.has_price))
    == [("1, 2", false), ("3", false)]
}

test "each dispute is in one marker, and no marker sticks out too far or covers another" (
  bars: List<(u8, u8)>,
) {
  for room in rooms {
    markers = lay_out(numbered(bars), room)
    expect markers.flat_map(it => it.held.map(one => one.number)).sorted()
      == List.filled_by(bars.size, i => i + 1)

    var reached = -overhang - 0.001
    for marker in markers {
      expect reached <= marker.place.middle - marker.place.width / 2.0
      reached = marker.place.middle + marker.place.width / 2.0
    }

    expect reached <= F64(room) + overhang + 0.001
  }
}
