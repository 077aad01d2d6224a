// Places the disputes' numbers along a lane, so that none covers another.
import ../../share/span { Span }
import ./fitting { Place, width_of }

// `left` and `right` are how far along the chart its bar is, from 0 to 100.
pub data Numbered { number: Int, times: Span, price: Text, left: F64, right: F64 }

fn Numbered.middle(self) -> F64 { (@left + @right) / 2.0 }

// `held` is in order along the lane. `place` has room for the price too, if that's shown.
pub data Marker { held: List<Numbered>, label: Text, place: Place, has_price: Bool = false }

pub fn lay_out(disputes: [Numbered], room: Int) -> List<Marker> {
  var markers = List<Marker>()
  for dispute in disputes.sorted_by(it => it.middle().round_to(6)) {
    var latest = marker_for([dispute], room)
    while markers.last()?.place.is_left_of(latest.place) == false {
      Marker { held, .. } = markers.remove(markers.size - 1)
      latest = marker_for(held + latest.held, room)
    }

    markers.push(latest)
  }

  for i in 0..markers.size {
    place = place_with_price(markers[i], room) else continue
    if i > 0 and not markers[i - 1].place.is_left_of(place) { continue }
    if i + 1 < markers.size and not place.is_left_of(markers[i + 1].place) { continue }
    markers[i].place = place
    markers[i].has_price = true
  }

  markers
}

fn marker_for(take held: List<Numbered>, room: Int) -> Marker {
  label = list_of(held.map(it => it.number).sorted())
  middle = (held[0].middle() + held[held.size - 1].middle()) / 2.0
  Marker { place: Place(middle, button_width(label), room), held, label }
}

// A longer label wraps. If it grew, it could swallow a whole lane, and zooming in would do nothing.
pub fn button_width(label: Str) -> F64 { width_of(label).clamp(1.5, 5.0) }

// Returns none unless it's one dispute's, and that one's bar is long enough.
fn place_with_price(marker: Marker, room: Int) -> Place? {
  [only] = marker.held else return none
  width = marker.place.width + width_of(only.price)
  if width > (only.right - only.left) * F64(room) / 100.0 { return none }
  Place(only.middle(), width, room)
}

// A run of more than three is shortened, as in "1, 3–9".
fn list_of(numbers: [Int]) -> Text {
  var runs = List<List<Int>>()
  for number in numbers {
    if runs.last()?.last() == number - 1 {
      runs[runs.size - 1].push(number)
    } else {
      runs.push([number])
    }
  }

  runs
    .map(run => if run.size > 3 {
      "{run[0]}–{run[run.size - 1]}"
    } else {
      run.map(it => "{it}").join(", ")
    })
    .join(", ")
}
