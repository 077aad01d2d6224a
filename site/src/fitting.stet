// Labels keep their size while a chart stretches, so which ones collide depends on its width. They
// are laid out for each of several widths, and the styles show the one that suits the window or the
// paper. A script that measured the chart couldn't do that on paper, and either that or a container
// query would move every test of a case's page to Chromium.

// The least width of a chart, in rem, at each size of window that fitting.css tells apart.
pub const rooms = [9, 14, 18, 26, 32, 41, 50, 60]

// Where a label goes across a chart, in rem.
pub data Place { middle: F64, width: F64 }

// A label may stick out this far, into the margin of the chart's card.
pub const overhang = 0.75

// It's centered that far along, unless it would stick out too far.
pub fn Place.new(percent: F64, width: F64, room: Int) -> Place {
  inset = width / 2.0 - overhang
  middle = max(inset, min(percent * F64(room) / 100.0, F64(room) - inset))
  Place { middle, width }
}

const least_gap = 0.1

pub fn Place.is_left_of(self, other: Place) -> Bool {
  @middle + @width / 2.0 + least_gap <= other.middle - other.width / 2.0
}

// On a wider chart the labels only move apart.
pub fn Place.percent(self, room: Int) -> F64 { (@middle * 100.0 / F64(room)).round_to(2) }

// This is enough for a label in any common font.
pub fn width_of(label: Str) -> F64 {
  0.5 + label.chars.list().sum(it => if it is ' ' | ',' { 0.3 } else { 0.5 })
}

pub view Fitted(layout: view(Int)) {
  for room in rooms key room {
    <div class="fitted" data-room="{room}">layout(room)</div>
  }
}
