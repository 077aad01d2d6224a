// Labels keep their size while a chart stretches, so which ones collide depends on its width. They
// are laid out for each of several widths, and the styles show the widest layout that fits. A
// script that measured the chart couldn't do that on paper.

// These are in rem, and fitting.css has the same ones.
pub const rooms = [9, 14, 19, 26, 35, 46, 60]

// Where a label goes across a chart, in rem.
pub data Place { middle: F64, width: F64 }

// It's centered that far along, unless it would stick out.
pub fn Place.new(percent: F64, width: F64, room: Int) -> Place {
  middle = max(width / 2.0, min(percent * F64(room) / 100.0, F64(room) - width / 2.0))
  Place { middle, width }
}

const least_gap = 0.1

pub fn Place.is_left_of(self, other: Place) -> Bool {
  @middle + @width / 2.0 + least_gap <= other.middle - other.width / 2.0
}

// On a wider chart the labels only move apart.
pub fn Place.percent(self, room: Int) -> F64 { (@middle * 100.0 / F64(room)).round_to(2) }

// This is enough for a label in any common font.
pub fn width_of(label: Str) -> F64 { 0.5 + 0.5 * F64(label.char_count()) }

// Its parent has to have the class `room`.
pub view Fitted(room: Int, children: view()) {
  <div class="fitted" data-room="{room}">children()</div>
}
