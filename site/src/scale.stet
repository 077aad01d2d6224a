// Where each minute goes across a chart. A long time with nothing in it is cut down to a break.
import ../../share/span { Minute, Span, last_minute }

// A time with nothing in it is drawn whole if it's no longer than this.
const longest_blank = 2 * 24 * 60

// So a break stands for at least two thirds of the time between two sections.
const longest_margin = longest_blank / 6

// These are percentages of the chart's width.
const break_width = 2.5
const all_breaks_width = 25.0

// `busy` runs from its first entry to its last, and `shown` has a margin too. `left` is how far
// along the chart it starts.
pub data Section { shown: Span, busy: Span, left: F64 }

// `sections` are in order, with a break between each and the next.
pub type Scale { pub readonly sections: List<Section>, percent_a_minute: F64 }
  claim not @sections.is_empty()

// Shows all that's been entered, with a twentieth of its reach to spare at each end.
pub fn whole(entered: [Span]) -> Scale? {
  reach = try reach_of(entered)
  within(widened(reach, min(reach.length() / 20, longest_blank)), entered)
}

// Zooms in on these disputes, with the length of the shortest to spare.
pub fn close_up(disputes: [Span], entered: [Span]) -> Scale? {
  shortest = try disputes.map(it => it.length()).min()
  within(widened(try reach_of(disputes), min(shortest, longest_blank)), entered)
}

fn within(window: Span, entered: [Span]) -> Scale {
  busy = busy_times(entered).filter_map(it => overlap(it, window))
  if busy.size <= 1 {
    only = Section { shown: window, busy: busy.first() else window, left: 0.0 }
    return Scale { sections: [only], percent_a_minute: 100.0 / F64(window.length()) }
  }

  // However many sections there are, their margins add no more than 30% to them.
  margin = min(busy.sum(it => it.length()) * 15 / 100 / busy.size, longest_margin)
  shown = busy.map(it => widened(it, margin))
  breaks = F64(busy.size - 1)
  gap = min(break_width, all_breaks_width / breaks)
  percent_a_minute = (100.0 - gap * breaks) / F64(shown.sum(it => it.length()))

  var sections = List<Section>(), left = 0.0
  for i, times in shown {
    sections.push(Section { shown: times, busy: busy[i], left })
    left += F64(times.length()) * percent_a_minute + gap
  }

  Scale { sections, percent_a_minute }
}

// Joins the entries that are too close for a break.
fn busy_times(entered: [Span]) -> List<Span> {
  var joined = List<Span>()
  for times in entered.sorted_by(it => it.start) {
    last = joined.size - 1
    if last >= 0 and times.start - joined[last].end <= longest_blank {
      joined[last] = Span { start: joined[last].start, end: max(joined[last].end, times.end) }
    } else {
      joined.push(times)
    }
  }

  joined
}

fn reach_of(spans: [Span]) -> Span? {
  Span { start: try spans.map(it => it.start).min(), end: try spans.map(it => it.end).max() }
}

fn widened(times: Span, margin: Int) -> Span {
  Span { start: max(0, times.start - margin), end: min(last_minute, times.end + margin) }
}

fn overlap(one: Span, other: Span) -> Span? {
  (start, end) = (max(one.start, other.start), min(one.end, other.end))
  if start < end { Span { start, end } } else { none }
}

pub fn Scale.has_breaks(self) -> Bool { @sections.size > 1 }

pub fn Scale.minutes_shown(self) -> Int { @sections.sum(it => it.shown.length()) }

pub fn Scale.shows(self, times: Span) -> Bool {
  @sections[0].shown.start <= times.end and times.start <= @sections[@sections.size - 1].shown.end
}

// How far along the chart a minute is, from 0 to 100. One that isn't shown is put at a section's
// edge.
pub fn Scale.percent_along(self, minute: Minute) -> F64 {
  section = @sections[max(0, @sections.partition_point(it => it.shown.start <= minute) - 1)]
  section.left
    + @width_of(minute.clamp(section.shown.start, section.shown.end) - section.shown.start)
}

pub fn Scale.width_of(self, minutes: Int) -> F64 { F64(minutes) * @percent_a_minute }
