// The times along the top of the timelines.
import time
import zone { LocalTime, Zone }
import ../../share/span { Minute, Span }
import ./scale { Scale }

const hour = 60
const day = 24 * hour
const max_ticks = 8

// The minutes that there may be between two ticks.
const steps = [
  1,
  5,
  15,
  30,
  hour,
  2 * hour,
  3 * hour,
  6 * hour,
  12 * hour,
  day,
  2 * day,
  4 * day,
  7 * day,
]

pub data Tick { minute: Minute, is_midnight: Bool }

// Every section has the same step. A tick is left out if it's closer than that to one before a
// break.
pub fn ticks(scale: Scale, zone: Zone) -> List<Tick> {
  least_step = scale.minutes_shown().ceil_div(max_ticks)
  step = steps.first_where(it => it >= least_step) else least_step.ceil_div(7 * day) * 7 * day
  var found = List<Tick>()
  for section in scale.sections {
    clear = found.last().map(it => scale.percent_along(it.minute) + scale.width_of(step)) else 0.0
    found.append(
      ticks_in(section.shown, step, zone).filter(it => scale.percent_along(it.minute) >= clear)
    )
  }

  found
}

// They fall on round times by the zone's clocks, even if those change within the window.
fn ticks_in(window: Span, step: Int, zone: Zone) -> List<Tick> {
  (first, last) = (on_the_clock(window.start, zone), on_the_clock(window.end, zone))
  var found = List<Tick>()
  for reading in first.ceil_div(step) * step..=last by step {
    minute = from_the_clock(reading, zone) else continue
    found.push(Tick { minute, is_midnight: reading % day == 0 })
  }

  found
}

// What the zone's clocks read, as minutes since they read midnight on January 1, 1970.
fn on_the_clock(minute: Minute, zone: Zone) -> Int {
  minute + zone.offset_at(span.moment_of(minute)).seconds / 60
}

// A time that the clocks repeated is taken the first time, and one that they skipped moves forward.
fn from_the_clock(reading: Int, zone: Zone) -> Minute? {
  as_utc = Moment.from_ms(reading * 60_000)
  match zone.to_moment(LocalTime { date: time.date(as_utc), time: time.time_of_day(as_utc) }) {
    :unique(moment) | :ambiguous(moment, _) | :skipped(_, moment) => Minute.of(moment.ms() / 60_000)
  }
}
