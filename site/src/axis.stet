// The times along the top of the timelines.
import locale
import time
import zone { LocalTime }
import ../../share/span { Minute, Span }
import ./scale { Scale }

const hour = 60
const day = 24 * hour
const max_ticks = 8

// The minutes that there may be between two ticks.
const steps = [
  1,
  5,
  15,
  30,
  hour,
  2 * hour,
  3 * hour,
  6 * hour,
  12 * hour,
  day,
  2 * day,
  4 * day,
  7 * day,
]

pub data Tick { minute: Minute, is_midnight: Bool }

// Every part has the same step. A tick is left out if it's closer than that to one before a break.
pub fn ticks(scale: Scale, zone: Str) -> List<Tick> {
  least_step = scale.minutes_shown().ceil_div(max_ticks)
  step = steps.first_where(it => it >= least_step) else least_step.ceil_div(7 * day) * 7 * day
  var found = List<Tick>()
  for part in scale.parts {
    clear = found.last().map(it => scale.percent_along(it.minute) + scale.width_of(step)) else 0.0
    found.append(
      ticks_in(part.shown, step, zone).filter(it => scale.percent_along(it.minute) >= clear)
    )
  }

  found
}

// They fall on round times by the zone's clocks, even if those change within the window.
fn ticks_in(window: Span, step: Int, zone: Str) -> List<Tick> {
  (first, last) = (on_the_clock(window.start, zone), on_the_clock(window.end, zone))
  var found = List<Tick>()
  for reading in first.ceil_div(step) * step..=last by step {
    minute = from_the_clock(reading, zone) else continue
    found.push(Tick { minute, is_midnight: reading % day == 0 })
  }

  found
}

// What the zone's clocks read, as minutes since they read midnight on January 1, 1970.
fn on_the_clock(minute: Minute, zone: Str) -> Int {
  minute + (locale.utc_offset(span.moment_of(minute), zone) else 0s).ms() / 60_000
}

pub fn local_time(minute: Minute, time_zone: Str) -> LocalTime {
  as_utc = Moment.from_ms(on_the_clock(minute, time_zone) * 60_000)
  LocalTime { date: time.date(as_utc), time: time.time_of_day(as_utc) }
}

fn from_the_clock(reading: Int, zone: Str) -> Minute? {
  as_utc = Moment.from_ms(reading * 60_000)
  moment = try locale.moment_at(time.date(as_utc), time.time_of_day(as_utc), zone)
  Minute.of(moment.ms() / 60_000)
}
