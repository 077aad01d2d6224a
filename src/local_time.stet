// Everyone on a case goes by the clocks where the phone line is, wherever they are themselves.
import calls
import time
import tzdata
import zone { Zone }

fn zone_named(name: Str) -> Zone {
  tzdata.load(name) else fail calls.invalid("Choose a time zone from the list.", field: "time_zone")
}

pub fn today(time_zone: Str, now: Moment) -> time.Date { zone_named(time_zone).to_local(now).date }

pub fn check_not_past(due: time.Date, time_zone: Str, now: Moment) {
  if due < today(time_zone, now) {
    fail calls.invalid("That day has already passed.", field: "due")
  }
}
