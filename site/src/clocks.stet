// What the clocks read where a case's line is. That goes by the server's time zone data, which it
// sends with the case, since a browser's may differ.
import locale
import zone { LocalTime, Zone }
import ../../share/span { Minute, moment_of }
import ../../src/case_file { CaseFile }

pub fn zone_of(file: CaseFile) -> Zone {
  zone.parse_tzif(file.zone_data) else panic("the server has read this zone")
}

pub fn reading_at(minute: Minute, zone: Zone) -> LocalTime { zone.to_local(moment_of(minute)) }

pub fn date_and_time(reading: LocalTime) -> Text {
  "{locale.date(reading.date)}, {locale.time(reading.time)}"
}
