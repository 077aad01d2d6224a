// The dates under a chart that has breaks. Each has a line up to its section.
import locale
import zone { Zone }
import ../../share/span { Minute }
import ./clocks { reading_at }
import ./fitting { Fitted, Place, width_of }
import ./scale { Scale }

// `middle` is how far along the chart its section's middle is, from 0 to 100.
data Dated { text: Text, middle: F64 }

pub view SectionDates(scale: Scale, zone: Zone) {
  live dates = dates_of(scale, zone)

  <div class="section-dates">
    <Fitted>
      view layout(room) {
        for i, (place, row) in stacked(@dates, room) key i {
          drop = 0.4 + 1.1 * F64(row)
          <span
            class="leader"
            style.left="{@dates[i].middle.round_to(2)}%"
            style.height="{drop}rem"
          ></span>
          <b class="section-date" style.left="{place.percent(room)}%" style.margin-top="{drop}rem">
            {@dates[i].text}
          </b>
        }
      }
    </Fitted>
  </div>
}

// They have their years if those aren't all the same.
fn dates_of(scale: Scale, zone: Zone) -> List<Dated> {
  (first, last) =
    (scale.sections[0].busy.start, scale.sections[scale.sections.size - 1].busy.end - 1)
  has_year = reading_at(first, zone).date.year != reading_at(last, zone).date.year
  scale.sections.map(section => {
    (from, until) =
      (day(section.busy.start, has_year, zone), day(section.busy.end - 1, has_year, zone))
    Dated {
      text: if from == until { from } else { "{from} – {until}" },
      middle: section.left + scale.width_of(section.shown.length()) / 2.0,
    }
  })
}

fn day(minute: Minute, has_year: Bool, zone: Zone) -> Text {
  locale.date(reading_at(minute, zone).date, if has_year { :medium } else { :month_and_day })
}

// Each goes in the first row that has room for it.
fn stacked(dates: [Dated], room: Int) -> List<(Place, Int)> {
  var placed = List<(Place, Int)>(), last_in_row = List<Place>()
  for date in dates {
    place = Place(date.middle, width_of(date.text), room)
    row = last_in_row.find_where(it => it.is_left_of(place)) else last_in_row.size
    if row == last_in_row.size { last_in_row.push(place) } else { last_in_row[row] = place }
    placed.push((place, row))
  }

  placed
}
