// Reads back the drawing of the timelines.
import test_tabs { BoundingBox, BrowserTab, css }
import server/scenarios { wait }
import ./desk {
  Desk, between, decided_desk, disputed_desk, during, new_desk, on_the_20th, the_week,
}
import ./main { play }
import ./statements

with scenarios, test_tabs

fn place(tab: BrowserTab, selector: Literal) -> Text {
  tab.attribute(css(selector), "style") else ""
}

// The window is from 7:36 to 16:24, so an hour is 11.36% of it.
test "each bar is where the axis says that its time is" {
  play(() => {
    desk = disputed_desk()
    tab = desk.ann.open_tab("/cases/{desk.id}")
    expect tab.texts(css(".lane-name")) == ["Customer", "Provider", "Disputed", "Pauses"]
    expect tab.texts(css(".tick"))[..2] == ["Feb 20 8:00 AM", "Feb 20 10:00 AM"]
    expect place(tab, ".tick:first-child") == "left: 4.55%;"
    expect place(tab, ".of-customer .grace") == "left: 4.55%; width: 11.36%;"
    expect place(tab, ".of-customer .paid") == "left: 15.91%; width: 79.55%;"
    expect place(tab, ".of-provider .grace") == "left: 15.91%; width: 11.36%;"
    expect place(tab, ".of-provider .paused") == "left: 38.64%; width: 5.68%;"
    expect place(tab, "[aria-label=Pauses] .bar") == "left: 38.64%; width: 5.68%;"
    expect tab.texts(css("[aria-label=Disputed] button")) == ["1", "3"]
    expect tab.texts(css("[aria-label=Disputed] .price")) == ["$6.00", "$12.00"]

    tab.click("Zoom in on dispute 2")
    expect place(tab, ".screen-only .of-provider .paused") == "left: 33.33%; width: 33.33%;"
    expect tab.count(css(".screen-only .bar.grace")) == 0
    tab.click("Show all")
    expect tab.count(css(".bar.grace")) == 2
  })
}

test "the award gets a timeline once every dispute has a ruling" {
  play(() => {
    desk = decided_desk()
    tab = desk.pat.open_tab("/cases/{desk.id}")
    expect place(tab, ".of-award .grace") == "left: 4.55%; width: 11.36%;"
    expect place(tab, ".of-award .paused") == "left: 38.64%; width: 5.68%;"
    expect place(tab, ".of-award .paid:last-child") == "left: 44.32%; width: 28.41%;"
  })
}

test "a ruled dispute shows which of its time went to each side, and an unruled one shows neither" {
  play(() => {
    desk = disputed_desk()
    tab = desk.ann.open_tab("/cases/{desk.id}")
    expect tab.count(css(".to-customer, .to-provider")) == 0

    desk.rule_in_part(1, [on_the_20th("11:00", "11:15")])
    desk.rule_in_part(2, [on_the_20th("15:00", "16:00")])
    tab.reload()
    expect place(tab, "[aria-label=Disputed] .to-provider") == "left: 72.73%; width: 11.36%;"
    expect place(tab, "[aria-label=Disputed] .to-customer") == "left: 84.09%; width: 11.36%;"
    expect place(tab, "[aria-label=Pauses] .to-provider") == "left: 38.64%; width: 2.84%;"
    expect tab.name_of(css("[aria-label=Pauses] .to-customer"))
      == "Ruled for the customer: Feb 20, 2027, 11:15 AM – 11:30 AM"
    expect tab.texts(css(".legend li"))[3..] == ["Ruled for the customer", "Ruled for the provider"]

    desk.rule(2, false)
    tab.reload()
    expect place(tab, "[aria-label=Disputed] .to-provider") == "left: 72.73%; width: 22.73%;"
    expect tab.count(css("[aria-label=Disputed] .to-customer")) == 0
  })
}

test "disputes whose numbers would overlap share a marker, which zooms in on them" {
  play(() => {
    desk = new_desk()
    desk.submit(desk.ann, [the_week()])
    desk.submit(desk.pat, [
      between(:outage, "2027-02-13T08:30", "2027-02-13T09:00"),
      between(:outage, "2027-02-13T09:30", "2027-02-18T08:00"),
    ])
    tab = desk.ann.open_tab("/cases/{desk.id}")
    expect tab.texts(css(".marker button")) == ["1, 2", "3"]
    tab.click("Zoom in on disputes 1, 2")
    expect tab.texts(css(".marker")) == ["1 $3.00", "2 $9.00"]
    tab.click("Zoom in on dispute 2")
    expect place(tab, ".screen-only .disputed:nth-child(2)") == "left: 33.33%; width: 33.33%;"
  })
}

test "ticks stay on round times when the clocks change" {
  play(() => {
    desk = new_desk()
    desk.submit(desk.ann, [between(:outage, "2026-10-31T08:00", "2026-11-02T13:00")])
    expect desk.ann.open_tab("/cases/{desk.id}").texts(css(".tick"))
      == ["Oct 31 12:00 PM", "Nov 1", "Nov 1 12:00 PM", "Nov 2", "Nov 2 12:00 PM"]
  })
}

test "the times of the award's paid stretches can be read with the keyboard" {
  play(() => {
    desk = decided_desk()
    tab = desk.ann.open_tab("/cases/{desk.id}")
    tab.press_in("Zoom in on dispute 2", "tab")
    for _ in 0..2 { tab.press("tab") }
    wait(1s)
    expect tab.texts(css("[role=tooltip]")) == ["Payable: Feb 20, 2027, 9:00 AM – 11:00 AM"]
  })
}

test "whatever has a tooltip can take the focus" {
  play(() => {
    desk = if each(true, false) { decided_desk() } else { new_desk() }
    _ = desk.ann.post_call(Server.statements.add(desk.id, during(:outage, "08:00", "12:00")))
    tab = desk.ann.open_tab("/cases/{desk.id}")
    expect tab.count(css("[data-tip]")) > 0
    expect tab.count(css("[data-tip]:not(button):not([tabindex='0'])")) == 0
  })
}

// There are two disputes on January 4, one on January 20, and one over a week of February.
fn long_desk() -> Desk {
  desk = new_desk()
  desk.submit(desk.ann, [
    between(:outage, "2027-01-04T08:00", "2027-01-04T12:00"),
    between(:outage, "2027-01-20T09:00", "2027-01-20T11:00"),
    the_week(),
  ])
  desk.submit(desk.pat, [between(:outage, "2027-01-04T09:00", "2027-01-04T11:00")])
  desk
}

// With margins of 8 hours, 222 hours share 95% of the chart.
test "weeks with nothing in them are breaks in every lane, and the sections have one scale" {
  play(() => {
    desk = long_desk()
    tab = desk.ann.open_tab("/cases/{desk.id}")
    expect tab.texts(css(".section-date")) == ["Jan 4", "Jan 20", "Feb 13 – Feb 20"]
    for lane in ["Customer", "Provider", "Disputed"] {
      expect [1, 2].map(
        n => tab.attribute(css("[aria-label={lane}] .break:nth-child({n})"), "style")
      ) == [some("left: 8.56%; width: 2.5%;"), some("left: 18.76%; width: 2.5%;")]
    }

    expect tab.count(css(".bar.break")) == 6 and tab.is_visible("Time left out")
    expect place(tab, ".of-provider .paid") == "left: 4.28%; width: 0.43%;"
    expect place(tab, ".disputed:nth-child(6)") == "left: 24.68%; width: 71.89%;"

    tab.click("Zoom in on disputes 1, 2")
    expect tab.count(css(".screen-only .break")) == 0
      and tab.texts(css(".marker button")) == ["1", "2"]
  })
}

test "the sections' dates have their years if those differ" {
  play(() => {
    desk = new_desk()
    desk.submit(desk.ann, [between(:outage, "2026-02-20T22:00", "2026-02-21T00:00")])
    desk.submit(desk.pat, [during(:pause, "08:00", "09:00")])
    expect desk.ann.open_tab("/cases/{desk.id}").texts(css(".section-date"))
      == ["Feb 20, 2026", "Feb 20, 2027"]
  })
}

fn are_all_clear(boxes: [BoundingBox]) -> Bool {
  every later in 0..boxes.size {
    boxes[..later].all(it => {
      other = boxes[later]
      it.x + it.width <= other.x
        or other.x + other.width <= it.x
        or it.y + it.height <= other.y
        or other.y + other.height <= it.y
    })
  }
}

test "on a desktop, a phone and paper, each dispute and date is named, and none covers another" {
  set_time_limit(2m)
  play(() => {
    desk = long_desk()
    tab = desk.ann.open_tab("/cases/{desk.id}")
    devices: List<(Int, Bool, List<Text>)> = [
      (1280, false, ["1, 2", "3", "4"]),
      (390, false, ["1, 2", "3", "4"]),
      (320, false, ["1, 2, 3", "4"]),
      (718, true, ["1, 2", "3", "4"]),
    ]

    for (width, is_paper, named) in devices {
      tab.resize(width, 900)
      tab.set_printing(is_paper)
      expect tab.texts(css(".marker button")) == named
      expect tab.bounding_box(css("[aria-label=Disputed] .track")).height == 32.0
      expect tab.texts(css(".section-date")) == ["Jan 4", "Jan 20", "Feb 13 – Feb 20"]
      labels = tab.bounding_boxes(css(".marker, .section-date, .tick span"))
      expect labels.size >= 7 and are_all_clear(labels)
      gaps = tab.bounding_boxes(css(".of-customer .break"))
      expect tab.bounding_boxes(css(".leader")).map(it => gaps.count(gap => gap.x < it.x))
        == [0, 1, 2]
      expect not tab.overflows_horizontally(css("html"))
    }
  })
}

// Each of these is the narrowest window in which its layout is shown. A scroll bar takes a rem.
test "a chart is at least as wide as its labels were laid out for" {
  set_time_limit(2m)
  play(() => {
    desk = long_desk()
    tab = desk.ann.open_tab("/cases/{desk.id}")
    for (window, room) in [
      (16, 9), (20, 14), (24, 18), (32, 26), (40, 26), (44, 32), (49, 32), (56, 41), (65, 50),
      (75, 60),
    ] {
      tab.resize(window * 16, 900)
      for is_paper in [true, false] {
        tab.set_printing(is_paper)
        expect tab.texts(css(".section-dates > *")).size == 1
        expect tab.bounding_box(css(".section-dates [data-room='{room}']")).width
          >= F64(room + 1) * 16.0
      }
    }
  })
}
