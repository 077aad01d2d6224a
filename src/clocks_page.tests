// A case's times read as they were typed, whatever the browser knows of time zones.
import test_tabs { css, open_blank_tab }
import tzdata
import zone
import server/scenarios { wait }
import ./account { sign_in_by_form }
import ./desk { between, new_desk }
import ./local_time
import ./main { play }

with scenarios, test_tabs

// Chromium 156 has Havana an hour further west on that day than the server does. Measuring the
// bar is what makes this run there.
test "an outage in Havana is shown, ruled on and printed as it was typed" {
  play(() => {
    desk = new_desk().another_case(time_zone: "America/Havana")
    desk.submit(desk.ann, [between(:outage, "2026-12-20T08:00", "2026-12-20T12:00")])
    desk.submit(desk.pat, [])
    tab = desk.olga.open_tab("/cases/{desk.id}")
    expect tab.texts(css(".times")) == ["Dec 20, 2026, 8:00 AM – 12:00 PM · 4h"]
    expect tab.texts(css(".tick"))[0] == "Dec 20 8:00 AM"
    (tick, bar) = (css(".tick:first-child"), css(".of-customer .bar.grace"))
    expect (tab.bounding_box(tick).x - tab.bounding_box(bar).x).abs() < 2.0
    tab.click("Accounts")
    expect tab.texts(css(".statement li small")) == ["Dec 20, 2026, 8:00 AM – 12:00 PM"]

    tab.click("Disputes (1)")
    tab.click("Uphold in part, dispute 1")
    expect (tab.value("From"), tab.value("Until")) == ("2026-12-20T08:00", "2026-12-20T12:00")
    expect tab.texts(css(".outlook")) == ["The award would be $18.00"]
    tab.type("Until", "2026-12-20T11:00")
    tab.type("Your reason", "Logged.")
    tab.click("Save ruling")
    upheld = "Dec 20, 2026, 8:00 AM – 11:00 AM"
    expect tab.texts(css(".of-award .amount")) == ["$12.00"]
    expect tab.texts(css(".stretches li")) == [upheld]
    tab.click("History")
    expect tab.texts(css(".history p"))[0].contains("3h of 4h: {upheld}.")

    desk.decide()
    tab.reload()
    tab.set_printing(true)
    expect tab.texts(css(".stretches li")) == [upheld]
  })
}

// Lord Howe's clocks change by half an hour, Santiago's at midnight, and Kathmandu's are off the
// hour.
test "every time on a case goes by its line's clocks, wherever the reader is" {
  play(() => {
    (time_zone, day, shown_day, opened_at) = each(
      ("America/New_York", "2026-11-01", "Nov 1, 2026", "Mar 1, 2027, 4:00 AM"),
      ("Australia/Lord_Howe", "2026-10-04", "Oct 4, 2026", "Mar 1, 2027, 8:00 PM"),
      ("America/Santiago", "2026-09-06", "Sep 6, 2026", "Mar 1, 2027, 6:00 AM"),
      ("Asia/Kathmandu", "2000-01-01", "Jan 1, 2000", "Mar 1, 2027, 2:45 PM"),
      ("Pacific/Pago_Pago", "2027-02-20", "Feb 20, 2027", "Feb 28, 2027, 10:00 PM"),
    )
    desk = new_desk().another_case(time_zone: time_zone)
    desk.submit(desk.ann, [between(:outage, "{day}T01:15", "{day}T23:45")])
    desk.submit(desk.pat, [])
    tab = open_blank_tab()
    tab.set_time_zone("Pacific/Kiritimati")
    tab.visit("/cases/{desk.id}")
    sign_in_by_form(tab, "olga", "a-password")
    expect tab.texts(css(".times"))[0].starts_with("{shown_day}, 1:15 AM – 11:45 PM")
    tab.click("History")
    expect tab.texts(css(".history li:last-child small")) == [opened_at]
    wait(150s)
    expect tab.texts(css(".history li:last-child > span")) == ["2 minutes ago"]
    expect tab.count(css(".history [title]")) == 0

    tab.click("Disputes (1)")
    tab.click("Uphold in part, dispute 1")
    expect (tab.value("From"), tab.value("Until")) == ("{day}T01:15", "{day}T23:45")
  })
}

test "the page can read the data of every zone that a case can be in" {
  for name in tzdata.names() {
    sent = zone.parse_tzif(tzdata.tzif(name) else never) else never
    own = local_time.zone_named(name)
    for month in 0..400 {
      at = Moment.epoch() + 730h * (360 + month)
      expect sent.to_local(at) == own.to_local(at)
    }
  }
}
