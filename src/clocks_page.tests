// A case's times read as they were typed, whatever the browser knows of time zones. These run in
// Chromium, whose data isn't the server's.
import test_tabs { css }
import server/scenarios
import ./desk { Desk, between, complaint_by, new_desk, usual_particulars }
import ./intake { Complaint }
import ./main { play }

with scenarios, test_tabs

fn case_in(time_zone: Str, desk: Desk) -> Desk {
  complaint = Complaint { ..complaint_by("ann", desk.provider_id), time_zone }
  Desk { ..desk, id: desk.olga.send(Server.intake.open(complaint, usual_particulars())) }
}

// Chromium 156 has Havana an hour further west on that day than the server does.
test "an outage in Havana is shown, ruled on and printed as it was typed" {
  play(() => {
    desk = case_in("America/Havana", new_desk())
    desk.submit(desk.ann, [between(:outage, "2026-12-20T08:00", "2026-12-20T12:00")])
    desk.submit(desk.pat, [])
    tab = desk.olga.open_tab("/cases/{desk.id}")
    expect tab.texts(css(".times")) == ["Dec 20, 2026, 8:00 AM – 12:00 PM · 4h"]
    expect tab.texts(css(".tick"))[0] == "Dec 20 8:00 AM"
    (tick, bar) = (css(".tick:first-child"), css(".of-customer .bar.grace"))
    expect (tab.bounding_box(tick).x - tab.bounding_box(bar).x).abs() < 2.0
    tab.click("Accounts")
    expect tab.texts(css(".statement li small")) == ["Dec 20, 2026, 8:00 AM – 12:00 PM"]

    tab.click("Disputes (1)")
    tab.click("Uphold in part, dispute 1")
    expect (tab.value("From"), tab.value("Until")) == ("2026-12-20T08:00", "2026-12-20T12:00")
    expect tab.texts(css(".outlook")) == ["The award would be $18.00"]
    tab.type("Until", "2026-12-20T11:00")
    tab.type("Your reason", "Logged.")
    tab.click("Save ruling")
    upheld = "Dec 20, 2026, 8:00 AM – 11:00 AM"
    expect tab.texts(css(".of-award .amount")) == ["$12.00"]
    expect tab.texts(css(".stretches li")) == [upheld]
    tab.click("History")
    expect tab.texts(css(".history p"))[0].contains("3h of 4h: {upheld}.")

    desk.decide()
    tab.reload()
    tab.set_printing(true)
    expect tab.texts(css(".stretches li")) == [upheld]
  })
}
