// Rulings in part, as the page shows them.
import test_tabs { css }
import server/scenarios
import ../share/terms { Terms }
import ./desk { during, gap_desk, new_desk, on_the_20th, stretch, week_desk }
import ./lapses { amend }
import ./main { play }

with scenarios, test_tabs

test "everyone sees a ruling in part's stretches, their share and its reason" {
  play(() => {
    desk = week_desk()
    desk.rule_in_part(0, [stretch("2027-02-13T08:00", "2027-02-16T08:00")], reason: "See the log.")
    desk.decide()
    for person in [desk.ann, desk.pat, desk.olga] {
      tab = person.open_tab("/cases/{desk.id}")
      expect tab.texts(css(".dispute .row p")) == ["Upheld in part See the log."]
      expect tab.texts(css(".stretches p")) == ["Service was down for 72h of 168h:"]
      expect tab.texts(css(".stretches li")) == ["Feb 13, 2027, 8:00 AM – Feb 16, 2027, 8:00 AM"]
      tab.click("History")
      expect tab.texts(css(".history p"))[..2] == [
        "olga decided the case, and awarded $426.00.",
        "olga ruled on Feb 13, 2027, 8:00 AM – Feb 20, 2027, 8:00 AM: Upheld in part. Service was down for 72h of 168h: Feb 13, 2027, 8:00 AM – Feb 16, 2027, 8:00 AM. See the log.",
      ]
    }
  })
}

test "the history keeps each stretch of a pause that was allowed in part, after it has lapsed" {
  play(() => {
    (desk, outage) = (new_desk(), during(:outage, "08:00", "21:00"))
    desk.submit(desk.ann, [outage])
    desk.submit(desk.pat, [outage, during(:pause, "08:30", "12:00")])
    desk.rule_in_part(0, [on_the_20th("11:30", "12:00"), on_the_20th("10:00", "11:00")])
    amend(desk, Terms { hourly_rate: 6.00, grace_minutes: 30 })
    tab = desk.pat.open_tab("/cases/{desk.id}")
    expect tab.count(css(".stretches")) == 0
    tab.click("History")
    history = tab.texts(css(".history p"))
    expect history[0]
      == "The ruling on Feb 20, 2027, 8:30 AM – 12:00 PM (Upheld in part) lapsed, since the paid time at stake grew to 3h 30m."
    expect history[2]
      == "olga ruled on Feb 20, 2027, 8:30 AM – 12:00 PM: Upheld in part. The pause was allowed for 1h 30m of 3h 30m: Feb 20, 2027, 10:00 AM – 11:00 AM; Feb 20, 2027, 11:30 AM – 12:00 PM. Logged."
  })
}

test "stretches that cover the dispute read as an ordinary ruling" {
  play(() => {
    desk = gap_desk()
    desk.rule_in_part(0, [on_the_20th("10:00", "15:00"), on_the_20th("14:00", "18:00")])
    tab = desk.ann.open_tab("/cases/{desk.id}")
    expect tab.texts(css(".verdict")) == ["Service was down"] and tab.count(css(".stretches")) == 0
  })
}
