// The case's screen, as the officer uses it.
import test_tabs { BrowserTab, css }
import server/scenarios { becomes_true, wait }
import ./desk { disputed_desk, during, new_desk }
import ./main { play }

with scenarios, test_tabs

fn award(tab: BrowserTab) -> Text { tab.texts(css(".of-award .amount")).join("") }

test "each ruling narrows the award, and the sides watch but can't rule" {
  play(() => {
    desk = disputed_desk()
    (tab, watching) =
      (desk.olga.open_tab("/cases/{desk.id}"), desk.ann.open_tab("/cases/{desk.id}"))
    expect tab.texts(css(".amount")) == ["$42.00", "$21.00", "$21.00 – $42.00"]
    expect tab.texts(css(".worth strong")) == ["$6.00", "$3.00", "$12.00"]
    expect tab.texts(css(".dispute h3"))[..2]
      == ["Only the customer says service was down", "The provider asks for a pause"]
    expect tab.texts(css(".times"))[2] == "Feb 20, 2027, 2:00 PM – 4:00 PM · 2h"
    expect tab.texts(css(".remark"))
      == ["Customer: Dead all day", "Provider: Visit refused", "Customer: Dead all day"]
    expect tab.is_visible("$21.00 is at stake.") and not tab.has_text(css(".stake"), "add up")

    tab.click("It was down, dispute 1")
    expect award(tab) == "$27.00 – $42.00" and tab.is_visible("1 of 3 rulings made")
    tab.click("Refuse pause, dispute 2")
    expect award(tab) == "$30.00 – $42.00"
    tab.click("It was working, dispute 3")
    expect award(tab) == "$30.00"

    tab.click("Change ruling 2")
    tab.type("Reason for ruling 2", "The visit was booked.")
    tab.click("Allow pause, dispute 2")
    expect tab.texts(css(".of-award .working dd")) == ["6h", "1h", "30m", "4h 30m"]
    expect becomes_true(15s, () => award(watching) == "$27.00")
    expect watching.texts(css(".verdict"))
      == ["Service was down", "Pause allowed", "Service was working"]
    expect watching.has_text(css(".disputes"), "The visit was booked.")
    expect watching.count(css(".disputes button")) == 0
  })
}

test "a pause inside disputed downtime is shown not to add to the stake" {
  play(() => {
    desk = new_desk()
    desk.submit(desk.ann, [during(:outage, "08:00", "12:00")])
    desk.submit(desk.pat, [during(:pause, "10:00", "11:00")])
    tab = desk.olga.open_tab("/cases/{desk.id}")
    expect tab.texts(css(".worth strong")) == ["$18.00", "$6.00"]
    expect tab.is_visible("$18.00 is at stake.")
    expect tab.has_text(css(".stake"), "some minutes hang on more than one")
  })
}
