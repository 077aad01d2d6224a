// The case's screen, as the officer uses it.
import test_tabs { BrowserTab, css }
import server/scenarios { becomes_true }
import ../share/terms { Terms }
import ./account { signed_in }
import ./desk { disputed_desk, during, march, new_desk, wait_until }
import ./main { play }

with scenarios, test_tabs

fn award(tab: BrowserTab) -> Text { tab.texts(css(".of-award .amount")).join("") }

test "each ruling narrows the award, and the sides watch but can't rule" {
  play(() => {
    desk = disputed_desk()
    (tab, watching) =
      (desk.olga.open_tab("/cases/{desk.id}"), desk.ann.open_tab("/cases/{desk.id}"))
    expect tab.texts(css(".amount")) == ["$42.00", "$21.00", "$21.00 – $42.00"]
    expect tab.texts(css(".worth strong")) == ["$6.00", "$3.00", "$12.00"]
    expect tab.texts(css(".dispute h3"))[..2]
      == ["Only the customer says service was down", "The provider asks for a pause"]
    expect tab.texts(css(".times"))[2] == "Feb 20, 2027, 2:00 PM – 4:00 PM · 2h"
    expect tab.texts(css(".remark"))
      == ["Customer: Dead all day", "Provider: Visit refused", "Customer: Dead all day"]
    expect tab.is_visible("$21.00 is at stake.") and not tab.has_text(css(".stake"), "add up")

    tab.click("It was down, dispute 1")
    expect award(tab) == "$27.00 – $42.00" and tab.is_visible("1 of 3 rulings made")
    tab.click("Refuse pause, dispute 2")
    expect award(tab) == "$30.00 – $42.00"
    tab.click("It was working, dispute 3")
    expect award(tab) == "$30.00"

    tab.click("Change ruling 2")
    tab.type("Reason for ruling 2", "The visit was booked.")
    tab.click("Allow pause, dispute 2")
    expect tab.texts(css(".of-award .working dd")) == ["6h", "1h", "30m", "4h 30m"]
    expect becomes_true(15s, () => award(watching) == "$27.00")
    expect watching.texts(css(".verdict"))
      == ["Service was down", "Pause allowed", "Service was working"]
    expect watching.has_text(css(".disputes"), "The visit was booked.")
    expect watching.count(css(".disputes button")) == 0
  })
}

test "a pause inside disputed downtime is shown not to add to the stake" {
  play(() => {
    desk = new_desk()
    desk.submit(desk.ann, [during(:outage, "08:00", "12:00")])
    desk.submit(desk.pat, [during(:pause, "10:00", "11:00")])
    tab = desk.olga.open_tab("/cases/{desk.id}")
    expect tab.texts(css(".worth strong")) == ["$18.00", "$6.00"]
    expect tab.is_visible("$18.00 is at stake.")
    expect tab.has_text(css(".stake"), "some minutes hang on more than one")
  })
}

test "a small overlap between disputes isn't put down to rounding alone" {
  play(() => {
    desk = new_desk()
    desk.amend(it => it.terms.hourly_rate = 0.60)  // It's a cent a minute, so nothing is rounded.
    desk.submit(desk.ann, [during(:outage, "08:00", "12:00")])
    desk.submit(desk.pat, [during(:pause, "10:00", "10:02")])
    tab = desk.olga.open_tab("/cases/{desk.id}")
    expect tab.texts(css(".worth strong")) == ["$1.80", "$0.02"]
    expect tab.has_text(css(".stake"), "hang on more than one")
  })
}

test "worths that are each rounded to nothing can leave a cent at stake, and the page says why" {
  play(() => {
    desk = new_desk()
    desk.amend(it => it.terms = Terms { hourly_rate: 0.10, grace_minutes: 0 })
    desk.submit(desk.ann, [during(:outage, "08:00", "08:04")])
    desk.submit(desk.pat, [during(:outage, "08:01", "08:03")])
    tab = desk.olga.open_tab("/cases/{desk.id}")
    expect tab.texts(css(".worth strong")) == ["$0.00", "$0.00"]
    expect tab.is_visible("$0.01 is at stake.")
    expect tab.has_text(
      css(".stake"),
      "don't add up to the total, since each is rounded, and a minute can hang on more than one.",
    )
  })
}

test "the customer's own pause and one that both report are disputes, here with no grace period" {
  play(() => {
    desk = new_desk()
    desk.amend(it => it.terms.grace_minutes = 0)
    agreed = [during(:outage, "08:00", "12:00"), during(:pause, "10:00", "11:00")]
    desk.submit(desk.ann, agreed + [during(:pause, "09:00", "09:30")])
    desk.submit(desk.pat, agreed)
    tab = desk.olga.open_tab("/cases/{desk.id}")
    expect tab.is_visible("$6.00 an hour, with no grace period")
    expect tab.texts(css(".amount")) == ["$15.00", "$18.00", "$15.00 – $24.00"]
    expect tab.texts(css(".dispute h3"))
      == ["The customer reports a pause", "Both sides report a pause"]
    expect tab.texts(css(".worth strong")) == ["$3.00", "$6.00"]
  })
}

test "two empty accounts leave nothing in dispute, and are decided at nothing" {
  play(() => {
    desk = new_desk()
    desk.submit(desk.pat, [])
    anns = desk.ann.open_tab("/cases/{desk.id}")
    anns.click("Submit account")
    expect anns.is_visible("Submit that service was never down?")
    anns.click("Submit")

    tab = desk.olga.open_tab("/cases/{desk.id}")
    expect tab.is_visible("Nothing is in dispute.") and tab.is_visible("Ready to decide")
    tab.click("Decide the case")
    tab.type("Your reasons", "Service was never down.")
    tab.click("Award $0.00")
    expect tab.is_visible("Northline owes ann $0.00")
  })
}

test "the officer amends the rate and decides, and the customer reads the decision" {
  play(() => {
    desk = disputed_desk()
    for index, is_upheld in [true, true, false] { desk.rule(index, is_upheld) }
    tab = desk.olga.open_tab("/cases/{desk.id}")
    tab.click("Manage case")
    tab.click("Amend the terms")
    tab.type("Hourly rate ($)", "7.25")
    tab.click("Save")
    tab.click("Decide the case")
    tab.type("Your reasons", "The logs were clear.")
    tab.click("Award $32.63")
    expect not tab.is_visible("Manage case") and tab.count(css(".disputes button")) == 0

    reader = desk.ann.open_tab("/cases/{desk.id}")
    expect reader.is_visible("Northline owes ann $32.63")
      and reader.is_visible("The logs were clear.")
    reader.click("History")
    history = reader.texts(css(".history p"))
    expect history.size == 8 and history[0] == "olga decided the case, and awarded $32.63."
    expect history[1].contains("$7.25 an hour") and history[7].contains("$6.00 an hour")
    expect history[3] == "olga ruled on Feb 20, 2027, 11:00 AM – 11:30 AM: Pause allowed."
    expect history[5] == "pat submitted the provider's account."
  })
}

test "a decision is stopped once if a ruling changes while its reasons are being typed" {
  play(() => {
    desk = disputed_desk()
    for index in 0..3 { desk.rule(index, true) }
    tab = desk.olga.open_tab("/cases/{desk.id}")
    tab.click("Decide the case")
    tab.type("Your reasons", "As ruled.")
    desk.rule(0, false)
    expect becomes_true(15s, () => tab.is_visible("Award $33.00"))
    tab.click("Award $33.00")
    expect tab.has_text(css("body"), "has changed since") and desk.file().decision is none
  })
}

test "the officer closes a late account and reopens it, and its side is told why" {
  play(() => {
    desk = new_desk()
    desk.submit(desk.ann, [during(:outage, "08:00", "12:00")])
    wait_until(march(9))
    tab = desk.olga.open_tab("/cases/{desk.id}")
    expect tab.is_visible("Waiting for Northline")
    expect tab.texts(css(".banner p"))
      == ["Accounts were due by March 8, 2027, so the officer may now take a draft as it stands."]
    tab.click("Close the provider's account")
    tab.click("Close it")
    expect tab.is_visible("1 dispute left to rule on") and tab.is_visible("Closed by the officer")

    tab.click("Manage case")
    tab.click("Reopen the provider's account")
    tab.type("What they should look at", "Send your logs.")
    tab.type("New due date", "2027-03-02")
    tab.click("Reopen")
    expect tab.is_visible("That day has already passed.")
    tab.type("New due date", "2027-03-15")
    tab.click("Reopen")
    expect tab.is_visible("Choose a day that's at least 7 days from today.")
    tab.type("New due date", "2027-03-16")
    tab.click("Reopen")
    expect desk.pat.open_tab("/cases/{desk.id}").texts(css(".banner p")) == [
      "The officer has reopened your account: “Send your logs.” Accounts are due by March 16, 2027.",
    ]
  })
}

test "another officer takes a case over and dismisses it" {
  play(() => {
    desk = disputed_desk()
    tab = signed_in("admin").open_tab("/cases/{desk.id}")
    tab.click("Take over")
    tab.click("Take it over")
    tab.click("Manage case")
    tab.click("Dismiss the case")
    tab.type("Your reasons", "Withdrawn.")
    tab.click("Dismiss for good")
    expect tab.is_visible("This case was dismissed") and award(tab) == "None"
  })
}

test "an award can be above both accounts, and a refused pause isn't drawn on it" {
  play(() => {
    desk = new_desk()
    desk.submit(desk.ann, [during(:outage, "08:00", "12:00")])
    desk.submit(desk.pat, [during(:outage, "08:00", "14:00"), during(:pause, "10:00", "10:30")])
    desk.rule(0, false)
    desk.rule(1, true)
    desk.decide()
    tab = desk.olga.open_tab("/cases/{desk.id}")
    expect tab.texts(css(".amount")) == ["$18.00", "$27.00", "$30.00"]
    expect tab.texts(css(".dispute h3"))[1] == "Only the provider says service was down"
    expect tab.is_visible("$15.00 was at stake.") and tab.count(css(".of-award .paused")) == 0
  })
}
