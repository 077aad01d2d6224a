// The printed decision, which is what a side keeps. These run in Chromium, with its print styles.
import test_tabs { BrowserTab, css }
import server/scenarios
import ./desk { agreed_desk, decided_desk, disputed_desk, during, new_desk, stretch, week_desk }
import ./judging
import ./main { play }

with scenarios, test_tabs

// The width is that of A4 paper, less its margins.
fn put_on_paper(tab: BrowserTab) {
  tab.resize(718, 1000)
  tab.set_printing(true)
}

// `count` would include those that the styles hide.
fn shown(tab: BrowserTab, selector: Literal) -> Int { tab.texts(css(selector)).size }

test "the printout has the case, the award, its working and each ruling with its reason" {
  play(() => {
    desk = disputed_desk()
    for i, (is_upheld, reason) in [(true, "Logged."), (true, "Booked."), (false, "Calls made.")] {
      desk.rule(i, is_upheld, reason: reason)
    }

    desk.decide()
    tab = desk.pat.open_tab("/cases/{desk.id}")
    expect tab.is_visible("Cases")
    tab.click("Print")
    put_on_paper(tab)
    expect tab.texts(css("h1")) == ["No dial tone"]
    expect tab.texts(css(".facts dd")) == [
      desk.id,
      "555-0142",
      "$6.00 an hour, after 1h of grace",
      "Mar 8, 2027",
      "olga",
      "America/New York",
    ]
    expect tab.texts(css(".decision .stack > *")) == [
      "Northline owes ann $27.00",
      "As ruled.",
      "Decided by olga on March 1, 2027. Nothing in this case can change.",
    ]
    expect tab.texts(css(".amount")) == ["$42.00", "$21.00", "$27.00"]
    expect tab.texts(css(".of-award .working dd")) == ["6h", "1h", "30m", "4h 30m"]
    expect tab.texts(css(".times")) == [
      "Feb 20, 2027, 8:00 AM – 9:00 AM · 1h",
      "Feb 20, 2027, 11:00 AM – 11:30 AM · 30m",
      "Feb 20, 2027, 2:00 PM – 4:00 PM · 2h",
    ]
    expect tab.texts(css(".worth strong")) == ["$6.00", "$3.00", "$12.00"]
    expect tab.texts(css(".dispute .row p"))
      == ["Service was down Logged.", "Pause allowed Booked.", "Service was working Calls made."]
    expect tab.texts(css("button")) == ["1", "3", "2"] and not tab.is_visible("Cases")
  })
}

test "the rulings are printed once, whichever tab is on the screen" {
  play(() => {
    desk = decided_desk()
    tab = desk.ann.open_tab("/cases/{desk.id}")
    label = each("Accounts", "Disputes (3)", "History")
    tab.click(label)
    expect shown(tab, ".verdict") == if label == "Disputes (3)" { 3 } else { 0 }
    put_on_paper(tab)
    expect tab.texts(css(".verdict"))
      == ["Service was down", "Pause allowed", "Service was working"]
  })
}

test "a ruling in part is printed with its stretch, its share of the dispute and its reason" {
  play(() => {
    desk = week_desk()
    desk.rule_in_part(0, [stretch("2027-02-13T08:00", "2027-02-16T08:00")], reason: "See the log.")
    desk.decide()
    tab = desk.pat.open_tab("/cases/{desk.id}")
    tab.click("Accounts")
    put_on_paper(tab)
    expect tab.texts(css(".decision h2")) == ["Northline owes ann $426.00"]
    expect tab.texts(css(".dispute .row p")) == ["Upheld in part See the log."]
    expect tab.texts(css(".stretches p, .stretches li"))
      == ["Service was down for 72h of 168h:", "Feb 13, 2027, 8:00 AM – Feb 16, 2027, 8:00 AM"]
  })
}

test "the whole of each timeline is printed, even if the screen is zoomed in" {
  play(() => {
    desk = decided_desk()
    tab = desk.ann.open_tab("/cases/{desk.id}")
    tab.click("Zoom in on dispute 2")
    expect shown(tab, ".bar.grace") == 0
    put_on_paper(tab)
    expect tab.texts(css(".lane-name")) == ["Customer", "Provider", "Disputed", "Pauses", "Award"]
    expect shown(tab, ".bar.grace") == 3 and shown(tab, ".bar.disputed") == 3
  })
}

test "a dismissal is printed with no award" {
  play(() => {
    desk = disputed_desk()
    for index in 0..3 { desk.rule(index, true) }
    desk.dismiss()
    tab = desk.ann.open_tab("/cases/{desk.id}")
    put_on_paper(tab)
    expect tab.texts(css(".decision .stack > *"))[..2] == ["This case was dismissed", "Withdrawn."]
    expect tab.texts(css(".amount")) == ["$42.00", "$21.00", "None"]
    expect tab.texts(css(".lane-name")) == ["Customer", "Provider", "Disputed", "Pauses"]
  })
}

test "the longest notes and reasons fit across the paper" {
  play(() => {
    desk = new_desk()
    desk.submit(desk.ann, [during(:outage, "08:00", "12:00", "n".repeat(1_000))])
    desk.submit(desk.pat, [])
    desk.rule(0, true, reason: "r".repeat(1_000))
    reasons = "w".repeat(5_000)
    desk.olga.send(Server.judging.decide(desk.id, desk.revision(), reasons))

    tab = desk.ann.open_tab("/cases/{desk.id}")
    put_on_paper(tab)
    expect tab.texts(css(".decision p")) == [reasons]
    for box in [css("html"), css(".decision"), css(".dispute")] {
      expect not tab.overflows_horizontally(box)
    }
  })
}

test "the other cases about the number aren't printed, and nor is their warning" {
  play(() => {
    earlier = agreed_desk()
    later = earlier.another_case(subject: "Line dead", line: "555 0142")
    for side in [later.ann, later.pat] { later.submit(side, [during(:outage, "10:00", "15:00")]) }
    if each(false, true) { later.decide() }
    tab = later.ann.open_tab("/cases/{later.id}")
    expect tab.screen().contains(earlier.id) and shown(tab, ".other-cases .alert") == 1
    put_on_paper(tab)
    expect tab.screen().contains(later.id) and shown(tab, ".other-cases") == 0
    expect not [earlier.id, "No dial tone", "Other cases"].any(it => tab.screen().contains(it))
  })
}
