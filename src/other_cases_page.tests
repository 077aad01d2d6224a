// The list of other cases, as a case's page shows it.
import test_tabs { BrowserTab, css }
import server/scenarios { wait }
import ./account { joined }
import ./desk { disputed_desk, during, gap_desk, new_desk, on_the_20th }
import ./main { play }
import ./other_cases { case_a }

with scenarios, test_tabs

fn rows(tab: BrowserTab) -> List<Text> { tab.texts(css(".other-cases li :is(a, small, .row > *)")) }

fn warnings(tab: BrowserTab) -> List<Text> { tab.texts(css(".other-cases .alert")) }

fn warning(id: Str, time: Str) -> Text { "Case {id} paid for {time} of the outages reported here." }

test "each reader sees the other case's subject, number, stage and award, and can open it" {
  play(() => {
    a = case_a()
    b = a.another_case(subject: "Line dead", line: "555 0142")
    tab = [b.ann, b.pat, b.olga][each(0..3)].open_tab("/cases/{b.id}")
    expect rows(tab) == ["No dial tone", a.id, "Decided", "$18.00 awarded"] and warnings(tab) == []

    tab.click("No dial tone")
    expect tab.texts(css("h1")) == ["No dial tone"] and tab.texts(css(".facts dd"))[0] == a.id
    expect tab.texts(css(".amount")) == ["$18.00", "$18.00", "$18.00"]
    expect rows(tab) == ["Line dead", b.id, "Taking accounts"]
  })
}

test "the warning follows both drafts, and the officer can still award the same hours" {
  play(() => {
    a = case_a()
    b = a.another_case(line: "555 0142")
    tab = b.olga.open_tab("/cases/{b.id}")
    b.enter(b.ann, [during(:outage, "10:00", "15:00")])
    wait(15s)
    expect warnings(tab) == [warning(a.id, "2h")]
    b.enter(b.pat, [during(:outage, "08:00", "11:00")])
    wait(15s)
    expect warnings(tab) == [warning(a.id, "3h")]

    for side in [b.ann, b.pat] { b.submit(side, []) }
    wait(15s)
    expect tab.texts(css(".of-award .amount")) == ["$0.00 – $36.00"]
    for index in 0..2 { b.rule(index, true) }
    wait(15s)
    tab.click("Decide the case")
    tab.type("Your reasons", "As ruled.")
    tab.click("Award $36.00")
    expect tab.is_visible("Northline owes ann $36.00") and warnings(tab) == [warning(a.id, "3h")]
  })
}

test "an open page follows the other case as it's decided or dismissed" {
  play(() => {
    c = gap_desk()
    c.rule_in_part(0, [on_the_20th("10:00", "12:00")])
    d = c.another_case(subject: "Line dead")
    d.enter(d.ann, [during(:outage, "11:00", "20:00")])
    tab = d.pat.open_tab("/cases/{d.id}")
    expect rows(tab) == ["No dial tone", c.id, "With the officer"] and warnings(tab) == []

    if each(true, false) {
      c.decide()
      wait(15s)
      expect rows(tab) == ["No dial tone", c.id, "Decided", "$30.00 awarded"]
      expect warnings(tab) == [warning(c.id, "2h")]
    } else {
      c.dismiss()
      wait(15s)
      expect rows(tab) == ["No dial tone", c.id, "Dismissed"] and warnings(tab) == []
    }
  })
}

test "the page says nothing of other cases until some match, and then has the latest first" {
  play(() => {
    e = new_desk()
    (f, g) = (e.another_case(line: "555-0199"), e.another_case(line: "555-0199"))
    tab = e.ann.open_tab("/cases/{e.id}")
    expect tab.count(css(".other-cases")) == 0 and not tab.screen().contains("Other cases")
    e.amend(it => it.line = "555-0199")
    wait(15s)
    expect tab.is_visible("Other cases about this phone number")
    expect tab.texts(css(".other-cases small")) == [g.id, f.id]
  })
}

test "a number's next customer is shown nothing of the last one's case" {
  play(() => {
    (a, bo) = (case_a(), joined("bo"))
    desk = a.another_case(customer: "bo", subject: "Line dead")
    desk.enter(bo, [during(:outage, "08:00", "12:00")])
    tab = bo.open_tab("/cases/{desk.id}")
    expect tab.texts(css("h1")) == ["Line dead"] and tab.count(css(".other-cases")) == 0
    expect warnings(a.pat.open_tab("/cases/{desk.id}")) == [warning(a.id, "3h")]
  })
}

// The list's links go straight from one case's page to another's.
test "a reason that was being typed stays with its own case, even if both have that dispute" {
  play(() => {
    first = disputed_desk()
    second = first.another_case(subject: "Line dead")
    second.submit(second.ann, [during(:outage, "08:00", "16:00")])
    second.submit(second.pat, [during(:outage, "09:00", "14:00")])
    tab = first.olga.open_tab("/cases/{second.id}")
    tab.type("Reason for ruling 1", "Paid already.")
    tab.click("No dial tone")
    expect tab.is_visible("Disputes (3)") and tab.value("Reason for ruling 1") == ""
    tab.click("Line dead")
    expect tab.value("Reason for ruling 1") == "Paid already."
  })
}

test "the longest subject fits across a phone" {
  play(() => {
    first = new_desk()
    longest = "w".repeat(120)
    first.amend(it => it.subject = longest)
    tab = first.ann.open_tab("/cases/{first.another_case().id}")
    tab.resize(320, 800)
    expect rows(tab) == [longest, first.id, "Taking accounts"]
    for box in [css("html"), css(".other-cases")] { expect not tab.overflows_horizontally(box) }
  })
}
