// The list of other cases, as a case's page shows it.
import test_tabs { BrowserTab, css }
import server/scenarios { wait }
import ./account { joined }
import ./desk { agreed_desk, disputed_desk, during, gap_desk, new_desk, on_the_20th }
import ./main { play }

with scenarios, test_tabs

fn rows(tab: BrowserTab) -> List<Text> { tab.texts(css(".other-cases li :is(a, small, .row > *)")) }

fn warnings(tab: BrowserTab) -> List<Text> { tab.texts(css(".other-cases .alert")) }

fn warning(id: Str, time: Str) -> Text { "Case {id} paid for {time} of the outages reported here." }

test "each reader sees the other case's subject, number, stage and award, and can open it" {
  play(() => {
    earlier = agreed_desk()
    later = earlier.another_case(subject: "Line dead", line: "555 0142")
    tab = [later.ann, later.pat, later.olga][each(0..3)].open_tab("/cases/{later.id}")
    expect rows(tab) == ["No dial tone", earlier.id, "Decided", "$18.00 awarded"]
      and warnings(tab) == []

    tab.click("No dial tone")
    expect tab.texts(css("h1")) == ["No dial tone"] and tab.texts(css(".facts dd"))[0] == earlier.id
    expect tab.texts(css(".amount")) == ["$18.00", "$18.00", "$18.00"]
    expect rows(tab) == ["Line dead", later.id, "Taking accounts"]
  })
}

test "the warning follows both drafts, and the officer can still award the same hours" {
  play(() => {
    earlier = agreed_desk()
    later = earlier.another_case(line: "555 0142")
    tab = later.olga.open_tab("/cases/{later.id}")
    later.enter(later.ann, [during(:outage, "10:00", "15:00")])
    wait(15s)
    expect warnings(tab) == [warning(earlier.id, "2h")]
    later.enter(later.pat, [during(:outage, "08:00", "11:00")])
    wait(15s)
    expect warnings(tab) == [warning(earlier.id, "3h")]

    for side in [later.ann, later.pat] { later.submit(side, []) }
    wait(15s)
    expect tab.texts(css(".of-award .amount")) == ["$0.00 – $36.00"]
    for index in 0..2 { later.rule(index, true) }
    wait(15s)
    tab.click("Decide the case")
    tab.type("Your reasons", "As ruled.")
    tab.click("Award $36.00")
    expect tab.is_visible("Northline owes ann $36.00")
      and warnings(tab) == [warning(earlier.id, "3h")]
  })
}

test "an open page follows the other case as it's decided or dismissed" {
  play(() => {
    earlier = gap_desk()
    earlier.rule_in_part(0, [on_the_20th("10:00", "12:00")])
    later = earlier.another_case(subject: "Line dead")
    later.enter(later.ann, [during(:outage, "11:00", "20:00")])
    tab = later.pat.open_tab("/cases/{later.id}")
    expect rows(tab) == ["No dial tone", earlier.id, "With the officer"] and warnings(tab) == []

    if each(true, false) {
      earlier.decide()
      wait(15s)
      expect rows(tab) == ["No dial tone", earlier.id, "Decided", "$30.00 awarded"]
      expect warnings(tab) == [warning(earlier.id, "2h")]
    } else {
      earlier.dismiss()
      wait(15s)
      expect rows(tab) == ["No dial tone", earlier.id, "Dismissed"] and warnings(tab) == []
    }
  })
}

test "the page says nothing of other cases until some match, and then has the latest first" {
  play(() => {
    first = new_desk()
    (second, third) = (first.another_case(line: "555-0199"), first.another_case(line: "555-0199"))
    tab = first.ann.open_tab("/cases/{first.id}")
    expect tab.count(css(".other-cases")) == 0 and not tab.screen().contains("Other cases")
    first.amend(it => it.line = "555-0199")
    wait(15s)
    expect tab.is_visible("Other cases about this phone number")
    expect tab.texts(css(".other-cases small")) == [third.id, second.id]
  })
}

test "a number's next customer is shown nothing of the last one's case" {
  play(() => {
    (earlier, bo) = (agreed_desk(), joined("bo"))
    desk = earlier.another_case(customer: "bo", subject: "Line dead")
    desk.enter(bo, [during(:outage, "08:00", "12:00")])
    tab = bo.open_tab("/cases/{desk.id}")
    expect tab.texts(css("h1")) == ["Line dead"] and tab.count(css(".other-cases")) == 0
    expect warnings(earlier.pat.open_tab("/cases/{desk.id}")) == [warning(earlier.id, "3h")]
  })
}

// The list's links go straight from one case's page to another's.
test "a reason that was being typed stays with its own case, even if both have that dispute" {
  play(() => {
    first = disputed_desk()
    second = first.another_case(subject: "Line dead")
    second.submit(second.ann, [during(:outage, "08:00", "16:00")])
    second.submit(second.pat, [during(:outage, "09:00", "14:00")])
    tab = first.olga.open_tab("/cases/{second.id}")
    tab.type("Reason for ruling 1", "Paid already.")
    tab.click("No dial tone")
    expect tab.is_visible("Disputes (3)") and tab.value("Reason for ruling 1") == ""
    tab.click("Line dead")
    expect tab.value("Reason for ruling 1") == "Paid already."
  })
}

test "the longest subject fits across a phone" {
  play(() => {
    first = new_desk()
    longest = "w".repeat(120)
    first.amend(it => it.subject = longest)
    tab = first.ann.open_tab("/cases/{first.another_case().id}")
    tab.resize(320, 800)
    expect rows(tab) == [longest, first.id, "Taking accounts"]
    for box in [css("html"), css(".other-cases")] { expect not tab.overflows_horizontally(box) }
  })
}
