// Rulings in part, as the officer types them and the page shows them.
import test_tabs { BrowserTab, css, in_row }
import server/scenarios { becomes_true, wait }
import ../share/terms { Terms }
import ./desk { Desk, during, gap_desk, new_desk, on_the_20th, stretch, week_desk }
import ./main { play }

with scenarios, test_tabs

test "everyone sees a ruling in part's stretches, their share and its reason" {
  play(() => {
    desk = week_desk()
    desk.rule_in_part(0, [stretch("2027-02-13T08:00", "2027-02-16T08:00")], reason: "See the log.")
    desk.decide()
    for person in [desk.ann, desk.pat, desk.olga] {
      tab = person.open_tab("/cases/{desk.id}")
      expect tab.texts(css(".dispute .row p")) == ["Upheld in part See the log."]
      expect tab.texts(css(".stretches p")) == ["Service was down for 72h of 168h:"]
      expect tab.texts(css(".stretches li")) == ["Feb 13, 2027, 8:00 AM – Feb 16, 2027, 8:00 AM"]
      tab.click("History")
      expect tab.texts(css(".history p"))[..2] == [
        "olga decided the case, and awarded $426.00.",
        "olga ruled on Feb 13, 2027, 8:00 AM – Feb 20, 2027, 8:00 AM: Upheld in part. Service was down for 72h of 168h: Feb 13, 2027, 8:00 AM – Feb 16, 2027, 8:00 AM. See the log.",
      ]
    }
  })
}

test "the history keeps each stretch of a pause that was allowed in part, after it has lapsed" {
  play(() => {
    (desk, outage) = (new_desk(), during(:outage, "08:00", "21:00"))
    desk.submit(desk.ann, [outage])
    desk.submit(desk.pat, [outage, during(:pause, "08:30", "12:00")])
    desk.rule_in_part(0, [on_the_20th("11:30", "12:00"), on_the_20th("10:00", "11:00")])
    desk.amend(it => it.terms = Terms { hourly_rate: 6.00, grace_minutes: 30 })
    tab = desk.pat.open_tab("/cases/{desk.id}")
    expect tab.count(css(".stretches")) == 0
    tab.click("History")
    history = tab.texts(css(".history p"))
    expect history[0]
      == "The ruling on Feb 20, 2027, 8:30 AM – 12:00 PM (Upheld in part) lapsed, since the paid time at stake grew to 3h 30m."
    expect history[2]
      == "olga ruled on Feb 20, 2027, 8:30 AM – 12:00 PM: Upheld in part. The pause was allowed for 1h 30m of 3h 30m: Feb 20, 2027, 10:00 AM – 11:00 AM; Feb 20, 2027, 11:30 AM – 12:00 PM. Logged."
  })
}

test "stretches that cover the dispute read as an ordinary ruling" {
  play(() => {
    desk = gap_desk()
    desk.rule_in_part(0, [on_the_20th("10:00", "15:00"), on_the_20th("14:00", "18:00")])
    tab = desk.ann.open_tab("/cases/{desk.id}")
    expect tab.texts(css(".verdict")) == ["Service was down"] and tab.count(css(".stretches")) == 0
  })
}

fn open_form(desk: Desk) -> BrowserTab {
  tab = desk.olga.open_tab("/cases/{desk.id}")
  tab.click("Uphold in part, dispute 1")
  tab
}

fn field(number: Int, label: Str) -> Text { in_row("Stretch {number}", label) }

// The times are on February 20.
fn type_stretch(tab: BrowserTab, number: Int, start: Str, end: Str) {
  tab.type(field(number, "From"), "2027-02-20T{start}")
  tab.type(field(number, "Until"), "2027-02-20T{end}")
}

fn typed(tab: BrowserTab, number: Int) -> Text {
  "{tab.value(field(number, "From"))} {tab.value(field(number, "Until"))}"
}

fn outlook(tab: BrowserTab) -> Text { tab.texts(css(".outlook")).join("") }

test "the officer sees what a stretch would give, while the customer sees nothing of it" {
  play(() => {
    desk = week_desk()
    (before, watching) = (desk.file(), desk.ann.open_tab("/cases/{desk.id}"))
    tab = open_form(desk)
    expect typed(tab, 1) == "2027-02-13T08:00 2027-02-20T08:00"
    expect outlook(tab) == "The award would be $1,002.00"
    tab.type("Until", "2027-02-16T08:00")
    expect outlook(tab) == "The award would be $426.00"
    wait(15s)
    expect desk.file() == before
      and watching.texts(css(".of-award .amount")) == ["$0.00 – $1,002.00"]

    tab.type("Your reason", "See the log.")
    tab.click("Save ruling")
    expect tab.count(css("dialog")) == 0 and tab.texts(css(".of-award .amount")) == ["$426.00"]
    expect becomes_true(15s, () => watching.is_visible("Upheld in part"))
  })
}

test "the officer sees a range while another dispute has no ruling, and it follows the case" {
  play(() => {
    desk = new_desk()
    desk.submit(desk.ann, [during(:outage, "08:00", "21:00")])
    desk.submit(desk.pat, [during(:pause, "12:00", "16:00")])
    tab = open_form(desk)
    type_stretch(tab, 1, "08:00", "14:00")
    expect outlook(tab) == "The range would be $18.00 – $30.00"
    desk.rule_in_part(1, [on_the_20th("13:00", "15:00")])
    expect becomes_true(15s, () => outlook(tab) == "The award would be $24.00")
  })
}

test "a refusal is put beside the time that's wrong, and what was typed stays" {
  play(() => {
    desk = gap_desk()
    tab = open_form(desk)
    type_stretch(tab, 1, "10:00", "12:00")
    tab.click("Add a stretch")
    expect outlook(tab) == "Fill in each stretch to see what the award would be."
    type_stretch(tab, 2, "16:00", "18:01")
    why = "Stretch 2: It can't end after the dispute ends."
    expect outlook(tab) == why

    tab.type("Your reason", " ")
    tab.click("Save ruling")
    expect tab.texts(css("[aria-label='Stretch 2'] .field:last-child .field-error")) == [why]
    expect typed(tab, 2) == "2027-02-20T16:00 2027-02-20T18:01"

    type_stretch(tab, 2, "16:00", "18:00")
    expect outlook(tab) == "The award would be $42.00"
    tab.click("Save ruling")
    expect tab.texts(css(".field-error")) == ["Give your reason."]
      and desk.range() == (18.00, 72.00)
    tab.type("Your reason", "Logged.")
    tab.click("Save ruling")
    expect desk.range() == (42.00, 42.00)
  })
}

test "the form has from one to ten stretches" {
  play(() => {
    tab = open_form(gap_desk())
    for _ in 1..10 { tab.click("Add a stretch") }
    expect tab.is_disabled("Add a stretch")
    type_stretch(tab, 10, "12:00", "14:00")
    for _ in 1..10 {
      wait(1s)
      tab.click("Remove stretch 1")
    }

    expect outlook(tab) == "The award would be $24.00" and not tab.is_visible("Remove stretch 1")
  })
}

test "an unsaved ruling in part is kept on the device, until it's saved or canceled" {
  play(() => {
    tab = open_form(gap_desk())
    type_stretch(tab, 1, "10:00", "12:00")
    tab.click("Add a stretch")
    type_stretch(tab, 2, "16:00", "18:00")
    tab.type("Your reason", "A long explanation.")
    if each(true, false) { tab.press("escape") } else { tab.reload() }
    tab.click("Uphold in part, dispute 1")
    expect typed(tab, 2) == "2027-02-20T16:00 2027-02-20T18:00"
    expect tab.value("Your reason") == "A long explanation."
    expect outlook(tab) == "The award would be $42.00"

    if each(true, false) {
      tab.click("Cancel")
    } else {
      tab.click("Save ruling")
      tab.click("Change ruling 1")
    }

    tab.click("Uphold in part, dispute 1")
    expect typed(tab, 1) == "2027-02-20T10:00 2027-02-20T18:00" and tab.count(css(".stretch")) == 1
    expect tab.value("Your reason") == ""
  })
}

test "a reason that was begun beside the dispute goes into the form, and isn't left behind" {
  play(() => {
    desk = gap_desk()
    tab = desk.olga.open_tab("/cases/{desk.id}")
    tab.type("Reason for ruling 1", "Begun here.")
    tab.click("Uphold in part, dispute 1")
    type_stretch(tab, 1, "10:00", "12:00")
    if each(true, false) {
      tab.reload()
      tab.click("Uphold in part, dispute 1")
    }

    tab.click("Save ruling")
    expect desk.file().questions[0].ruling?.reason == "Begun here."
      and desk.range() == (30.00, 30.00)
    tab.reload()
    expect tab.screen().split_text("Begun here.").list().size == 2
    tab.click("Change ruling 1")
    expect tab.value("Reason for ruling 1") == ""
  })
}

test "a ruling in part is stopped once if the dispute is ruled on while it's being typed" {
  play(() => {
    desk = gap_desk()
    tab = open_form(desk)
    type_stretch(tab, 1, "10:00", "12:00")
    tab.type("Your reason", "Logged.")
    desk.rule(0, false)
    wait(each(0s, 15s))
    tab.click("Save ruling")
    expect tab.has_text(css("body"), "has changed since") and desk.range() == (18.00, 18.00)
    tab.click("Save ruling")
    expect desk.range() == (30.00, 30.00)
  })
}
