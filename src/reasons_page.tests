// A ruling's reason can be typed beside its dispute or in the form for a ruling in part. Neither
// is lost to the other.
import test_tabs { BrowserTab, css }
import server/scenarios
import ./desk { Desk, gap_desk }
import ./main { play }

with scenarios, test_tabs

const beside = "Reason for ruling 1"
const in_form = "Your reason"
const longer = "Log. And a long second thought."

fn open_form(tab: BrowserTab) {
  tab.click("Uphold in part, dispute 1")
  if tab.is_visible("Continue here") { tab.click("Continue here") }
}

fn start_ruling(desk: Desk) -> BrowserTab {
  tab = desk.olga.open_tab("/cases/{desk.id}")
  tab.type(beside, "Log.")
  open_form(tab)
  tab.type("Until", "2027-02-20T12:00")
  tab
}

fn saved_reason(desk: Desk) -> Text? { desk.file().questions[0].ruling?.reason }

test "a reason that's added to after the form was left is saved with the stretches" {
  play(() => {
    desk = gap_desk()
    tab = start_ruling(desk)
    tab.press("escape")
    tab.type(beside, longer)
    open_form(tab)
    tab.click("Save ruling")
    expect saved_reason(desk) == longer and tab.texts(css(".of-award .amount")) == ["$30.00"]
    expect tab.texts(css(".stretches li")) == ["Feb 20, 2027, 10:00 AM – 12:00 PM"]
  })
}

test "with a reason in each place, both can be read, either is saved, and the other is kept" {
  play(() => {
    (desk, report) = (gap_desk(), "Engineer's report.")
    tab = start_ruling(desk)
    tab.type(in_form, report)
    tab.press("escape")
    tab.type(beside, longer)
    open_form(tab)
    expect tab.value(in_form) == report and tab.has_text(css("dialog"), longer)

    (chosen, other) = each((report, longer), (longer, report))
    if chosen == longer { tab.click("Use this one instead") }
    tab.click("Save ruling")
    expect saved_reason(desk) == chosen and tab.texts(css(".of-award .amount")) == ["$30.00"]
    if each(false, true) { tab.reload() }
    tab.click("Change ruling 1")
    expect tab.value(beside) == other
  })
}
