// A ruling's reason can be typed beside its dispute or in the form for a ruling in part. Neither
// is lost to the other.
import test_tabs { BrowserTab, css }
import server/scenarios
import ./desk { Desk, gap_desk }
import ./main { play }

with scenarios, test_tabs

const beside = "Reason for ruling 1"
const in_form = "Your reason"
const longer = "Log. And a long second thought."

fn open_form(tab: BrowserTab) {
  tab.click("Uphold in part, dispute 1")
  if tab.is_visible("Continue here") { tab.click("Continue here") }
}

fn start_ruling(desk: Desk) -> BrowserTab {
  tab = desk.olga.open_tab("/cases/{desk.id}")
  tab.type(beside, "Log.")
  open_form(tab)
  tab.type("Until", "2027-02-20T12:00")
  tab
}

fn saved_reason(desk: Desk) -> Text? { desk.file().questions[0].ruling?.reason }

test "a reason that's added to after the form was left is saved with the stretches" {
  play(() => {
    desk = gap_desk()
    tab = start_ruling(desk)
    tab.press("escape")
    tab.type(beside, longer)
    open_form(tab)
    tab.click("Save ruling")
    expect saved_reason(desk) == longer and tab.texts(css(".of-award .amount")) == ["$30.00"]
    expect tab.texts(css(".stretches li")) == ["Feb 20, 2027, 10:00 AM – 12:00 PM"]
  })
}

test "with a reason in each place, both can be read, either is saved, and the other is kept" {
  play(() => {
    (desk, report) = (gap_desk(), "Engineer's report.")
    tab = start_ruling(desk)
    tab.type(in_form, report)
    tab.press("escape")
    tab.type(beside, longer)
    open_form(tab)
    expect tab.value(in_form) == report and tab.has_text(css("dialog"), longer)

    (chosen, other) = each((report, longer), (longer, report))
    if chosen == longer { tab.click("Use this one instead") }
    tab.click("Save ruling")
    expect saved_reason(desk) == chosen and tab.texts(css(".of-award .amount")) == ["$30.00"]
    if each(false, true) { tab.reload() }
    tab.click("Change ruling 1")
    expect tab.value(beside) == other
  })
}

test "a reason that's rewritten in the form leaves nothing behind" {
  play(() => {
    desk = gap_desk()
    tab = start_ruling(desk)
    tab.type(in_form, "")
    expect tab.value(in_form) == ""
    tab.type(in_form, "The log.")
    tab.click("Save ruling")
    tab.click("Change ruling 1")
    expect saved_reason(desk) == "The log." and tab.value(beside) == ""
  })
}

test "discarding what's in the form brings back the reason beside the dispute" {
  play(() => {
    tab = start_ruling(gap_desk())
    tab.press("escape")
    open_form(tab)
    tab.type(in_form, "The log.")
    tab.click("Discard")
    tab.click("Discard them all")
    expect tab.value(in_form) == "Log." and tab.value("Until") == "2027-02-20T18:00"
  })
}

test "a reason that's too long is refused in the form, and can be cut down there" {
  set_time_limit(120s)
  play(() => {
    desk = gap_desk()
    tab = desk.olga.open_tab("/cases/{desk.id}")
    tab.type(beside, "r".repeat(1_001))
    open_form(tab)
    tab.click("Save ruling")
    expect tab.texts(css("dialog .field-error")) == ["Keep it to 1,000 characters."]
    expect tab.value(in_form).size == 1_001
    tab.type(in_form, "r".repeat(1_000))
    tab.click("Save ruling")
    expect saved_reason(desk) == "r".repeat(1_000)
  })
}

// A step first opens or leaves the form, if it has to.
type Step = write_beside | write_in_form | look_at_form | fail_to_save | cancel | reload
type Steps = List<Step> where it.size <= 6

fn go_to_form(tab: BrowserTab) {
  if tab.count(css("dialog")) == 0 { open_form(tab) }
}

fn add_word(tab: BrowserTab, box: Str, word: Str) { tab.type(box, "{tab.value(box)}{word}") }

test "each word that the officer types and doesn't cancel is saved, or can still be read" (
  steps: Steps,
) {
  set_time_limit(3m)
  play(() => {
    desk = gap_desk()
    tab = start_ruling(desk)
    var typed_beside = "Log.", typed_in_form = List<Text>()
    for i, step in [Step.write_beside] + steps {
      word = " Word {i}."
      if step is not :write_beside | :reload { go_to_form(tab) }
      match step {
        :write_beside => {
          if tab.count(css("dialog")) > 0 { tab.press("escape") }
          add_word(tab, beside, word)
          typed_beside += word
        }
        :write_in_form => {
          add_word(tab, in_form, word)
          typed_in_form.push(word)
        }
        :look_at_form => {}
        :fail_to_save => {
          tab.type("Until", "2027-02-20T23:00")
          tab.click("Save ruling")
          tab.type("Until", "2027-02-20T12:00")
        }
        :cancel => {
          tab.click("Cancel")
          typed_in_form.clear()
        }
        :reload => tab.reload()
      }
    }

    go_to_form(tab)
    tab.click("Save ruling")
    saved = saved_reason(desk) else panic("it wasn't saved")
    if typed_in_form.is_empty() { expect saved == typed_beside }
    for word in typed_in_form { expect saved.contains(word) }

    // What was typed beside the dispute is in the ruling or is still there, but not both.
    tab.reload()
    tab.click("Change ruling 1")
    expect tab.value(beside) == if saved.contains(typed_beside) { "" } else { typed_beside }
  })
}
