// What someone has written isn't lost until they save it or press Cancel.
import test_tabs { BrowserTab, css }
import server/scenarios { becomes_true }
import ./desk { disputed_desk, during, new_desk }
import ./main { play }
import ./statements

with scenarios, test_tabs

test "the reason for a ruling is still there after a look at the accounts" {
  play(() => {
    desk = disputed_desk()
    tab = desk.olga.open_tab("/cases/{desk.id}")
    tab.type("Reason for ruling 2", "The visit was booked.")
    tab.click("Accounts")
    tab.click("Disputes (3)")
    expect tab.value("Reason for ruling 2") == "The visit was booked."
    expect tab.value("Reason for ruling 1") == ""

    tab.click("Allow pause, dispute 2")
    expect desk.file().questions[1].ruling?.reason == "The visit was booked."
    tab.click("Change ruling 2")
    expect tab.value("Reason for ruling 2") == ""
  })
}

// Each dialog that has a box for writing in.
table Form | opener: Str                                       | field: Str {
  decide   | "Decide the case"                                 | "Your reasons"
  dismiss  | "Dismiss the case"                                | "Your reasons"
  reopen   | "Reopen the provider's account"                   | "What they should look at"
  add      | "Add an outage"                                   | "What happened"
  change   | "Edit outage of Feb 20, 2027, 8:00 AM – 12:00 PM" | "What happened"
}

fn screen_with(form: Form) -> BrowserTab {
  if form is :add | :change {
    desk = new_desk()
    desk.ann.send(Server.statements.add(desk.id, during(:outage, "08:00", "12:00")))
    return desk.ann.open_tab("/cases/{desk.id}")
  }

  desk = disputed_desk()
  for index in 0..3 { desk.rule(index, true) }
  desk.olga.open_tab("/cases/{desk.id}")
}

fn open_form(tab: BrowserTab, form: Form) {
  if form is :dismiss | :reopen { tab.click("Manage case") }
  tab.click(form.opener)
}

test "every dialog keeps its writing when it's closed or reloaded, and Cancel throws it away" {
  play(() => {
    form = each(Form.all)
    tab = screen_with(form)
    open_form(tab, form)
    tab.type(form.field, "A long explanation.")
    if each(true, false) { tab.press("escape") } else { tab.reload() }
    open_form(tab, form)
    expect tab.value(form.field) == "A long explanation."

    tab.click("Cancel")
    open_form(tab, form)
    expect tab.value(form.field) == ""
  })
}

test "a note can still be read if a colleague hands the account in while it's being written" {
  play(() => {
    desk = new_desk()
    tab = desk.pat.open_tab("/cases/{desk.id}")
    tab.click("Add an outage")
    tab.type("What happened", "A long explanation.")
    desk.submit(desk.pat, [])
    expect becomes_true(15s, () => not tab.is_visible("New outage"))
    expect tab.screen().contains("A long explanation.")
  })
}
