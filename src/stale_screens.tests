// A step that fixes a draft for good mustn't be taken on a version that the person didn't see.
import test_tabs { css }
import server/scenarios
import ./desk { during, new_desk }
import ./evidence { log_file }
import ./main { play }
import ./statements

with scenarios, test_tabs

test "an agent doesn't hand in a file that a colleague has just attached" {
  play(() => {
    desk = new_desk()
    tab = desk.pat.open_tab("/cases/{desk.id}")
    tab.click("Submit account")
    desk.pat.send(Server.evidence.attach(desk.id, log_file("Another customer's calls")))
    tab.click("Submit")
    expect desk.file().provider.standing is :draft
    expect tab.has_text(css("body"), "has changed since")
  })
}

test "a case isn't dismissed as empty if the customer has just entered an outage" {
  play(() => {
    desk = new_desk()
    tab = desk.olga.open_tab("/cases/{desk.id}")
    tab.click("Manage case")
    tab.click("Dismiss the case")
    tab.type("Your reasons", "The customer has entered nothing.")
    desk.ann.send(Server.statements.add(desk.id, during(:outage, "08:00", "12:00")))
    tab.click("Dismiss for good")
    expect desk.file().decision is none
    expect tab.has_text(css("body"), "has changed since")
  })
}
