// What someone has written isn't lost until they save it or press Cancel.
import test_tabs
import server/scenarios
import ./desk { disputed_desk }
import ./main { play }

with scenarios, test_tabs

test "the reason for a ruling is still there after a look at the accounts" {
  play(() => {
    desk = disputed_desk()
    tab = desk.olga.open_tab("/cases/{desk.id}")
    tab.type("Reason for ruling 2", "The visit was booked.")
    tab.click("Accounts")
    tab.click("Disputes (3)")
    expect tab.value("Reason for ruling 2") == "The visit was booked."
    expect tab.value("Reason for ruling 1") == ""

    tab.click("Allow pause, dispute 2")
    expect desk.file().questions[1].ruling?.reason == "The visit was booked."
    tab.click("Change ruling 2")
    expect tab.value("Reason for ruling 2") == ""
  })
}
