// A step that fixes a draft for good mustn't be taken on a version that the person didn't see.
import calls { Edit, Seen }
import test_tabs { css }
import server/scenarios { TestClient, wait }
import ./desk { Desk, during, new_desk }
import ./evidence { log_file }
import ./main { play }
import ./statements

with scenarios, test_tabs

type DraftEdit = add | change | remove | attach | detach

// The side's draft has to have one entry and one file.
fn edit_draft(desk: Desk, side: TestClient, how: DraftEdit) {
  (entry, outage) = (desk.own_entries(side)[0], during(:outage, "08:00", "12:00"))
  file = desk.file()
  match how {
    :add => side.send(Server.statements.add(desk.id, outage))
    :change => {
      noted = Edit.of(outage, during(:outage, "08:00", "12:00", "Static"))
      _ = side.send(Server.statements.change(desk.id, entry.id, noted))
    }
    :remove => side.send(Server.statements.remove(desk.id, Seen.of(entry)))
    :attach => side.send(Server.evidence.attach(desk.id, log_file("Another customer's calls")))
    :detach => {
      attached = (file.customer.attachments + file.provider.attachments)[0].id
      side.send(Server.evidence.remove(desk.id, attached))
    }
  }
}

fn start_draft(desk: Desk, side: TestClient) {
  side.send(Server.statements.add(desk.id, during(:outage, "08:00", "12:00")))
  side.send(Server.evidence.attach(desk.id, log_file("fault")))
}

// In both tests, the wait decides whether the page has heard of the edit, or only the server has.
test "whatever a colleague has just done to an account, submitting it is stopped once" {
  play(() => {
    desk = new_desk()
    start_draft(desk, desk.pat)
    tab = desk.pat.open_tab("/cases/{desk.id}")
    tab.click("Submit account")
    edit_draft(desk, desk.pat, each(DraftEdit.all))
    wait(each(0s, 15s))
    tab.click("Submit")
    expect desk.file().provider.standing is :draft
    expect tab.has_text(css("body"), "has changed since")

    tab.click("Submit account")
    tab.click("Submit")
    expect desk.file().provider.standing is :submitted
  })
}

test "whatever a side has just done to its draft, dismissing the case is stopped once" {
  play(() => {
    desk = new_desk()
    side = if each(true, false) { desk.ann } else { desk.pat }
    start_draft(desk, side)
    tab = desk.olga.open_tab("/cases/{desk.id}")
    tab.click("Manage case")
    tab.click("Dismiss the case")
    tab.type("Your reasons", "There's nothing to go on.")
    edit_draft(desk, side, each(DraftEdit.all))
    wait(each(0s, 15s))
    tab.click("Dismiss for good")
    expect desk.file().decision is none
    expect tab.has_text(css("body"), "has changed since")

    tab.click("Dismiss for good")
    expect desk.file().stage is :dismissed
  })
}

test "a side's own new file doesn't stop it from submitting" {
  play(() => {
    desk = new_desk()
    tab = desk.ann.open_tab("/cases/{desk.id}")
    tab.add_file("bill.txt", "text/plain", "March")
    tab.type(css("input[type=file]"), "bill.txt")
    wait(each(0s, 15s))
    tab.click("Submit account")
    tab.click("Submit")
    expect desk.file().customer.standing is :submitted
  })
}
