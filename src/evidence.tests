import test_tabs { css }
import server/scenarios { wait }
import ./account { joined }
import ./desk { new_desk }
import ./main { play, restart }

with scenarios

pub fn log_file(text: Str) -> Upload<5_000_000> {
  Upload { client_file_name: "log.txt", client_content_type: "text/plain", bytes: text.bytes }
}

test "a file lasts, and only those on its case can open it" {
  play(() => {
    desk = new_desk()
    desk.pat.send(Server.evidence.attach(desk.id, log_file("fault 88213")))
    wait(48h)
    restart()

    address = "/evidence/{desk.id}/{desk.file().provider.attachments[0].id}"
    for person in [desk.ann, desk.pat, desk.olga] {
      expect person.get(address).body == "fault 88213"
    }

    expect joined("mal").get(address).status() == 404
  })
}

test "only its own side removes a file, and only until the statement is in" {
  play(() => {
    desk = new_desk()
    attaching = Server.evidence.attach(desk.id, log_file("fault 88213"))
    for _ in 0..10 { desk.pat.send(attaching) }
    expect desk.pat.send(attaching) fails e and e.message == "An account can have up to 10 files."

    removing = Server.evidence.remove(desk.id, desk.file().provider.attachments[0].id)
    for other in [desk.ann, desk.olga] { _ = other.post_call(removing) }
    desk.submit(desk.pat, [])
    for call in [attaching, removing] {
      expect desk.pat.send(call) fails e and e.kind is :forbidden
    }

    expect desk.file().provider.attachments.size == 10
  })
}

test "a customer attaches a file on the page, and removes it" with test_tabs {
  play(() => {
    desk = new_desk()
    tab = desk.ann.open_tab("/cases/{desk.id}")
    tab.add_file("bill.txt", "text/plain", "March")
    tab.type(css("input[type=file]"), "bill.txt")
    expect tab.attribute("bill.txt", "href")
      == "/evidence/{desk.id}/{desk.file().customer.attachments[0].id}"
    tab.click("Remove bill.txt")
    tab.click("Remove")
    expect not tab.is_visible("bill.txt")
  })
}
