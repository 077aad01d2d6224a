import test_tabs
import server/scenarios { checkpoint }
import ./account { signed_in }
import ./desk { complaint_by, march, new_desk, usual_particulars }
import ./docket
import ./main { play }
import ./people { accept_invitation, id_of }

with scenarios

test "a customer who is new is invited, and finds their case when they accept" {
  play(() => {
    (desk, since) = (new_desk(), checkpoint())
    id = desk.another_case(customer: "bo").id
    expect desk.olga.send(Server.people.withdraw(id_of(desk.olga, "bo"))) fails e
      and e.message.starts_with("They're the customer in a case.")

    accept_invitation("bo", since)
    expect signed_in("bo").send(Server.docket.list()).map(row => row.id) == [id]
  })
}

test "only an officer opens a case, and not their own, or with a bad provider, zone or day" {
  play(() => {
    desk = new_desk()
    (good, usual) = (complaint_by("ann", desk.provider_id), usual_particulars())
    expect desk.ann.send(Server.intake.open(good, usual)) fails e and e.kind is :forbidden

    late = Particulars { ..usual, due: march(1).plus_days(-1) else never }
    (complaint, particulars, refusal) = each(
      (complaint_by("olga", desk.provider_id), usual, "You're a side in this case"),
      (complaint_by("ann", "nobody"), usual, "Choose a provider"),
      (Complaint { ..good, time_zone: "Mars" }, usual, "Choose a time zone"),
      (good, late, "That day has already passed."),
    )
    expect desk.olga.send(Server.intake.open(complaint, particulars)) fails e
      and e.message.starts_with(refusal)
  })
}

test "an officer opens a case by the form, which explains a bad rate" with test_tabs {
  play(() => {
    desk = new_desk()
    tab = desk.olga.open_tab("/")
    tab.click("Open a case")
    expect tab.value("Accounts due by") == "2027-03-15"
    tab.type("Subject", "Crackling, then silence")
    tab.type("Customer's name", "Ann Lee")
    tab.type("Customer's email", "ann@example.com")
    tab.type("Provider", "Northline")
    tab.type("Phone number", "555-0199")
    tab.type("Line's time zone", "America/New York")
    tab.type("Hourly rate ($)", "0")
    tab.type("Grace period (minutes)", "90")
    tab.click("Open case")
    expect tab.is_visible("Enter a rate from $0.01 to $10,000.")

    tab.type("Hourly rate ($)", "4.50")
    tab.set_network(:lost_reply(1))
    tab.click("Open case")
    scenarios.wait(45s)
    rows = desk.ann.send(Server.docket.list())
    expect rows.map(it => it.subject) == ["Crackling, then silence", "No dial tone"]
    expect tab.address() == "/cases/{rows[0].id}"
  })
}
