// The case's screen, as the customer and the provider use it.
import test_tabs { BrowserTab, css, open_blank_tab }
import server/scenarios { becomes_true, wait }
import ./account { sign_in_by_form }
import ./desk { during, new_desk }
import ./main { play }
import ./statements

with scenarios, test_tabs

fn add_by_form(tab: BrowserTab, button: Str, from: Str, until: Str) {
  tab.click(button)
  tab.type("From", "2027-02-20T{from}")
  tab.type("Until", "2027-02-20T{until}")
  tab.click("Add")
}

test "a customer who is abroad writes an account by the line's clocks, and submits it" {
  play(() => {
    desk = new_desk()
    tab = open_blank_tab()
    tab.set_time_zone("Asia/Tokyo")
    tab.visit("/")
    sign_in_by_form(tab, "ann", "a-password")
    tab.click("No dial tone")
    expect tab.texts(css(".facts dd"))[1..]
      == ["555-0142", "$6.00 an hour, after 1h of grace", "Mar 8, 2027", "olga", "America/New York"]

    add_by_form(tab, "Add an outage", "11:00", "14:30")
    add_by_form(tab, "Add an outage", "08:00", "12:00")
    add_by_form(tab, "Add a pause", "08:30", "09:20")
    expect tab.texts(css(".statement li strong"))
      == ["Outage of 4h", "Pause of 50m", "Outage of 3h 30m"]
    expect tab.texts(css(".of-customer .working dd")) == ["6h 30m", "1h", "20m", "5h 10m"]
    expect tab.texts(css(".of-customer .amount")) == ["$31.00"]

    tab.click("Edit outage of Feb 20, 2027, 11:00 AM – 2:30 PM")
    expect tab.value("From").starts_with("2027-02-20T11:00")
    tab.type("Until", "2027-02-20T15:00")
    tab.click("Save")
    tab.click("Remove pause of Feb 20, 2027, 8:30 AM – 9:20 AM")
    tab.click("Remove")
    tab.click("Submit account")
    tab.click("Submit")
    expect tab.is_visible("Submitted") and tab.count(css(".statement button")) == 0
    expect tab.is_visible("Your account has been submitted.")
    expect tab.texts(css(".amount")) == ["$36.00", "$0.00", "Not yet"]
  })
}

test "a backward period is explained, and a lost reply doesn't add the mended one twice" {
  play(() => {
    desk = new_desk()
    tab = desk.pat.open_tab("/cases/{desk.id}")
    add_by_form(tab, "Add an outage", "11:00", "10:00")
    expect tab.texts(css(".field-error")) == ["The end has to be after the start."]

    tab.type("Until", "2027-02-21T10:00")
    tab.set_network(:lost_reply(1))
    tab.click("Add")
    wait(45s)
    expect tab.texts(css(".statement.of-provider li small"))
      == ["Feb 20, 2027, 11:00 AM – Feb 21, 2027, 10:00 AM"]
    expect desk.ann.open_tab("/cases/{desk.id}").count(css(".statement.of-provider button")) == 0
  })
}

test "an edit doesn't overwrite one from another device unasked" {
  play(() => {
    desk = new_desk()
    desk.ann.send(Server.statements.add(desk.id, during(:outage, "08:00", "12:00")))
    address = "/cases/{desk.id}"
    (laptop, phone) = (desk.ann.open_tab(address), desk.ann.open_tab(address, browser: "phone"))
    laptop.click("Edit outage of Feb 20, 2027, 8:00 AM – 12:00 PM")
    phone.click("Edit outage of Feb 20, 2027, 8:00 AM – 12:00 PM")
    laptop.type("What happened", "No tone")
    phone.type("What happened", "Static")
    laptop.click("Save")
    phone.click("Save")
    expect phone.has_text(css("body"), "while you were editing")
    expect desk.own_entries(desk.ann)[0].note == "No tone"
  })
}

test "a side's screen follows what the other enters" {
  play(() => {
    desk = new_desk()
    tab = desk.pat.open_tab("/cases/{desk.id}")
    desk.submit(desk.ann, [during(:outage, "08:00", "15:00")])
    expect becomes_true(15s, () => tab.texts(css(".amount")) == ["$36.00", "$0.00", "Not yet"])
  })
}
