// Follows the example in README.md, step by step.
import test_tabs { BrowserTab, css, open_tab }
import server/scenarios { Checkpoint, checkpoint, wait }
import ./account { mailed_code, sign_in_by_form }
import ./main { play }

fn open_case_as_admin() -> BrowserTab {
  tab = open_tab("/")
  sign_in_by_form(tab, "admin", "a-password")
  tab.click("Providers")
  tab.type("Company's name", "Northline")
  tab.click("Add provider")
  tab.click("Add an agent for Northline")
  tab.type("Agent's name", "Pat")
  tab.type("Agent's email", "pat@example.com")
  tab.click("Add agent")

  tab.click("Cases")
  tab.click("Open a case")
  tab.type("Subject", "No dial tone")
  tab.type("Customer's name", "Ann")
  tab.type("Customer's email", "ann@example.com")
  tab.type("Provider", "Northline")
  tab.type("Phone number", "555-0142")
  tab.type("Line's time zone", "America/New York")
  tab.type("Hourly rate ($)", "6")
  tab.type("Grace period (minutes)", "60")
  tab.click("Open case")
  tab
}

// Each entry has its button, its start and its end.
fn accept_and_submit(name: Str, since: Checkpoint, entries: [(Text, Text, Text)]) {
  tab = open_tab("/reset#{mailed_code(name, since)}", browser: name)
  tab.type("Password", "a-password")
  tab.click("Set password")
  tab.click("Sign in with it")
  sign_in_by_form(tab, name, "a-password")
  tab.click("No dial tone")
  for (button, start, end) in entries {
    tab.click(button)
    tab.type("From", "2026-12-20T{start}")
    tab.type("Until", "2026-12-20T{end}")
    tab.click("Add")
  }

  tab.click("Submit account")
  tab.click("Submit")
}

test "the example goes from an empty server to an award of $27" with scenarios, test_tabs {
  play(() => {
    (since, tab) = (checkpoint(), open_case_as_admin())
    accept_and_submit("ann", since, [("Add an outage", "08:00", "16:00")])
    accept_and_submit("pat", since, [
      ("Add an outage", "09:00", "14:00"),
      ("Add a pause", "11:00", "11:30"),
    ])
    wait(15s)
    expect tab.texts(css(".amount")) == ["$42.00", "$21.00", "$21.00 – $42.00"]

    tab.click("Go to the disputes")
    expect tab.texts(css(".worth strong")) == ["$6.00", "$3.00", "$12.00"]
    tab.click("It was down, dispute 1")
    tab.click("Allow pause, dispute 2")
    tab.click("It was working, dispute 3")
    tab.click("Decide the case")
    tab.type("Your reasons", "As ruled.")
    tab.click("Award $27.00")
    expect tab.is_visible("Northline owes Ann $27.00")
  })
}
