import test_tabs { css }
import server/scenarios
import ./account { joined, signed_in }
import ./desk { decided_desk, during, new_desk }
import ./main { play }

with scenarios

test "each side lists only its own cases, and an agent only while they're one" {
  play(() => {
    (desk, bo) = (new_desk(), joined("bo"))
    other_id = desk.another_case(customer: "bo", against: desk.add_provider("Acme")).id
    expect desk.ann.send(Server.docket.list()).map(it => it.id) == [desk.id]
    expect desk.pat.send(Server.docket.list()).map(it => it.id) == [desk.id]
    expect bo.send(Server.docket.list()).map(it => it.id) == [other_id]
    expect signed_in("admin").send(Server.docket.list()).size == 2

    desk.remove_agent("pat")
    expect desk.pat.send(Server.docket.list()).is_empty()
  })
}

test "an agent's complaint against their own company is listed once" {
  play(() => {
    desk = new_desk()
    _ = desk.another_case(customer: "pat")
    expect desk.pat.send(Server.docket.list()).size == 2
  })
}

test "the list shows each case's amounts and their totals, with your turn first" with test_tabs {
  play(() => {
    first = decided_desk()
    second = first.another_case()
    second.submit(first.pat, [during(:outage, "08:00", "10:00")])
    third = first.another_case()
    third.submit(first.ann, [during(:outage, "08:00", "12:00")])

    tab = first.ann.open_tab("/")
    expect tab.texts(css(".stats dd")) == ["1", "2", "$24.00", "$27.00"]
    expect tab.texts(css("td small.muted"))
      == [second.id, third.id, first.id].map(id => "ann · {id}")
    expect tab.texts(css("td:nth-last-child(3)")) == ["$0.00", "$18.00", "$42.00"]
    expect tab.texts(css("td:nth-last-child(2)")) == ["$6.00", "$0.00", "$21.00"]
    expect tab.texts(css("td:last-child")) == ["–", "–", "$27.00"]
    expect joined("bo").open_tab("/").has_text(css(".empty"), "You have no cases.")
  })
}
