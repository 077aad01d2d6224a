import test_tabs { css }
import server/scenarios { wait }
import ./account { signed_in }
import ./desk {
  decided_desk, disputed_desk, during, gap_desk, march, new_desk, on_the_20th, usual_particulars,
}
import ./docket
import ./main { play }
import ./people { id_of }
import ./statements

with scenarios

test "a silent side's account can be closed once the due date has ended where the line is" {
  play(() => {
    desk = new_desk()
    desk.submit(desk.ann, [during(:outage, "08:00", "12:00")])
    closing = Server.procedure.close(desk.id, desk.revision(), :provider)
    wait(187h)  // It's March 9 in UTC, but 23:00 on March 8 in New York.
    expect desk.olga.send(closing) fails e
      and e.message == "They have until the end of the due date."
    expect not desk.olga.send(Server.docket.list())[0].is_my_turn

    wait(1h)
    expect desk.olga.send(Server.docket.list())[0].is_my_turn
    expect desk.ann.send(closing) fails e and e.kind is :forbidden
    desk.olga.send(closing)
    desk.rule(0, true)
    desk.decide()
    expect desk.file().decision?.outcome == some(:awarded(18.00))
  })
}

test "after an account is reopened, a ruling lasts only if its dispute is the same" {
  play(() => {
    desk = disputed_desk()
    for index in 0..3 { desk.rule(index, true) }
    desk.reopen(:customer)
    expect desk.decide() fails e and e.kind is :invalid

    desk.submit(desk.ann, [during(:outage, "16:00", "20:00")])
    expect desk.file().questions.map(it => it.ruling is none) == [false, false, true]
    expect desk.decide() fails e and e.kind is :invalid
    desk.rule(2, false)
    desk.decide()
    expect desk.file().decision?.outcome == some(:awarded(27.00))
  })
}

test "what a provider concedes after a reopening is paid, though it was ruled their way" {
  play(() => {
    desk = disputed_desk()
    for index, is_upheld in [false, true, false] { desk.rule(index, is_upheld) }
    expect desk.file().award.amount == 21.00

    desk.reopen(:provider)
    desk.pat.send(Server.statements.remove(desk.id, Seen.of(desk.own_entries(desk.pat)[1])))
    desk.submit(desk.pat, [during(:outage, "14:00", "16:00")])
    expect desk.file().questions.size == 1 and desk.file().least_award == 36.00
    desk.decide()
    expect desk.file().decision?.outcome == some(:awarded(36.00))
  })
}

test "another officer can take a case over, unless they're a side in it" {
  play(() => {
    (desk, admin) = (disputed_desk(), signed_in("admin"))
    taking = Server.procedure.take_over(desk.id, desk.revision())
    admin.send(Server.people.set_role(id_of(admin, "ann"), :officer))
    expect signed_in("ann").send(taking) fails e and e.kind is :forbidden
    admin.send(taking)
    expect desk.file().officer == "Admin"
    expect desk.rule(0, true) fails e and e.kind is :forbidden
  })
}

test "a demoted officer's case is nobody's turn until it's taken over, and keeps its rulings"
    with test_tabs {
  play(() => {
    (desk, admin) = (gap_desk(), signed_in("admin"))
    desk.rule_in_part(0, [on_the_20th("10:00", "12:00")])
    admin.send(Server.people.set_role(id_of(admin, "olga"), :member))
    expect desk.file() fails e and e.message == "You have no case with that number."
    for person in [desk.ann, desk.pat, admin] {
      expect person.send(Server.docket.list()).map(it => it.is_my_turn) == [false]
    }

    tab = admin.open_tab("/cases/{desk.id}")
    tab.click("Take over")
    tab.click("Take it over")
    expect admin.send(Server.docket.list()).map(it => it.is_my_turn) == [true]
    expect tab.texts(css(".of-award :is(h2, .amount)")) == ["Award, as ruled", "$30.00"]
    tab.click("History")
    expect tab.texts(css(".history p"))[0] == "Admin took over as the case's officer."
  })
}

test "a side can't amend or reopen a case, and nobody can once it's decided" {
  play(() => {
    is_decided = each(false, true)
    desk = if is_decided { decided_desk() } else { disputed_desk() }
    person = if is_decided { desk.olga } else { desk.ann }
    var dearer = usual_particulars()
    dearer.terms.hourly_rate = 60.00
    amending = Server.procedure.amend(desk.id, Edit.of(usual_particulars(), dearer))
    reopening = Server.procedure.reopen(desk.id, desk.revision(), :customer, "Asked.", march(9))
    expect person.send(amending) fails e and e.kind is :forbidden
    expect person.send(reopening) fails e and e.kind is :forbidden
  })
}

test "reopening one account doesn't bring the other's due date forward" {
  play(() => {
    desk = new_desk()
    desk.amend(it => it.due = march(20))
    desk.submit(desk.ann, [])
    expect desk.reopen(:customer, due: march(19)) fails e
      and e.message == "That would cut the other side's time short."
  })
}
