import server/scenarios { wait }
import ./account { signed_in }
import ./desk { decided_desk, disputed_desk, during, march, new_desk, usual_particulars }
import ./docket
import ./main { play }
import ./people { id_of }

with scenarios

test "a silent side's account can be closed once the due date has ended where the line is" {
  play(() => {
    desk = new_desk()
    desk.submit(desk.ann, [during(:outage, "08:00", "12:00")])
    closing = Server.procedure.close(desk.id, desk.revision(), :provider)
    wait(67h)  // It's March 4 in UTC, but 23:00 on March 3 in New York.
    expect desk.olga.send(closing) fails e
      and e.message == "They have until the end of the due date."
    expect not desk.olga.send(Server.docket.list())[0].is_my_turn

    wait(1h)
    expect desk.olga.send(Server.docket.list())[0].is_my_turn
    expect desk.ann.send(closing) fails e and e.kind is :forbidden
    desk.olga.send(closing)
    desk.rule(0, true)
    desk.decide()
    expect desk.file().decision?.outcome == some(:awarded(18.00))
  })
}

test "after an account is reopened, a ruling lasts only if its dispute is the same" {
  play(() => {
    desk = disputed_desk()
    for index in 0..3 { desk.rule(index, true) }
    desk.olga.send(Server.procedure.reopen(desk.id, desk.revision(), :customer, "Asked.", march(9)))
    expect desk.decide() fails e and e.kind is :invalid

    desk.submit(desk.ann, [during(:outage, "16:00", "20:00")])
    expect desk.file().questions.map(it => it.ruling is none) == [false, false, true]
    expect desk.decide() fails e and e.kind is :invalid
    desk.rule(2, false)
    desk.decide()
    expect desk.file().decision?.outcome == some(:awarded(27.00))
  })
}

test "another officer can take a case over, unless they're a side in it" {
  play(() => {
    (desk, admin) = (disputed_desk(), signed_in("admin"))
    taking = Server.procedure.take_over(desk.id, desk.revision())
    admin.send(Server.people.set_role(id_of(admin, "ann"), :officer))
    expect signed_in("ann").send(taking) fails e and e.kind is :forbidden
    admin.send(taking)
    expect desk.file().officer == "Admin"
    expect desk.rule(0, true) fails e and e.kind is :forbidden
  })
}

test "a side can't amend or reopen a case, and nobody can once it's decided" {
  play(() => {
    is_decided = each(false, true)
    desk = if is_decided { decided_desk() } else { disputed_desk() }
    person = if is_decided { desk.olga } else { desk.ann }
    var dearer = usual_particulars()
    dearer.terms.hourly_rate = 60.00
    amending = Server.procedure.amend(desk.id, Edit.of(usual_particulars(), dearer))
    reopening = Server.procedure.reopen(desk.id, desk.revision(), :customer, "Asked.", march(9))
    expect person.send(amending) fails e and e.kind is :forbidden
    expect person.send(reopening) fails e and e.kind is :forbidden
  })
}

test "reopening one account doesn't bring the other's due date forward" {
  play(() => {
    desk = new_desk()
    desk.submit(desk.ann, [])
    reopening = Server.procedure.reopen(desk.id, desk.revision(), :customer, "Asked.", march(2))
    expect desk.olga.send(reopening) fails e
      and e.message == "That would cut the other side's time short."
  })
}
