import server/scenarios
import ./account { joined, signed_in }
import ./desk { complaint_by, new_desk, usual_particulars }
import ./intake
import ./main { play }
import ./people { id_of }
import ./providers

with scenarios

test "each side lists only its own cases, and an agent only while they're one" {
  play(() => {
    (desk, bo) = (new_desk(), joined("bo"))
    rival = desk.olga.send(Server.providers.add("Acme"))
    other_id = desk.olga.send(Server.intake.open(complaint_by("bo", rival), usual_particulars()))
    expect desk.ann.send(Server.docket.list()).map(it => it.id) == [desk.id]
    expect desk.pat.send(Server.docket.list()).map(it => it.id) == [desk.id]
    expect bo.send(Server.docket.list()).map(it => it.id) == [other_id]
    expect signed_in("admin").send(Server.docket.list()).size == 2

    desk.olga.send(Server.providers.remove_agent(desk.provider_id, id_of(desk.olga, "pat")))
    expect desk.pat.send(Server.docket.list()).is_empty()
  })
}

test "an agent's complaint against their own company is listed once" {
  play(() => {
    desk = new_desk()
    _ = desk.olga.send(
      Server.intake.open(complaint_by("pat", desk.provider_id), usual_particulars())
    )
    expect desk.pat.send(Server.docket.list()).size == 2
  })
}
