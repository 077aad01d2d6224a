// What an officer or an admin may do while they're the customer in a case.
import calls { CallError }
import server/scenarios { TestClient }
import ./account { signed_in }
import ./desk { Desk, complaint_by, new_desk, usual_particulars }
import ./intake
import ./main { play }
import ./people { id_of, invited }
import ./providers
import ./roles { Role }

with scenarios

// Cy is the customer in Olga's case against Northline, and so takes Ann's place at the desk.
fn cys_desk(role: Role) -> Desk {
  (desk, (cy, _)) = (new_desk(), invited("cy", role))
  id = desk.olga.send(Server.intake.open(complaint_by("cy", desk.provider_id), usual_particulars()))
  Desk { ..desk, ann: cy, id }
}

fn hand_in_and_decide(desk: Desk) {
  for side in [desk.ann, desk.pat] { desk.submit(side, []) }
  desk.decide()
}

fn is_left_to_a_colleague(refusal: CallError) -> Bool {
  refusal.kind is :forbidden and refusal.message.ends_with("so a colleague has to do that.")
}

test "an officer can't choose a provider's agents until their own case against it is decided" {
  play(() => {
    desk = cys_desk(:officer)
    (cy, pat_id) = (desk.ann, id_of(desk.olga, "pat"))
    meddling = [
      Server.providers.add_agent(desk.provider_id, "Friend", "friend@example.com"),
      Server.providers.remove_agent(desk.provider_id, pat_id),
      Server.people.set_disabled(pat_id, true),
    ]
    for call in meddling { expect cy.send(call) fails e and is_left_to_a_colleague(e) }

    acme = cy.send(Server.providers.add("Acme"))
    cy.send(Server.providers.add_agent(acme, "Al", "al@example.com"))
    desk.olga.send(Server.providers.add_agent(desk.provider_id, "Nat", "nat@example.com"))
    hand_in_and_decide(desk)
    for call in meddling { cy.send(call) }
    expect cy.send(Server.providers.list()).map(it => it.agents.map(agent => agent.name).sorted())
      == [["Al"], ["Friend", "Nat"]]
  })
}

test "an admin can't disable or demote the officer of their own case until it's decided" {
  play(() => {
    desk = cys_desk(:admin)
    (cy, olga_id) = (desk.ann, id_of(desk.olga, "olga"))
    meddling = [Server.people.set_disabled(olga_id, true), Server.people.set_role(olga_id, :member)]
    for call in meddling { expect cy.send(call) fails e and is_left_to_a_colleague(e) }

    hand_in_and_decide(desk)
    for call in meddling { cy.send(call) }
  })
}
