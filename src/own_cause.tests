// What an officer or an admin may do while they're the customer in a case.
import calls { CallError }
import test_tabs { css }
import server/scenarios { checkpoint, wait }
import ./account { mail_to }
import ./desk { Desk, complaint_by, new_desk, usual_particulars }
import ./intake
import ./lockouts
import ./main { play }
import ./people { id_of, invited }
import ./providers
import ./roles { Role }

with scenarios

// Cy is the customer in Olga's case against Northline, and so takes Ann's place at the desk.
fn cys_desk(role: Role) -> Desk {
  (desk, (cy, _)) = (new_desk(), invited("cy", role))
  Desk { ..desk.another_case(customer: "cy"), ann: cy }
}

fn hand_in_and_decide(desk: Desk) {
  for side in [desk.ann, desk.pat] { desk.submit(side, []) }
  desk.decide()
}

fn is_left_to_a_colleague(refusal: CallError) -> Bool {
  refusal.kind is :forbidden and refusal.message.ends_with("so a colleague has to do that.")
}

test "an officer can't choose a provider's agents until their own case against it is decided" {
  play(() => {
    desk = cys_desk(:officer)
    (cy, pat_id) = (desk.ann, id_of(desk.olga, "pat"))
    meddling = [
      Server.providers.add_agent(desk.provider_id, "Friend", "friend@example.com"),
      Server.providers.remove_agent(desk.provider_id, pat_id),
      Server.people.set_disabled(pat_id, true),
    ]
    for call in meddling { expect cy.send(call) fails e and is_left_to_a_colleague(e) }

    acme = cy.send(Server.providers.add("Acme"))
    cy.send(Server.providers.add_agent(acme, "Al", "al@example.com"))
    desk.add_agent("nat")
    hand_in_and_decide(desk)
    for call in meddling { cy.send(call) }
    expect cy.send(Server.providers.list()).map(it => it.agents.map(agent => agent.name).sorted())
      == [["Al"], ["Friend", "nat"]]
  })
}

test "an admin can't disable or demote the officer of their own case until it's decided" {
  play(() => {
    desk = cys_desk(:admin)
    (cy, olga_id) = (desk.ann, id_of(desk.olga, "olga"))
    meddling = [Server.people.set_disabled(olga_id, true), Server.people.set_role(olga_id, :member)]
    for call in meddling { expect cy.send(call) fails e and is_left_to_a_colleague(e) }

    hand_in_and_decide(desk)
    for call in meddling { cy.send(call) }
  })
}

// Ivy and Al have been invited as agents, and Dee is an agent whose sign-in is disabled.
table Target | is_in_cys_case: Bool {
  pat        | true
  ivy        | true
  dee        | true
  olga       | true
  al         | false
  ann        | false
  admin      | false
}

type Errand = disable | enable | invite | withdraw | set_role | add_elsewhere | open_case

// Returns the refusal, if there is one.
fn run_errand(desk: Desk, errand: Errand, name: Str, acme: Str) -> CallError? {
  (cy, id, email) = (desk.ann, id_of(desk.ann, name), "{name}@Example.com")
  {
    match errand {
      :disable | :enable => cy.send(Server.people.set_disabled(id, errand is :disable))
      :invite => cy.send(Server.people.invite("Renamed", email, :member))
      :withdraw => cy.send(Server.people.withdraw(id))
      :set_role => cy.send(Server.people.set_role(id, :member))
      :add_elsewhere => cy.send(Server.providers.add_agent(acme, "Renamed", email))
      :open_case => _ = cy.send(Server.intake.open(complaint_by(name, acme), usual_particulars()))
    }
  } catch CallError(refusal) {
    return refusal
  }

  none
}

// The rules on each save can't see sign-ins, so this tries every call that can change one.
test "a customer changes no sign-in of their case's officer or agents, and any other as before" {
  set_time_limit(3m)
  play(() => {
    desk = cys_desk(:admin)
    acme = desk.add_provider("Acme")
    for (name, employer) in [("ivy", desk.provider_id), ("dee", desk.provider_id), ("al", acme)] {
      desk.add_agent(name, of: employer)
    }

    desk.set_disabled("dee", true)
    wait(1m)
    (before, since) = (desk.ann.send(Server.people.list()), checkpoint())
    (target, errand) = (each(Target.all), each(Errand.all))
    refusal = run_errand(desk, errand, target.name, acme)
    wait(1m)

    if not target.is_in_cys_case {
      expect not (refusal is some(it) and is_left_to_a_colleague(it))
      return
    }

    expect desk.ann.send(Server.people.list()) == before
    expect mail_to(target.name, since).all(body => not body.contains("/reset#"))
    if errand is not :add_elsewhere | :open_case or target is :ivy {
      expect refusal is some(it) and is_left_to_a_colleague(it)
    }
  })
}

test "the page tells an officer to leave it to a colleague" with test_tabs {
  play(() => {
    tab = cys_desk(:officer).ann.open_tab("/people")
    tab.click("Manage pat@example.com")
    tab.click("Disable")
    expect tab.has_text(css("body"), "so a colleague has to do that.")
  })
}

test "an officer can't invite their own case's agents again from another case" {
  play(() => {
    desk = cys_desk(:officer)
    desk.add_agent("ivy")
    cy = desk.ann
    id = cy.send(Server.intake.open(complaint_by("bo", desk.provider_id), usual_particulars()))
    expect cy.send(Server.lockouts.invite_again(id, id_of(cy, "ivy"))) fails e
      and is_left_to_a_colleague(e)
    cy.send(Server.lockouts.invite_again(id, id_of(cy, "bo")))
  })
}
