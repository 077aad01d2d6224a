import test_tabs { BrowserTab, css }
import server/scenarios { Checkpoint, anonymous, as_user, checkpoint, wait }
import ../share/dispute { Side }
import ./account { mailed_code, signed_in }
import ./desk { Desk, march, new_desk, wait_until }
import ./case_file
import ./main { play }
import ./people { accept_invitation, id_of }
import ./reset

with scenarios, test_tabs

fn reasons(tab: BrowserTab) -> List<Text> { tab.texts(css(".lockout p")) }

test "the officer is told of a customer who never got in, invites them again, and is warned" {
  play(() => {
    first = new_desk()
    desk = first.another_case(customer: "bo", due: march(15))
    tab = desk.olga.open_tab("/cases/{desk.id}")
    expect reasons(tab) == ["bo (bo@example.com) hasn't accepted the invitation."]

    wait(1m)
    since = checkpoint()
    tab.click("Invite bo@example.com again")
    expect tab.is_visible("The invitation was sent again.")
    expect not mailed_code("bo", since).is_empty()
    tab.close()

    wait_until(march(16))
    later = desk.olga.open_tab("/cases/{desk.id}")
    later.click("Close the customer's account")
    expect later.has_text(css("dialog"), "Nobody on that side can sign in")
    later.click("Close it")
    later.click("History")
    expect later.texts(css(".history p"))[0]
      == "olga closed the customer's account, which was late. Nobody on that side could sign in."
    expect reasons(later).is_empty()
  })
}

test "the officer is told that a provider has no agent, until one is added" {
  play(() => {
    first = new_desk()
    desk = first.another_case(against: first.add_provider("Acme"), due: march(15))
    tab = desk.olga.open_tab("/cases/{desk.id}")
    expect reasons(tab) == ["Acme has no agent to answer for it."]

    since = checkpoint()
    desk.add_agent("al")
    wait(15s)
    expect reasons(tab) == ["al (al@example.com) hasn't accepted the invitation."]

    accept_invitation("al", since)
    wait(15s)
    expect reasons(tab).is_empty()
  })
}

test "an agent who is enabled after the due date gets no more time, and is no longer locked out" {
  play(() => {
    desk = new_desk()
    desk.set_disabled("pat", true)
    wait_until(march(10))
    desk.set_disabled("pat", false)
    desk.close(:provider)
    tab = desk.olga.open_tab("/cases/{desk.id}")
    tab.click("History")
    expect tab.texts(css(".history p"))[0] == "olga closed the provider's account, which was late."
  })
}

data SignIn { is_accepted: Bool, is_disabled: Bool }
type SignIns = List<SignIn> where it.size <= 2

fn bring_to(desk: Desk, name: Str, state: SignIn, since: Checkpoint) {
  wait(1m)
  if state.is_accepted { accept_invitation(name, since) }

  if state.is_disabled { desk.set_disabled(name, true) }
}

// This really tries, so that it doesn't share the server's idea of who can.
fn can_write_as(desk: Desk, name: Str, side: Side) -> Bool {
  reply = anonymous().post_call(Server.account.sign_in("{name}@example.com", "a-password"))
  reply.status() < 300
    and as_user(name).with_login(reply).send(Server.case_file.get(desk.id)).seat == :side(side)
}

test "the case, the confirmation and the history each say so just when a side can't get in" (
  customer: SignIn,
  agents: SignIns,
  is_customer_an_agent: Bool,
) {
  set_time_limit(3m)
  play(() => {
    (first, since) = (new_desk(), checkpoint())
    desk = first.another_case(customer: "bo", against: first.add_provider("Acme"), due: march(15))
    agent_names = List.filled_by(agents.size, i => "agent{i}")
    for name in agent_names + (if is_customer_an_agent { ["bo"] } else { [] }) {
      desk.add_agent(name)
    }

    bring_to(desk, "bo", customer, since)
    for i, agent in agents { bring_to(desk, agent_names[i], agent, since) }
    wait_until(march(16))

    tab = desk.olga.open_tab("/cases/{desk.id}")
    tab.click("History")
    for side in Side.all {
      is_out = not (agent_names + ["bo"]).any(name => can_write_as(desk, name, side))
      expect tab.is_visible("Nobody can sign in as the {side.name}") == is_out
      tab.click("Close the {side.name}'s account")
      expect tab.has_text(css("dialog"), "Nobody on that side can sign in") == is_out
      tab.click("Close it")
      expect tab.texts(css(".history p"))[0].ends_with("could sign in.") == is_out
    }
  })
}

test "officers are told why each agent can't sign in, and the sides are told nothing" {
  play(() => {
    desk = new_desk()
    desk.add_agent("ivy")
    expect desk.olga.send(Server.lockouts.list(desk.id)).is_empty()

    desk.set_disabled("pat", true)
    colleague = signed_in("admin").open_tab("/cases/{desk.id}")
    expect reasons(colleague).sorted() == [
      "The sign-in of pat (pat@example.com) is disabled.",
      "ivy (ivy@example.com) hasn't accepted the invitation.",
    ]
    expect colleague.count(css(".lockout button")) == 0
    expect desk.olga.open_tab("/cases/{desk.id}").count(css(".lockout button")) == 1
    expect desk.ann.open_tab("/cases/{desk.id}").count(css(".lockout")) == 0
    expect desk.ann.send(Server.lockouts.list(desk.id)) fails e and e.kind is :forbidden

    desk.dismiss()
    expect desk.olga.send(Server.lockouts.list(desk.id)).is_empty()
  })
}

test "only a case's officer invites again from it, and only a side that could then get in" {
  play(() => {
    (first, admin) = (new_desk(), signed_in("admin"))
    admin.send(Server.people.invite("otto", "otto@example.com", :officer))
    desk = first.another_case(customer: "bo", due: march(15))
    ottos = first.another_case(customer: "otto", due: march(15))
    desk.add_agent("dee")
    desk.set_disabled("dee", true)

    for (caller, id, name, refusal) in [
      (admin, desk.id, "bo", "Only this case's officer can do that."),
      (desk.olga, first.id, "bo", "They aren't on either side of this case."),
      (desk.olga, desk.id, "pat", "They've already accepted."),
      (desk.olga, desk.id, "dee", "That person's sign-in is disabled."),
    ] {
      expect caller.send(Server.lockouts.invite_again(id, id_of(admin, name))) fails e
        and e.message == refusal
    }

    // That would let an officer renew a role that only an admin can give.
    expect desk.olga.send(Server.lockouts.invite_again(ottos.id, id_of(admin, "otto"))) fails e
      and e.message == "They were invited as an officer, so an admin has to do that."
  })
}

test "an invitation that has expired is sent again, and lets its customer write" {
  play(() => {
    (first, since) = (new_desk(), checkpoint())
    desk = first.another_case(customer: "bo", due: march(15))
    expired = mailed_code("bo", since)
    wait(31 * 24h)
    expect anonymous().send(Server.reset.set_password(expired, "a-password")) fails _

    (olga, later) = (signed_in("olga"), checkpoint())
    olga.send(Server.lockouts.invite_again(desk.id, id_of(olga, "bo")))
    accept_invitation("bo", later)
    desk.submit(signed_in("bo"), [])
  })
}
