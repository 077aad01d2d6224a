// What a provider's cases and its agents are told when its agents change.
import calls { Seen }
import tasks
import test_tabs { css }
import server/scenarios { Checkpoint, checkpoint, wait }
import ./account { joined, mail_to, signed_in }
import ./desk { during, new_desk }
import ./main { play }
import ./people { accept_invitation, id_of }
import ./providers
import ./statements

with scenarios, test_tabs

fn changes_mailed_to(name: Str, since: Checkpoint) -> List<Text> {
  mail_to(name, since).filter(body => body.contains("agents have changed"))
}

test "an officer who acts for the provider through a second address is seen to have added it" {
  play(() => {
    desk = new_desk()
    (second, decided) = (desk.another_case(), desk.another_case())
    west = desk.another_case(against: desk.add_provider("West"))
    decided.dismiss()
    desk.pat.send(Server.statements.add(desk.id, during(:outage, "08:00", "12:00")))
    wait(1m)
    (since, untouched) = (checkpoint(), [decided.file(), west.file()])

    desk.olga.send(Server.providers.add_agent(desk.provider_id, "pat", "olga2@example.com"))
    accept_invitation("olga2", since)
    impostor = signed_in("olga2")
    impostor.send(Server.statements.remove(desk.id, Seen.of(desk.own_entries(impostor)[0])))
    desk.submit(impostor, [])
    desk.remove_agent("olga2")
    wait(1m)

    for reader in [desk.ann, desk.pat] {
      tab = reader.open_tab("/cases/{desk.id}")
      tab.click("History")
      expect tab.texts(css(".history p")).reversed()[1..] == [
        "olga added pat as an agent of the provider.",
        "pat submitted the provider's account.",
        "olga removed pat as an agent of the provider.",
      ]
      expect not tab.received_text().contains("@example.com")
    }

    expect mail_to("pat", since).size == 2 and changes_mailed_to("pat", since).size == 2
    for name in ["pat", "olga", "ann", "Northline", desk.id] {
      expect not changes_mailed_to("pat", since).any(it => it.contains(name))
    }

    expect second.file().history.size == 3 and [decided.file(), west.file()] == untouched
  })
}

test "the history says who withdrew an agent's invitation" {
  play(() => {
    (desk, admin) = (new_desk(), signed_in("admin"))
    desk.olga.send(Server.providers.add_agent(desk.provider_id, "Quinn", "quinn@example.com"))
    admin.send(Server.people.withdraw(id_of(admin, "quinn")))
    tab = desk.ann.open_tab("/cases/{desk.id}")
    tab.click("History")
    expect tab.texts(css(".history p"))[0]
      == "Admin withdrew the invitation of Quinn, an agent of the provider."
  })
}

type Errand = add | add_again | remove | remove_again | withdraw | withdraw_another

// Dee's sign-in is disabled, Ivy hasn't accepted, and Al is another provider's agent.
test "everyone who was an agent just before gets one mail, if they change during a case" {
  play(() => {
    (desk, _) = (new_desk(), joined("dee"))
    (olga, west) = (desk.olga, desk.add_provider("West"))
    for (name, employer) in [("dee", desk.provider_id), ("ivy", desk.provider_id), ("al", west)] {
      desk.add_agent(name, of: employer)
    }

    desk.set_disabled("dee", true)
    (errand, is_decided) = (each(Errand.all), each(false, true))
    if is_decided { desk.dismiss() }
    wait(1m)
    (since, before) = (checkpoint(), desk.file())
    olga.send(match errand {
      :add => Server.providers.add_agent(desk.provider_id, "lee", "lee@example.com")
      :add_again => Server.providers.add_agent(desk.provider_id, "ivy", "IVY@example.com")
      :remove => Server.providers.remove_agent(desk.provider_id, id_of(olga, "pat"))
      :remove_again => Server.providers.remove_agent(desk.provider_id, id_of(olga, "al"))
      :withdraw => Server.people.withdraw(id_of(olga, "ivy"))
      :withdraw_another => Server.people.withdraw(id_of(olga, "al"))
    })

    wait(1m)

    changes = if errand is :add | :remove | :withdraw and not is_decided { 1 } else { 0 }
    expect desk.file().history.size == before.history.size + changes
    for name in ["pat", "dee", "ivy"] { expect changes_mailed_to(name, since).size == changes }
    for name in ["lee", "al", "ann", "olga"] { expect changes_mailed_to(name, since).is_empty() }
  })
}

test "agents who are added while both sides write each get one line, and nothing is lost" {
  play(() => {
    simulate(only: [], () => {
      (desk, admin) = (new_desk(), signed_in("admin"))
      adding = Server.providers.add_agent(desk.provider_id, "lee", "lee@example.com")
      writing = Server.statements.add(desk.id, during(:outage, "08:00", "12:00"))
      sent = [(desk.olga, adding), (desk.ann, writing), (admin, adding), (desk.pat, writing)]
      _ = tasks.map_index(sent.size, i => sent[i].0.post_call(sent[i].1))
      expect desk.own_entries(desk.ann).size == 1 and desk.own_entries(desk.pat).size == 1
      expect desk.file().history[1..].map(it => it.what) == [:agent_changed(:added, "lee")]
    })
  })
}
