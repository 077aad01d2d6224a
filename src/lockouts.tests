import test_tabs { BrowserTab, css }
import server/scenarios { anonymous, checkpoint, wait }
import ../share/record { Particulars }
import ./account { mailed_code, signed_in }
import ./desk { Desk, complaint_by, march, new_desk, usual_particulars, wait_until }
import ./intake
import ./main { play }
import ./providers
import ./reset

with scenarios, test_tabs

fn open_for(desk: Desk, name: Str, provider_id: Str) -> Desk {
  particulars = Particulars { ..usual_particulars(), due: march(15) }
  id = desk.olga.send(Server.intake.open(complaint_by(name, provider_id), particulars))
  Desk { ..desk, provider_id, id }
}

fn reasons(tab: BrowserTab) -> List<Text> { tab.texts(css(".lockout p")) }

test "an invitation to a customer or an agent lasts for 30 days" {
  play(() => {
    (desk, since) = (new_desk(), checkpoint())
    _ = open_for(desk, "bo", desk.provider_id)
    desk.olga.send(Server.providers.add_agent(desk.provider_id, "ivy", "ivy@example.com"))
    codes = [mailed_code("bo", since), mailed_code("ivy", since)]

    wait(each(13 * 24h, 30 * 24h - 1m))
    for code in codes {
      anonymous().send(Server.reset.set_password(code, "a-password"))
    }

    _ = (signed_in("bo"), signed_in("ivy"))
  })
}

test "the officer is told of a customer who never got in, invites them again, and is warned" {
  play(() => {
    first = new_desk()
    desk = open_for(first, "bo", first.provider_id)
    tab = desk.olga.open_tab("/cases/{desk.id}")
    expect reasons(tab) == ["bo (bo@example.com) hasn't accepted the invitation."]

    wait(1m)
    since = checkpoint()
    tab.click("Invite bo@example.com again")
    expect tab.is_visible("The invitation was sent again.")
    expect not mailed_code("bo", since).is_empty()
    tab.close()

    wait_until(march(16))
    later = desk.olga.open_tab("/cases/{desk.id}")
    later.click("Close the customer's account")
    expect later.has_text(css("dialog"), "Nobody on that side can sign in")
    later.click("Close it")
    later.click("History")
    expect later.texts(css(".history p"))[0]
      == "olga closed the customer's account, which was late. Nobody on that side could sign in."
    expect reasons(later).is_empty()
  })
}

test "the officer is told that a provider has no agent, until one is added" {
  play(() => {
    first = new_desk()
    desk = open_for(first, "ann", first.olga.send(Server.providers.add("Acme")))
    tab = desk.olga.open_tab("/cases/{desk.id}")
    expect reasons(tab) == ["Acme has no agent to answer for it."]

    since = checkpoint()
    desk.olga.send(Server.providers.add_agent(desk.provider_id, "al", "al@example.com"))
    wait(15s)
    expect reasons(tab) == ["al (al@example.com) hasn't accepted the invitation."]

    anonymous().send(Server.reset.set_password(mailed_code("al", since), "a-password"))
    wait(15s)
    expect reasons(tab).is_empty()
  })
}
