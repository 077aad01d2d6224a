// An agent who is added to an open case is told of it, and has time to answer.
import test_tabs { css }
import server/scenarios { Checkpoint, checkpoint, wait }
import ../share/dispute { Side }
import ./account { joined, mail_to }
import ./agent_changes { case_against }
import ./desk { Desk, march, new_desk, wait_until }
import ./main { play }
import ./people { id_of }
import ./procedure
import ./providers

with scenarios, test_tabs

fn add_agent(desk: Desk, name: Str) {
  desk.olga.send(Server.providers.add_agent(desk.provider_id, name, "{name}@example.com"))
}

fn close(desk: Desk, side: Side) {
  desk.olga.send(Server.procedure.close(desk.id, desk.revision(), side))
}

fn mail_about(desk: Desk, name: Str, since: Checkpoint) -> List<Text> {
  wait(1m)
  mail_to(name, since).filter(it => it.contains(desk.id))
}

fn west_desk() -> Desk {
  first = new_desk()
  case_against(first, first.olga.send(Server.providers.add("West")))
}

type Absence = no_agent | disabled | never_accepted

test "an agent who is added late to a side that couldn't sign in is mailed, and has seven days" {
  play(() => {
    (desk, lee, absence) = (west_desk(), joined("lee"), each(Absence.all))
    if absence is :disabled { _ = joined("wes") }
    if absence is not :no_agent { add_agent(desk, "wes") }
    if absence is :disabled {
      desk.olga.send(Server.people.set_disabled(id_of(desk.olga, "wes"), true))
    }

    wait_until(march(10))
    since = checkpoint()
    add_agent(desk, "lee")
    expect mail_about(desk, "lee", since) == [
      "Phone outage case {desk.id} needs your account by March 17, 2027.\n\nhttps://app.example/cases/{desk.id}\n",
    ]
    for person in [desk.ann, lee, desk.olga] {
      tab = person.open_tab("/cases/{desk.id}")
      expect tab.has_text(css(".banner"), "West has until March 17, 2027")
      expect tab.texts(css(".facts dd"))[3] == "Mar 8, 2027"
      tab.close()
    }

    close(desk, :customer)
    wait_until(march(15))
    (before, again) = (desk.file(), checkpoint())
    add_agent(desk, "lee")
    wait(1m)
    expect desk.file() == before and mail_to("lee", again).is_empty()

    // New York's clocks have gone forward, so its midnight is at 4:00 in UTC.
    wait(march(18).start_of_day() + 4h - 1m - Clock.now())
    expect close(desk, :provider) fails e
      and e.message == "They have until the end of March 17, 2027."
    wait(1m)
    close(desk, :provider)
  })
}

test "an agent who joins one who could sign in all along is mailed, and gets no more time" {
  play(() => {
    (desk, _) = (new_desk(), joined("lee"))
    wait_until(march(10))
    since = checkpoint()
    add_agent(desk, "lee")
    expect mail_about(desk, "lee", since).map(it => it.lines()[0])
      == ["Phone outage case {desk.id} needs your account, which is overdue."]
    close(desk, :provider)
  })
}
