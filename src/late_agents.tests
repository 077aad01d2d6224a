// An agent who is added to an open case is told of it, and has time to answer.
import test_tabs { css }
import time
import server/scenarios { Checkpoint, anonymous, checkpoint, wait }
import ../share/dispute { Side }
import ./account { joined, mail_to, signed_in }
import ./desk { Desk, march, new_desk, wait_until, west_desk }
import ./docket
import ./local_time
import ./main { play, restart }

with scenarios, test_tabs

fn mail_about(desk: Desk, name: Str, since: Checkpoint) -> List<Text> {
  wait(1m)
  mail_to(name, since).filter(it => it.contains(desk.id))
}

type Absence = no_agent | disabled | never_accepted

test "an agent who is added late to a side that couldn't sign in is mailed, and has seven days" {
  play(() => {
    (desk, lee, absence) = (west_desk(), joined("lee"), each(Absence.all))
    if absence is :disabled { _ = joined("wes") }
    if absence is not :no_agent { desk.add_agent("wes") }
    if absence is :disabled { desk.set_disabled("wes", true) }

    wait_until(march(10))
    since = checkpoint()
    desk.add_agent("lee")
    expect mail_about(desk, "lee", since) == [
      "Phone outage case {desk.id} needs your account by March 17, 2027.\n\nhttps://app.example/cases/{desk.id}\n",
    ]
    for person in [desk.ann, lee, desk.olga] {
      tab = person.open_tab("/cases/{desk.id}")
      expect tab.has_text(css(".banner"), "West has until March 17, 2027")
      expect tab.texts(css(".facts dd"))[3] == "Mar 8, 2027"
      tab.close()
    }

    desk.close(:customer)
    wait_until(march(15))
    (before, again) = (desk.file(), checkpoint())
    desk.add_agent("lee")
    wait(1m)
    expect desk.file() == before and mail_to("lee", again).is_empty()

    // New York's clocks have gone forward, so its midnight is at 4:00 in UTC.
    wait(march(18).start_of_day() + 4h - 1m - Clock.now())
    expect desk.close(:provider) fails e
      and e.message == "They have until the end of March 17, 2027."
    wait(1m)
    desk.close(:provider)
  })
}

test "an agent who joins one who could sign in all along is mailed, and gets no more time" {
  play(() => {
    (desk, _) = (new_desk(), joined("lee"))
    wait_until(march(10))
    since = checkpoint()
    desk.add_agent("lee")
    expect mail_about(desk, "lee", since).map(it => it.lines()[0])
      == ["Phone outage case {desk.id} needs your account, which is overdue."]
    desk.close(:provider)
  })
}

fn banner(desk: Desk) -> (Text, List<Text>) {
  tab = desk.olga.open_tab("/cases/{desk.id}")
  shown = (tab.texts(css(".banner p")).join(""), tab.texts(css(".banner button")))
  tab.close()
  shown
}

fn is_olgas_turn(desk: Desk) -> Bool {
  desk.olga.send(Server.docket.list()).any(it => it.id == desk.id and it.is_my_turn)
}

test "the case gives the provider's day, and the officer is only asked to close what's late" {
  play(() => {
    (desk, _) = (west_desk(), joined("lee"))
    wait_until(march(3))
    desk.add_agent("lee")
    extra = "West has until March 10, 2027, since its agent is new."
    expect banner(desk) == ("Accounts are due by March 8, 2027. {extra}", [])

    wait_until(march(9))
    expect is_olgas_turn(desk)
      and banner(desk)
        == (
          "Accounts were due by March 8, 2027, so the officer may now take ann's draft as it stands. {extra}",
          ["Close the customer's account"],
        )
    desk.submit(desk.ann, [])
    expect not is_olgas_turn(desk)
      and banner(desk) == ("Accounts were due by March 8, 2027. {extra}", [])

    wait_until(march(11))
    expect is_olgas_turn(desk)
      and banner(desk)
        == (
          "Accounts were due by March 8, 2027, and West had until March 10, 2027, so the officer may now take a draft as it stands.",
          ["Close the provider's account"],
        )
    tab = desk.ann.open_tab("/cases/{desk.id}")
    tab.click("History")
    expect tab.texts(css(".history p"))[1]
      == "olga gave the provider until Mar 10, 2027, since its agent is new."
  })
}

test "a due date that's put back past a new agent's day takes its place" {
  play(() => {
    (desk, _) = (west_desk(), joined("lee"))
    wait_until(march(10))
    desk.add_agent("lee")
    expect banner(desk).0.contains("West has until March 17, 2027")
    desk.amend(it => it.due = march(20))
    expect banner(desk).0 == "Accounts are due by March 20, 2027."

    wait_until(march(20))
    expect desk.close(:provider) fails e and e.message == "They have until the end of the due date."
    wait_until(march(21))
    desk.close(:provider)
  })
}

test "a seventh day that isn't after the due date is never mentioned" {
  play(() => {
    (desk, _) = (west_desk(), joined("lee"))
    desk.add_agent("lee")
    expect banner(desk).0 == "Accounts are due by March 8, 2027."
    expect desk.file().history[1..].map(it => it.what) == [:agent_changed(:added, "lee")]
  })
}

// Lee and Max have sign-ins, Kim never accepts, and Ann is the case's customer.
type Who = lee | max | kim | ann
type Days = u8 where it <= 9

type Step =
  | add(Who)
  | remove(Who)
  | set_disabled(Who, Bool)
  | submit
  | reopen
  | move_due_date(Days)
  | restart

// Each step comes that many days after the one before.
type Steps = List<(Days, Step)> where it.size <= 5

data Model { due: time.Date, last_given: time.Date, agents: List<Who> = [], is_draft: Bool = true }

fn in_days(days: Int) -> time.Date {
  local_time.today("America/New_York", Clock.now()).plus_days(days) else never
}

// This really tries, so that it doesn't share the server's idea of who can.
fn can_sign_in(who: Who) -> Bool {
  anonymous().post_call(Server.account.sign_in("{who.name}@example.com", "a-password")).status()
    < 300
}

fn take_step(desk: Desk, edit model: Model, step: Step) {
  writer = copy model.agents.first_where(it => it is not :ann and can_sign_in(it))
  match step {
    :add(who) => {
      since = checkpoint()
      desk.add_agent(who.name) catch _ { return }  // They're disabled.
      is_needed = model.is_draft and not model.agents.has(who) and who is not :ann
      expect mail_about(desk, who.name, since).size == if is_needed { 1 } else { 0 }
      if is_needed and writer is none { model.last_given = in_days(7) }
      if not model.agents.has(who) { model.agents.push(who) }
    }
    :remove(who) if model.agents.has(who) => {
      desk.remove_agent(who.name)
      model.agents.retain(it => it != who)
    }
    :set_disabled(who, is_disabled) if who is not :kim => desk.set_disabled(who.name, is_disabled)
    :submit if model.is_draft and writer is some(who) => {
      desk.submit(signed_in(who.name), [])
      model.is_draft = false
    }
    :reopen if not model.is_draft => {
      model = Model { ..model, due: max(model.due, in_days(7)), is_draft: true }
      desk.reopen(:provider, due: model.due)
    }
    :move_due_date(days) => {
      model.due = in_days(Int(days) + if in_days(days) < model.due { 7 } else { 0 })
      desk.amend(it => it.due = model.due)
    }
    :restart => restart()
    else => {}
  }

  wait(1m)
}

// Olga signs in again, since a session lasts for 30 days.
fn on(day: time.Date, desk: Desk) -> Desk {
  if in_days(0) < day { wait_until(day) }
  Desk { ..desk, olga: signed_in("olga") }
}

test "however its agents come and go, a provider can be closed out from just the day that's due" (
  steps: Steps,
  last: (Days, Who),
) {
  set_time_limit(3m)
  play(() => {
    _ = (joined("lee"), joined("max"))
    var desk = west_desk(), model = Model { due: march(8), last_given: march(8) }
    wait(1m)
    for (days, step) in steps + [(last.0, Step.add(last.1)), (0, Step.reopen)] {
      desk = on(in_days(days), desk)
      take_step(desk, edit model, step)
      expect desk.file().particulars.due == model.due
    }

    for (side, last_day) in [
      (Side.customer, model.due),
      (Side.provider, max(model.due, model.last_given)),
    ] {
      desk = on(last_day, desk)
      if in_days(0) == last_day { expect desk.close(side) fails e and e.kind is :invalid }
      desk = on(last_day.plus_days(1) else never, desk)
      desk.close(side)
    }
  })
}
