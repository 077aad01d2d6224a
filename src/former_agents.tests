// Nobody judges a case if their email address has been on a side of it, however they left.
import calls { Seen }
import test_tabs { css }
import server/scenarios { checkpoint, start, wait }
import ./account { joined, signed_in }
import ./case_file
import ./desk { Desk, disputed_desk, during, new_desk, whole_case }
import ./judging
import ./main { play, restart }
import ./people { Person, accept_invitation, id_of, invited }
import ./procedure
import ./providers

with scenarios, test_tabs

const refusal = "You can't judge a case that you've been a side in."

test "an agent who leaves the provider and becomes an officer can't judge the case" {
  play(() => {
    (desk, admin) = (disputed_desk(), signed_in("admin"))
    desk.remove_agent("pat")
    admin.send(Server.people.set_role(id_of(admin, "pat"), :officer))
    pat = signed_in("pat")
    restart()

    expect desk.take_over(pat) fails e and e.message == refusal
    expect desk.file().officer == "olga"
  })
}

test "an officer who was the provider's agent reads the case, and isn't offered it" {
  play(() => {
    (desk, admin) = (disputed_desk(), signed_in("admin"))
    desk.remove_agent("pat")
    admin.send(Server.people.set_role(id_of(admin, "pat"), :officer))
    tab = signed_in("pat").open_tab("/cases/{desk.id}")
    expect tab.is_visible("Waiting for olga") and not tab.is_visible("Take over")
  })
}

test "a case's officer who has since been its provider's agent no longer judges it" {
  play(() => {
    (desk, admin) = (new_desk(), signed_in("admin"))
    olga_id = id_of(admin, "olga")
    admin.send(Server.people.set_role(olga_id, :member))
    admin.send(Server.providers.add_agent(desk.provider_id, "olga", "olga@example.com"))
    desk.submit(signed_in("olga"), [])
    admin.send(Server.providers.remove_agent(desk.provider_id, olga_id))
    admin.send(Server.people.set_role(olga_id, :officer))

    file = admin.send(Server.case_file.get(desk.id))
    expect signed_in("olga")
        .send(Server.judging.dismiss(desk.id, whole_case(file), "No fault.")) fails e
      and e.kind is :forbidden
    admin.send(Server.procedure.take_over(desk.id, Seen.of(file.revision)))
  })
}

test "a former agent judges another provider's cases, and those opened after they left" {
  play(() => {
    (desk, admin) = (new_desk(), signed_in("admin"))
    earlier = desk.another_case(against: desk.add_provider("Acme"))
    desk.remove_agent("pat")
    admin.send(Server.people.set_role(id_of(admin, "pat"), :officer))
    wait(1s)

    pat = signed_in("pat")
    for case in [earlier, desk.another_case()] { case.take_over(pat) }

    expect Desk { ..desk, olga: pat }.another_case().file().seat is :officer
  })
}

type Twist = plain | removed_first | capitals | joins | made_first_admin | restart

test "an agent whose invitation was withdrawn comes back as an officer, and can only read the case" {
  play(() => {
    (first, admin, twist) = (new_desk(), signed_in("admin"), each(Twist.all))
    first.add_agent("quinn")
    desk = first.another_case()
    desk.submit(desk.ann, [during(:outage, "08:00", "12:00")])
    desk.submit(desk.pat, [])

    if twist is :removed_first { desk.remove_agent("quinn") }
    admin.send(Server.people.withdraw(id_of(admin, "quinn")))
    wait(1m)
    if twist is :restart { restart() }

    match twist {
      :capitals => _ = invited("Quinn", :officer)
      :joins => {
        _ = joined("quinn")
        admin.send(Server.people.set_role(id_of(admin, "quinn"), :officer))
      }
      :made_first_admin => start(["ADMIN_EMAIL=quinn@example.com"])
      else => _ = invited("quinn", :officer)
    }

    quinn = signed_in("quinn")
    tab = quinn.open_tab("/cases/{desk.id}")
    expect tab.texts(css("h1")) == ["No dial tone"] and not tab.is_visible("Take over")
    expect desk.take_over(quinn) fails e and e.message == refusal

    later = first.another_case()
    later.take_over(quinn)
  })
}

type Spelling = quinn | capitals

fn Spelling.written(self) -> Str {
  if self is :quinn { "quinn" } else { "QUINN" }
}

// All that can happen to one address. A Bool chooses between two providers.
type Move =
  | add_as_agent(Bool, Spelling)
  | remove_as_agent(Bool)
  | withdraw
  | invite(Spelling)
  | get_in
  | set_role(is_officer: Bool)
  | open_case(Bool, is_customer: Bool)
  | restart

type Moves = List<Move> where it.size <= 5

data Watched { id: Text, provider_id: Text, has_been_a_side: Bool }

fn is_quinn(email: Str) -> Bool { email.lower_ascii() == "quinn@example.com" }

fn listed(desk: Desk) -> Person? {
  copy desk.olga.send(Server.people.list()).first_where(it => is_quinn(it.email))
}

// They accept if they've been invited, and make their own account if they have none.
fn get_in(desk: Desk) {
  person = listed(desk) else {
    _ = joined("quinn")
    return
  }

  if not person.is_invited { return }
  wait(1m)
  since = checkpoint()
  desk.olga.send(Server.people.invite("quinn", person.email, person.role))
  accept_invitation(person.email.cut('@').0, since)
}

// The admin makes each move, and many are refused. Who is on a side is then read from Providers.
fn make(move: Move, desk: Desk, provider_ids: [Text], edit cases: List<Watched>) {
  (admin, id) = (desk.olga, listed(desk)?.id else "nobody")
  match move {
    :add_as_agent(which, spelling) => _ = admin.post_call(
      Server.providers.add_agent(provider_ids[Int(which)], "q", "{spelling.written()}@example.com")
    )
    :remove_as_agent(which) =>
      admin.send(Server.providers.remove_agent(provider_ids[Int(which)], id))
    :withdraw => _ = admin.post_call(Server.people.withdraw(id))
    :invite(spelling) =>
      _ = admin.post_call(Server.people.invite("q", "{spelling.written()}@example.com", :member))
    :get_in => get_in(desk)
    :set_role(is_officer) =>
      _ = admin.post_call(Server.people.set_role(id, if is_officer { :officer } else { :member }))
    :open_case(which, is_customer) => {
      provider_id = provider_ids[Int(which)]
      customer = if is_customer { "quinn" } else { "ann" }
      case_id = desk.another_case(customer: customer, against: provider_id).id
      cases.push(Watched { id: case_id, provider_id, has_been_a_side: is_customer })
    }
    :restart => restart()
  }

  wait(1s)
  for listing in admin.send(Server.providers.list()) {
    if not listing.agents.any(it => is_quinn(it.email)) { continue }
    for edit case in cases {
      if case.provider_id == listing.id { case.has_been_a_side = true }
    }
  }
}

test "whatever an address has been through, it can take over just the cases that it was never a side in" (
  first: Spelling,
  early: Moves,
  later: Moves,
) {
  set_time_limit(3m)
  play(() => {
    desk = Desk { ..new_desk(), olga: signed_in("admin") }
    provider_ids: List<Text> = [desk.provider_id, desk.add_provider("West")]
    var cases: List<Watched> = [
      Watched { id: desk.id, provider_id: desk.provider_id, has_been_a_side: false },
    ]
    to_office = [Move.remove_as_agent(false), :remove_as_agent(true), :get_in, :set_role(true)]
    for move in [Move.add_as_agent(false, first)] + early + [Move.withdraw] + later + to_office {
      make(move, desk, provider_ids, edit cases)
    }

    quinn = signed_in("quinn")
    for case in cases {
      revision = quinn.send(Server.case_file.get(case.id)).revision
      reply = quinn.post_call(Server.procedure.take_over(case.id, Seen.of(revision)))
      expect reply.status() == if case.has_been_a_side { 403 } else { 200 }
    }
  })
}
