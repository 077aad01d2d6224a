import calls { Edit, Seen }
import time
import server/access_test { Customer }
import server/scenarios { TestClient, anonymous }
import server/two_worlds
import ./account { joined, signed_in }
import ./desk { Desk, complaint_by, during, new_desk, on_the_20th, usual_particulars, whole_case }
import ./evidence { log_file }
import ./intake
import ./judging { InPart }
import ./lockouts
import ./main { play }
import ./people { id_of, invited }
import ./providers
import ./statements

// This fails if a user can see or change what's another's, or use what's only for staff. It finds
// each export by itself.
test "each route keeps users apart" with scenarios {
  set_time_limit(5m)
  access_test.run(play, set_up_users, [
    :shared("/_calls/account/join"),
    :shared("/_calls/reset/*"),
  ])
}

// This plays a scene twice, changing only a secret, and fails if any route then sends an outsider
// something different.
test "only staff can tell what a member's email address is" with scenarios {
  set_time_limit(5m)
  two_worlds.run(play, worlds => {
    (admin, desk) = (signed_in("admin"), new_desk())
    _ = worlds.secretly_either(
      owner: admin,
      outsiders: [desk.pat, anonymous()],
      () => admin.post_call(Server.people.invite("Amy", "amelia@example.com", :member)),
      () => admin.post_call(Server.people.invite("Amy", "amy@example.com", :member)),
    )
    write_and_submit(desk, desk.pat)
    try_to_act_as_officer(desk, [desk.pat])
  })
}

test "nothing tells another customer or a rival provider what's in a case" with scenarios {
  set_time_limit(5m)
  two_worlds.run(play, worlds => {
    (desk, bo, rival) = (new_desk(), joined("bo"), joined("rival"))
    provider_id = desk.add_provider("Acme")
    desk.add_agent("rival", of: provider_id)
    bos = desk.another_case(customer: "bo", against: provider_id)
    outage = during(:outage, "08:00", "12:00", "We were away")
    _ = worlds.secretly(
      owner: desk.ann,
      outsiders: [bo, rival, anonymous()],
      () => desk.ann.post_call(Server.statements.add(desk.id, outage)),
    )
    write_and_submit(bos, bo)
    try_to_act_as_officer(bos, [bo, rival])
    try_to_act_as_officer(desk, [bo, rival])
  })
}

test "nothing tells another customer or a rival provider that a case has been opened"
    with scenarios {
  set_time_limit(5m)
  two_worlds.run(play, worlds => {
    (desk, _) = (new_desk(), joined("bo"))
    acme = desk.add_provider("Acme")
    _ = worlds.secretly(
      owner: desk.olga,
      outsiders: [desk.ann, desk.pat, anonymous()],
      () => desk.olga.post_call(Server.intake.open(complaint_by("bo", acme), usual_particulars())),
    )
    write_and_submit(desk, desk.ann)
    try_to_act_as_officer(desk, [desk.ann, desk.pat])
  })
}

// The tests above can't make up arguments for these calls.
fn write_and_submit(desk: Desk, side: TestClient) {
  outage = during(:outage, "08:00", "12:00")
  side.send(Server.statements.add(desk.id, outage))
  _ = side.send(
    Server.statements.change(desk.id, desk.own_entries(side)[0].id, Edit.of(outage, outage))
  )
  side.send(Server.evidence.attach(desk.id, log_file("fault")))
  desk.submit(side, [])
  seen = Seen.of(desk.file().questions[0])
  in_part = InPart { stretches: [on_the_20th("08:00", "10:00")], reason: "Mine." }
  _ = side.post_call(Server.judging.rule(desk.id, seen, true, ""))
  _ = side.post_call(Server.judging.rule_in_part(desk.id, seen, in_part))
  _ = side.post_call(Server.judging.try_in_part(desk.id, seen.value.dispute, in_part.stretches))
}

// Nor can they for these, which each outsider has to make.
fn try_to_act_as_officer(desk: Desk, outsiders: [TestClient]) {
  dismissing = Server.judging.dismiss(desk.id, whole_case(desk.file()), "Mine.")
  inviting = Server.lockouts.invite_again(desk.id, id_of(desk.olga, "ann"))
  for outsider in outsiders {
    _ = (outsider.post_call(dismissing), outsider.post_call(inviting))
  }
}

// What an officer may use comes after `except`, so that a route that's added later is refused too.
const only_for_admins = """
  /_calls/people/* except /_calls/people/list /_calls/people/invite /_calls/people/withdraw
  /_calls/people/set_disabled
  """

// This is called for each of two users, on one server. If the test can't make an export work, it
// prints a line to add here, and a release waits for that.
fn set_up_users(name: Str) -> Customer {
  (user, signed_out, admin) = (joined(name), joined("old-{name}"), signed_in("admin"))
  expect signed_out.post("/_calls/sign_out", "").status() == 204
  ((clerk, _), (leaver, leaver_id)) =
    (invited("clerk-{name}", :officer), invited("left-{name}", :officer))
  agent = joined("agent-{name}")
  set_up_cases(name, clerk, user, agent)
  Customer {
    people: [user, agent],
    staff: [copy admin, copy clerk],  // They may see every user's data.
    staff_only: [
      "/_calls/people/*", "/_calls/providers/*", "/_calls/intake/*", "/_calls/judging/*",
      "/_calls/procedure/*", "/_calls/lockouts/*",
    ],
    refused: [(signed_out, "/_calls/account/me"), (clerk, only_for_admins)],
    leavers: [(leaver, admin.new_call(Server.people.set_disabled(leaver_id, true)))],
  }
}

// Leaves one case with its statements open, and takes others through each later step.
fn set_up_cases(name: Str, olga: TestClient, ann: TestClient, pat: TestClient) {
  provider_id = olga.send(Server.providers.add("{name} phones"))
  olga.send(Server.providers.add_agent(provider_id, name, "agent-{name}@example.com"))
  desk = Desk { olga, ann, pat, provider_id, id: "" }
  due = time.date(Clock.now() + 168h)
  outage = during(:outage, "08:00", "12:00", "{name}'s note")

  early = desk.another_case(customer: name, due: due)
  ann.send(Server.evidence.attach(early.id, log_file("{name}'s log")))
  ann.send(Server.statements.add(early.id, outage))
  _ = ann.send(
    Server.statements.change(early.id, early.own_entries(ann)[0].id, Edit.of(outage, outage))
  )

  late = desk.another_case(customer: name, due: due)
  late.submit(ann, [outage])
  late.submit(pat, [])
  late.reopen(:provider, due: due)
  late.submit(pat, [])
  late.rule(0, true)
  _ = late.try_in_part(0, [on_the_20th("08:00", "10:00")])
  late.rule_in_part(0, [on_the_20th("08:00", "10:00")])
  late.decide()

  (mistaken, admin) = (desk.another_case(customer: name, due: due), signed_in("admin"))
  mistaken.amend(it => it.subject = "No tone at all")
  scenarios.wait(192h)
  mistaken.close(:provider)
  mistaken.take_over(admin)
  admin.send(Server.judging.dismiss(mistaken.id, whole_case(mistaken.file()), "{name} withdrew."))
}
