import tasks
import server/scenarios
import ./account { signed_in }
import ./desk { decided_desk, disputed_desk, during, march, new_desk, on_the_20th, whole_case }
import ./main { play, restart }
import ./procedure
import ./statements

with scenarios

test "a pause reduces the award only if the officer allows it" {
  play(() => {
    desk = disputed_desk()
    is_allowed = each(true, false)
    for index, is_upheld in [false, is_allowed, true] { desk.rule(index, is_upheld) }
    desk.decide()
    expect desk.file().decision?.outcome == some(:awarded(if is_allowed { 33.00 } else { 36.00 }))
  })
}

test "nothing is ruled on a draft, or awarded before the last ruling" {
  play(() => {
    desk = new_desk()
    desk.submit(desk.ann, [during(:outage, "08:00", "12:00")])
    expect desk.rule(0, true) fails e and e.message == "You can rule once both accounts are in."
    desk.submit(desk.pat, [])
    expect desk.decide() fails e and e.message.starts_with("An award needs both accounts")
  })
}

test "downtime that both sides report can't be put up for a ruling" {
  play(() => {
    desk = disputed_desk()
    var forged = copy desk.file().questions[0]
    forged.dispute.span = desk.own_entries(desk.pat)[0].span
    expect desk.olga.send(Server.judging.rule(desk.id, Seen.of(forged), false, "")) fails e
      and e.message.contains("no longer in dispute")
  })
}

test "neither side, nor another officer, can rule, decide or dismiss" {
  play(() => {
    desk = disputed_desk()
    for other in [desk.ann, desk.pat, signed_in("admin")] {
      for call in [
        Server.judging.rule(desk.id, Seen.of(desk.file().questions[0]), true, ""),
        Server.judging.decide(desk.id, desk.revision(), "Mine."),
        Server.judging.dismiss(desk.id, whole_case(desk.file()), "Mine."),
      ] {
        expect other.send(call) fails e and e.message == "Only this case's officer can do that."
      }
    }
  })
}

test "a ruling or a decision from a screen that's out of date is refused" {
  play(() => {
    desk = disputed_desk()
    for index in 0..3 { desk.rule(index, true) }
    ruling = Server.judging.rule(desk.id, Seen.of(desk.file().questions[0]), true, "")
    deciding = Server.judging.decide(desk.id, desk.revision(), "As ruled.")
    desk.rule(0, false)
    for call in [ruling, deciding] {
      expect desk.olga.send(call) fails e and e.code == "changed_elsewhere"
    }

    expect desk.file().award.amount == 33.00 and desk.file().least_award == 33.00
  })
}

test "a decision that races a new ruling, a reopening or a take-over is never mixed with it" {
  set_time_limit(2m)
  play(() => {
    (desk, admin) = (disputed_desk(), signed_in("admin"))
    for index in 0..3 { desk.rule(index, true) }
    in_part = InPart { stretches: [on_the_20th("08:30", "09:00")], reason: "Logged." }
    (rival, call) = each(
      (desk.olga, Server.judging.rule_in_part(desk.id, Seen.of(desk.file().questions[0]), in_part)),
      (desk.olga, Server.judging.rule(desk.id, Seen.of(desk.file().questions[0]), false, "")),
      (desk.olga, Server.procedure.reopen(desk.id, desk.revision(), :provider, "Wait.", march(9))),
      (admin, Server.procedure.take_over(desk.id, desk.revision())),
    )
    racers = [
      (desk.olga, Server.judging.decide(desk.id, desk.revision(), "As ruled.")),
      (rival, call),
    ]
    before = desk.file().history.size

    simulate(only: [], () => {
      statuses = tasks.map_index(2, i => racers[i].0.post_call(racers[i].1).status())
      expect statuses.count(it => it == 200) == 1 and statuses.count(it => 400 <= it < 500) == 1
      expect desk.file().history.size == before + 1
      expect desk.file().decision?.outcome
        == if statuses[0] == 200 { some(:awarded(39.00)) } else { none }
    })
  })
}

test "a decided case stays as it is, whoever asks, and through a restart" {
  play(() => {
    desk = decided_desk()
    decided = desk.file()
    for (person, call) in [
      (desk.ann, Server.statements.add(desk.id, during(:outage, "18:00", "22:00"))),
      (desk.pat, Server.statements.remove(desk.id, Seen.of(desk.own_entries(desk.pat)[0]))),
      (desk.olga, Server.judging.rule(desk.id, Seen.of(decided.questions[0]), false, "")),
      (desk.olga, Server.judging.dismiss(desk.id, whole_case(desk.file()), "On second thought.")),
    ] {
      expect person.send(call) fails e and e.message.starts_with("This case has been decided")
    }

    restart()
    expect desk.file() == decided
  })
}

test "a case is decided once, even if the server crashes or its disk fails" {
  set_time_limit(2m)
  play(() => {
    desk = disputed_desk()
    for index in 0..3 { desk.rule(index, true) }
    deciding = Server.judging.decide(desk.id, desk.revision(), "As ruled.")
    same_call = desk.olga.with_header("idempotency-key", "decision")
    _ = simulate(() => same_call.post_call(deciding))
    same_call.send(deciding)
    expect desk.file().history.count(it => it.what == :decided(:awarded(39.00))) == 1
  })
}
