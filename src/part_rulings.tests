// Upholding part of a dispute.
import calls { Seen }
import server/scenarios { start }
import ../share/terms { Money, Terms }
import ./account { signed_in }
import ./desk { between, during, gap_desk, new_desk, on_the_20th, stretch, the_week, week_desk }
import ./judging { InPart, Outlook }
import ./main { play, restart }
import ./stretches { Stretch }

with scenarios

test "three days of a disputed week come to $426, and are still there after a restart" {
  play(() => {
    desk = week_desk()
    (before, typed) = (desk.file(), [stretch("2027-02-13T08:00", "2027-02-16T08:00")])
    expect desk.try_in_part(0, typed)
      == Outlook { least: 426.00, most: 426.00, is_fully_ruled: true }
    expect desk.file() == before and desk.range() == (0.00, 1_002.00)

    desk.rule_in_part(0, typed)
    desk.decide()
    decided = desk.file()
    expect decided.decision?.outcome == some(:awarded(426.00))
    expect decided.questions[0].worth == 1_002.00

    restart()
    expect desk.file() == decided
  })
}

test "a pause that's allowed in part can then be allowed whole, and the history has both" {
  play(() => {
    desk = new_desk()
    desk.submit(desk.ann, [the_week()])
    desk.submit(desk.pat, [the_week(), between(:pause, "2027-02-15T08:00", "2027-02-18T08:00")])
    desk.rule_in_part(0, [stretch("2027-02-15T08:00", "2027-02-16T08:00")])
    expect desk.range() == (858.00, 858.00)
    desk.rule(0, true)
    expect desk.range() == (570.00, 570.00)
    expect desk.file().history.filter_map(it => {
      if it.what is :ruled(ruling) { some(ruling.stretches.size) } else { none }
    }) == [1, 0]
  })
}

test "each ruling in part replaces the last, and the dispute is worth what it was" {
  play(() => {
    desk = gap_desk()
    expect desk.range() == (18.00, 72.00)
    awards: List<(List<Stretch>, Money)> = [
      ([on_the_20th("10:00", "12:00")], 30.00),
      ([on_the_20th("12:00", "14:00")], 24.00),
      ([on_the_20th("12:00", "12:30")], 18.00),
      ([on_the_20th("10:00", "12:00"), on_the_20th("16:00", "18:00")], 42.00),
      ([on_the_20th("10:00", "17:59")], 65.90),
    ]

    for (typed, amount) in awards {
      expect desk.try_in_part(0, typed)
        == Outlook { least: amount, most: amount, is_fully_ruled: true }
      desk.rule_in_part(0, typed)
      expect desk.range() == (amount, amount)
        and desk.file().questions.map(it => it.worth) == [54.00]
    }
  })
}

test "a stretch of what only the provider reports has its own grace period, unless it joins on" {
  play(() => {
    desk = new_desk()
    desk.submit(desk.ann, [during(:outage, "08:00", "12:00")])
    desk.submit(desk.pat, [during(:outage, "08:00", "16:00")])
    expect desk.file().questions.map(it => it.worth) == [24.00]
    desk.rule_in_part(0, [on_the_20th("13:00", "15:00")])
    expect desk.range() == (24.00, 24.00)
    desk.rule_in_part(0, [on_the_20th("12:00", "14:00")])
    expect desk.range() == (30.00, 30.00)
  })
}

test "stretches that touch are saved as one, and as an ordinary ruling if they cover the dispute" {
  play(() => {
    desk = gap_desk()
    whole = desk.file().questions[0].dispute.span
    desk.rule_in_part(0, [on_the_20th("13:00", "14:00"), on_the_20th("12:00", "13:00")])
    joined = desk.file().questions[0].ruling else never
    expect joined.stretches.map(it => (it.start - whole.start, it.length())) == [(120, 120)]
    expect desk.range() == (24.00, 24.00)

    desk.rule_in_part(0, [on_the_20th("10:00", "15:00"), on_the_20th("14:00", "18:00")])
    ordinary = desk.file().questions[0].ruling else never
    expect ordinary.is_upheld and not ordinary.is_in_part() and ordinary.reason == "Logged."
    expect desk.range() == (72.00, 72.00)
  })
}

fn minutes_apart(count: Int) -> List<Stretch> {
  List.filled_by(
    count,
    i => on_the_20th("12:{(2 * i).zero_pad(2)}", "12:{(2 * i + 1).zero_pad(2)}"),
  )
}

test "a ruling in part is refused for what's wrong with it, and changes nothing" {
  play(() => {
    desk = gap_desk()
    (before, good) = (desk.file(), on_the_20th("10:00", "12:00"))
    refusals: List<(List<Stretch>, Text)> = [
      ([on_the_20th("09:59", "12:00")], "Stretch 1: It can't start before the dispute starts."),
      ([good, on_the_20th("12:00", "18:01")], "Stretch 2: It can't end after the dispute ends."),
      ([on_the_20th("12:00", "12:00")], "Stretch 1: The end has to be after the start."),
      ([on_the_20th("13:00", "12:00"), good], "Stretch 1: The end has to be after the start."),
      ([stretch("0027-02-20T10:00", "2027-02-20T12:00")], "Stretch 1: Check the year."),
      (
        [stretch("2027-02-20T10:00", "9999-12-31T23:59")],
        "Stretch 1: It can't end after the dispute ends.",
      ),
      ([], "Give from 1 to 10 stretches."),
      (minutes_apart(11), "Give from 1 to 10 stretches."),
    ]

    for (typed, why) in refusals {
      expect desk.rule_in_part(0, typed) fails e and e.message == why
      expect desk.try_in_part(0, typed) fails e and e.message == why
    }

    for typed in [good, on_the_20th("10:00", "18:00")] {
      expect desk.rule_in_part(0, [typed], reason: " \n") fails e
        and e.message == "Give your reason."
    }

    expect desk.file() == before
    desk.rule_in_part(0, minutes_apart(10))
    expect desk.file().questions[0].ruling?.stretches.size == 10
  })
}

test "a stretch can't start at a time that the clocks skipped" {
  play(() => {
    desk = new_desk()
    desk.submit(desk.ann, [between(:outage, "2026-03-08T00:00", "2026-03-08T08:00")])
    desk.submit(desk.pat, [])
    expect desk.rule_in_part(0, [stretch("2026-03-08T02:30", "2026-03-08T08:00")]) fails e
      and e.message == "Stretch 1: The clocks went forward past that time."
    desk.rule_in_part(0, [stretch("2026-03-08T01:00", "2026-03-08T04:00")])
    expect desk.range() == (6.00, 6.00)
  })
}

test "only the case's officer rules in part, on accounts that are in, as they were last shown" {
  play(() => {
    desk = new_desk()
    desk.submit(desk.ann, [during(:outage, "08:00", "21:00")])
    typed = InPart { stretches: [on_the_20th("10:00", "12:00")], reason: "Logged." }
    ruling = Server.judging.rule_in_part(desk.id, Seen.of(desk.file().questions[0]), typed)
    expect desk.olga.send(ruling) fails e and e.message == "You can rule once both accounts are in."

    desk.submit(desk.pat, [])
    for other in [desk.ann, desk.pat, signed_in("admin")] {
      expect other.send(ruling) fails e and e.message == "Only this case's officer can do that."
    }

    desk.rule(0, false)
    expect desk.olga.send(ruling) fails e and e.code == "changed_elsewhere"
    desk.decide()
    expect desk.olga.send(ruling) fails e and e.message.starts_with("This case has been decided")
  })
}

test "only the case's officer tries a ruling in part, and only on a present dispute" {
  play(() => {
    (desk, typed) = (gap_desk(), [on_the_20th("10:00", "12:00")])
    var dispute = copy desk.file().questions[0].dispute
    for other in [desk.ann, desk.pat, signed_in("admin")] {
      expect other.send(Server.judging.try_in_part(desk.id, dispute, typed)) fails e
        and e.message == "Only this case's officer can do that."
    }

    dispute.span.start -= 60
    expect desk.olga.send(Server.judging.try_in_part(desk.id, dispute, typed)) fails e
      and e.message.ends_with("no longer in dispute.")
  })
}

test "a ruling in part narrows the range, and leaves the other dispute to be ruled on" {
  play(() => {
    desk = new_desk()
    desk.submit(desk.ann, [during(:outage, "08:00", "21:00")])
    desk.submit(desk.pat, [during(:pause, "12:00", "16:00")])
    typed = [on_the_20th("08:00", "14:00")]
    expect desk.try_in_part(0, typed)
      == Outlook { least: 18.00, most: 30.00, is_fully_ruled: false }
    desk.rule_in_part(0, typed)
    expect desk.range() == (18.00, 30.00)
    expect desk.file().questions.map(it => it.worth) == [72.00, 24.00]
    expect desk.decide() fails e and e.message.starts_with("An award needs both accounts")

    desk.rule_in_part(1, [on_the_20th("13:00", "15:00")])
    expect desk.range() == (24.00, 24.00)
  })
}

test "a ruling in part lapses when more of the whole dispute is at stake, and not before" {
  play(() => {
    (desk, outage) = (new_desk(), during(:outage, "08:00", "21:00"))
    desk.submit(desk.ann, [outage])
    desk.submit(desk.pat, [outage, during(:pause, "08:30", "12:00")])
    desk.rule_in_part(0, [on_the_20th("10:00", "11:00")])
    expect desk.range() == (66.00, 66.00)

    desk.amend(it => it.terms = Terms { hourly_rate: 12.00, grace_minutes: 60 })
    expect desk.range() == (132.00, 132.00)
    desk.amend(it => it.terms = Terms { hourly_rate: 12.00, grace_minutes: 90 })
    expect desk.range() == (126.00, 126.00)
    desk.amend(it => it.terms = Terms { hourly_rate: 12.00, grace_minutes: 30 })
    expect desk.range() == (108.00, 150.00) and desk.file().questions[0].ruling is none
  })
}
