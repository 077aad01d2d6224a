// When a ruling lapses, and when it stands.
import calls { Seen }
import test_tabs { css }
import server/scenarios { wait }
import ../share/terms { Money, Terms }
import ./desk { Desk, during, new_desk }
import ./judging
import ./main { play }
import ./statements { Typed }

with scenarios

fn remove_pause(desk: Desk) {
  desk.pat.send(Server.statements.remove(desk.id, Seen.of(desk.own_entries(desk.pat)[1])))
}

fn rulings(desk: Desk) -> List<Bool?> { desk.file().questions.map(it => it.ruling?.is_upheld) }

// Both sides report the 13 hours that come to $72, and the provider's pause has been allowed.
fn desk_with_allowed(pause: Typed) -> Desk {
  (desk, outage) = (new_desk(), during(:outage, "08:00", "21:00"))
  desk.submit(desk.ann, [outage])
  desk.submit(desk.pat, [outage, pause])
  desk.rule(0, true)
  desk
}

test "a pause that was allowed while it was worth nothing needs a new ruling when it's worth $72"
    with test_tabs {
  play(() => {
    desk = new_desk()
    desk.submit(desk.ann, [])
    desk.submit(desk.pat, [during(:pause, "08:00", "21:00")])
    expect desk.file().questions[0].worth == 0.00
    desk.rule(0, true)

    desk.reopen(:customer)
    desk.submit(desk.ann, [during(:outage, "08:00", "21:00")])
    expect desk.file().questions.map(it => it.worth) == [72.00, 72.00]
    expect rulings(desk) == [none, none] and desk.range() == (0.00, 72.00)

    tab = desk.olga.open_tab("/cases/{desk.id}")
    expect tab.texts(css(".lapse"))
      == ["The earlier ruling lapsed, since the paid time at stake grew to 12h."]
    tab.click("History")
    expect tab.texts(css(".history p"))[..2] == [
      "The ruling on Feb 20, 2027, 8:00 AM – 9:00 PM (Pause allowed) lapsed, since the paid time at stake grew to 12h.",
      "ann submitted the customer's account.",
    ]

    desk.rule(0, true)
    expect desk.decide() fails e and e.message.starts_with("An award needs both accounts")
    desk.rule(1, false)
    desk.decide()
    expect desk.file().decision?.outcome == some(:awarded(72.00))
  })
}

test "a ruling whose dispute went away doesn't come back with it" with test_tabs {
  play(() => {
    pause = during(:pause, "10:00", "11:00")
    desk = desk_with_allowed(pause)
    expect desk.range() == (66.00, 66.00)

    desk.reopen(:provider)
    remove_pause(desk)
    desk.submit(desk.pat, [])
    expect desk.range() == (72.00, 72.00)

    desk.reopen(:provider)
    desk.submit(desk.pat, [pause])
    expect rulings(desk) == [none] and desk.range() == (66.00, 72.00)

    tab = desk.olga.open_tab("/cases/{desk.id}")
    expect tab.texts(css(".lapse"))
      == ["The earlier ruling lapsed, since its dispute went away when an account changed."]
    tab.click("Allow pause, dispute 1")
    expect tab.count(css(".lapse")) == 0 and desk.range() == (66.00, 66.00)
  })
}

test "a ruling stands through changes to a draft, and a new rate" {
  play(() => {
    pause = during(:pause, "10:00", "11:00")
    desk = desk_with_allowed(pause)
    desk.reopen(:provider)
    remove_pause(desk)
    desk.submit(desk.pat, [pause])
    expect rulings(desk) == [true]

    desk.amend(it => it.terms = Terms { hourly_rate: 12.00, grace_minutes: 60 })
    expect rulings(desk) == [true] and desk.range() == (132.00, 132.00)
  })
}

test "a new grace period ends a ruling only if more is at stake than when it was made" {
  play(() => {
    desk = desk_with_allowed(during(:pause, "08:30", "10:00"))
    for (grace_minutes, worth) in [(60, Money(6.00)), (90, 3.00), (60, 6.00)] {
      desk.amend(it => it.terms = Terms { hourly_rate: 6.00, grace_minutes })
      expect desk.file().questions[0].worth == worth
      expect rulings(desk) == [true] and desk.range() == (66.00, 66.00)
    }

    desk.amend(it => it.terms = Terms { hourly_rate: 6.00, grace_minutes: 30 })
    expect desk.file().questions[0].worth == 9.00
    expect rulings(desk) == [none] and desk.range() == (66.00, 75.00)

    desk.amend(it => it.terms = Terms { hourly_rate: 6.00, grace_minutes: 60 })
    expect rulings(desk) == [none]
  })
}

test "a ruling lapses when a changed draft is closed, and not before" {
  play(() => {
    desk = desk_with_allowed(during(:pause, "10:00", "11:00"))
    desk.reopen(:provider)
    remove_pause(desk)
    desk.amend(it => it.terms = Terms { hourly_rate: 6.00, grace_minutes: 0 })
    wait(216h)
    expect desk.file().history.all(it => it.what is not :lapsed(_, _))

    desk.close(:provider)
    expect desk.file().history.last()?.what is some(:lapsed(_, :dispute_gone))
  })
}

test "a ruling from an old screen is stopped if more minutes are at stake for the same money" {
  play(() => {
    desk = desk_with_allowed(during(:pause, "08:30", "10:00"))
    desk.amend(it => it.terms = Terms { hourly_rate: 12.00, grace_minutes: 90 })
    seen = copy desk.file().questions[0]
    desk.amend(it => it.terms = Terms { hourly_rate: 6.00, grace_minutes: 60 })
    expect desk.file().questions[0].worth == seen.worth
    expect desk.olga.send(Server.judging.rule(desk.id, Seen.of(seen), false, "")) fails e
      and e.code == "changed_elsewhere"
  })
}
