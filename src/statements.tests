import tasks
import server/scenarios { start }
import ./account { joined }
import ./case_file
import ./desk { between, during, new_desk }
import ./main { play, restart }

with scenarios

test "nobody else can change a side's entry, and a stranger can't even see it" {
  play(() => {
    (desk, mal, outage) = (new_desk(), joined("mal"), during(:outage, "08:00", "12:00"))
    desk.ann.send(Server.statements.add(desk.id, outage))
    entry = desk.own_entries(desk.ann)[0]
    shorter = Edit.of(outage, during(:outage, "08:00", "09:00"))
    for other in [desk.pat, desk.olga, mal] {
      expect other.send(Server.statements.change(desk.id, entry.id, shorter)) fails _
      _ = other.post_call(Server.statements.remove(desk.id, Seen.of(entry)))
      _ = other.post_call(Server.statements.add(desk.id, outage))
    }

    expect desk.own_entries(desk.ann) == [entry] and desk.own_entries(desk.pat).size == 1
    expect mal.send(Server.case_file.get(desk.id)) fails e and e.kind is :not_found
  })
}

test "times that can't be right are refused with the reason" {
  play(() => {
    desk = new_desk()
    (from, until, refusal) = each(
      ("2027-02-20T08:00", "2027-02-20T08:00:59", "The end has to be after the start."),
      ("0027-02-20T08:00", "2027-02-20T09:00", "Check the year."),
      ("2027-03-01T03:00", "2027-03-01T04:30", "That time hasn't come yet."),
      ("2027-03-01T03:00", "9999-12-31T23:59", "That time hasn't come yet."),
      ("2026-03-08T02:30", "2026-03-08T09:00", "The clocks went forward past that time."),
    )
    expect desk.ann.send(Server.statements.add(desk.id, between(:outage, from, until))) fails e
      and e.message == refusal
  })
}

test "an outage across a change of the clocks is paid for its real length" {
  play(() => {
    desk = new_desk()
    desk.submit(desk.ann, [between(:outage, "2026-11-01T00:00", "2026-11-01T04:00")])
    desk.submit(desk.pat, [between(:outage, "2026-03-08T00:00", "2026-03-08T04:00")])
    expect desk.file().customer.figures.amount == 24.00
      and desk.file().provider.figures.amount == 12.00
  })
}

test "a statement isn't submitted unread, and doesn't change once it is" {
  play(() => {
    (desk, outage) = (new_desk(), during(:outage, "08:00", "12:00"))
    empty = Seen.of(desk.own_contents(desk.pat))
    desk.pat.send(Server.statements.add(desk.id, outage))
    expect desk.pat.send(Server.statements.submit(desk.id, empty)) fails e
      and e.code == "changed_elsewhere"
    desk.submit(desk.pat, [])
    expect desk.pat.send(Server.statements.add(desk.id, outage)) fails e
      and e.message.starts_with("Your account has been handed in.")
  })
}

test "both sides can add at once, and nothing is lost" {
  play(() => {
    simulate(only: [], () => {
      desk = new_desk()
      adding = Server.statements.add(desk.id, during(:outage, "08:00", "12:00"))
      sides = [desk.ann, desk.pat, desk.ann, desk.pat]
      _ = tasks.map_index(sides.size, i => sides[i].post_call(adding))
      expect desk.own_entries(desk.ann).size == 2 and desk.own_entries(desk.pat).size == 2
    })
  })
}

test "an entry is added once, even if it's sent again after a restart" {
  play(() => {
    desk = new_desk()
    adding = Server.statements.add(desk.id, during(:outage, "08:00", "12:00"))
    same_call = desk.ann.with_header("idempotency-key", "first")
    same_call.send(adding)
    restart()
    same_call.send(adding)
    expect desk.own_entries(desk.ann).size == 1
  })
}

test "a statement takes a hundred entries, and no more" {
  play(() => {
    desk = new_desk()
    adding = Server.statements.add(desk.id, during(:outage, "08:00", "12:00"))
    for _ in 0..100 { desk.ann.send(adding) }
    expect desk.ann.send(adding) fails e and e.message == "An account can have up to 100 entries."
    expect desk.file().customer.figures.amount == 18.00
  })
}
