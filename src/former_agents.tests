// Nobody judges a case if their email address has been on a side of it, however they left.
import test_tabs { css }
import server/scenarios { kill, start, wait }
import ./account { joined, signed_in }
import ./desk { Desk, complaint_by, during, new_desk, usual_particulars }
import ./intake
import ./main { play }
import ./people { id_of, invited }
import ./procedure
import ./providers

with scenarios, test_tabs

const refusal = "You can't judge a case that you've been a side in."

fn another_case(desk: Desk) -> Desk {
  opening = Server.intake.open(complaint_by("ann", desk.provider_id), usual_particulars())
  Desk { ..desk, id: desk.olga.send(opening) }
}

type Twist = plain | removed_first | capitals | joins | made_first_admin | restart

test "an agent whose invitation was withdrawn comes back as an officer, and can only read the case" {
  play(() => {
    (first, admin, twist) = (new_desk(), signed_in("admin"), each(Twist.all))
    admin.send(Server.providers.add_agent(first.provider_id, "quinn", "quinn@example.com"))
    desk = another_case(first)
    desk.submit(desk.ann, [during(:outage, "08:00", "12:00")])
    desk.submit(desk.pat, [])

    id = id_of(admin, "quinn")
    if twist is :removed_first {
      admin.send(Server.providers.remove_agent(desk.provider_id, id))
    }

    admin.send(Server.people.withdraw(id))
    wait(1m)
    if twist is :restart {
      kill()
      start([])
    }

    match twist {
      :capitals => _ = invited("Quinn", :officer)
      :joins => {
        _ = joined("quinn")
        admin.send(Server.people.set_role(id_of(admin, "quinn"), :officer))
      }
      :made_first_admin => start(["ADMIN_EMAIL=quinn@example.com"])
      else => _ = invited("quinn", :officer)
    }

    quinn = signed_in("quinn")
    tab = quinn.open_tab("/cases/{desk.id}")
    expect tab.texts(css("h1")) == ["No dial tone"] and not tab.is_visible("Take over")
    expect quinn.send(Server.procedure.take_over(desk.id, desk.revision())) fails e
      and e.message == refusal

    later = another_case(first)
    quinn.send(Server.procedure.take_over(later.id, later.revision()))
  })
}
