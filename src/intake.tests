import server/scenarios { anonymous, checkpoint }
import ./account { mailed_code, signed_in }
import ./desk { complaint_by, march, new_desk, usual_particulars }
import ./docket
import ./main { play }
import ./people { id_of }
import ./reset

with scenarios

test "a customer who is new is invited, and finds their case when they accept" {
  play(() => {
    (desk, since) = (new_desk(), checkpoint())
    id = desk.olga.send(
      Server.intake.open(complaint_by("bo", desk.provider_id), usual_particulars())
    )
    expect desk.olga.send(Server.people.withdraw(id_of(desk.olga, "bo"))) fails e
      and e.message.starts_with("They're the customer in a case.")

    anonymous().send(Server.reset.set_password(mailed_code("bo", since), "a-password"))
    expect signed_in("bo").send(Server.docket.list()).map(row => row.id) == [id]
  })
}

test "only an officer opens a case, and not their own, or with a bad provider, zone or day" {
  play(() => {
    desk = new_desk()
    (good, usual) = (complaint_by("ann", desk.provider_id), usual_particulars())
    expect desk.ann.send(Server.intake.open(good, usual)) fails e and e.kind is :forbidden

    late = Particulars { ..usual, due: march(1).plus_days(-1) else never }
    (complaint, particulars, refusal) = each(
      (complaint_by("olga", desk.provider_id), usual, "You're a side in this case"),
      (complaint_by("ann", "nobody"), usual, "Choose a provider"),
      (Complaint { ..good, time_zone: "Mars" }, usual, "Choose a time zone"),
      (good, late, "That day has already passed."),
    )
    expect desk.olga.send(Server.intake.open(complaint, particulars)) fails e
      and e.message.starts_with(refusal)
  })
}
