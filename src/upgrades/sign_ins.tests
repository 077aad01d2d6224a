import server/scenarios
import ../account { signed_in }
import ../main { play }
import ../people { id_of }
import ../roles { Role }

// The id comes from the real server, so this would notice if Stet made them in another way.
test "an invitation that an earlier release sent counts from when its member was added"
    with scenarios {
  play(() => {
    before = Clock.now()
    admin = signed_in("admin")
    admin.send(Server.people.invite("cy", "cy@example.com", :officer))
    id = id_of(admin, "cy")
    cy = Member { id, name: "cy@example.com", role: Role.officer.rank(), invited: true }
    var db = State {}
    correct(edit db, [cy])
    expect db.invitations.get(id) is some(sent_at) and before <= sent_at <= Clock.now()

    correct(edit db, [Member { ..cy, invited: false }])
    expect not db.invitations.has(id)
  })
}
