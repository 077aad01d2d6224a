import test_tabs { open_tab }
import server/scenarios { anonymous, checkpoint, wait }
import ./account { mail_to, mailed_code, signed_in }
import ./desk { march, new_desk, wait_until }
import ./main { play, restart }
import ./people { id_of, invited }
import ./reset

// Returns the code in their link.
fn invite(name: Str, role: Role) -> Text {
  since = checkpoint()
  signed_in("admin").send(Server.people.invite(name, "{name}@example.com", role))
  mailed_code(name, since)
}

fn ask_for_link(name: Str) -> Text {
  since = checkpoint()
  anonymous().send(Server.reset.send_link("{name}@example.com"))
  mailed_code(name, since)
}

// A link that's refused mustn't have set the password either.
fn gets_in(name: Str, code: Str) -> Bool {
  is_accepted = anonymous().post_call(Server.reset.set_password(code, "a-password")).status() == 200
  signing_in = Server.account.sign_in("{name}@example.com", "a-password")
  expect (anonymous().post_call(signing_in).status() == 200) == is_accepted
  is_accepted
}

test "an invitation to a customer or an agent lasts for 30 days" with scenarios {
  play(() => {
    (desk, since) = (new_desk(), checkpoint())
    _ = desk.another_case(customer: "bo")
    desk.add_agent("ivy")
    codes = [mailed_code("bo", since), mailed_code("ivy", since)]

    wait(each(13 * 24h, 30 * 24h - 1m))
    for code in codes {
      anonymous().send(Server.reset.set_password(code, "a-password"))
    }

    _ = (signed_in("bo"), signed_in("ivy"))
  })
}

test "an officer's or an admin's invitation ends after a week, and a customer's goes on"
    with scenarios, test_tabs {
  play(() => {
    (desk, since) = (new_desk(), checkpoint())
    _ = desk.another_case(customer: "bo")
    (bos, ottos, adas) = (mailed_code("bo", since), invite("otto", :officer), invite("ada", :admin))
    wait_until(march(7))
    expect gets_in("otto", ottos)

    wait_until(march(9))
    tab = open_tab("/reset#{adas}")
    tab.type("Password", "a-password")
    tab.click("Set password")
    expect tab.is_visible("This invitation has expired. Ask an admin to invite you again.")
    tab.close()
    renewed = invite("ada", :admin)
    expect not gets_in("ada", adas) and gets_in("ada", renewed)

    wait_until(march(29))
    expect gets_in("bo", bos)
  })
}

test "the week runs from the invitation, and goes by the role that they have when they use it"
    with scenarios {
  play(() => {
    (first, last, is_in_time) = (each(Role.all), each(Role.all), each(true, false))
    code = invite("cy", first)
    wait(72h)
    admin = signed_in("admin")
    admin.send(Server.people.set_role(id_of(admin, "cy"), last))
    restart()
    wait(if is_in_time { 96h - 1m } else { 96h })
    expect gets_in("cy", code) == (is_in_time or last is :member)
  })
}

test "asking for a new link doesn't add to the week, and neither mail says that it does"
    with scenarios {
  play(() => {
    since = checkpoint()
    _ = invite("cy", :officer)
    wait(144h)
    code = ask_for_link("cy")
    promise =
      "within 7 days of being invited if you're an officer or an admin, and otherwise within 30."
    expect mail_to("cy", since).map(it => it.contains(promise)) == [true, true]

    wait(25h)
    expect not gets_in("cy", code) and not gets_in("cy", ask_for_link("cy"))
  })
}

test "an officer who accepted long ago can still replace a forgotten password" with scenarios {
  play(() => {
    _ = invited("cy", :officer)
    wait(240h)
    expect gets_in("cy", ask_for_link("cy"))
  })
}
