import test_tabs { css }
import server/scenarios { checkpoint }
import ./account { joined, mailed_code, signed_in }
import ./desk { new_desk }
import ./main { play }
import ./people { id_of }
import ./case_file

test "the register starts empty, and only an officer can read it" with scenarios, test_tabs {
  play(() => {
    expect signed_in("admin").open_tab("/providers").is_visible("No providers yet.")
    expect joined("ann").send(Server.providers.list()) fails e and e.kind is :forbidden
  })
}

test "an officer adds a provider, invites an agent, and removes them" with scenarios, test_tabs {
  play(() => {
    (tab, since) = (signed_in("admin").open_tab("/providers"), checkpoint())
    tab.type("Company's name", "Northline")
    tab.click("Add provider")
    tab.click("Add an agent for Northline")
    tab.type("Agent's name", "Pat")
    tab.type("Agent's email", "pat@example.com")
    tab.click("Add agent")
    expect tab.texts(css("li small")) == ["pat@example.com"]
    expect not mailed_code("pat", since).is_empty()

    tab.click("Remove Pat")
    tab.click("Remove agent")
    expect tab.count(css("li small")) == 0

    tab.type("Company's name", " NORTHLINE")
    tab.click("Add provider")
    expect tab.is_visible("That provider is already in the register.")
  })
}

test "nobody acts for two providers, and an officer acts for none" with scenarios {
  play(() => {
    (admin, _) = (signed_in("admin"), joined("pat"))
    (first, second) = (admin.send(Server.providers.add("A")), admin.send(Server.providers.add("B")))
    admin.send(Server.providers.add_agent(first, "Pat", "pat@example.com"))
    expect admin.send(Server.providers.add_agent(second, "Pat", "PAT@Example.com")) fails e
      and e.message == "They already act for another provider."
    expect admin.send(Server.providers.add_agent(first, "Me", "admin@example.com")) fails e
      and e.message == "An officer can't act for a provider."
  })
}

test "an agent isn't made an officer, and so can't read a rival's cases" with scenarios {
  play(() => {
    (desk, admin) = (new_desk(), signed_in("admin"))
    rivals = desk.another_case(against: desk.add_provider("Acme")).id
    desk.add_agent("cy")

    role = each(Role.officer, :admin)
    for promotion in [
      Server.people.set_role(id_of(admin, "pat"), role),
      Server.people.invite("cy", "cy@example.com", role),
    ] {
      expect admin.send(promotion) fails e
        and e.message == "An officer can't act for a provider. Remove them as its agent first."
    }

    expect desk.pat.send(Server.case_file.get(rivals)) fails e and e.kind is :not_found
    admin.send(Server.people.set_role(id_of(admin, "pat"), :member))
    desk.remove_agent("pat")
    admin.send(Server.people.set_role(id_of(admin, "pat"), role))
  })
}
