import test_tabs
import server/scenarios
import ./account { joined, signed_in }
import ./main { play }

test "the register starts empty, and only an officer can read it" with scenarios, test_tabs {
  play(() => {
    expect signed_in("admin").open_tab("/providers").is_visible("No providers yet.")
    expect joined("ann").send(Server.providers.list()) fails e and e.kind is :forbidden
  })
}
