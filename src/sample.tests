import test_tabs { css }
import server/scenarios
import ./account { joined, signed_in }
import ./main { play }

with scenarios

test "a keeper loads the sample hall, but never over their own" with test_tabs {
  play(() => {
    expect joined("ann").send(Server.sample.load()) fails e and e.kind is :forbidden
    keeper = signed_in("admin")
    tab = keeper.open_tab("/plan")
    tab.click("Load a sample hall")
    expect tab.count(css(".section")) == 8 and tab.count(css(".wall")) == 5
    expect not tab.is_visible("Load a sample hall")
    expect keeper.send(Server.sample.load()) fails e
      and e.message == "This hall already has a floor plan."
  })
}
