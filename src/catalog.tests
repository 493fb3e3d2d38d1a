import test_tabs { css }
import server/scenarios { anonymous, kill, start }
import ./account { joined }
import ./main { play }

test "a new server has a common list, which a restart doesn't add again" with scenarios, test_tabs {
  play(() => {
    ann = joined("ann")
    kill()
    start([])
    expect ann.open_tab("/abilities").texts(css("h2"))
      == ["Date picker", "Dropdown", "Data table", "Dialog", "File upload", "Slider"]
    expect anonymous().send(Server.catalog.list()) fails e and e.kind is :signed_out
  })
}
