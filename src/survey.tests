import test_tabs
import server/scenarios { anonymous }
import ./account { joined }
import ./main { play }

test "a new server has an empty survey, which only members see" with scenarios, test_tabs {
  play(() => {
    expect joined("ann").open_tab("/").is_visible("Nothing has been surveyed yet.")
    expect anonymous().send(Server.survey.places()) fails e and e.kind is :signed_out
  })
}
