// Each screen has to raise the board's alarms, in a strip and in its title.
import test_tabs { BrowserTab, css, open_tab }
import server/scenarios { TestClient, becomes_true, wait }
import ./account { joined, signed_in }
import ./club { listed, plan_trip, reporting, signing_in, with_cave }
import ./main { play }

// Returns the controller. Three parties are below, and Diggers are due out in a minute.
fn three_below() -> TestClient {
  (con, ann, bo, cy) = (with_cave(), joined("Ann"), joined("Bo"), joined("Cy"))
  plan_trip(ann, "Photographers", "Straw Gallery")
  plan_trip(bo, "Tourists", "Great Hall")
  plan_trip(cy, "Diggers", "The Dig", lasting: 1m)
  for party in ["Diggers", "Tourists", "Photographers"] { con.send(signing_in(con, party)) }
  con
}

fn strip(tab: BrowserTab) -> List<Text> { tab.texts(css(".strip p")) }

test "a rope that's reported missing raises the alarm under Ropes, until it's reported rigged"
    with scenarios, test_tabs {
  play(() => {
    tab = three_below().open_tab("/ropes")
    tab.click("Report missing: Big Pitch")
    tab.click("There's no rope")
    expect tab.title() == "⚠ 2 overdue or cut off"
    expect strip(tab) == ["Diggers and Tourists are cut off."]
    tab.click("Report rigged: Big Pitch")
    tab.click("It's in place")
    expect tab.title() == "Ropes" and not tab.is_visible(css(".strip"))
  })
}

test "a party goes overdue while a plan is being written, and the typing goes on"
    with scenarios, test_tabs {
  play(() => {
    (con, tab) = (three_below(), signed_in("ann").open_tab("/plan"))
    tab.type("Name of the party", "Sherpas")
    tab.type("Notes for the surface", "bck")
    for _ in 0..2 { tab.press("left") }
    expect strip(tab).is_empty()
    wait(70s)
    expect strip(tab) == ["Diggers is overdue."]
    tab.press("l")

    con.send(club.marking_out(con, "Diggers"))
    expect becomes_true(5s, () => strip(tab).is_empty())
    tab.press("a")
    expect tab.value("Name of the party") == "Sherpas"
    expect tab.value("Notes for the surface") == "black" and tab.is_focused("Notes for the surface")
  })
}

test "a hidden logbook's title says that a party is overdue, or that it can't tell"
    with scenarios, test_tabs {
  play(() => {
    tab = three_below().open_tab("/logbook")
    tab.hide()
    is_offline = each(false, true)
    if is_offline { tab.set_network(:offline) }
    wait(150s)
    expect tab.title() == if is_offline { "⚠ Board out of date" } else { "⚠ 1 overdue or cut off" }
  })
}
