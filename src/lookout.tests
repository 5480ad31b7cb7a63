// Each screen has to raise the board's alarms, in a strip and in its title.
import test_server { NetworkMode }
import test_tabs { BrowserTab, css, open_tab, role }
import server/scenarios { TestClient, becomes_true, wait }
import ./club {
  invited, joined, listed, marking_out, plan_trip, reporting, screens, sign_in_by_form, signed_in,
  signing_in, with_cave,
}
import ./main { play }
import ./people

// Returns the controller. Three parties are below, and Diggers are due out in a minute.
fn three_below() -> TestClient {
  (con, ann, bo, cy) = (with_cave(), joined("Ann"), joined("Bo"), joined("Cy"))
  plan_trip(ann, "Photographers", ["Straw Gallery"])
  plan_trip(bo, "Tourists", ["Great Hall"])
  plan_trip(cy, "Diggers", ["The Dig"], lasting: 1m)
  for party in ["Diggers", "Tourists", "Photographers"] { con.send(signing_in(con, party)) }
  con
}

fn strip(tab: BrowserTab) -> List<Text> { tab.texts(css(".strip p")) }

test "a rope that's reported missing raises the alarm under Ropes, until it's reported rigged"
    with scenarios, test_tabs {
  play(() => {
    tab = three_below().open_tab("/ropes")
    tab.click("Report missing: Big Pitch")
    tab.click("There's no rope")
    expect tab.title() == "⚠ 2 overdue or cut off"
    expect strip(tab) == ["Diggers and Tourists are cut off."]
    tab.click("Report rigged: Big Pitch")
    tab.click("It's in place")
    expect tab.title() == "Ropes" and not tab.is_visible(css(".strip"))
  })
}

test "a party goes overdue while a plan is being written, and the typing goes on"
    with scenarios, test_tabs {
  play(() => {
    (con, tab) = (three_below(), signed_in("ann").open_tab("/plan"))
    tab.type("Name of the party", "Sherpas")
    tab.type("Notes for the surface", "bck")
    for _ in 0..2 { tab.press("left") }
    expect strip(tab).is_empty()
    wait(70s)
    expect strip(tab) == ["Diggers is overdue."]
    tab.press("l")

    con.send(marking_out(con, "Diggers"))
    expect becomes_true(5s, () => strip(tab).is_empty())
    tab.press("a")
    expect tab.value("Name of the party") == "Sherpas"
    expect tab.value("Notes for the surface") == "black" and tab.is_focused("Notes for the surface")
  })
}

test "a hidden logbook's title says that a party is overdue, or that it can't tell"
    with scenarios, test_tabs {
  play(() => {
    tab = three_below().open_tab("/logbook")
    tab.hide()
    is_offline = each(false, true)
    if is_offline { tab.set_network(:offline) }
    wait(150s)
    expect tab.title() == if is_offline { "⚠ Board out of date" } else { "⚠ 1 overdue or cut off" }
  })
}

test "no screen is calm while the board would warn, and each is as it was afterwards"
    with scenarios, test_tabs {
  set_time_limit(5m)
  play(() => {
    (con, (address, calm_title)) = (three_below(), each(screens))
    user = if address == "/people" { copy con } else { signed_in("ann") }
    plan_trip(user, "Sherpas", ["Crossroads"])
    tab = user.open_tab(address.replace("ID", listed(con, "Sherpas").id))
    expect tab.title() == calm_title and strip(tab).is_empty()

    tab.set_network(:offline)
    wait(70s)
    expect tab.title() == "⚠ Board out of date" and not tab.is_visible("Dismiss")
    expect tab.has_text(css(".outage"), "Check the times out by your own watch.")
    tab.set_network(:ok)
    expect becomes_true(1m, () => strip(tab) == ["Diggers is overdue."])
    expect tab.title() == "⚠ 1 overdue or cut off"

    tab.hide()
    con.send(reporting(con, "Big Pitch", is_in_place: false))
    wait(35s)
    expect tab.title() == "⚠ 2 overdue or cut off"
    tab.show()
    expect strip(tab) == ["Diggers and Tourists are cut off.", "Diggers is overdue."]
    expect tab.count(css(".strip button")) == 0 and tab.attribute(css(".strip a"), "href") == "/"

    con.send(reporting(con, "Big Pitch", is_in_place: true))
    con.send(marking_out(con, "Diggers"))
    expect becomes_true(5s, () => tab.title() == calm_title)
    expect not tab.is_visible(css(".strip")) and not tab.is_visible(css(".outage"))
  })
}

// Returns the controller. Diggers and Tourists are cut off.
fn rope_gone() -> TestClient {
  con = three_below()
  con.send(reporting(con, "Big Pitch", is_in_place: false))
  con
}

test "the alarm follows a member from screen to screen, and leads to the board"
    with scenarios, test_tabs {
  play(() => {
    (_, tab) = (rope_gone(), signed_in("ann").open_tab("/ropes"))
    for link in ["Survey", "Logbook", "Your account", "See the board", "Photographers"] {
      tab.click(role(:link, link))
      expect tab.title() == "⚠ 2 overdue or cut off"
      expect strip(tab) == ["Diggers and Tourists are cut off."]
    }

    tab.back()
    expect tab.is_visible("Surface board") and tab.title() == "⚠ 2 overdue or cut off"
  })
}

test "a visitor is told nothing of an alarm or an outage, until they sign in"
    with scenarios, test_tabs {
  play(() => {
    (_, tab) = (rope_gone(), open_tab("/logbook"))
    for network in [NetworkMode.offline, :ok] {
      tab.set_network(network)
      wait(1m)
      expect tab.title() == "Leave the Rope In" and tab.count(css(".lookout")) == 0
    }

    expect not tab.received_text().contains("Diggers")
    sign_in_by_form(tab, "ann", "a-password")
    expect tab.title() == "⚠ 2 overdue or cut off"
  })
}

test "the alarm is hidden when a session ends, and is back after signing in again"
    with scenarios, test_tabs {
  play(() => {
    (con, (di, id)) = (rope_gone(), invited("Di"))
    tab = di.open_tab("/plan")
    tab.type("Name of the party", "Sherpas")  // An untouched page may just reload as a visitor's.
    con.send(Server.people.set_disabled(id, true))
    expect becomes_true(10s, () => tab.title() == "Sign in again")
    expect strip(tab).is_empty()
    con.send(Server.people.set_disabled(id, false))
    sign_in_by_form(tab, "di", "a-password")
    expect becomes_true(10s, () => tab.title() == "⚠ 2 overdue or cut off")
    wait(70s)
    expect strip(tab) == ["Diggers and Tourists are cut off.", "Diggers is overdue."]
  })
}

test "a screen warns if the alarms alone have never reached it" with scenarios, test_tabs {
  play(() => {
    tab = rope_gone().open_tab("/people")  // The server draws the other screens, alarms and all.
    tab.set_network(:lost_request(test_server.every_time), only: "/_calls/board/alarms")
    tab.reload()
    wait(1m)
    expect tab.title() == "⚠ Board out of date"
    expect tab.has_text(css(".outage"), "Check the times out by your own watch.")
    tab.set_network(:ok)
    expect becomes_true(1m, () => tab.title() == "⚠ 2 overdue or cut off")
  })
}

test "the strip isn't on a printed trip sheet" with scenarios, test_tabs {
  play(() => {
    con = rope_gone()
    tab = con.open_tab("/parties/{listed(con, "Diggers").id}")
    expect tab.is_visible(css(".strip"))
    tab.set_printing(true)
    expect tab.is_visible("The journey") and not tab.is_visible(css(".strip"))
  })
}

test "the strip stays in view at the foot of the board, and leaves a phone most of its screen"
    with scenarios, test_tabs {
  set_time_limit(2m)
  play(() => {
    con = rope_gone()
    for i in 0..each(0, 8) {
      name = "{i}".repeat(40)
      plan_trip(joined("Leader{i}"), name, ["The Dig"], rig: ["Big Pitch"], lasting: 1m)
      con.send(signing_in(con, name))
    }

    con.send(reporting(con, "Big Pitch", is_in_place: false))
    wait(2m)
    tab = con.open_tab("/")
    tab.resize(390, 800)
    tab.scroll_by(css("h1"), 0.0, 99_999.0)
    expect 0.0 < tab.bounding_box(css("[aria-label^=Waiting]")).y < 800.0
    box = tab.bounding_box(css(".strip"))
    expect box.y == 0.0 and box.height <= 200.0 and not tab.overflows_horizontally(css(".strip"))
    tab.click(role(:link, "Ropes"))
    tab.click("See the board")
    expect tab.address() == "/"
  })
}

test "on a small phone, a tall dialog leaves the strip in view" with scenarios, test_tabs {
  play(() => {
    tab = three_below().open_tab("/survey")
    tab.resize(375, 560)
    tab.click("Edit")
    tab.click("It's reached down a drop")
    tab.type("Name of the drop", "Gull")
    wait(70s)
    (warning, dialog) = (tab.bounding_box(css(".strip")), tab.bounding_box(css("dialog")))
    expect warning.y == 0.0 and warning.height <= dialog.y and dialog.y + dialog.height <= 560.0
    expect tab.value("Name of the drop") == "Gull" and tab.is_focused("Name of the drop")
  })
}

// A screen, and the button that opens one of its dialogs.
const dialogs: List<(Text, Text)> = [
  ("/", "Mark out Tourists"),
  ("/ropes", "Report missing: Big Pitch"),
  ("/survey", "Edit"),
]

test "a warning of an outage outlasts any dialog, even if its notice is dismissed there"
    with scenarios, test_tabs {
  set_time_limit(2m)
  play(() => {
    (address, button) = each(dialogs)
    tab = three_below().open_tab(address)
    tab.click(button)
    tab.set_network(:offline)
    wait(1m)
    if tab.is_visible("Dismiss") { tab.click("Dismiss") }
    for is_open in [true, false] {
      if not is_open { tab.press("escape") }
      wait(1m)
      expect tab.title() == "⚠ Board out of date"
      expect tab.has_text(css(".outage"), "Check the times out by your own watch.")
    }

    tab.set_network(:ok)
    expect becomes_true(1m, () => not tab.is_visible(css(".outage")))
    expect becomes_true(5s, () => strip(tab) == ["Diggers is overdue."])
  })
}
