// A cave with one entrance and six branches of ten drops, and plans that visit every end.
import test_tabs { BrowserTab, css }
import server/scenarios { TestClient }
import ../share/cave { Details, Drop }
import ../share/party { Plan }
import ./club { add_destination, joined, listed, on_card, plan_trip, signed_in, with_cave }
import ./main { play }
import ./plans
import ./survey

const ends: List<Text> = List.filled_by(6, i => "Room {i + 1}-10")

// Returns the controller, and a plan that asks for all 60 ropes.
fn with_large_cave() -> (TestClient, Plan) {
  con = signed_in("admin")
  entrance = con.send(Server.survey.add(none, Details { name: "Entrance" }))
  var drops = List<Text>()
  for branch in 1..=6 {
    for level in 1..=10 {
      drop = Drop { name: "Pitch {branch}-{level}", meters: 20 }
      parent = if level == 1 { entrance } else { drops[drops.size - 1] }
      drops.push(con.send(Server.survey.add(parent, Details {
        name: "Room {branch}-{level}",
        drop,
      })))
    }
  }

  destinations = List.filled_by(6, i => copy drops[10 * i + 9])
  (
    con,
    Plan {
      name: "Cavers",
      destinations,
      due_out: Clock.now() + 9h,
      to_remove: drops,
      to_rig: drops,
    },
  )
}

fn on_phone(member: TestClient, address: Str) -> BrowserTab {
  tab = member.open_tab("/logbook")
  tab.resize(390, 800)
  tab.visit(address)
  tab
}

// A line of 12-pixel text is at least 13 high.
fn is_readable(tab: BrowserTab) -> Bool {
  tab.bounding_boxes(css(".cave text")).all(box => box.height >= 13.0)
}

fn places_in_view(tab: BrowserTab) -> Int {
  frame = tab.bounding_box(css(".zoomable-frame"))
  tab.bounding_boxes(css(".cave .place")).count(box => box.overlaps(frame))
}

test "on a phone every drawing opens large enough to read, with the whole cave one press away"
    with scenarios, test_tabs {
  set_time_limit(2m)
  play(() => {
    con = with_cave()
    plan_trip(con, "Divers", ["The Sump"])
    tab = on_phone(con, each("/", "/plan", "/survey", "/parties/{listed(con, "Divers").id}"))
    expect is_readable(tab) and 0 < places_in_view(tab) < 9
    tab.set_printing(true)
    expect places_in_view(tab) == 9
    tab.set_printing(false)
    tab.click("Show all")
    expect places_in_view(tab) == 9
  })
}

test "a wide screen opens on the whole cave" with scenarios, test_tabs {
  play(() => { expect places_in_view(with_cave().open_tab("/")) == 9 })
}

test "on a phone, a leader writes and reorders a plan for all six branches"
    with scenarios, test_tabs {
  set_time_limit(2m)
  play(() => {
    tab = on_phone(with_large_cave().0, "/plan")
    tab.type("Name of the party", "Cavers")
    tab.type("Due out", "2027-03-01T18:30")
    tab.tap(css(".cave .place text", text: "Entrance"))
    tab.click("Remove Entrance")
    for name in ends { add_destination(tab, name) }
    tab.tap(css(".destinations li:nth-child(2) button:not(.icon)"))
    tab.tap(css(".destination", text: "Room 1-10"))
    tab.click("Ask to bring it out: Pitch 6-10")
    expect tab.count(css(".rope-choices .card")) == 60
    expect is_readable(tab) and not tab.overflows_horizontally(css("html"))
    tab.click("Put it on the board")
    expect on_card(tab, "Cavers", ".facts strong")[0]
      .starts_with("Room 2-10, then Room 1-10, then Room 3-10")
    expect is_readable(tab) and not tab.overflows_horizontally(css("html"))
  })
}

test "on a phone, one press approves all 60 of a party's own ropes" with scenarios, test_tabs {
  set_time_limit(2m)
  play(() => {
    (con, plan) = with_large_cave()
    name = "W".repeat(40)
    id = con.send(Server.plans.add(Plan { ..plan, name }))
    _ = con.send(Server.plans.add(plan))
    tab = on_phone(con, "/parties/{id}")
    expect not tab.overflows_horizontally(css("html"))
    tab.click("Sign in {name}")
    expect tab.texts(css(".briefing li")).count(line => line.ends_with("out again.")) == 60
    expect tab.texts(css("dialog .warning")) == ["The approval would hold up Cavers."]
    tab.click("Sign them in")
    expect listed(con, name).terms.approved == plan.to_remove
    expect tab.texts(css(".directions li")).count(step => step.contains("Bring out")) == 60
  })
}

test "on a phone, a briefing and a marking out of 60 ropes each open at their heading"
    with scenarios, test_tabs {
  set_time_limit(2m)
  play(() => {
    (con, plan) = with_large_cave()
    to_remove = if each(true, false) { copy plan.to_remove } else { List<Text>() }
    _ = con.send(Server.plans.add(Plan { ..plan, to_remove }))
    tab = on_phone(con, "/")
    for (opening, confirming) in [("Sign in", "Sign them in"), ("Mark out", "They're all out")] {
      tab.press_in("{opening} Cavers", "enter")
      (frame, heading) = (tab.bounding_box(css("dialog")), tab.bounding_box(css("dialog h2")))
      expect 0.0 <= frame.y < heading.y < frame.y + 50.0
      tab.press_in(confirming, "enter")
    }

    expect tab.is_visible("Cavers is out.")
  })
}

test "with twenty such plans, the drawing leaves a phone room to scroll, and a sheet has 122 steps"
    with scenarios, test_tabs {
  set_time_limit(2m)
  play(() => {
    (con, plan) = with_large_cave()
    for i, leader in [copy con, joined("Ann")] {
      for number in 1..=10 {
        _ = leader.send(Server.plans.add(Plan { ..plan, name: "Party {10 * i + number}" }))
      }
    }

    tab = on_phone(con, "/")
    expect tab.count(css(".rope-list li")) == 1200 and tab.count(css(".pin")) == 120
    expect is_readable(tab) and not tab.overflows_horizontally(css("html"))
    frame = tab.bounding_box(css(".zoomable-frame"))
    expect frame.height < 500.0
    expect tab.bounding_box(css(".cave .place text", text: "Entrance")).overlaps(frame)
    tab.click("Show all")
    expect places_in_view(tab) == 61

    tab.click(css(".party h3 a", text: "Party 20"))
    expect not tab.overflows_horizontally(css("html"))
    tab.set_printing(true)
    steps = tab.texts(css(".directions li"))
    expect steps.size == 122 and steps[121] == "To the surface."
  })
}
