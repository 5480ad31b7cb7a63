import calls { Edit, Seen }
import test_tabs { css }
import server/scenarios
import ./club {
  approving, busy_day, entries, joined, last_entry, listed, marking_out, on_card, plan_for,
  plan_trip, reporting, signing_in, with_cave, withdrawing,
}
import ./main { play }
import ./plans

test "the logbook tells a trip from its plan to its return" with scenarios {
  play(() => {
    (con, ann) = (with_cave(), joined("Ann"))
    plan_trip(ann, "Divers", ["The Dig"], remove: ["Blind Pot"])
    con.send(approving(con, "Divers", "Blind Pot"))
    first = listed(ann, "Divers").terms
    second = plan_for(ann, "Divers", ["The Sump"], remove: ["Wet Pitch"], rig: ["Entrance Shaft"])
    _ = ann.send(Server.plans.revise(first.id, Edit.of(first.plan, second)))
    con.send(approving(con, "Divers", "Wet Pitch"))
    con.send(withdrawing(con, "Divers", "Wet Pitch"))
    con.send(approving(con, "Divers", "Wet Pitch"))
    con.send(signing_in(con, "Divers"))
    con.send(marking_out(con, "Divers", removed: ["Big Pitch", "Wet Pitch"], rigged: [
      "Entrance Shaft",
    ]))

    expect entries(ann) == [
      "Planned, Divers, by Ann: To The Dig. Asks to bring out Blind Pot.",
      "Removal approved, Divers, by Admin: May bring out Blind Pot.",
      "Plan changed, Divers, by Ann: To The Sump. Will rig Entrance Shaft. Asks to bring out Wet Pitch. No longer approved for Blind Pot.",
      "Removal approved, Divers, by Admin: May bring out Wet Pitch.",
      "Approval withdrawn, Divers, by Admin: Must leave in Wet Pitch.",
      "Removal approved, Divers, by Admin: May bring out Wet Pitch.",
      "Signed in, Divers, by Admin: Ann went to The Sump. May bring out Wet Pitch.",
      "Marked out, Divers, by Admin: On time. Brought out Wet Pitch. Without approval, brought out Big Pitch. Rigged Entrance Shaft.",
    ]
  })
}

test "a late return is logged as overdue" with scenarios {
  play(() => {
    con = busy_day()
    scenarios.wait(2m)
    con.send(marking_out(con, "Diggers"))
    expect last_entry(con) == "Marked out, Diggers, by Admin: Overdue."
  })
}

test "the page shows the newest entries first, and can search and filter them"
    with scenarios, test_tabs {
  play(() => {
    con = busy_day()
    late = listed(con, "Late Shift").terms
    con.send(Server.plans.cancel(late.id, Seen.of(late.plan)))
    tab = con.open_tab("/logbook?search=sump")
    expect tab.texts(css("td strong")) == ["Late Shift", "Divers", "Late Shift", "Divers"]
    expect tab.texts(css("td .badge")) == ["Canceled", "Signed in", "Planned", "Planned"]
    expect tab.is_visible("Ann, Eve Marsh, Femi Oke went to The Sump. May bring out Wet Pitch.")

    expect entries(con, Query { filter: "event:reported" })
      == ["Rope reported, Crystal Pot, by Admin: There's no rope."]
  })
}

test "an entry keeps the name that its author had then, and a search needs every word"
    with scenarios, test_tabs {
  play(() => {
    (con, ann) = (with_cave(), joined("Ann"))
    plan_trip(ann, "Divers", ["The Sump"])
    _ = ann.send(Server.account.rename(Edit.of("Ann", "Anna")))
    con.send(signing_in(con, "Divers"))
    departure = "Signed in, Divers, by Admin: Anna went to The Sump."
    expect entries(con) == ["Planned, Divers, by Ann: To The Sump.", departure]
    expect on_card(con.open_tab("/"), "Divers", ".facts li")[1] == "Anna (leader)"
    expect entries(con, Query { search: "divers admin" }) == [departure]
  })
}

test "a page of the logbook has 25 entries, and the next has the older ones"
    with scenarios, test_tabs {
  play(() => {
    con = with_cave()
    con.send(reporting(con, "Big Pitch", is_in_place: false))
    for _ in 0..25 { con.send(reporting(con, "Big Pitch", is_in_place: true)) }
    tab = con.open_tab("/logbook")
    expect tab.texts(css("tbody td:nth-child(4)")) == List.filled(25, Text("The rope is in place."))
    tab.click("Next page")
    expect tab.texts(css("tbody td:nth-child(4)")) == ["There's no rope."]
  })
}
