import test_tabs { css }
import server/scenarios { TestClient, kill, start, wait }
import ../share/cave { Details, Drop }
import ./board
import ./club {
  approving, busy_day, cut_off, joined, last_entry, listed, marking_out, place, plan_trip, race,
  refusal, reporting, rigging_day, signing_in, with_cave,
}
import ./main { play }

fn bare_drops(member: TestClient) -> List<Text> {
  member.send(Server.ropes.list())
    .filter(it => it.standing.unroped_since is not none)
    .map(it => copy it.name)
}

test "a party holds its ropes through a restart, however late, until it's marked out"
    with scenarios {
  play(() => {
    (con, ann) = (with_cave(), joined("ann"))
    plan_trip(ann, "Diggers", ["The Dig"], lasting: 1m)
    plan_trip(con, "Deriggers", ["Great Hall"], remove: ["Big Pitch"])
    con.send(signing_in(con, "Diggers"))
    kill()
    wait(1h)
    start([])
    expect listed(con, "Diggers").status is :overdue
    expect refusal(ann, marking_out(ann, "Diggers")) == "Only a controller can mark a party out."
    expect refusal(con, approving(con, "Deriggers", "Big Pitch")).contains("Diggers is underground")
    con.send(marking_out(con, "Diggers"))
    expect refusal(con, approving(con, "Deriggers", "Big Pitch")) == ""
  })
}

test "a rope that came out has to be rigged again, and one that was left is open again"
    with scenarios {
  play(() => {
    (con, ann) = (with_cave(), joined("ann"))
    plan_trip(con, "Divers", ["The Sump"], remove: ["Big Pitch", "Wet Pitch"])
    for rope in ["Big Pitch", "Wet Pitch"] { con.send(approving(con, "Divers", rope)) }
    con.send(signing_in(con, "Divers"))
    con.send(marking_out(con, "Divers", removed: ["Wet Pitch"]))
    expect bare_drops(con) == ["Wet Pitch"]

    plan_trip(ann, "Tourists", ["The Sump"])
    plan_trip(con, "Riggers", ["The Sump"], rig: ["Wet Pitch"])
    con.send(signing_in(con, "Riggers"))
    expect listed(con, "Riggers").ropes.map(it => it.rigging) == [:in_place, :in_place, :carried]
    expect refusal(con, signing_in(con, "Tourists"))
      == "Not signed in. There's no rope on Wet Pitch, and the plan doesn't include rigging it."
    con.send(marking_out(con, "Riggers", rigged: ["Wet Pitch"]))
    expect refusal(con, signing_in(con, "Tourists")) == ""
  })
}

test "a party is only marked out from underground, with a report that could be true"
    with scenarios {
  play(() => {
    con = with_cave()
    plan_trip(con, "Divers", ["The Sump"], rig: ["Wet Pitch"])
    expect refusal(con, marking_out(con, "Divers")) == "Divers hasn't been signed in."
    con.send(signing_in(con, "Divers"))
    expect refusal(con, marking_out(con, "Divers", removed: ["Blind Pot"])).contains("on its way")
    expect refusal(con, marking_out(con, "Divers", rigged: ["Big Pitch"])).contains("carried in")
    both = marking_out(con, "Divers", removed: ["Wet Pitch"], rigged: ["Wet Pitch"])
    expect refusal(con, both).contains("left behind")
  })
}

test "a removal that wasn't approved cuts off those beyond, even if they rigged it" with scenarios {
  play(() => {
    (con, ann) = (with_cave(), joined("ann"))
    plan_trip(ann, "Diggers", ["The Dig"], rig: ["Big Pitch"][..each(0, 1)])
    plan_trip(con, "Tourists", ["Great Hall"])
    for party in ["Diggers", "Tourists"] { con.send(signing_in(con, party)) }
    con.send(marking_out(con, "Tourists", removed: ["Big Pitch"]))
    expect listed(con, "Diggers").ropes.map(it => it.rigging) == [:in_place, :missing, :in_place]
  })
}

test "a party that goes in to rig a lost rope isn't cut off, and ends the alarm once it's out"
    with scenarios {
  play(() => {
    con = rigging_day()
    con.send(marking_out(con, "Tourists", removed: ["Big Pitch"]))
    plan_trip(con, "Relief", ["The Dig"], rig: ["Big Pitch"])
    con.send(signing_in(con, "Relief"))
    expect cut_off(con) == ["Diggers"]
    kill()
    start([])
    expect cut_off(con) == ["Diggers"]
    con.send(marking_out(con, "Relief", rigged: ["Big Pitch"]))
    expect cut_off(con).is_empty()
  })
}

test "a rope that's lost again cuts off those who went in since, until it's reported rigged"
    with scenarios {
  play(() => {
    con = rigging_day()
    con.send(marking_out(con, "Tourists", removed: ["Big Pitch"]))
    plan_trip(con, "Relief", ["The Dig"], rig: ["Big Pitch"])
    con.send(signing_in(con, "Relief"))
    con.send(reporting(con, "Big Pitch", is_in_place: false))
    expect cut_off(con) == ["Diggers", "Relief"]
    con.send(reporting(con, "Big Pitch", is_in_place: true))
    expect cut_off(con).is_empty()
  })
}

test "a report that races a sign-in cuts the party off only if it's logged second" with scenarios {
  play(() => {
    con = with_cave()
    con.send(reporting(con, "Big Pitch", is_in_place: false))
    plan_trip(con, "Diggers", ["The Dig"], rig: ["Big Pitch"])
    race(con, reporting(con, "Big Pitch", is_in_place: false), signing_in(con, "Diggers"))
    expect listed(con, "Diggers").status is :underground
    expect (cut_off(con) == ["Diggers"])
      == (last_entry(con) == "Rope reported, Big Pitch, by Admin: There's no rope.")
  })
}

test "a new drop has no rope until one is reported, and a stale report is refused" with scenarios {
  play(() => {
    con = with_cave()
    details = Details { name: "Beyond", drop: Drop { name: "New Pot", meters: 8 } }
    _ = con.send(Server.survey.add(place(con, "The Dig").id, details))
    expect bare_drops(con) == ["New Pot"]
    rigged = reporting(con, "New Pot", is_in_place: true)
    con.send(rigged)
    expect bare_drops(con).is_empty()
    con.send(reporting(con, "New Pot", is_in_place: false))
    expect refusal(con, rigged).contains("changed since you saw it")
  })
}

test "a rope can't be reported at a place that has no drop" with scenarios {
  play(() => {
    (con, seen) = (with_cave(), Seen.of(Standing { unroped_since: none, times_recorded: 0 }))
    for is_in_place in [true, false] {
      expect refusal(con, Server.ropes.report(place(con, "Streamway").id, seen, is_in_place))
        == "There's no drop there."
    }
  })
}

test "a late report that a bare drop is rigged doesn't end an alarm that its sender hadn't seen"
    with scenarios {
  play(() => {
    con = rigging_day()
    rigged = reporting(con, "Big Pitch", is_in_place: true)
    con.send(marking_out(con, "Tourists", removed: ["Big Pitch"]))
    expect refusal(con, rigged).contains("changed since you saw it")
    expect cut_off(con) == ["Diggers"]
  })
}

test "a late report is refused even if the news since has left the rope as it looked"
    with scenarios {
  play(() => {
    con = rigging_day()
    con.send(reporting(con, "Big Pitch", is_in_place: false))
    rigged = reporting(con, "Big Pitch", is_in_place: true)
    con.send(reporting(con, "Big Pitch", is_in_place: false))
    expect refusal(con, rigged).contains("changed since you saw it")
    expect cut_off(con) == ["Diggers", "Tourists"]
  })
}

test "a walk that's corrected to a drop has no rope, and needs none once it's changed back"
    with scenarios {
  play(() => {
    con = with_cave()
    crawl = place(con, "Sandy Crawl")
    steep = Details { ..crawl.details, drop: Drop { name: "Sandy Pot", meters: 5 } }
    _ = con.send(Server.survey.correct(crawl.id, calls.Edit.of(crawl.details, steep)))
    expect bare_drops(con) == ["Sandy Pot"]
    _ = con.send(Server.survey.correct(crawl.id, calls.Edit.of(steep, crawl.details)))
    plan_trip(con, "Tourists", ["Straw Gallery"])
    expect refusal(con, signing_in(con, "Tourists")) == ""
  })
}

test "a party leaves the board together with its rope, whatever crashes" with scenarios {
  play(() => {
    con = with_cave()
    plan_trip(con, "Divers", ["The Sump"], remove: ["Wet Pitch"])
    con.send(approving(con, "Divers", "Wet Pitch"))
    con.send(signing_in(con, "Divers"))
    call = marking_out(con, "Divers", removed: ["Wet Pitch"])
    same_call = con.with_header("idempotency-key", "out")
    _ = simulate(() => same_call.post_call(call))
    is_out = con.send(Server.board.parties()).is_empty()
    expect is_out == (bare_drops(con) == ["Wet Pitch"])
    same_call.send(call)
    expect bare_drops(con) == ["Wet Pitch"]
  })
}

// ## Through the page

test "the table shows who depends on each rope" with scenarios, test_tabs {
  play(() => {
    (_, tab) = (busy_day(), joined("Gil").open_tab("/ropes"))
    expect tab.is_visible("4 of 5 drops rigged") and tab.count(css("td button")) == 0
    expect tab.texts(css("tbody td")).chunks(5).map(row => row.join(" | ")) == [
      "Entrance Shaft to Crossroads | 18 m | Needed by a party below | Divers, Diggers, Photographers | Late Shift, Surveyors",
      "Crystal Pot to The Grotto | 12 m | No rope since Mar 1, 9:00 AM | Nobody | Surveyors",
      "Big Pitch to Great Hall | 42 m | Needed by a party below | Divers, Diggers | Late Shift",
      "Wet Pitch to The Sump | 15 m | Approved to come out Divers may bring it out | Divers | Late Shift",
      "Blind Pot to The Dig | 25 m | Needed by a party below | Diggers | Nobody",
    ]
  })
}

test "a controller reports one rope rigged and another missing" with scenarios, test_tabs {
  play(() => {
    con = busy_day()
    tab = con.open_tab("/ropes")
    tab.click("Report rigged: Crystal Pot")
    tab.click("It's in place")
    tab.click("Report missing: Blind Pot")
    expect tab.has_text(css("dialog"), "The board will show Diggers as cut off.")
    tab.click("There's no rope")
    expect bare_drops(con) == ["Blind Pot"]
  })
}

test "a controller can report a bare drop missing while a party is beyond it"
    with scenarios, test_tabs {
  play(() => {
    con = rigging_day()
    con.send(reporting(con, "Crystal Pot", is_in_place: false))
    plan_trip(con, "Surveyors", ["The Grotto"], rig: ["Crystal Pot"])
    wait(10m)
    tab = con.open_tab("/ropes")
    expect not tab.is_visible("Report missing: Crystal Pot")
    expect tab.is_visible("Report rigged: Big Pitch")
    tab.click("Report missing: Big Pitch")
    expect tab.has_text(css("dialog"), "The board will show Diggers and Tourists as cut off.")
    tab.click("There's no rope")
    expect cut_off(con) == ["Diggers", "Tourists"]
    expect tab.texts(css("tbody td")).chunks(6).list()[2][..3]
      == ["Big Pitch to Great Hall", "42 m", "No rope since Mar 1, 9:00 AM"]

    tab.click("Report rigged: Big Pitch")
    tab.click("It's in place")
    expect cut_off(con).is_empty()
  })
}

test "a member is offered neither report for a bare drop, and is refused both"
    with scenarios, test_tabs {
  play(() => {
    (con, gil) = (rigging_day(), joined("Gil"))
    tab = gil.open_tab("/ropes")
    expect tab.is_visible("4 of 5 drops rigged") and tab.count(css("td button")) == 0
    for is_in_place in [true, false] {
      expect refusal(gil, reporting(gil, "Big Pitch", is_in_place))
        == "Only a controller can record whether a rope is in place."
    }

    expect bare_drops(con) == ["Big Pitch"] and cut_off(con).is_empty()
  })
}
