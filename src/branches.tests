// Trips with several destinations, and each rule about a party's way.
import calls { Edit, Seen }
import test_tabs { css }
import server/scenarios { TestClient, wait }
import ../share/cave { Details }
import ../share/party { Plan }
import ./club {
  add_destination, add_top_hole, approving, cut_off, entries, ids, joined, last_entry, listed,
  marking_out, on_card, place, plan_for, plan_trip, race, redirect, refusal, reporting, signing_in,
  with_cave, with_riggers,
}
import ./main { play }
import ./plans
import ./ropes
import ./survey

// Returns the controller. Surveyors are Ann and two others, and wait to visit two branches.
fn with_surveyors() -> TestClient {
  (con, ann) = (with_cave(), joined("Ann"))
  plan = plan_for(ann, "Surveyors", ["The Sump", "The Grotto"])
  _ = ann.send(Server.plans.add(Plan { ..plan, companions: ["Eve", "Femi"] }))
  con
}

fn rope_names(member: TestClient, party: Str) -> Text {
  listed(member, party).ropes.map(rope => copy rope.name).join(", ")
}

test "a party holds the ropes on every branch until it's marked out" with scenarios {
  play(() => {
    con = with_surveyors()
    expect rope_names(con, "Surveyors") == "Entrance Shaft, Big Pitch, Wet Pitch, Crystal Pot"
    plan_trip(joined("Bo"), "Photographers", ["The Grotto"], remove: ["Crystal Pot"])
    plan_trip(joined("Cy"), "Diggers", ["The Dig"], remove: ["Blind Pot"])
    con.send(signing_in(con, "Surveyors"))
    expect refusal(con, approving(con, "Photographers", "Crystal Pot"))
      == "Not approved. Surveyors is underground beyond Crystal Pot, and needs its rope to get out."
    expect refusal(con, approving(con, "Diggers", "Blind Pot")) == ""
    for rope in con.send(Server.ropes.list()) {
      expect rope.needed_by.map(it => copy it.name).join(", ")
        == if rope.name == "Blind Pot" { "" } else { "Surveyors" }
    }

    con.send(marking_out(con, "Surveyors"))
    expect refusal(con, approving(con, "Photographers", "Crystal Pot")) == ""
  })
}

test "of a sign-in and an approval on its second branch that arrive together, one succeeds"
    with scenarios {
  play(() => {
    con = with_surveyors()
    plan_trip(con, "Photographers", ["The Grotto"], remove: ["Crystal Pot"])
    race(con, approving(con, "Photographers", "Crystal Pot"), signing_in(con, "Surveyors"))
    is_approved = not listed(con, "Photographers").terms.approved.is_empty()
    expect is_approved != (listed(con, "Surveyors").status is :underground)
  })
}

test "reordering keeps the approvals and outdates a screen, and other places drop them"
    with scenarios {
  play(() => {
    con = with_riggers()
    stale_sign_in = signing_in(con, "Riggers")
    redirect(con, "Riggers", ["The Sump", "The Dig", "The Grotto"])
    expect listed(con, "Riggers").terms.approved == ids(con, ["Big Pitch", "Wet Pitch"])
    expect rope_names(con, "Riggers")
      == "Entrance Shaft, Big Pitch, Wet Pitch, Blind Pot, Crystal Pot"
    expect refusal(con, stale_sign_in).contains("changed since you saw it")

    // Great Hall is on the way already, so the ropes are the same.
    redirect(con, "Riggers", ["The Sump", "The Dig", "The Grotto", "Great Hall"])
    expect listed(con, "Riggers").terms.approved.is_empty()
    expect last_entry(con).ends_with("No longer approved for Big Pitch, Wet Pitch.")
  })
}

// A Plan can't hold such a list, so this puts it in the request's text.
fn refusal_of_list(leader: TestClient, destinations: [Str]) -> Text {
  plan = plan_for(leader, "Cavers", ["The Sump"])
  var call = leader.new_call(Server.plans.add(plan))
  quoted = ids(leader, destinations).map(id => "\"{id}\"")
  call.body = call.body.replace("\"{plan.destinations[0]}\"", quoted.join(","))
  reply = call.send()
  if reply.status() == 200 { "" } else { reply.text_at("message") }
}

test "a plan has one to six destinations, each once, by one entrance" with scenarios {
  play(() => {
    con = with_cave()
    add_top_hole(con)
    six: [Str] = ["The Sump", "Great Hall", "The Dig", "Rowan Sink", "Streamway", "The Grotto"]
    expect refusal_of_list(con, []).contains("Choose from one to six destinations.")
    expect refusal_of_list(con, six + ["Crossroads"]).contains("Choose from one to six")
    expect refusal_of_list(con, ["The Sump", "The Dig", "The Sump"])
      .contains("A place can only be listed once.")
    expect refusal_of_list(con, ["The Sump", "Top Hole"])
      == "All of a trip's destinations have to be reached from the same entrance."
    expect entries(con).is_empty()
    expect refusal_of_list(con, six) == ""

    terms = listed(con, "Cavers").terms
    astray = Plan { ..terms.plan, destinations: ids(con, ["Top Hole", "The Sump"]) }
    expect refusal(con, Server.plans.revise(terms.id, Edit.of(terms.plan, astray)))
      .contains("same entrance")
  })
}

test "the places on every branch keep their names, and only those" with scenarios {
  play(() => {
    con = with_surveyors()
    con.send(signing_in(con, "Surveyors"))
    told = ["Straw Gallery", "The Dig"].map(name => {
      spot = place(con, name)
      renaming = Edit.of(spot.details, Details { ..spot.details, name: "Elsewhere" })
      refusal(con, Server.survey.correct(spot.id, renaming))
    })

    expect told[0].starts_with("Straw Gallery is on the route of Surveyors") and told[1] == ""
  })
}

test "a party is cut off until the ropes on all of its branches are back" with scenarios {
  play(() => {
    con = with_surveyors()
    con.send(signing_in(con, "Surveyors"))
    con.send(reporting(con, "Blind Pot", is_in_place: false))
    expect cut_off(con).is_empty()
    lost: [Str] = each(["Wet Pitch", "Crystal Pot"], ["Crystal Pot", "Wet Pitch"])
    for rope in lost { con.send(reporting(con, rope, is_in_place: false)) }
    for rope in lost {
      expect cut_off(con) == ["Surveyors"]
      con.send(reporting(con, rope, is_in_place: true))
    }

    expect cut_off(con).is_empty()
  })
}

test "the board and the logbook name every destination, in order" with scenarios, test_tabs {
  play(() => {
    con = with_surveyors()
    expect last_entry(con) == "Planned, Surveyors, by Ann: To The Sump, then The Grotto."
    tab = con.open_tab("/")
    expect on_card(tab, "Surveyors", ".facts strong") == ["The Sump, then The Grotto"]
    tab.click("Sign in Surveyors")
    expect tab.has_text(css("dialog"), "Ann (leader), Eve, and Femi, to The Sump, then The Grotto.")
    tab.click("Sign them in")
    expect last_entry(con)
      == "Signed in, Surveyors, by Admin: Ann, Eve, Femi went to The Sump, then The Grotto."
    tab.close()
    wait(5h)
    late = con.open_tab("/")
    expect late.texts(css(".alarms p")) == [
      "Surveyors is overdue. They went to The Sump, then The Grotto, and were due out Mar 1, 1:00 PM.",
    ]
    late.click("Mark out Surveyors")
    expect late.texts(css(".rope-questions label"))
      == ["Entrance Shaft", "Big Pitch", "Wet Pitch", "Crystal Pot"].map(
        rope => "Brought out {rope}, without approval"
      )

    plan_trip(con, "Tourists", ["The Dig", "Great Hall", "Sandy Crawl"])
    terms = listed(con, "Tourists").terms
    con.send(Server.plans.cancel(terms.id, Seen.of(terms.plan)))
    expect last_entry(con)
      == "Canceled, Tourists, by Admin: Was going to The Dig, then Great Hall, then Sandy Crawl."
  })
}

test "the drawing numbers a party's destinations, and the counts have it once"
    with scenarios, test_tabs {
  play(() => {
    con = with_surveyors()
    plan_trip(con, "Tourists", ["Streamway"])
    plan_trip(con, "Divers", ["The Sump"])
    con.send(signing_in(con, "Surveyors"))
    for rope in ["Wet Pitch", "Crystal Pot"] { con.send(reporting(con, rope, is_in_place: false)) }
    tab = con.open_tab("/")
    expect tab.title() == "⚠ 1 overdue or cut off"
    expect tab.texts(css(".tally dt"))[..4]
      == ["People underground", "Parties overdue", "Parties cut off", "Parties waiting"]
    expect tab.texts(css(".tally dd"))[..4] == ["3", "0", "1", "2"]

    // Each place's pins come straight after its name.
    expect tab.texts(css(".cave .place, .cave .pin"))[4..] == [
      "The Grotto", "2. Surveyors", "Great Hall", "Streamway", "Tourists", "The Sump",
      "1. Surveyors", "Divers", "The Dig",
    ]
    tab.visit("/parties/{listed(con, "Surveyors").id}")
    expect tab.texts(css(".place:not(.lit)")) == ["The Dig"]
  })
}

// ## The form

test "a leader adds destinations by name and on the drawing, and gets each rope once"
    with scenarios, test_tabs {
  play(() => {
    tab = with_cave().open_tab("/plan")
    tab.type("Name of the party", "Surveyors")
    tab.type("Due out", "2027-03-01T18:30")
    tab.click("Put it on the board")
    expect tab.is_visible("Choose from one to six destinations.")
    add_destination(tab, "The Sump")
    tab.click(css(".cave .place", text: "The Grotto"))
    expect tab.texts(css(".destination")) == ["The Sump", "The Grotto"]
    expect tab.texts(css(".rope-choices .rope-name"))
      == ["Entrance Shaft 18 m", "Big Pitch 42 m", "Wet Pitch 15 m", "Crystal Pot 12 m"]
    expect tab.count(css(".place.lit")) == 8
    expect not tab.is_visible("Choose from one to six destinations.")
    tab.click("Put it on the board")
    expect on_card(tab, "Surveyors", ".facts strong") == ["The Sump, then The Grotto"]
  })
}

test "a destination that's typed and not picked stops the form, and isn't dropped"
    with scenarios, test_tabs {
  play(() => {
    con = with_riggers()
    tab = con.open_tab("/plan/{listed(con, "Riggers").id}")
    tab.type("Add a destination", "Streamway")
    tab.press("tab")
    tab.click("Save the plan")
    expect tab.has_text(css("form"), "Pick that place from the list, or clear this.")
    add_destination(tab, "Streamway")
    tab.click("Save the plan")
    expect on_card(tab, "Riggers", ".facts strong")[0].ends_with("The Dig, then Streamway")
  })
}

test "the form says why it won't add a place twice, a seventh, or one by another entrance"
    with scenarios, test_tabs {
  play(() => {
    con = with_riggers()
    add_top_hole(con)
    tab = con.open_tab("/plan/{listed(con, "Riggers").id}")
    tab.click(css(".cave .place", text: "The Dig"))
    expect tab.is_visible("That place is already a destination.")
    add_destination(tab, "Top Hole")
    expect tab.is_visible("All of a trip's destinations have to be reached from the same entrance.")
    for name in ["Great Hall", "Crossroads", "Streamway", "Rowan Sink"] {
      add_destination(tab, name)
    }

    expect tab.is_visible("A plan can have up to 6 destinations.")
    expect tab.texts(css(".destination"))
      == ["The Sump", "The Grotto", "The Dig", "Great Hall", "Crossroads", "Streamway"]
  })
}

test "reordering in the form keeps the approvals, and removing unticks only what leaves the way"
    with scenarios, test_tabs {
  play(() => {
    tab = with_riggers().open_tab("/")
    tab.click("Change Riggers")
    tab.press_in(css(".destinations li:nth-child(3) button:not(.icon)"), "space")
    for key in ["up", "space"] { tab.press(key) }
    tab.click("Save the plan")
    expect on_card(tab, "Riggers", ".facts strong") == ["The Sump, then The Dig, then The Grotto"]
    expect on_card(tab, "Riggers", ".order")
      == ["Leave in", "Bring out", "Bring out", "Leave in", "Leave in"]

    tab.click("Change Riggers")
    tab.click("Remove The Sump")
    expect tab.is_checked("Ask to bring it out: Big Pitch")
    add_destination(tab, "The Sump")
    expect not tab.is_checked("Ask to bring it out: Wet Pitch")
    tab.click("Remove The Sump")
    tab.click("Save the plan")
    expect on_card(tab, "Riggers", ".facts strong") == ["The Dig, then The Grotto"]
    expect on_card(tab, "Riggers", ".order") == ["Leave in", "Leave in", "Leave in", "Leave in"]
  })
}

test "a bare drop on the second branch holds a party until it plans to rig it"
    with scenarios, test_tabs {
  play(() => {
    con = with_cave()
    con.send(reporting(con, "Crystal Pot", is_in_place: false))
    plan_trip(con, "Surveyors", ["The Sump", "The Grotto"])
    bare = "There's no rope on Crystal Pot, and the plan doesn't include rigging it."
    expect refusal(con, signing_in(con, "Surveyors")) == "Not signed in. {bare}"
    tab = con.open_tab("/plan/{listed(con, "Surveyors").id}")
    expect tab.texts(css(".verdict p")) == ["You'd be held on the surface. {bare}"]
    tab.click("We'll rig it: Crystal Pot")
    for button in [
      "Save the plan",
      "Sign in Surveyors",
      "Sign them in",
      "Mark out Surveyors",
      "Left Crystal Pot rigged",
      "Brought out Wet Pitch, without approval",
      "They're all out",
    ] {
      tab.click(button)
    }

    expect tab.texts(css(".rope.is-missing .name")) == ["Wet Pitch"]
  })
}
