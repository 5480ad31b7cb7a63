import tasks
import test_tabs { BrowserTab, css, role }
import server/scenarios { TestClient, becomes_true, wait }
import ../share/cave { Details, Drop }
import ./board
import ./club {
  add_destination, busy_day, filled_plan_form, invited, joined, last_entry, listed, on_card, place,
  plan_for, plan_trip, refusal, signed_in, signing_in, with_cave,
}
import ./main { play }
import ./roles { Role }

test "a plan names only ropes on its way, each once, and a time that's still to come"
    with scenarios {
  play(() => {
    (_, ann) = (with_cave(), joined("ann"))
    off_the_way = "Choose only from the ropes on the way to Streamway."
    for name in ["Crystal Pot", "Wet Pitch", "Streamway", "Big Pitch"] {
      removing = plan_for(ann, "Divers", ["Streamway"], remove: ["Big Pitch", name])
      rigging = plan_for(ann, "Divers", ["Streamway"], rig: ["Big Pitch", name])
      expect refusal(ann, Server.plans.add(removing)) == off_the_way
      expect refusal(ann, Server.plans.add(rigging)) == off_the_way
    }

    plan = plan_for(ann, "Divers", ["Streamway"], remove: ["Big Pitch"], lasting: 1m)
    expect refusal(ann, Server.plans.add(plan)) == ""
    expect refusal(ann, Server.plans.add(Plan { ..plan, destinations: ["nowhere"] }))
      == "That place is no longer on the survey."
    wait(2m)
    expect refusal(ann, Server.plans.add(plan)) == "That time has already passed."
  })
}

test "a plan isn't changed to a time that has passed" with scenarios {
  play(() => {
    con = with_cave()
    plan = plan_for(con, "Divers", ["The Sump"])
    id = con.send(Server.plans.add(plan))
    backdating = Edit.of(plan, Plan { ..plan, due_out: Clock.now() - 1m })
    expect refusal(con, Server.plans.revise(id, backdating)) == "That time has already passed."
  })
}

test "the board offers a change to a plan's leader, and a cancellation to a controller too"
    with scenarios {
  play(() => {
    (con, ann, bo) = (with_cave(), joined("ann"), joined("bo"))
    plan_trip(ann, "Divers", ["The Sump"])
    offers = [ann, con, bo].map(member => listed(member, "Divers"))
    expect offers.map(it => it.may_revise) == [true, false, false]
    expect offers.map(it => it.may_cancel) == [true, true, false]
  })
}

test "only its leader changes a plan, though a controller can cancel it" with scenarios {
  play(() => {
    (con, ann, bo) = (with_cave(), joined("ann"), joined("bo"))
    plan = plan_for(ann, "Divers", ["The Sump"])
    (id, renamed) = (ann.send(Server.plans.add(plan)), Plan { ..plan, name: "Swimmers" })
    revising = Server.plans.revise(id, Edit.of(plan, renamed))
    expect refusal(bo, revising) == "Only its leader can change a party's plan."
    expect refusal(con, revising) == "Only its leader can change a party's plan."
    expect refusal(ann, revising) == ""

    expect refusal(con, Server.plans.cancel(id, Seen.of(plan))).contains("changed since you saw it")
    canceling = Server.plans.cancel(id, Seen.of(renamed))
    expect refusal(bo, canceling) == "Only its leader or a controller can cancel a plan."
    expect refusal(con, canceling) == ""
    expect refusal(ann, canceling) == "That party is no longer on the board."
  })
}

test "a place on a party's way keeps its name and its drop, and can't be removed" with scenarios {
  play(() => {
    con = with_cave()
    _ = con.send(Server.plans.add(plan_for(con, "Divers", ["The Sump"])))
    sump = place(con, "The Sump")
    refused = "The Sump is on the route of Divers, so that has to wait until they're off the board."
    expect refusal(con, Server.survey.remove(sump.id, Seen.of(sump.details))) == refused
    leveling = Edit.of(sump.details, Details { name: "The Sump" })
    expect refusal(con, Server.survey.correct(sump.id, leveling)) == refused
    renaming = Edit.of(sump.details, Details { ..sump.details, name: "Sump One" })
    expect refusal(con, Server.survey.correct(sump.id, renaming)) == refused
  })
}

test "no two parties on the board share a name" with scenarios {
  play(() => {
    con = with_cave()
    _ = con.send(Server.plans.add(plan_for(con, "Divers", ["The Sump"])))
    (diggers, namesake) =
      (plan_for(con, "Diggers", ["The Dig"]), plan_for(con, "DIVERS", ["The Dig"]))
    id = con.send(Server.plans.add(diggers))
    taken = "Another party on the board has that name."
    expect refusal(con, Server.plans.add(namesake)) == taken
    expect refusal(con, Server.plans.revise(id, Edit.of(diggers, namesake))) == taken
  })
}

test "a stray space doesn't let a second party or drop take a name" with scenarios {
  play(() => {
    con = with_cave()
    plan_trip(con, "Red Team", ["The Sump"])
    expect refusal(con, Server.plans.add(plan_for(con, "Red  Team", ["The Dig"])))
      == "Another party on the board has that name."
    twin = Details { name: "Aven", drop: Drop { name: "Big  Pitch", meters: 9 } }
    expect refusal(con, Server.survey.add(none, twin)) == "There's already a drop called Big Pitch."
  })
}

test "each destination depends on just the ropes between it and the surface" with scenarios {
  play(() => {
    con = with_cave()
    for (destination, expected) in [
      ("Rowan Sink", ""),
      ("Crossroads", "Entrance Shaft"),
      ("Sandy Crawl", "Entrance Shaft"),
      ("Straw Gallery", "Entrance Shaft"),
      ("The Grotto", "Entrance Shaft, Crystal Pot"),
      ("Great Hall", "Entrance Shaft, Big Pitch"),
      ("Streamway", "Entrance Shaft, Big Pitch"),
      ("The Sump", "Entrance Shaft, Big Pitch, Wet Pitch"),
      ("The Dig", "Entrance Shaft, Big Pitch, Blind Pot"),
    ] {
      plan_trip(con, destination, [destination])
      expect listed(con, destination).ropes.map(rope => copy rope.name).join(", ") == expected
    }
  })
}

// ## The limit on waiting plans

const too_many = "You have 10 plans waiting, and the limit is 10. Cancel one first."

fn plan_ten(leader: TestClient) {
  for number in 1..=10 { plan_trip(leader, "Trip {number}", ["The Sump"]) }
}

test "a leader's eleventh waiting plan is refused, whatever their role" with scenarios {
  play(() => {
    (_, (ann, _), bo) = (with_cave(), invited("Ann", each(Role.all)), joined("Bo"))
    plan_ten(ann)
    eleventh = Server.plans.add(plan_for(ann, "Diggers", ["The Dig"]))
    expect refusal(ann, eleventh) == too_many
    expect last_entry(ann) == "Planned, Trip 10, by Ann: To The Sump."

    for party in ann.send(Server.board.parties()) {
      change = Edit.of(party.terms.plan, plan_for(ann, party.terms.plan.name, ["Streamway"]))
      expect refusal(ann, Server.plans.revise(party.id, change)) == ""
    }

    plan_trip(bo, "Tourists", ["Great Hall"])
    first = listed(ann, "Trip 1").terms
    ann.send(Server.plans.cancel(first.id, Seen.of(first.plan)))
    expect refusal(ann, eleventh) == ""
  })
}

test "a party underground leaves room for one plan, even if two arrive together" with scenarios {
  play(() => {
    (con, ann) = (with_cave(), joined("Ann"))
    plan_ten(ann)
    con.send(signing_in(con, "Trip 1"))
    requests = ["Red", "Blue"].map(name => Server.plans.add(plan_for(ann, name, ["The Dig"])))
    told = simulate(only: [], () => tasks.map_index(2, i => refusal(ann, requests[i])))
    expect told.sorted() == ["", too_many]
    expect ann.send(Server.board.parties()).size == 11
  })
}

// ## Through the page

test "a new plan is checked against the parties below as it's written" with scenarios, test_tabs {
  play(() => {
    (_, tab) = (busy_day(), joined("Gil").open_tab("/"))
    tab.click("Plan a trip")
    tab.type("Name of the party", "Sherpas")
    tab.paste("Who is going with you", "Hal, Ida,")
    add_destination(tab, "The Sump")
    tab.click("Ask to bring it out: Big Pitch")
    expect tab.texts(css(".verdict p")) == [
      "You'd be held on the surface. Divers has approval to bring out the rope on Wet Pitch.",
      "Leave the rope in. Divers is underground beyond Big Pitch, and needs its rope to get out.",
      "Leave the rope in. Diggers is underground beyond Big Pitch, and needs its rope to get out.",
    ]

    // Big Pitch isn't on the way to the new destination, so it drops out of the plan.
    tab.click(css(".cave .place", text: "The Grotto"))
    tab.click("Remove The Sump")
    expect tab.has_text(css(".verdict"), "There's no rope on Crystal Pot")
    tab.click("We'll rig it: Crystal Pot")
    expect tab.texts(css(".verdict p"))
      == ["As the board stands, these ropes clash with no other party."]

    tab.type("Due out", "2027-03-01T08:00")
    tab.click("Put it on the board")
    expect tab.is_visible("That time has already passed.")
    tab.type("Due out", "2027-03-01T18:30")
    tab.click("Put it on the board")
    expect on_card(tab, "Sherpas", ".facts li")
      == ["The Grotto", "Gil (leader), Hal, and Ida", "Due out Mar 1, 6:30 PM"]
    expect on_card(tab, "Sherpas", ".badge") == ["Clear to go", "Rig it"]
  })
}

// Returns the form for a new plan, in a cave that also has Upper Streamway beyond Sandy Crawl.
fn form_with_two_streamways() -> BrowserTab {
  con = with_cave()
  _ = con.send(Server.survey.add(place(con, "Sandy Crawl").id, Details { name: "Upper Streamway" }))
  con.open_tab("/plan")
}

test "a place's whole name is offered first, and part of one in the survey's order"
    with scenarios, test_tabs {
  play(() => {
    tab = form_with_two_streamways()
    tab.type("Add a destination", "Streamway")
    expect tab.texts(role(:option)) == ["Streamway", "Upper Streamway"]
    tab.type("Add a destination", "Stream")
    expect tab.texts(role(:option)) == ["Upper Streamway", "Streamway"]
  })
}

test "a place's whole name and Enter add that place, or say that it's already there"
    with scenarios, test_tabs {
  play(() => {
    (tab, typed) = (form_with_two_streamways(), each("Streamway", " streamway "))
    for is_repeat in [false, true] {
      tab.type("Add a destination", typed)
      tab.press("enter")
      expect tab.texts(css(".destination")) == ["Streamway"]
      expect tab.texts(css(".rope-choices .rope-name")) == ["Entrance Shaft 18 m", "Big Pitch 42 m"]
      expect tab.is_visible("That place is already a destination.") == is_repeat
    }
  })
}

test "two companions of one name are both on the board" with scenarios, test_tabs {
  play(() => {
    tab = filled_plan_form(with_cave(), "Sherpas", "Crossroads")
    tab.paste("Who is going with you", "Sam, Ida, Sam")
    tab.click("Put it on the board")
    expect on_card(tab, "Sherpas", ".facts li")[1] == "Admin (leader), Sam, Ida, and Sam"
  })
}

test "every companion who is entered is saved, in order, and counted underground"
    with scenarios, test_tabs {
  set_time_limit(2m)
  play(() => {
    con = with_cave()
    names: List<Text> = [each("Sam", "Ida Lee"), each("Sam", "sam"), each("Sam", "Admin")]
    separator = each(", ", ";", "\n")
    tab = filled_plan_form(con, "Sherpas", "Crossroads")
    tab.paste("Who is going with you", names.join(separator) + separator)
    tab.click("Put it on the board")
    expect listed(con, "Sherpas").terms.plan.companions.map(name => Text(name)) == names
    tab.click("Sign in Sherpas")
    tab.click("Sign them in")
    expect tab.texts(css(".tally dd"))[0] == "4"
  })
}

test "a change of plan starts from the saved companions, and counts them as they're typed"
    with scenarios, test_tabs {
  play(() => {
    con = with_cave()
    plan = Plan { ..plan_for(con, "Sherpas", ["Crossroads"]), companions: ["Sam", "Sam"] }
    tab = con.open_tab("/plan/{con.send(Server.plans.add(plan))}")
    expect tab.value("Who is going with you") == "Sam, Sam"
    tab.type("Who is going with you", "Sam, Sam,Ida, ")
    expect tab.value("Who is going with you") == "Sam, Sam,Ida, "
    expect tab.has_text(css(".companions"), "With you, that's 4 people.")
    tab.click("Save the plan")
    expect on_card(tab, "Sherpas", ".facts li")[1] == "Admin (leader), Sam, Sam, and Ida"
  })
}

test "a companion whose name is too long stops the form, and isn't dropped"
    with scenarios, test_tabs {
  play(() => {
    tab = filled_plan_form(with_cave(), "Sherpas", "Crossroads")
    tab.type("Who is going with you", "x".repeat(41))
    tab.click("Put it on the board")
    expect tab.has_text(css("form"), "Enter a name of up to 40 characters.")
  })
}

test "a plan has up to 30 companions, and 500 characters of notes" with scenarios, test_tabs {
  play(() => {
    tab = filled_plan_form(with_cave(), "Sherpas", "Crossroads")
    (label, piece, limit, refused) = each(
      ("Who is going with you", "Sam, ", 30, "List up to 30 companions."),
      ("Notes for the surface", "é", 500, "Keep the notes to 500 characters."),
    )

    tab.type(label, piece.repeat(limit + 1))
    tab.click("Put it on the board")
    expect tab.texts(css(".field-error")) == [refused]
    tab.type(label, piece.repeat(limit))
    tab.click("Put it on the board")
    expect on_card(tab, "Sherpas", ".badge") == ["Clear to go"]
  })
}

test "a tab separates companions" with scenarios, test_tabs {
  play(() => {
    tab = with_cave().open_tab("/plan")
    tab.paste("Who is going with you", "Eve\tFemi")
    expect tab.has_text(css(".companions"), "With you, that's 3 people.")
  })
}

test "a leader who is held picks a nearer destination, and then cancels" with scenarios, test_tabs {
  play(() => {
    (_, tab) = (busy_day(), signed_in("di").open_tab("/"))
    tab.click("Change Late Shift")
    add_destination(tab, "Streamway")
    tab.click("Remove The Sump")
    tab.click("Save the plan")
    expect on_card(tab, "Late Shift", ".badge") == ["Clear to go"]
    tab.click("Cancel trip for Late Shift")
    tab.click("Cancel the trip")
    expect tab.texts(css("[aria-label^=Waiting] h3")) == ["Surveyors"]
  })
}

test "a leader who is still editing is told that the party has gone in" with scenarios, test_tabs {
  play(() => {
    con = busy_day()
    tab = con.open_tab("/")
    tab.click("Change Surveyors")
    con.send(signing_in(con, "Surveyors"))
    expect becomes_true(5s, () => tab.has_text(css("body"), "That party is underground"))
  })
}

test "the form says why an eleventh plan is refused, and keeps it" with scenarios, test_tabs {
  play(() => {
    con = with_cave()
    plan_ten(con)
    tab = filled_plan_form(con, "Sherpas", "Crossroads")
    tab.click("Put it on the board")
    expect tab.is_visible(too_many) and tab.value("Name of the party") == "Sherpas"
  })
}
