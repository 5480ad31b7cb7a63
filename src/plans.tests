import server/scenarios { wait }
import ../share/cave { Details }
import ./account { joined }
import ./club { place, plan_for, refusal, with_cave }
import ./main { play }

test "a plan names only ropes on its way, each once, and a time that's still to come"
    with scenarios {
  play(() => {
    (_, ann) = (with_cave(), joined("ann"))
    off_route = "Choose only from the ropes on the way to Streamway."
    for name in ["Crystal Pot", "Wet Pitch", "Streamway", "Big Pitch"] {
      removing = plan_for(ann, "Divers", "Streamway", remove: ["Big Pitch", name])
      rigging = plan_for(ann, "Divers", "Streamway", rig: ["Big Pitch", name])
      expect refusal(ann, Server.plans.add(removing)) == off_route
      expect refusal(ann, Server.plans.add(rigging)) == off_route
    }

    plan = plan_for(ann, "Divers", "Streamway", remove: ["Big Pitch"], lasting: 1m)
    expect refusal(ann, Server.plans.add(plan)) == ""
    expect refusal(ann, Server.plans.add(Plan { ..plan, destination: "nowhere" }))
      == "That place is no longer on the survey."
    wait(2m)
    expect refusal(ann, Server.plans.add(plan)) == "That time has already passed."
  })
}

test "only its leader changes a plan, though a controller can cancel it" with scenarios {
  play(() => {
    (con, ann, bo) = (with_cave(), joined("ann"), joined("bo"))
    plan = plan_for(ann, "Divers", "The Sump")
    (id, renamed) = (ann.send(Server.plans.add(plan)), Plan { ..plan, name: "Swimmers" })
    revising = Server.plans.revise(id, Edit.of(plan, renamed))
    expect refusal(bo, revising) == "Only its leader can change a party's plan."
    expect refusal(con, revising) == "Only its leader can change a party's plan."
    expect refusal(ann, revising) == ""

    expect refusal(con, Server.plans.cancel(id, Seen.of(plan))).contains("changed since you saw it")
    canceling = Server.plans.cancel(id, Seen.of(renamed))
    expect refusal(bo, canceling) == "Only its leader or a controller can cancel a plan."
    expect refusal(con, canceling) == ""
    expect refusal(ann, canceling) == "That party is no longer on the board."
  })
}

test "a place on a party's way can be renamed, but keeps its drop and can't be removed"
    with scenarios {
  play(() => {
    con = with_cave()
    _ = con.send(Server.plans.add(plan_for(con, "Divers", "The Sump")))
    sump = place(con, "The Sump")
    refused = "The Sump is on the route of Divers, so that has to wait until they're off the board."
    expect refusal(con, Server.survey.remove(sump.id, Seen.of(sump.details))) == refused
    leveling = Edit.of(sump.details, Details { name: "The Sump" })
    expect refusal(con, Server.survey.correct(sump.id, leveling)) == refused
    renaming = Edit.of(sump.details, Details { ..sump.details, name: "Sump One" })
    expect refusal(con, Server.survey.correct(sump.id, renaming)) == ""
  })
}
