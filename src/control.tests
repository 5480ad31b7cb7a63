import calls { Edit }
import test_tabs { css }
import server/scenarios { anonymous, becomes_true, wait }
import ./board
import ./club {
  approving, busy_day, cut_off, entries, ids, invited, joined, last_entry, listed, marking_out,
  on_card, plan_trip, race, refusal, reporting, rigging_day, signed_in, signing_in, steps_of,
  with_cave, withdrawing,
}
import ./main { play }

test "a rope can't be approved with another party beyond it, but others can" with scenarios {
  play(() => {
    (con, ann, bo) = (with_cave(), joined("ann"), joined("bo"))
    plan_trip(ann, "Diggers", ["The Dig"])
    plan_trip(bo, "Divers", ["The Sump"], remove: ["Entrance Shaft", "Big Pitch", "Wet Pitch"])
    con.send(signing_in(con, "Diggers"))
    for rope in ["Entrance Shaft", "Big Pitch"] {
      expect refusal(con, approving(con, "Divers", rope))
        == "Not approved. Diggers is underground beyond {rope}, and needs its rope to get out."
    }

    expect refusal(con, approving(con, "Divers", "Wet Pitch")) == ""
    expect refusal(con, approving(con, "Diggers", "Blind Pot"))
      == "Diggers hasn't asked to bring that rope out."
  })
}

test "an approval closes a rope to other parties, until it's withdrawn" with scenarios {
  play(() => {
    (con, ann, bo) = (with_cave(), joined("ann"), joined("bo"))
    plan_trip(ann, "Divers", ["The Sump"], remove: ["Big Pitch"])
    plan_trip(bo, "Tourists", ["Great Hall"], remove: ["Big Pitch"])
    plan_trip(con, "Novices", ["Crossroads"])
    con.send(approving(con, "Divers", "Big Pitch"))
    closed = "Divers has approval to bring out the rope on Big Pitch."
    expect refusal(con, signing_in(con, "Tourists")) == "Not signed in. {closed}"
    expect refusal(con, approving(con, "Tourists", "Big Pitch")) == "Not approved. {closed}"
    expect refusal(con, signing_in(con, "Novices")) == ""
    con.send(withdrawing(con, "Divers", "Big Pitch"))
    expect refusal(con, signing_in(con, "Tourists")) == ""
  })
}

test "repeating an approval, or withdrawing one that was never given, changes and logs nothing"
    with scenarios {
  play(() => {
    con = with_cave()
    plan_trip(joined("Ann"), "Divers", ["The Sump"], remove: ["Big Pitch", "Wet Pitch"])
    con.send(approving(con, "Divers", "Wet Pitch"))
    earlier = entries(con)
    expect refusal(con, approving(con, "Divers", "Wet Pitch")) == ""
    expect refusal(con, withdrawing(con, "Divers", "Big Pitch")) == ""
    expect listed(con, "Divers").terms.approved == ids(con, ["Wet Pitch"])
    expect entries(con) == earlier
  })
}

test "of an approval and a sign-in that arrive together, exactly one succeeds" with scenarios {
  play(() => {
    (con, ann) = (with_cave(), joined("ann"))
    plan_trip(con, "Divers", ["The Sump"], remove: ["Big Pitch"])
    plan_trip(ann, "Diggers", ["The Dig"])
    race(con, approving(con, "Divers", "Big Pitch"), signing_in(con, "Diggers"))
    is_approved = not listed(con, "Divers").terms.approved.is_empty()
    expect is_approved != (listed(con, "Diggers").status is :underground)
  })
}

test "once a party is underground, its plan and its approvals stand" with scenarios {
  play(() => {
    (con, ann) = (with_cave(), joined("ann"))
    plan_trip(ann, "Divers", ["The Sump"], remove: ["Wet Pitch"])
    con.send(approving(con, "Divers", "Wet Pitch"))
    con.send(signing_in(con, "Divers"))
    expect refusal(con, withdrawing(con, "Divers", "Wet Pitch"))
      == "Divers is underground and can't be told, so the approval stands."
    expect refusal(con, signing_in(con, "Divers")) == "Divers is already underground."

    Terms { id, plan, .. } = listed(ann, "Divers").terms
    stands = "That party is underground, so its plan stands until it's marked out."
    later = Plan { ..plan, due_out: plan.due_out + 1h }
    expect refusal(ann, Server.plans.revise(id, Edit.of(plan, later))) == stands
    for member in [ann, con] {
      expect refusal(member, Server.plans.cancel(id, Seen.of(plan))) == stands
    }
  })
}

test "a new destination drops a plan's approvals, and a new time doesn't" with scenarios {
  play(() => {
    (con, ann) = (with_cave(), joined("ann"))
    plan_trip(ann, "Divers", ["The Sump"], remove: ["Big Pitch"])
    con.send(approving(con, "Divers", "Big Pitch"))
    stale_sign_in = signing_in(con, "Divers")
    Terms { id, plan, .. } = listed(ann, "Divers").terms
    later =
      ann.send(Server.plans.revise(id, Edit.of(plan, Plan { ..plan, due_out: plan.due_out + 1h })))
    expect listed(ann, "Divers").terms.approved.size == 1
    expect refusal(con, stale_sign_in).contains("changed since you saw it")

    elsewhere = Plan { ..later, destinations: ids(ann, ["The Dig"]) }
    _ = ann.send(Server.plans.revise(id, Edit.of(later, elsewhere)))
    expect listed(ann, "Divers").terms.approved.is_empty()
  })
}

test "changing which ropes a party handles drops its approvals" with scenarios {
  play(() => {
    con = with_cave()
    plan_trip(con, "Divers", ["The Sump"], remove: ["Big Pitch"])
    con.send(approving(con, "Divers", "Big Pitch"))
    Terms { id, plan, .. } = listed(con, "Divers").terms
    both = ids(con, ["Big Pitch", "Wet Pitch"])
    changed = if each(true, false) {
      Plan { ..plan, to_rig: both }
    } else {
      Plan { ..plan, to_remove: both }
    }

    _ = con.send(Server.plans.revise(id, Edit.of(plan, changed)))
    expect listed(con, "Divers").terms.approved.is_empty()
  })
}

test "listing the same ropes in another order keeps a plan's approvals" with scenarios {
  play(() => {
    con = with_cave()
    both: [Str] = ["Big Pitch", "Wet Pitch"]
    plan_trip(con, "Divers", ["The Sump"], remove: both, rig: both)
    con.send(approving(con, "Divers", "Big Pitch"))
    Terms { id, plan, .. } = listed(con, "Divers").terms
    reordered = Plan {
      ..plan,
      to_remove: plan.to_remove.reversed(),
      to_rig: plan.to_rig.reversed(),
    }

    _ = con.send(Server.plans.revise(id, Edit.of(plan, reordered)))
    expect listed(con, "Divers").terms.approved == ids(con, ["Big Pitch"])
  })
}

test "a party isn't signed in with a doubtful time out, or while its leader is below"
    with scenarios {
  play(() => {
    con = with_cave()
    plan_trip(con, "Dawdlers", ["Crossroads"], lasting: 1m)
    plan_trip(con, "Campers", ["Crossroads"], lasting: 169h)
    plan_trip(con, "First", ["Crossroads"], lasting: 167h)
    plan_trip(con, "Second", ["Crossroads"])
    wait(2m)
    expect refusal(con, signing_in(con, "Dawdlers")).contains("The time out has already passed")
    expect refusal(con, signing_in(con, "Campers")).contains("The time out is over a week away.")
    con.send(signing_in(con, "First"))
    expect refusal(con, signing_in(con, "Second")).contains("still underground with First.")
  })
}

test "neither a leader nor a stranger can make a controller's decisions" with scenarios {
  play(() => {
    (_, ann) = (with_cave(), joined("ann"))
    plan_trip(ann, "Divers", ["The Sump"], remove: ["Wet Pitch"])
    for call in [
      approving(ann, "Divers", "Wet Pitch"),
      withdrawing(ann, "Divers", "Wet Pitch"),
      signing_in(ann, "Divers"),
      marking_out(ann, "Divers"),
      reporting(ann, "Wet Pitch", is_in_place: false),
    ] {
      expect refusal(ann, call).starts_with("Only a controller can")
      expect anonymous().send(call) fails e and e.kind is :signed_out
    }

    expect anonymous().send(Server.board.parties()) fails e and e.kind is :signed_out
  })
}

// ## Through the page

test "a controller approves, briefs and signs in a party, and later marks it out"
    with scenarios, test_tabs {
  play(() => {
    tab = busy_day().open_tab("/")
    tab.click("Approve Crystal Pot for Surveyors")
    tab.click("Withdraw Crystal Pot from Surveyors")
    expect on_card(tab, "Surveyors", ".order") == ["Leave in", "Leave in"]
    tab.click("Approve Crystal Pot for Surveyors")
    tab.click("Sign in Surveyors")
    expect tab.texts(css(".briefing li")) == [
      "Leave the rope in on Entrance Shaft.",
      "Rig Crystal Pot, and bring the rope out again.",
      "Be out by Mar 1, 1:00 PM.",
    ]
    tab.click("Sign them in")
    expect tab.is_visible("Surveyors is signed in.")

    tab.click("Mark out Surveyors")
    expect tab.is_checked("Brought out Crystal Pot")
    is_left = each(true, false)
    if is_left { tab.click("Left Crystal Pot rigged") }
    tab.click("They're all out")
    expect tab.is_visible("Surveyors is out.")
    expect (tab.count(css(".rope.is-missing")) == 0) == is_left
    tab.click("Logbook")
    expect tab.is_visible("On time. {if is_left { "Rigged" } else { "Brought out" }} Crystal Pot.")
  })
}

test "a party that was to rig a drop is marked out as having brought its rope out"
    with scenarios, test_tabs {
  play(() => {
    con = rigging_day()
    tab = con.open_tab("/")
    tab.click("Mark out Tourists")
    tab.click("Brought out Big Pitch, without approval")
    tab.click("They're all out")
    expect tab.texts(css(".alarms p")) == ["Diggers is cut off. There's no rope on Big Pitch."]
    expect tab.title() == "⚠ 1 overdue or cut off"
    expect last_entry(con)
      == "Marked out, Tourists, by Admin: On time. Without approval, brought out Big Pitch."
  })
}

test "a party is marked out as having left a drop rigged, even one that had cut it off"
    with scenarios, test_tabs {
  play(() => {
    con = rigging_day()
    if each(false, true) { con.send(reporting(con, "Big Pitch", is_in_place: false)) }
    tab = con.open_tab("/")
    tab.click("Mark out Tourists")
    tab.click("Left Big Pitch rigged")
    tab.click("They're all out")
    expect tab.count(css(".rope.is-missing")) == 0 and tab.count(css(".alarms p")) == 0
    expect last_entry(con) == "Marked out, Tourists, by Admin: On time. Rigged Big Pitch."
  })
}

test "a marking out doesn't end an alarm that was raised while its dialog was open"
    with scenarios, test_tabs {
  play(() => {
    con = rigging_day()
    tab = con.open_tab("/")
    tab.click("Mark out Tourists")
    tab.click("Left Big Pitch rigged")
    expect tab.count(css("dialog .alert")) == 0

    // The news may reach the page before the press, or be ahead of it only at the server.
    if each(true, false) {
      con.send(reporting(con, "Big Pitch", is_in_place: false))
      wait(5s)
      tab.click("They're all out")
    } else {
      tab.set_network(:late_request(2s), only: "/_calls/control/mark_out")
      tab.click("They're all out")
      con.send(reporting(con, "Big Pitch", is_in_place: false))
      wait(5s)
      tab.set_network(:ok)
    }

    expect cut_off(con) == ["Diggers", "Tourists"]
    expect tab.has_text(css("dialog"), "changed since you")
    expect tab.has_text(css("dialog .alert"), "recorded as gone since they went in")
    expect tab.is_checked("Left Big Pitch rigged")
    tab.click("Neither, so record nothing for Big Pitch")
    tab.click("They're all out")
    expect tab.is_visible("Tourists is out.") and cut_off(con) == ["Diggers"]
  })
}

test "news of a rope from before the dialog opened doesn't hold up a marking out"
    with scenarios, test_tabs {
  play(() => {
    con = rigging_day()
    tab = con.open_tab("/")
    con.send(reporting(con, "Big Pitch", is_in_place: false))
    wait(5s)
    for party in ["Tourists", "Diggers"] {
      tab.click("Mark out {party}")
      tab.click("Left Big Pitch rigged")
      tab.click("They're all out")
      expect tab.is_visible("{party} is out.")
    }
  })
}

test "with no approval the answer starts at neither, which changes nothing"
    with scenarios, test_tabs {
  play(() => {
    con = rigging_day()
    tab = con.open_tab("/")

    // An answer about another party mustn't carry over.
    tab.click("Mark out Diggers")
    tab.click("Left Big Pitch rigged")
    tab.click("Not yet")

    tab.click("Mark out Tourists")
    expect tab.is_checked("Neither, so record nothing for Big Pitch")
    tab.click("They're all out")
    expect tab.texts(css(".rope.is-missing .name")) == ["Big Pitch"]
    expect on_card(tab, "Diggers", ".rope-list .badge") == ["Rig it"]
    expect tab.count(css(".alarms p")) == 0
    expect last_entry(con) == "Marked out, Tourists, by Admin: On time."
  })
}

test "each drop that a party was to rig has its own answer, even if it's listed as rigged"
    with scenarios, test_tabs {
  play(() => {
    con = with_cave()
    drops: [Str] = ["Entrance Shaft", "Big Pitch", "Wet Pitch"]
    con.send(reporting(con, "Big Pitch", is_in_place: false))
    plan_trip(con, "Divers", ["The Sump"], remove: ["Wet Pitch"], rig: drops)
    con.send(approving(con, "Divers", "Wet Pitch"))
    con.send(signing_in(con, "Divers"))
    tab = con.open_tab("/")
    tab.click("Mark out Divers")
    expect tab.count(css("dialog [type=radio]")) == 9
    tab.click("Left Big Pitch rigged")
    tab.click("They're all out")
    expect tab.texts(css(".rope.is-missing .name")) == ["Wet Pitch"]
    expect last_entry(con)
      == "Marked out, Divers, by Admin: On time. Brought out Wet Pitch. Rigged Big Pitch."
  })
}

test "a rope can be marked as brought out, whatever it's listed as and whoever was to rig it"
    with scenarios, test_tabs {
  play(() => {
    con = with_cave()
    plan_trip(joined("ann"), "Tourists", ["Great Hall"], rig: ["Big Pitch"][..each(0, 1)])
    plan_trip(con, "Relief", ["The Dig"], rig: ["Big Pitch"])
    con.send(signing_in(con, "Tourists"))
    con.send(reporting(con, "Big Pitch", is_in_place: each(true, false)))
    con.send(signing_in(con, "Relief"))
    tab = con.open_tab("/")
    tab.click("Mark out Tourists")
    tab.click("Brought out Big Pitch, without approval")
    tab.click("They're all out")
    expect tab.texts(css(".alarms p")) == ["Relief is cut off. There's no rope on Big Pitch."]
  })
}

test "an approved rope that went missing isn't taken to have been brought out"
    with scenarios, test_tabs {
  play(() => {
    con = busy_day()
    con.send(reporting(con, "Wet Pitch", is_in_place: false))
    tab = con.open_tab("/")
    tab.click("Mark out Divers")
    tab.click("They're all out")
    expect last_entry(con) == "Marked out, Divers, by Admin: On time."
  })
}

test "an approved rope is recorded as out, once, whatever the network does"
    with scenarios, test_tabs {
  play(() => {
    tab = busy_day().open_tab("/")
    expect tab.is_disabled("Sign in Late Shift")
    tab.click("Mark out Divers")
    expect tab.is_checked("Brought out Wet Pitch")
    expect not tab.is_checked("Brought out Big Pitch, without approval")
    tab.set_network(
      each(:lost_request(1), :lost_reply(1), :repeat(2s)),
      only: "/_calls/control/mark_out",
    )
    tab.click("They're all out")
    expect becomes_true(20s, () => tab.is_visible("Divers is out."))
    wait(3s)
    expect tab.texts(css(".rope.is-missing .name")) == ["Crystal Pot", "Wet Pitch"]
  })
}

test "a rope can be approved for a returning party once the one beyond is out"
    with scenarios, test_tabs {
  play(() => {
    con = busy_day()
    con.send(marking_out(con, "Diggers"))
    tab = con.open_tab("/")
    expect tab.is_visible("Asked to bring it out. Approving that would hold up Late Shift.")
    tab.click("Approve Big Pitch for Divers")
    tab.click("Approve anyway")
    expect on_card(tab, "Divers", ".order") == ["Leave in", "Bring out", "Bring out"]
    expect on_card(tab, "Divers", "button") == ["Mark out"]
  })
}

test "a sign-in that another controller's approval overtakes is refused, with the reason"
    with scenarios, test_tabs {
  play(() => {
    (con, (second, _)) = (with_cave(), invited("flo", :controller))
    plan_trip(con, "Divers", ["The Sump"], remove: ["Big Pitch"])
    plan_trip(second, "Diggers", ["The Dig"])
    tab = second.open_tab("/")
    tab.click("Sign in Diggers")
    tab.set_network(:late_request(2s), only: "/_calls/control/sign_in")
    tab.click("Sign them in")
    con.send(approving(con, "Divers", "Big Pitch"))
    reason = "Not signed in. Divers has approval to bring out the rope on Big Pitch."
    expect becomes_true(5s, () => tab.is_visible(reason))
    expect listed(con, "Diggers").status is :waiting
  })
}

test "a leader underground has no buttons on the board" with scenarios, test_tabs {
  play(() => {
    _ = busy_day()
    expect signed_in("ann").open_tab("/").count(css(".party button")) == 0
  })
}

test "a trip that passes no drop is told of no rope, and asked about none"
    with scenarios, test_tabs {
  play(() => {
    con = with_cave()
    plan_trip(con, "Novices", ["Rowan Sink"])
    expect steps_of(con, "Novices")
      == ["To Rowan Sink. Destination The gate key hangs in the hut.", "To the surface."]
    tab = con.open_tab("/")
    expect on_card(tab, "Novices", ".rope-list li") == ["No ropes on this route."]
    tab.click("Sign in Novices")
    expect tab.texts(css(".briefing li")) == ["Be out by Mar 1, 1:00 PM."]
    tab.click("Sign them in")
    tab.click("Mark out Novices")
    expect tab.is_visible("They're all out") and tab.count(css("dialog :is(fieldset, input)")) == 0
  })
}

test "a party's card and its refused sign-in give all of the reasons, in one order"
    with scenarios, test_tabs {
  play(() => {
    (con, ann) = (with_cave(), joined("Ann"))
    plan_trip(ann, "First", ["Crossroads"])
    con.send(signing_in(con, "First"))
    plan_trip(joined("Bo"), "Divers", ["The Sump"], remove: ["Wet Pitch"])
    con.send(approving(con, "Divers", "Wet Pitch"))
    con.send(reporting(con, "Big Pitch", is_in_place: false))
    plan_trip(ann, "Second", ["The Sump"], lasting: 169h)
    reasons = [
      "There's no rope on Big Pitch, and the plan doesn't include rigging it.",
      "Divers has approval to bring out the rope on Wet Pitch.",
      "The leader is still underground with First.",
      "The time out is over a week away.",
    ].join(" ")
    expect on_card(con.open_tab("/"), "Second", ".alert") == ["Can't go in yet. {reasons}"]
    expect refusal(con, signing_in(con, "Second")) == "Not signed in. {reasons}"
  })
}
