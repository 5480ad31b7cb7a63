// These read a sign-in's briefing back from the page, and check what a press then does.
import test_tabs { BrowserTab, css }
import server/scenarios { TestClient, becomes_true, wait }
import ./club {
  approvals, approving, entries, invited, joined, listed, numbers_with, on_card, plan_trip,
  redirect, reporting, signing_in, steps_of, with_cave, with_divers, with_photographers,
  with_riggers,
}
import ./main { play }

const box = "Approve their own ropes"
const could_approve = "They've asked for a rope that you could still approve."

fn briefing_of(con: TestClient, party: Str) -> BrowserTab {
  tab = con.open_tab("/")
  tab.click("Sign in {party}")
  tab
}

fn lines(tab: BrowserTab) -> List<Text> { tab.texts(css(".briefing li")) }
fn warnings(tab: BrowserTab) -> List<Text> { tab.texts(css("dialog .warning")) }
fn boxes(tab: BrowserTab) -> Int { tab.count(css("dialog [type=checkbox]")) }

test "a rope that's climbed twice is only to come out on the last climb" with scenarios, test_tabs {
  play(() => {
    con = with_riggers()
    tab = briefing_of(con, "Riggers")
    expect boxes(tab) == 0
    expect lines(tab) == [
      "Leave the rope in on Entrance Shaft.",
      "Bring out the rope on Big Pitch. Wait until your last climb of it.",
      "Bring out the rope on Wet Pitch.",
      "Leave the rope in on Crystal Pot.",
      "Leave the rope in on Blind Pot.",
      "Be out by Mar 1, 1:00 PM.",
    ]

    redirect(con, "Riggers", ["The Sump", "The Dig", "The Grotto"])
    expect lines(briefing_of(con, "Riggers"))[1..3]
      == ["Bring out the rope on Big Pitch.", "Bring out the rope on Wet Pitch."]
  })
}

test "so is an own rope, while the box is ticked" with scenarios, test_tabs {
  play(() => {
    con = with_cave()
    con.send(reporting(con, "Big Pitch", is_in_place: false))
    pitch: [Str] = ["Big Pitch"]
    plan_trip(con, "Riggers", ["The Sump", "The Grotto", "The Dig"], remove: pitch, rig: pitch)
    tab = briefing_of(con, "Riggers")
    expect lines(tab)[1]
      == "Rig Big Pitch, and bring the rope out again. Wait until your last climb of it."
    tab.click(box)
    expect lines(tab)[1] == "Rig Big Pitch, and leave the rope in."
  })
}

test "one press approves a party's own rope and signs it in, whatever the network does"
    with scenarios, test_tabs {
  play(() => {
    con = with_photographers()
    (tab, earlier) =
      (briefing_of(invited("Flo", :controller).0, "Photographers"), entries(con).size)
    expect tab.is_checked(box) and warnings(tab).is_empty()
    expect lines(tab)[1] == "Rig Crystal Pot, and bring the rope out again."
    tab.set_network(each(:ok, :lost_reply(1), :repeat(2s)), only: "/_calls/control/sign_in")
    tab.click("Sign them in")
    expect becomes_true(20s, () => tab.is_visible("Photographers is signed in."))
    wait(3s)
    expect entries(con)[earlier..] == [
      "Removal approved, Photographers, by Flo: May bring out Crystal Pot.",
      "Signed in, Photographers, by Flo: Ann went to The Grotto. May bring out Crystal Pot.",
    ]

    expect on_card(tab, "Photographers", ".order") == ["Leave in", "Bring out"]
    steps = steps_of(con, "Photographers")
    expect numbers_with(steps, "Rig Crystal Pot.") == [5]
    expect numbers_with(steps, "Bring out the rope on Crystal Pot.") == [6]
    tab.click("Mark out Photographers")
    expect tab.is_checked("Brought out Crystal Pot")
  })
}

test "with the box unticked, a sign-in approves nothing" with scenarios, test_tabs {
  play(() => {
    con = with_photographers()
    (tab, earlier) = (briefing_of(con, "Photographers"), entries(con).size)
    tab.click(box)
    expect lines(tab)[1] == "Rig Crystal Pot, and leave the rope in."
    expect warnings(tab) == [could_approve]
    tab.click("Sign them in")
    expect approvals(con, "Photographers").is_empty()
    expect entries(con)[earlier..]
      == ["Signed in, Photographers, by Admin: Ann went to The Grotto."]
  })
}

test "the box starts ticked each time, and can be ticked again" with scenarios, test_tabs {
  play(() => {
    con = with_photographers()
    tab = briefing_of(con, "Photographers")
    tab.click(box)
    match each(0, 1, 2) {
      0 => tab.click(box)
      1 => tab.click("Not yet")
      else => tab.reload()
    }

    if boxes(tab) == 0 { tab.click("Sign in Photographers") }
    expect tab.is_checked(box) and warnings(tab).is_empty()
    tab.click("Sign them in")
    expect approvals(con, "Photographers") == ["Crystal Pot"]
  })
}

test "the box leaves out ropes that are in place, not asked for or already approved"
    with scenarios, test_tabs {
  play(() => {
    con = with_divers()
    con.send(approving(con, "Divers", "Big Pitch"))
    (tab, earlier) = (briefing_of(con, "Divers"), entries(con).size)
    expect boxes(tab) == 1 and warnings(tab) == [could_approve]
    expect lines(tab)[..4] == [
      "Leave the rope in on Entrance Shaft.",
      "Rig Big Pitch, and bring the rope out again.",
      "Rig Wet Pitch, and bring the rope out again.",
      "Rig Blind Pot, and leave the rope in.",
    ]
    tab.click("Sign them in")
    expect approvals(con, "Divers") == ["Big Pitch", "Wet Pitch"]
    expect entries(con)[earlier..] == [
      "Removal approved, Divers, by Admin: May bring out Wet Pitch.",
      "Signed in, Divers, by Admin: Ann went to The Sump, then The Dig. May bring out Big Pitch, Wet Pitch.",
    ]
  })
}

test "the briefing says who the approval would hold up, and they're then held"
    with scenarios, test_tabs {
  play(() => {
    con = with_photographers()
    plan_trip(joined("Bo"), "Tourists", ["The Grotto"], rig: ["Crystal Pot"])
    tab = briefing_of(con, "Photographers")
    expect tab.texts(css(".party .badge.end")) == ["Clear to go", "Clear to go"]
    expect warnings(tab) == ["The approval would hold up Tourists."]
    tab.click(box)
    expect warnings(tab) == [could_approve]
    tab.click(box)
    tab.click("Sign them in")
    expect on_card(tab, "Tourists", ".badge.end") == ["Held"]
  })
}

test "it names each party once, and none that only passes other ropes" with scenarios, test_tabs {
  play(() => {
    con = with_divers()
    plan_trip(con, "Novices", ["Crossroads"])
    plan_trip(con, "Swimmers", ["The Sump"], rig: ["Big Pitch", "Wet Pitch"])
    plan_trip(con, "Tourists", ["Great Hall"], rig: ["Big Pitch"])
    expect warnings(briefing_of(con, "Divers"))
      == ["The approval would hold up Swimmers and Tourists.", could_approve]
  })
}

test "a party is told to leave in an own rope that another is beyond" with scenarios, test_tabs {
  play(() => {
    con = with_photographers()
    plan_trip(joined("Bo"), "Tourists", ["The Grotto"], rig: ["Crystal Pot"])
    con.send(signing_in(con, "Tourists"))
    tab = briefing_of(con, "Photographers")
    expect boxes(tab) == 0 and lines(tab)[1] == "Rig Crystal Pot, and leave the rope in."
    tab.click("Sign them in")
    expect tab.is_visible("Photographers is signed in.")
    expect approvals(con, "Photographers").is_empty()
  })
}

test "a press is refused if the rope was reported in place after the briefing opened"
    with scenarios, test_tabs {
  play(() => {
    (con, (flo, _)) = (with_photographers(), invited("Flo", :controller))
    (tab, earlier) = (briefing_of(con, "Photographers"), entries(con).size)

    // The news may reach the page before the press, or be ahead of it only at the server.
    if each(true, false) {
      flo.send(reporting(flo, "Crystal Pot", is_in_place: true))
      wait(5s)
      tab.click("Sign them in")
    } else {
      tab.set_network(:late_request(2s), only: "/_calls/control/sign_in")
      tab.click("Sign them in")
      flo.send(reporting(flo, "Crystal Pot", is_in_place: true))
      wait(5s)
      tab.set_network(:ok)
    }

    expect tab.has_text(css("dialog"), "changed since you")
    expect listed(con, "Photographers").status is :waiting and entries(con).size == earlier + 1
    expect approvals(con, "Photographers").is_empty()
    expect boxes(tab) == 0 and lines(tab)[1] == "Leave the rope in on Crystal Pot."
    tab.click("Sign them in")
    expect tab.is_visible("Photographers is signed in.")
    expect approvals(con, "Photographers").is_empty()
  })
}

test "a box that appears while the briefing is open stops one press" with scenarios, test_tabs {
  play(() => {
    con = with_photographers()
    con.send(reporting(con, "Crystal Pot", is_in_place: true))
    tab = con.open_tab("/")
    is_open = each(true, false)
    if is_open { tab.click("Sign in Photographers") }
    con.send(reporting(con, "Crystal Pot", is_in_place: false))
    wait(5s)
    tab.click(if is_open { "Sign them in" } else { "Sign in Photographers" })
    expect tab.is_checked(box) and listed(con, "Photographers").status is :waiting
    tab.click("Sign them in")
    expect approvals(con, "Photographers") == ["Crystal Pot"]
  })
}

test "news of an own rope doesn't stop a press with the box unticked" with scenarios, test_tabs {
  play(() => {
    con = with_divers()
    tab = briefing_of(con, "Divers")
    tab.click(box)
    con.send(reporting(con, "Wet Pitch", is_in_place: true))
    wait(5s)
    expect not tab.is_checked(box)
    tab.click("Sign them in")
    expect tab.is_visible("Divers is signed in.") and approvals(con, "Divers").is_empty()
  })
}
