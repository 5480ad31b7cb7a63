// These read the board back from the page, and compare it with answers worked out by hand.
import test_tabs { css }
import server/scenarios { becomes_true, kill, start, wait }
import ./club {
  busy_day, listed, marking_out, on_card, plan_trip, reporting, rigging_day, signed_in, signing_in,
  with_cave,
}
import ./main { play }

test "an empty board says what to do first, and then that everyone is out"
    with scenarios, test_tabs {
  play(() => {
    tab = signed_in("admin").open_tab("/")
    tab.click("Go to the survey")
    tab.click("Load a sample cave")
    tab.click("Board")
    expect tab.is_visible("Everyone is out.") and tab.is_visible("No trips are planned.")
    expect tab.texts(css(".tally dd")) == ["0", "0", "0", "0", "–"]
  })
}

test "the board lists each party's ropes, and what it's to do with them" with scenarios, test_tabs {
  play(() => {
    tab = busy_day().open_tab("/")
    expect tab.texts(css("[aria-label=Underground] h3")) == ["Diggers", "Photographers", "Divers"]
    expect tab.texts(css("[aria-label^=Waiting] h3")) == ["Surveyors", "Late Shift"]
    expect on_card(tab, "Divers", ".facts li")
      == ["The Sump", "Ann (leader), Eve Marsh, and Femi Oke", "Due out Mar 1, 3:00 PM"]
    expect on_card(tab, "Divers", ".rope-name")
      == ["Entrance Shaft 18 m", "Big Pitch 42 m", "Wet Pitch 15 m"]
    expect on_card(tab, "Divers", ".order") == ["Leave in", "Leave in", "Bring out"]
    expect on_card(tab, "Divers", ".remark small") == [
      "Asked to bring it out, but Diggers is underground beyond Big Pitch, and needs its rope to get out.",
      "Approved, and closed to other parties.",
    ]
    expect on_card(tab, "Photographers", ".rope-name") == ["Entrance Shaft 18 m"]
    expect on_card(tab, "Surveyors", ".badge") == ["Clear to go", "Rig it"]
    expect on_card(tab, "Late Shift", ".badge") == ["Held"]
    expect on_card(tab, "Late Shift", ".alert")
      == ["Can't go in yet. Divers has approval to bring out the rope on Wet Pitch."]
  })
}

test "the drawing colors each rope and each party" with scenarios, test_tabs {
  play(() => {
    tab = busy_day().open_tab("/")
    expect tab.texts(css(".rope.is-needed .name")) == ["Entrance Shaft", "Big Pitch", "Blind Pot"]
    expect tab.texts(css(".rope.is-leaving .name")) == ["Wet Pitch"]
    expect tab.texts(css(".rope.is-missing .name")) == ["Crystal Pot"]
    expect tab.texts(css(".pin.is-underground")) == ["Photographers", "Divers", "Diggers"]
    expect tab.texts(css(".pin.is-waiting")) == ["Surveyors", "Late Shift"]
  })
}

test "a party goes overdue with nobody touching the board, even in a hidden tab"
    with scenarios, test_tabs {
  play(() => {
    tab = busy_day().open_tab("/")
    expect tab.texts(css(".tally dd"))[..5] == ["5", "0", "0", "2", "9:01 AM"]
    expect tab.count(css(".alarms p")) == 0
    is_hidden = each(false, true)
    if is_hidden { tab.hide() }
    wait(150s)
    expect tab.title() == "⚠ 1 overdue or cut off"
    if is_hidden { tab.show() }
    expect tab.texts(css(".alarms p"))
      == ["Diggers is overdue. They went to The Dig, and were due out Mar 1, 9:01 AM."]
    expect tab.texts(css(".tally dd"))
      == ["5", "1", "0", "2", "11:30 AM", "Photographers, in 2 h 27 min"]
    expect on_card(tab, "Diggers", ".badge") == ["1 min overdue"]
    expect on_card(tab, "Photographers", ".badge") == ["2 h 27 min left"]
    expect tab.texts(css(".pin.is-alarm")) == ["Diggers"]
  })
}

test "a countdown is in whole minutes, on either side of the time out" with scenarios, test_tabs {
  play(() => {
    con = with_cave()
    plan_trip(con, "Diggers", ["The Dig"])
    con.send(signing_in(con, "Diggers"))
    due_out = listed(con, "Diggers").terms.plan.due_out
    for (left, words) in [
      (60m + 30s, "1 h 0 min left"),
      (59m + 30s, "59 min left"),
      (30s, "under a minute left"),
      (-30s, "under a minute overdue"),
    ] {
      wait(due_out - left - Clock.now())
      tab = con.open_tab("/")
      expect on_card(tab, "Diggers", ".badge") == [words]
      tab.close()
    }
  })
}

test "a hidden board that can't reach the server says so in its title" with scenarios, test_tabs {
  play(() => {
    tab = busy_day().open_tab("/")
    tab.hide()
    tab.set_network(:offline)
    wait(150s)
    expect tab.title() == "⚠ Board out of date"
  })
}

type Outage = offline | server_down

test "however it loses the server, the board warns until it's back, and then raises the alarm"
    with scenarios, test_tabs {
  play(() => {
    tab = busy_day().open_tab("/")
    (outage, is_hidden) = (each(Outage.all), each(false, true))
    if is_hidden { tab.hide() }
    match outage {
      :offline => tab.set_network(:offline)
      :server_down => kill()
    }

    wait(2m)
    expect tab.title() == "⚠ Board out of date"
    if is_hidden { tab.show() }
    if tab.is_visible("Dismiss") { tab.click("Dismiss") }
    wait(1m)
    expect tab.has_text(css(".outage"), "Check the times out by your own watch.")
    expect tab.title() == "⚠ Board out of date"

    if outage is :server_down { start([]) } else { tab.set_network(:ok) }
    expect becomes_true(1m, () => tab.title() == "⚠ 1 overdue or cut off")
    expect becomes_true(1m, () => not tab.has_text(css("body"), "by your own watch"))
  })
}

test "a rope that goes missing raises an alarm for just those beyond it" with scenarios, test_tabs {
  play(() => {
    con = busy_day()
    tab = con.open_tab("/")
    con.send(marking_out(con, "Divers", removed: ["Big Pitch", "Wet Pitch"]))
    alarm = "Diggers is cut off. There's no rope on Big Pitch."
    expect becomes_true(5s, () => tab.texts(css(".alarms p")) == [alarm])
  })
}

test "a party is cut off when another brings out the rope that it rigged"
    with scenarios, test_tabs {
  play(() => {
    con = rigging_day()
    tab = con.open_tab("/")
    expect tab.count(css(".alarms p")) == 0
    con.send(marking_out(con, "Tourists", removed: ["Big Pitch"]))
    alarm = "Diggers is cut off. There's no rope on Big Pitch."
    expect becomes_true(5s, () => tab.texts(css(".alarms p")) == [alarm])
    expect on_card(tab, "Diggers", ".rope-list .badge") == ["No rope"]
  })
}

test "a party that's overdue and has lost two ropes gets both alarms, naming each rope"
    with scenarios, test_tabs {
  play(() => {
    con = busy_day()
    con.send(marking_out(con, "Divers", removed: ["Big Pitch"]))
    con.send(reporting(con, "Blind Pot", is_in_place: false))
    wait(2m)
    tab = con.open_tab("/")
    expect tab.texts(css(".alarms p")) == [
      "Diggers is cut off. There's no rope on Big Pitch and Blind Pot.",
      "Diggers is overdue. They went to The Dig, and were due out Mar 1, 9:01 AM.",
    ]
    expect tab.title() == "⚠ 1 overdue or cut off"
  })
}

test "a missing rope holds a party on the surface, and raises no alarm for it"
    with scenarios, test_tabs {
  play(() => {
    con = with_cave()
    plan_trip(con, "Diggers", ["The Dig"])
    con.send(reporting(con, "Blind Pot", is_in_place: false))
    tab = con.open_tab("/")
    expect on_card(tab, "Diggers", ".badge") == ["Held", "No rope"]
    expect tab.title() == "Surface board"
  })
}
