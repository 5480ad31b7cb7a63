// These work the dialogs whose decisions can't be undone, by the keyboard.
import test_tabs { BrowserTab, css }
import server/scenarios { TestClient, wait }
import ./board
import ./club {
  approvals, entries, joined, listed, place, plan_trip, signing_in, with_cave, with_photographers,
}
import ./main { play }
import ./survey

// Returns the controller. Photographers are underground at The Grotto.
fn with_photographers_below(remove: [Str] = []) -> TestClient {
  con = with_cave()
  plan_trip(joined("Ann"), "Photographers", ["The Grotto"], remove)
  con.send(signing_in(con, "Photographers"))
  con
}

fn press_repeatedly(tab: BrowserTab, button: Str, key: Str, times: Int) {
  tab.focus(button)
  for _ in 0..times {
    tab.press(key)
    wait(150ms)
  }
}

fn tab_to(tab: BrowserTab, target: Str) {
  for _ in 0..10 {
    if not tab.is_focused(target) { tab.press("tab") }
  }

  expect tab.is_focused(target)
}

test "repeating the key that opens a marking out saves nothing and ticks nothing"
    with scenarios, test_tabs {
  play(() => {
    con = with_photographers_below()
    (tab, earlier) = (con.open_tab("/"), entries(con))
    press_repeatedly(tab, "Mark out Photographers", each("enter", "space"), each(2, 3))
    expect entries(con) == earlier and listed(con, "Photographers").status is :underground
    expect tab.count(css("dialog :checked")) == 0
  })
}

test "Enter on a rope's box sends nothing, and on the confirming button marks them out"
    with scenarios, test_tabs {
  play(() => {
    con = with_photographers_below()
    (tab, earlier) = (con.open_tab("/"), entries(con))
    tab.press_in("Mark out Photographers", "enter")
    tab_to(tab, "Brought out Entrance Shaft, without approval")
    tab.press("enter")
    expect entries(con) == earlier
    tab_to(tab, "They're all out")
    tab.press("enter")
    expect tab.is_visible("Photographers is out.") and con.send(Server.board.parties()).is_empty()
  })
}

test "repeating the key that opens a briefing signs nobody in, and leaves its box ticked"
    with scenarios, test_tabs {
  play(() => {
    con = with_photographers()
    tab = con.open_tab("/")
    press_repeatedly(tab, "Sign in Photographers", each("enter", "space"), 2)
    expect listed(con, "Photographers").status is :waiting
    expect approvals(con, "Photographers").is_empty()
    expect tab.is_checked("Approve their own ropes")
    tab_to(tab, "Sign them in")
    tab.press("enter")
    expect listed(con, "Photographers").status is :underground
    expect approvals(con, "Photographers") == ["Crystal Pot"]
  })
}

test "repeating the key that opens any other question doesn't answer yes"
    with scenarios, test_tabs {
  play(() => {
    con = with_photographers_below(remove: ["Crystal Pot"])
    plan_trip(con, "Divers", ["The Sump"])
    (address, button) = each(
      ("/", "Approve Crystal Pot for Photographers"),
      ("/", "Cancel trip for Divers"),
      ("/survey?place={place(con, "The Dig").id}", "Remove"),
    )

    (tab, earlier) = (con.open_tab(address), entries(con))
    press_repeatedly(tab, button, each("enter", "space"), 2)
    expect entries(con) == earlier and con.send(Server.survey.places()).size == 9
  })
}

// ## Any keys

table Key     | chord: Str    | moves_focus: Bool {
  enter       | "enter"       | false
  shift_enter | "shift+enter" | false
  space       | "space"       | false
  down        | "down"        | false
  forward     | "tab"         | true
  back        | "shift+tab"   | true
}

type Keys = List<Key> where it.size <= 12

fn answers(tab: BrowserTab) -> List<Text> { tab.texts(css("dialog label:has(:checked)")) }

test "only a dialog's confirming button saves it, and no answer changes until the focus is moved" (
  is_marking_out: Bool,
  opens_by_space: Bool,
  keys: Keys,
) with scenarios, test_tabs {
  set_time_limit(2m)
  play(() => {
    // Their briefing has a box, and their marking out has both a box and radio buttons.
    con = with_photographers()
    if is_marking_out { con.send(signing_in(con, "Photographers")) }
    (tab, earlier) = (con.open_tab("/"), entries(con))
    (opening, confirming) = if is_marking_out {
      ("Mark out", "They're all out")
    } else {
      ("Sign in", "Sign them in")
    }

    tab.press_in("{opening} Photographers", if opens_by_space { "space" } else { "enter" })
    first_answers = answers(tab)
    var has_moved = false
    for key in keys {
      is_confirming =
        has_moved and tab.is_focused(confirming) and key is :enter | :shift_enter | :space
      tab.press(key.chord)
      expect (entries(con) != earlier) == is_confirming
      if tab.count(css("dialog[open]")) == 0 { return }
      has_moved = has_moved or key.moves_focus
      expect has_moved or answers(tab) == first_answers
    }
  })
}
