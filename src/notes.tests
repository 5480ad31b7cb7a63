// These measure notes on each screen that shows them, since a test's text has no line breaks.
import test_tabs { css }
import server/scenarios { TestClient }
import ../share/cave { Details }
import ../share/party { Plan }
import ./club { line_counts, listed, place, plan_for, screens, with_cave }
import ./main { play }
import ./plans
import ./survey

// Returns the controller. Ledge lies beyond Crossroads, and Divers are going there.
fn with_notes(of_place: Str, of_party: Str) -> TestClient {
  con = with_cave()
  ledge = Details { name: "Ledge", notes: of_place }
  _ = con.send(Server.survey.add(place(con, "Crossroads").id, ledge))
  _ = con.send(Server.plans.add(Plan { ..plan_for(con, "Divers", ["Ledge"]), notes: of_party }))
  con
}

const on_place_card = ".place-card > p"
const on_step_3 = ".directions li:nth-child(3) small"
const on_party_card = ".facts li:nth-child(4)"

test "a place's two lines of notes, and a party's, are two lines on the screen and in print"
    with scenarios, test_tabs {
  play(() => {
    con = with_notes(
      "Unsafe: left bolt\nRight bolt is new",
      "Not taking: radio\nFirst aid kit with Eve",
    )
    (hazards, kit) =
      ("Unsafe: left bolt Right bolt is new", "Not taking: radio First aid kit with Eve")
    sheet: Text = "/parties/{listed(con, "Divers").id}"
    tab = con.open_tab("/")
    tab.set_printing(each(false, true))
    for (address, selector, words) in [
      ("/survey?place={place(con, "Ledge").id}", on_place_card, hazards),
      (copy sheet, on_step_3, hazards),
      (copy sheet, on_party_card, kit),
      ("/", on_party_card, kit),
    ] {
      tab.visit(address)
      expect tab.texts(css(selector)) == [words] and line_counts(tab, css(selector)) == [2]
    }
  })
}

// A form ends each line with \n, but a caller can save any ending.
test "on every screen a note keeps its lines, however they end, and empty ones show as one"
    with scenarios, test_tabs {
  set_time_limit(2m)
  play(() => {
    empty_lines = each(0, 1, 80)
    gap = " \r\n".repeat(empty_lines)
    written = "\nWet\nLoose\r\n{gap}Tight\rCold\u{2028}Low\n"
    con = with_notes(written, written)
    (party_id, place_id) = (listed(con, "Divers").id, place(con, "Ledge").id)
    (tab, note) = (con.open_tab("/"), css(":is(p, li, small)", text: "Wet Loose Tight Cold Low"))
    var shown = List<Int>()
    for (address, _) in screens {
      tab.visit("{address.replace("ID", party_id)}?place={place_id}")
      if tab.count(note) > 0 { shown += line_counts(tab, note) }
    }

    // That's the board, the survey's card, and a sheet's step and card.
    expect shown == List.filled(4, 5 + min(empty_lines, 1))
  })
}
