// These measure notes on each screen that shows them, since a test's text has no line breaks.
import test_tabs { BrowserTab, css }
import server/scenarios { TestClient }
import ../share/cave { Details }
import ../share/party { Plan }
import ./club { listed, place, plan_for, with_cave }
import ./main { play }
import ./plans
import ./survey

// Returns the controller. Ledge lies beyond Crossroads, and Divers are going there.
fn with_notes(of_place: Str, of_party: Str) -> TestClient {
  con = with_cave()
  ledge = Details { name: "Ledge", notes: of_place }
  _ = con.send(Server.survey.add(place(con, "Crossroads").id, ledge))
  _ = con.send(Server.plans.add(Plan { ..plan_for(con, "Divers", "Ledge"), notes: of_party }))
  con
}

// A line of any note is about 20 pixels high.
fn line_count(tab: BrowserTab, target: Str) -> Int {
  (tab.bounding_box(target).height / 20.0).round().to_int() else panic("a height is finite")
}

const on_place_card = ".place-card > p"
const on_step_3 = ".directions li:nth-child(3) small"
const on_party_card = ".facts li:nth-child(4)"

test "a place's two lines of notes, and a party's, are two lines on the screen and in print"
    with scenarios, test_tabs {
  play(() => {
    con = with_notes(
      "Unsafe: left bolt\nRight bolt is new",
      "Not taking: radio\nFirst aid kit with Eve",
    )
    (hazards, kit) =
      ("Unsafe: left bolt Right bolt is new", "Not taking: radio First aid kit with Eve")
    sheet: Text = "/parties/{listed(con, "Divers").id}"
    tab = con.open_tab("/")
    tab.set_printing(each(false, true))
    for (address, selector, words) in [
      ("/survey?place={place(con, "Ledge").id}", on_place_card, hazards),
      (copy sheet, on_step_3, hazards),
      (copy sheet, on_party_card, kit),
      ("/", on_party_card, kit),
    ] {
      tab.visit(address)
      expect tab.texts(css(selector)) == [words] and line_count(tab, css(selector)) == 2
    }
  })
}
