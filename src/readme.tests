import test_tabs { css, open_tab }
import server/scenarios
import ./club { on_card, sign_in_by_form }
import ./main { play }

test "README.md's first trip goes as it says" with scenarios, test_tabs {
  play(() => {
    tab = open_tab("/")
    sign_in_by_form(tab, "admin", "a-password")
    for button in ["Go to the survey", "Load a sample cave", "Board", "Plan a trip"] {
      tab.click(button)
    }

    tab.type("Name of the party", "Divers")
    tab.type("Add a destination", "The Sump")
    tab.press("enter")
    tab.type("Due out", "2027-03-01T13:00")
    tab.click("Ask to bring it out: Wet Pitch")
    tab.click("Put it on the board")
    expect on_card(tab, "Divers", ".order") == ["Leave in", "Leave in", "Leave in"]
    tab.click("Approve Wet Pitch for Divers")
    expect on_card(tab, "Divers", ".order") == ["Leave in", "Leave in", "Bring out"]

    tab.click("Sign in Divers")
    expect tab.is_visible("Bring out the rope on Wet Pitch.")
    tab.click("Sign them in")
    tab.click("Mark out Divers")
    expect tab.is_checked("Brought out Wet Pitch")
    tab.click("They're all out")
    expect tab.is_visible("Everyone is out.")
    expect tab.texts(css(".rope.is-missing .name")) == ["Wet Pitch"]

    tab.click("Logbook")
    details = tab.texts(css("tbody td:nth-child(4)"))
    expect details.size == 4 and details[0] == "On time. Brought out Wet Pitch."
  })
}
