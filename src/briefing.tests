// These read a sign-in's briefing back from the page, and check what a press then does.
import test_tabs { BrowserTab, css }
import server/scenarios { TestClient }
import ./branches { redirect, with_riggers }
import ./main { play }

fn briefing_of(con: TestClient, party: Str) -> BrowserTab {
  tab = con.open_tab("/")
  tab.click("Sign in {party}")
  tab
}

fn lines(tab: BrowserTab) -> List<Text> { tab.texts(css(".briefing li")) }

test "a rope that's climbed twice is only to come out on the last climb" with scenarios, test_tabs {
  play(() => {
    con = with_riggers()
    expect lines(briefing_of(con, "Riggers")) == [
      "Leave the rope in on Entrance Shaft.",
      "Bring out the rope on Big Pitch. Wait until your last climb of it.",
      "Bring out the rope on Wet Pitch.",
      "Leave the rope in on Crystal Pot.",
      "Leave the rope in on Blind Pot.",
      "Be out by Mar 1, 1:00 PM.",
    ]

    redirect(con, "Riggers", ["The Sump", "The Dig", "The Grotto"])
    expect lines(briefing_of(con, "Riggers"))[1..3]
      == ["Bring out the rope on Big Pitch.", "Bring out the rope on Wet Pitch."]
  })
}
