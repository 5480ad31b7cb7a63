import test_tabs { css }
import server/scenarios
import ./club { busy_day, joined, listed, refusal, signed_in }
import ./main { play }

test "a controller reads a leader's contact on the trip sheet, until they're out"
    with scenarios, test_tabs {
  play(() => {
    (con, phone) = (busy_day(), signed_in("bo").open_tab("/account"))
    phone.type("Next of kin", "Mo")
    phone.type("Next of kin's phone", "555 0142")
    phone.click("Save contact")

    desk = con.open_tab("/")
    desk.click(css("h3 a", text: "Diggers"))
    expect desk.texts(css(".callout dd")) == ["Not given", "Mo", "555 0142"]
    asking = Server.contacts.of_leader(listed(con, "Diggers").id)
    expect refusal(signed_in("ann"), asking) == "That emergency contact is private."
    desk.click("Mark out Diggers")
    desk.click("They're all out")
    expect desk.texts(css("h1")) == ["That party is no longer on the board."]
    expect refusal(con, asking) == "That party is no longer on the board."
  })
}

test "any member can read a trip sheet's directions, but not its contact"
    with scenarios, test_tabs {
  play(() => {
    divers = listed(busy_day(), "Divers")
    tab = joined("Gil").open_tab("/parties/{divers.id}")
    expect tab.texts(css(".directions li")) == [
      "To Rowan Sink. The gate key hangs in the hut.",
      "Down Entrance Shaft, 18 m, to Crossroads.",
      "Down Big Pitch, 42 m, to Great Hall. There's a rebelay 15 m down.",
      "To Streamway. Floods within an hour of heavy rain.",
      "Down Wet Pitch, 15 m, to The Sump. Destination",
      "Up Wet Pitch, 15 m, to Streamway. Bring out the rope on Wet Pitch.",
      "To Great Hall.",
      "Up Big Pitch, 42 m, to Crossroads. Leave the rope in on Big Pitch.",
      "Up Entrance Shaft, 18 m, to Rowan Sink. Leave the rope in on Entrance Shaft.",
      "To the surface.",
    ]
    expect tab.texts(css(".place.lit"))
      == ["Rowan Sink", "Crossroads", "Great Hall", "Streamway", "The Sump"]
    expect tab.count(css(".callout")) == 0
  })
}

test "a contact's phone has up to 100 characters" with scenarios, test_tabs {
  play(() => {
    ann = joined("Ann")
    tab = ann.open_tab("/account")
    tab.type("Your phone", "5".repeat(101))
    tab.click("Save contact")
    expect tab.texts(css(".field-error")) == ["Keep this to 100 characters."]
    expect ann.send(Server.contacts.mine()).phone == ""
    tab.type("Your phone", "5".repeat(100))
    tab.click("Save contact")
    expect ann.send(Server.contacts.mine()).phone == "5".repeat(100)
  })
}
