import calls { ExportCall }
import test_tabs { css }
import extra/data_table { Query }
import server/saved_state
import server/scenarios { TestClient, anonymous }
import ../share/cave { Drop }
import ../share/party { Plan }
import ./club {
  entries, joined, marking_out, place, plan_trip, refusal, signed_in, signing_in, with_cave,
}
import ./main { play }
import ./plans
import ./roles { Role }

test "a new server has an empty survey, which only members see" with scenarios, test_tabs {
  play(() => {
    expect joined("ann").open_tab("/survey").is_visible("Nothing has been surveyed yet.")
    expect anonymous().send(Server.survey.places()) fails e and e.kind is :signed_out
  })
}

fn pitch(name: Str, drop_name: Str, meters: Int) -> Details {
  Details { name, drop: Drop { name: drop_name, meters } }
}

test "places are listed branch by branch, each as deep as the drops above it" with scenarios {
  play(() => {
    con = signed_in("admin")
    top = con.send(Server.survey.add(none, pitch("Top", "First", 10)))
    left = con.send(Server.survey.add(top, Details { name: "Left" }))
    _ = con.send(Server.survey.add(top, pitch("Right", "Second", 7)))
    _ = con.send(Server.survey.add(left, pitch("Far Left", "Third", 20)))
    listed = con.send(Server.survey.places()).map(it => "{it.details.name} {it.depth}")
    expect listed == ["Top 10", "Left 10", "Far Left 30", "Right 17"]
  })
}

test "no two places share a name, and nor do two drops" with scenarios {
  play(() => {
    con = with_cave()
    expect refusal(con, Server.survey.add(none, Details { name: " the SUMP" }))
      == "There's already a place called The Sump."
    sump = place(con, "The Sump")
    renaming = Edit.of(sump.details, pitch("The Sump", "big pitch", 9))
    expect refusal(con, Server.survey.correct(sump.id, renaming))
      == "There's already a drop called Big Pitch."
  })
}

test "a place is only removed once nothing lies beyond it" with scenarios {
  play(() => {
    con = with_cave()
    (stream, sump) = (place(con, "Streamway"), place(con, "The Sump"))
    removing = Server.survey.remove(stream.id, Seen.of(stream.details))
    expect refusal(con, removing) == "Remove the places beyond Streamway first."
    con.send(Server.survey.remove(sump.id, Seen.of(sump.details)))
    con.send(removing)
    expect refusal(con, Server.survey.add(stream.id, Details { name: "Duck" }))
      == "That place is no longer on the survey."
  })
}

test "a place isn't removed or corrected from a screen that's out of date" with scenarios {
  play(() => {
    con = with_cave()
    dig = place(con, "The Dig")
    noted = Details { ..dig.details, notes: "It goes!" }
    _ = con.send(Server.survey.correct(dig.id, Edit.of(dig.details, noted)))
    removing = Server.survey.remove(dig.id, Seen.of(dig.details))
    expect refusal(con, removing).contains("changed since you saw it")
    leveling = Edit.of(dig.details, Details { name: "The Dig" })
    expect refusal(con, Server.survey.correct(dig.id, leveling)).contains("changed")
    expect place(con, "The Dig").details == noted
  })
}

test "the sample cave isn't loaded over a survey" with scenarios {
  play(() => {
    expect refusal(with_cave(), Server.survey.load_sample())
      .contains("only goes in an empty survey")
  })
}

test "a member can't change the survey" with scenarios {
  play(() => {
    (con, ann) = (with_cave(), joined("ann"))
    (sump, duck) = (place(con, "The Sump"), Details { name: "Duck" })
    refused = "Only a controller can change the survey."
    expect refusal(ann, Server.survey.add(none, duck)) == refused
    expect refusal(ann, Server.survey.correct(sump.id, Edit.of(sump.details, duck))) == refused
    expect refusal(ann, Server.survey.remove(sump.id, Seen.of(sump.details))) == refused
    expect refusal(ann, Server.survey.load_sample())
      == "Only a controller can load the sample cave."
  })
}

// ## Renaming

// `known_as` is the name that the place or its drop has now.
fn correcting(con: TestClient, known_as: Str, make_edit: fn(edit Details)) -> ExportCall<Details> {
  saved = place(con, known_as)
  var details = copy saved.details
  make_edit(edit details)
  Server.survey.correct(saved.id, Edit.of(saved.details, details))
}

fn renaming_drop(con: TestClient, old_name: Str, new_name: Str) -> ExportCall<Details> {
  correcting(con, old_name, details => {
    if edit details.drop is some(drop) { drop.name = new_name }
  })
}

fn held(name: Str, party: Str) -> Text {
  "{name} is on the route of {party}, so that has to wait until they're off the board."
}

test "the names on a party's way stand until it's marked out" with scenarios {
  play(() => {
    con = with_cave()
    plan_trip(joined("Ann"), "Divers", ["The Sump"])
    for is_underground in [false, true] {
      if is_underground { con.send(signing_in(con, "Divers")) }
      expect refusal(con, renaming_drop(con, "Big Pitch", "Main Shaft"))
        == held("Big Pitch", "Divers")
      expect refusal(con, correcting(con, "Streamway", it => { it.name = "Canal" }))
        == held("Streamway", "Divers")
    }

    con.send(marking_out(con, "Divers"))
    expect refusal(con, renaming_drop(con, "Big Pitch", "Main Shaft")) == ""
  })
}

const only_renames = Query { filter: "event:renamed" }

test "depths and notes on a party's way can be corrected, and other drops renamed" with scenarios {
  play(() => {
    con = with_cave()
    plan_trip(joined("Ann"), "Divers", ["The Sump"])
    if each(false, true) { con.send(signing_in(con, "Divers")) }
    _ = con.send(correcting(con, "Big Pitch", it => {
      it.drop = Drop { name: "Big Pitch", meters: 44 }
    }))

    _ = con.send(correcting(con, "Streamway", it => { it.notes = "Dry in summer." }))
    expect place(con, "Streamway").depth == 62
    expect place(con, "Streamway").details.notes == "Dry in summer."
    expect entries(con, only_renames).is_empty()

    _ = con.send(renaming_drop(con, "Blind Pot", "Boulder Pot"))
    expect entries(con, only_renames)
      == ["Renamed, Boulder Pot, by Admin: The drop Blind Pot is now Boulder Pot."]
  })
}

test "a save gets one entry for all that it renames, and a refused one gets none" with scenarios {
  play(() => {
    con = with_cave()
    _ = con.send(correcting(con, "The Dig", it => { it = pitch("The Face", "Boulder Pot", 25) }))
    _ = con.send(correcting(con, "The Sump", it => { it = Details { name: "THE SUMP" } }))
    _ = con.send(correcting(con, "Streamway", it => { it = pitch("Streamway", "Cascade", 4) }))
    expect refusal(con, renaming_drop(con, "Cascade", "Big Pitch")).contains("already a drop")
    expect entries(con, only_renames) == [
      "Renamed, The Face, by Admin: The place The Dig is now The Face. The drop Blind Pot is now Boulder Pot.",
      "Renamed, THE SUMP, by Admin: The place The Sump is now THE SUMP.",
    ]
  })
}

test "two saved names that match don't stop a correction while a party holds one" {
  var db = State {}, tx = saved_state.fake_tx("con", Moment.epoch(), Role.controller.rank())
  lake = pitch("Lake", "Big  Pitch", 9)
  db.places.insert("hall", Place { details: pitch("Hall", "Big Pitch", 9), route: ["hall"] })
  db.places.insert("lake", Place { details: lake, route: ["lake"] })
  noting = Edit.of(lake, Details { ..lake, notes: "Flooded." })
  expect correct(edit db, edit tx, "lake", noting) fails calls.CallError(e)
    and e.message.contains("already a drop")
  _ = plans.add(edit db, edit tx, Plan {
    name: "Divers",
    destinations: ["lake"],
    due_out: tx.now + 1h,
  })

  expect correct(edit db, edit tx, "lake", noting).notes == "Flooded."
}

// ## Through the page

test "the drawing has every place, and each rope with its length" with scenarios, test_tabs {
  play(() => {
    tab = with_cave().open_tab("/survey")
    expect tab.count(css(".cave .place")) == 9
    expect tab.texts(css(".rope .name"))
      == ["Entrance Shaft", "Crystal Pot", "Big Pitch", "Wet Pitch", "Blind Pot"]
    expect tab.texts(css(".rope .length")) == ["18 m", "12 m", "42 m", "15 m", "25 m"]
  })
}

test "the drawing keeps as much of a long name in any alphabet" with scenarios, test_tabs {
  play(() => {
    con = signed_in("admin")
    _ = con.send(Server.survey.add(none, pitch("West", "Great Western Shaft", 9)))
    _ = con.send(Server.survey.add(none, pitch("North", "Колодец Северной Ветви", 9)))
    _ = con.send(Server.survey.add(none, pitch("South", "Колодец Средней Ветви", 9)))
    expect con.open_tab("/survey").texts(css(".rope .name"))
      == ["Great Western Sha…", "Колодец Северной …", "Колодец Средней В…"]
  })
}

test "a controller surveys an entrance and a drop, corrects it, and removes it"
    with scenarios, test_tabs {
  play(() => {
    tab = signed_in("admin").open_tab("/survey")
    tab.click("Add an entrance")
    tab.type("Name of the place", "Adit")
    tab.click("Add to the survey")
    tab.click("Add a place beyond")
    tab.type("Name of the place", "Lake")
    tab.click("It's reached down a drop")
    tab.type("Name of the drop", "Winze")
    tab.type("Depth in meters", "0")
    tab.click("Add to the survey")
    expect tab.is_visible("Enter a depth from 1 to 999 meters.")
    tab.type("Depth in meters", "30")
    tab.click("Add to the survey")
    expect tab.is_visible("30 m down, at the foot of Winze")

    tab.click("Edit")
    tab.type("Depth in meters", "33")
    tab.click("Save")
    expect tab.is_visible("2 places, 1 drop, 33 m deep")
    tab.click("Remove")
    tab.click("Remove it")
    expect tab.is_visible("1 place, 0 drops, 0 m deep")
  })
}

test "a member picks a place, and sees the way there but no way to change it"
    with scenarios, test_tabs {
  play(() => {
    (_, tab) = (with_cave(), joined("ann").open_tab("/survey"))
    tab.click(css(".cave .place", text: "The Dig"))
    expect tab.is_visible("85 m down, at the foot of Blind Pot")
    expect tab.texts(css(".place.lit")) == ["Rowan Sink", "Crossroads", "Great Hall", "The Dig"]
    expect not tab.is_visible("Edit") and not tab.is_visible("Add an entrance")
  })
}

test "a new name isn't saved if a plan has come to pass that drop since the form was opened"
    with scenarios, test_tabs {
  play(() => {
    (con, ann) = (with_cave(), joined("Ann"))
    tab = con.open_tab("/survey?place={place(con, "Big Pitch").id}")
    tab.click("Edit")
    tab.type("Name of the drop", "Main Shaft")
    plan_trip(ann, "Diggers", ["The Dig"])
    tab.click("Save")
    expect tab.is_visible(held("Big Pitch", "Diggers"))
    expect place(con, "Great Hall").details.drop?.name == "Big Pitch"
  })
}
