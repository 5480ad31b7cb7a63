// These read a trip sheet's steps back from the page, and compare them with ones worked out by
// hand.
import test_tabs { css }
import server/scenarios
import ./club {
  add_top_hole, approving, listed, numbers_with, plan_trip, redirect, reporting, signing_in,
  steps_of, with_cave, with_riggers,
}
import ./main { play }

test "a party that passes a rope twice leaves it in until its last ascent"
    with scenarios, test_tabs {
  play(() => {
    expect steps_of(with_riggers(), "Riggers") == [
      "To Rowan Sink. The gate key hangs in the hut.",
      "Down Entrance Shaft, 18 m, to Crossroads.",
      "Down Big Pitch, 42 m, to Great Hall. There's a rebelay 15 m down.",
      "To Streamway. Floods within an hour of heavy rain.",
      "Down Wet Pitch, 15 m, to The Sump. Destination 1",
      "Up Wet Pitch, 15 m, to Streamway. Bring out the rope on Wet Pitch.",
      "To Great Hall.",
      "Up Big Pitch, 42 m, to Crossroads. Leave the rope in on Big Pitch, since you'll need it again.",
      "To Sandy Crawl. Flat out for 60 m.",
      "To Straw Gallery. Keep between the tapes.",
      "Down Crystal Pot, 12 m, to The Grotto. Destination 2",
      "Up Crystal Pot, 12 m, to Straw Gallery. Leave the rope in on Crystal Pot.",
      "To Sandy Crawl.",
      "To Crossroads.",
      "Down Big Pitch, 42 m, to Great Hall.",
      "Down Blind Pot, 25 m, to The Dig. Destination 3 Loose boulders at the pitch head.",
      "Up Blind Pot, 25 m, to Great Hall. Leave the rope in on Blind Pot.",
      "Up Big Pitch, 42 m, to Crossroads. Bring out the rope on Big Pitch.",
      "Up Entrance Shaft, 18 m, to Rowan Sink. Leave the rope in on Entrance Shaft.",
      "To the surface.",
    ]
  })
}

test "a bare drop is rigged on the first descent, and a lost rope warned of at every crossing"
    with scenarios, test_tabs {
  play(() => {
    con = with_cave()
    con.send(reporting(con, "Big Pitch", is_in_place: false))
    pitch: [Str] = ["Big Pitch"]
    plan_trip(con, "Riggers", ["The Sump", "The Grotto", "The Dig"], remove: pitch, rig: pitch)
    con.send(approving(con, "Riggers", "Big Pitch"))
    steps = steps_of(con, "Riggers")
    expect numbers_with(steps, "Rig Big Pitch.") == [3]
    expect numbers_with(steps, "need it again") == [8] and numbers_with(steps, "Bring out") == [18]

    con.send(signing_in(con, "Riggers"))
    con.send(reporting(con, "Big Pitch", is_in_place: false))
    warned = steps_of(con, "Riggers")
    expect numbers_with(warned, "There's no rope on Big Pitch.") == [3, 8, 15, 18]
    for words in ["Rig ", "need it again", "Bring out"] {
      expect numbers_with(warned, words).is_empty()
    }
  })
}

test "the steps follow a new order of the destinations" with scenarios, test_tabs {
  play(() => {
    con = with_riggers()
    redirect(con, "Riggers", ["The Sump", "The Dig", "The Grotto"])
    steps = steps_of(con, "Riggers")
    expect steps.size == 18 and numbers_with(steps, "Up Big Pitch") == [10]
    expect numbers_with(steps, "Bring out the rope on Big Pitch.") == [10]
  })
}

test "a destination is marked in its turn, and not when it's passed" with scenarios, test_tabs {
  play(() => {
    con = with_cave()
    plan_trip(con, "Divers", ["The Sump", "Great Hall"])
    steps = steps_of(con, "Divers")
    expect steps.size == 10 and numbers_with(steps, "Destination") == [5, 7]
  })
}

test "an entrance at the foot of a drop is one step down and one up" with scenarios, test_tabs {
  play(() => {
    con = with_cave()
    add_top_hole(con)
    plan_trip(con, "Novices", ["Top Hole"], rig: ["Daylight Pot"])
    expect steps_of(con, "Novices") == [
      "Down Daylight Pot, 9 m, to Top Hole. Rig Daylight Pot. Destination",
      "Up Daylight Pot, 9 m, to the surface. Leave the rope in on Daylight Pot.",
    ]
  })
}

test "a printed sheet's heading says whose it is, and when they're due out"
    with scenarios, test_tabs {
  play(() => {
    con = with_riggers()
    if each(false, true) { con.send(signing_in(con, "Riggers")) }
    tab = con.open_tab("/parties/{listed(con, "Riggers").id}")
    tab.set_printing(true)
    expect tab.is_visible(css("h1"))
    expect tab.texts(css("h1")) == ["Trip sheet for Riggers Due out Mar 1, 1:00 PM"]
  })
}
