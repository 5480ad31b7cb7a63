// Which ropes a sign-in approves. briefing.tests has the same through the page.
import calls { Seen }
import server/scenarios { wait }
import ./club {
  approvals, entries, ids, joined, listed, marking_out, plan_trip, race, refusal, reporting,
  signed_in, signing_in, signing_in_ticked, with_divers, with_photographers,
}
import ./control
import ./main { play }

const out_of_date = "changed since you saw it"

test "a sign-in approves and logs each own rope, in the order first reached" with scenarios {
  play(() => {
    con = with_divers()
    earlier = entries(con).size
    con.send(signing_in_ticked(con, "Divers"))
    expect approvals(con, "Divers") == ["Big Pitch", "Wet Pitch"]
    expect entries(con)[earlier..] == [
      "Removal approved, Divers, by Admin: May bring out Big Pitch.",
      "Removal approved, Divers, by Admin: May bring out Wet Pitch.",
      "Signed in, Divers, by Admin: Ann went to The Sump, then The Dig. May bring out Big Pitch, Wet Pitch.",
    ]
  })
}

test "a sign-in that names any ropes but the party's own is refused" with scenarios {
  play(() => {
    con = with_divers()
    (terms, earlier) = (listed(con, "Divers").terms, entries(con))
    for name in ["Big Pitch", "Entrance Shaft", "Blind Pot", "Crystal Pot"] {
      for ropes in [ids(con, [name]), ids(con, ["Big Pitch", "Wet Pitch", name])] {
        call = Server.control.sign_in(Seen.of(terms), Seen.of(ropes))
        expect refusal(con, call).contains(out_of_date)
      }
    }

    expect listed(con, "Divers").terms == terms and entries(con) == earlier
  })
}

test "a sign-in that's refused for another reason approves and logs nothing" with scenarios {
  play(() => {
    con = with_photographers()
    (press, earlier) = (signing_in_ticked(con, "Photographers"), entries(con))
    expect refusal(signed_in("Ann"), press) == "Only a controller can sign a party in."
    wait(5h)
    expect refusal(con, press).starts_with("Not signed in. The time out has already passed")
    expect approvals(con, "Photographers").is_empty() and entries(con) == earlier
  })
}

test "a drop that has become bare stops a ticked press, and one with no tick approves nothing"
    with scenarios {
  play(() => {
    con = with_divers()
    con.send(reporting(con, "Wet Pitch", is_in_place: true))
    (ticked, unticked) = (signing_in_ticked(con, "Divers"), signing_in(con, "Divers"))
    con.send(reporting(con, "Wet Pitch", is_in_place: false))
    expect refusal(con, ticked).contains(out_of_date)
    con.send(unticked)
    expect approvals(con, "Divers").is_empty()
  })
}

test "an own rope isn't approved while another party is beyond it, but the others are"
    with scenarios {
  play(() => {
    con = with_divers()
    plan_trip(joined("Bo"), "Tourists", ["Great Hall"], rig: ["Big Pitch"])
    for_both = signing_in_ticked(con, "Divers")
    con.send(signing_in(con, "Tourists"))
    expect refusal(con, for_both).contains(out_of_date)

    for_one = signing_in_ticked(con, "Divers")
    if each(true, false) {
      con.send(for_one)
      expect approvals(con, "Divers") == ["Wet Pitch"]
    } else {
      con.send(marking_out(con, "Tourists"))
      expect refusal(con, for_one).contains(out_of_date)
    }
  })
}

test "of two sign-ins that arrive together, where one would take a rope, exactly one succeeds"
    with scenarios {
  play(() => {
    con = with_photographers()
    pot: [Str] = ["Crystal Pot"]
    plan_trip(joined("Bo"), "Tourists", ["The Grotto"], remove: pot[..each(0, 1)], rig: pot)
    race(con, signing_in_ticked(con, "Photographers"), signing_in_ticked(con, "Tourists"))
    is_in = listed(con, "Photographers").status is :underground
    expect is_in != (listed(con, "Tourists").status is :underground)
    expect approvals(con, "Photographers").size == if is_in { 1 } else { 0 }
    expect not is_in or approvals(con, "Tourists").is_empty()
  })
}

test "a sign-in that arrives with a report of its rope never approves one that's in place"
    with scenarios {
  play(() => {
    con = with_photographers()
    earlier = entries(con).size
    race(con, signing_in_ticked(con, "Photographers"), reporting(con, "Crystal Pot", true))
    events = entries(con)[earlier..].map(entry => Text(entry.cut(',').0))
    if listed(con, "Photographers").status is :waiting {
      expect events == ["Rope reported"] and approvals(con, "Photographers").is_empty()
    } else {
      expect events == ["Removal approved", "Signed in", "Rope reported"]
    }
  })
}
