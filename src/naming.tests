// No new name has a line break, or a character that turns the text after it round.
import calls { Edit }
import test_tabs { css }
import server/scenarios { TestClient, checkpoint, wait }
import ../share/cave { Details, Drop }
import ../share/party { Plan }
import ./account
import ./board
import ./club {
  entries, filled_plan_form, joined, listed, place, plan_for, plan_trip, refusal, with_cave,
}
import ./main { play }
import ./people
import ./plans
import ./survey

// Returns the controller, who leads Divers.
fn with_divers_waiting() -> TestClient {
  con = with_cave()
  plan_trip(con, "Divers", ["The Sump"])
  con
}

test "no party or companion gets a name that reads backwards, or has two lines" with scenarios {
  play(() => {
    con = with_divers_waiting()
    (divers, earlier) = (listed(con, "Divers"), entries(con))
    (name, saved) = (each("\u{202e}sreviD", "Two\nlines"), divers.terms.plan)
    for plan in [
      Plan { ..saved, name },
      Plan { ..saved, name: "Cavers", companions: ["Eve", name] },
    ] {
      expect refusal(con, Server.plans.add(plan)) == not_plain
      expect refusal(con, Server.plans.revise(divers.id, Edit.of(saved, plan))) == not_plain
    }

    expect con.send(Server.board.parties()).map(it => copy it.terms.plan) == [saved]
    expect entries(con) == earlier
  })
}

test "no account borrows a name by turning it round, and no invitation is mailed" with scenarios {
  play(() => {
    (con, mo, name) = (with_cave(), joined("Mo"), "\u{202e}nimdA")
    since = checkpoint()
    expect refusal(mo, Server.account.rename(Edit.of("Mo", name))) == not_plain
    expect refusal(con, Server.people.invite(name, "oz@example.com", :member)) == not_plain
    wait(1m)
    expect since.outgoing_calls("MAIL").is_empty()
    expect con.send(Server.people.list()).map(it => copy it.name).sorted() == ["Admin", "Mo"]
  })
}

test "nor does a place or a drop get such a name" with scenarios {
  play(() => {
    (con, name) = (with_cave(), "\u{2067}Ledge")
    (dig, earlier) = (place(con, "The Dig"), con.send(Server.survey.places()))
    for details in [Details { name }, Details { name: "Shelf", drop: Drop { name, meters: 9 } }] {
      expect refusal(con, Server.survey.add(dig.id, details)) == not_plain
      expect refusal(con, Server.survey.correct(dig.id, Edit.of(dig.details, details))) == not_plain
    }

    expect con.send(Server.survey.places()) == earlier and entries(con).is_empty()
  })
}

test "names in any alphabet are accepted" with scenarios {
  play(() => {
    con = with_divers_waiting()
    for name in ["מערה", "كهف", "Zoë's team"] {
      expect refusal(con, Server.plans.add(plan_for(con, name, ["The Dig"]))) == ""
    }
  })
}

test "a plan's form says why at the field that has such a name" with scenarios, test_tabs {
  play(() => {
    tab = filled_plan_form(with_divers_waiting(), "Cavers", "The Sump")
    label = each("Name of the party", "Who is going with you")
    tab.type(label, "\u{202e}sreviD")
    tab.click("Put it on the board")
    expect tab.texts(css(".field-error")) == [not_plain] and tab.is_focused(label)
  })
}

test "so does a place's" with scenarios, test_tabs {
  play(() => {
    con = with_cave()
    tab = con.open_tab("/survey?place={place(con, "The Dig").id}")
    tab.click("Edit")
    label = each("Name of the place", "Name of the drop")
    tab.type(label, "\u{2067}Ledge")
    tab.click("Save")
    expect tab.texts(css(".field-error")) == [not_plain] and tab.is_focused(label)
  })
}
