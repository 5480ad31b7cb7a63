// Starts on the folders in old_data/, which earlier builds saved.
import calls { Edit, Seen }
import test_tabs { css }
import server/scenarios { TestClient, anonymous, checkpoint, start }
import ../share/cave { Details }
import ../share/party { Plan }
import ./account
import ./board
import ./club {
  add_destination, entries, line_counts, listed, mailed_code, marking_out, numbers_with, on_card,
  place, plan_for, refusal, signed_in, signing_in, steps_of,
}
import ./main { play_with_files }
import ./naming { not_plain }
import ./plans
import ./reset
import ./survey

fn play_on(folder: [(Str, [u8])], scene: fn()) {
  paths = folder.map(((name, _)) => "data/{name}")
  play_with_files(List.filled_by(folder.size, i => (paths[i][..], folder[i].1)), scene)
}

// A test can't check a password that was hashed outside it, so this sets it again.
fn returning(name: Str) -> TestClient {
  since = checkpoint()
  anonymous().send(Server.reset.send_link("{name}@example.com"))
  anonymous().send(Server.reset.set_password(mailed_code(name, since), "a-password"))
  signed_in(name)
}

// ## From before names were unique and plans limited

// This has the sample cave, Admin, and two members called Sam. The first has 12 waiting plans.
const shared_name = embed "old_data/shared_name/"

test "two members who already share a name keep it, and a new admin is numbered" with scenarios {
  play_on(shared_name, () => {
    for sam in [returning("sam"), returning("samuel")] {
      expect sam.send(Server.account.my_name()) == "Sam"
      expect refusal(sam, Server.account.rename(Edit.of("Sam", "SAM"))) == ""
    }

    start(["ADMIN_EMAIL=second@example.com"])
    expect signed_in("second").send(Server.account.my_name()) == "Admin 2"
  })
}

test "a leader who already has 12 plans keeps them, and adds one only when 9 are waiting"
    with scenarios {
  play_on(shared_name, () => {
    (con, sam) = (returning("admin"), returning("sam"))
    parties = sam.send(Server.board.parties())
    expect parties.size == 12
    for party in parties {
      change = Edit.of(party.terms.plan, plan_for(sam, party.terms.plan.name, ["Streamway"]))
      expect refusal(sam, Server.plans.revise(party.id, change)) == ""
    }

    adding = Server.plans.add(plan_for(sam, "Diggers", ["The Dig"]))
    expect refusal(sam, adding).contains("12 plans waiting")
    con.send(signing_in(con, "Trip 1"))
    for (name, waiting) in [("Trip 2", 11), ("Trip 3", 10)] {
      expect refusal(sam, adding).contains("{waiting} plans waiting")
      terms = listed(sam, name).terms
      sam.send(Server.plans.cancel(terms.id, Seen.of(terms.plan)))
    }

    expect refusal(sam, adding) == ""
  })
}

// ## From when a plan had one destination

// Ann's Divers are underground for The Sump, and approved for Wet Pitch. Bo's Diggers are cut off
// at The Dig by Blind Pot, and Cy's Tourists are waiting for Great Hall.
const one_destination = embed "old_data/one_destination/"

test "parties that were saved with one destination keep it, with their approvals and alarms"
    with scenarios, test_tabs {
  play_on(one_destination, () => {
    con = signed_in("admin")
    tab = con.open_tab("/")
    expect tab.texts(css("[aria-label=Underground] h3")) == ["Diggers", "Divers"]
    expect tab.texts(css("[aria-label^=Waiting] h3")) == ["Tourists"]
    expect tab.texts(css(".facts strong")) == ["The Dig", "The Sump", "Great Hall"]
    expect on_card(tab, "Divers", ".order") == ["Leave in", "Leave in", "Bring out"]
    expect tab.texts(css(".alarms p")) == ["Diggers is cut off. There's no rope on Blind Pot."]
    expect entries(con) == [
      "Planned, Divers, by Ann: To The Sump. Asks to bring out Wet Pitch.",
      "Planned, Diggers, by Bo: To The Dig.",
      "Planned, Tourists, by Cy: To Great Hall.",
      "Removal approved, Divers, by Admin: May bring out Wet Pitch.",
      "Signed in, Divers, by Admin: Ann went to The Sump. May bring out Wet Pitch.",
      "Signed in, Diggers, by Admin: Bo went to The Dig.",
      "Rope reported, Blind Pot, by Admin: There's no rope.",
    ]
  })
}

test "those parties get the whole journey, and one that's waiting can add a destination"
    with scenarios, test_tabs {
  play_on(one_destination, () => {
    cy = signed_in("cy")
    (divers, diggers) = (steps_of(cy, "Divers"), steps_of(cy, "Diggers"))
    expect divers.size == 10 and numbers_with(divers, "Bring out the rope on Wet Pitch.") == [6]
    expect diggers.size == 8 and numbers_with(diggers, "There's no rope on Blind Pot.") == [4, 5]
    tab = cy.open_tab("/")
    tab.click("Change Tourists")
    add_destination(tab, "The Grotto")
    tab.click("Save the plan")
    expect on_card(tab, "Tourists", ".facts strong") == ["Great Hall, then The Grotto"]
  })
}

// ## From when a name could turn text round

// Ledge lies beyond Adit, down a bare drop, and Still Lake beyond that. Mo's Divers are waiting to
// go there. Every name but Adit and Admin has U+202E or a line break, and both notes have two
// lines.
const turned_names = embed "old_data/turned_names/"
const turned_divers = "\u{202e}sreviD"

test "saved names that turn text round or have two lines stay, and stop nothing"
    with scenarios, test_tabs {
  set_time_limit(2m)
  play_on(turned_names, () => {
    (con, mo) = (returning("admin"), returning("mo"))
    for name in ["\u{202e}egdeL", "Still\nLake"] {
      saved = place(con, name)
      tab = con.open_tab("/survey?place={saved.id}")
      tab.click("Edit")
      tab.type("Hazards and notes", "Rebolted.")
      tab.click("Save")
      expect place(con, name).details == Details { ..saved.details, notes: "Rebolted." }
    }

    terms = listed(mo, turned_divers).terms
    tab = mo.open_tab("/plan/{terms.id}")
    tab.type("Due out", "2027-03-01T18:00")
    tab.click("Save the plan")
    expect listed(mo, turned_divers).terms.plan
      == Plan { ..terms.plan, due_out: terms.plan.due_out + 5h }
    expect refusal(mo, Server.account.rename(Edit.of("\u{202e}oM", "\u{202e}oM"))) == ""

    con.send(signing_in(con, turned_divers))
    con.send(marking_out(con, turned_divers))
    expect con.send(Server.board.parties()).is_empty()
  })
}

test "such a name can be mended, but not respelled or given to anything else" with scenarios {
  play_on(turned_names, () => {
    (con, mo) = (returning("admin"), returning("mo"))
    expect refusal(mo, Server.account.rename(Edit.of("\u{202e}oM", "\u{202e}OM"))) == not_plain
    terms = listed(mo, turned_divers).terms
    (saved, eve) = (terms.plan, "\u{202e}evE")
    for plan in [
      Plan { ..saved, name: "\u{202e}SREVID" },
      Plan { ..saved, name: eve },
      Plan { ..saved, companions: [eve, eve] },
    ] {
      expect refusal(mo, Server.plans.revise(terms.id, Edit.of(saved, plan))) == not_plain
    }

    mended = Plan { ..saved, name: "Divers", companions: ["Al", eve] }
    expect refusal(mo, Server.plans.revise(terms.id, Edit.of(saved, mended))) == ""
    expect refusal(mo, Server.account.rename(Edit.of("\u{202e}oM", "Mo"))) == ""
    mo.send(Server.plans.cancel(terms.id, Seen.of(mended)))
    ledge = place(con, "\u{202e}egdeL")
    renaming = Edit.of(ledge.details, Details { ..ledge.details, name: "Ledge" })
    expect refusal(con, Server.survey.correct(ledge.id, renaming)) == ""
  })
}

test "notes that were saved before they kept their lines have them" with scenarios, test_tabs {
  play_on(turned_names, () => {
    mo = returning("mo")
    expect line_counts(mo.open_tab("/parties/{listed(mo, turned_divers).id}"), css(".note"))
      == [2, 2]
  })
}
