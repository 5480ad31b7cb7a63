import calls { Edit, ExportCall }
import tasks
import test_tabs { css }
import server/scenarios { TestClient, anonymous, checkpoint, start, wait }
import ./club { id_of, invited, joined, mailed_code, refusal, signed_in }
import ./main { play }
import ./people
import ./reset

test "an admin invites someone as a controller, demotes them, and disables them"
    with scenarios, test_tabs {
  play(() => {
    (office, since) = (signed_in("admin").open_tab("/account"), checkpoint())
    office.click("People")
    office.type("Their name", "ann")
    office.type("Their email", "ann@example.com")
    office.type("Their role", "controller")
    office.click("Invite")
    anonymous().send(Server.reset.set_password(mailed_code("ann", since), "a-password"))

    ann = signed_in("ann")
    expect ann.send(Server.people.list()).size == 2
    office.click("Make ann@example.com member")
    expect ann.send(Server.people.list()) fails e and e.kind is :forbidden
    office.click("Disable ann@example.com")
    expect ann.send(Server.people.list()) fails e and e.kind is :signed_out
  })
}

test "an invitation is listed until it's deleted" with scenarios, test_tabs {
  play(() => {
    admin = signed_in("admin")
    admin.send(Server.people.invite("Cy", "cy@example.com", :member))
    (tab, rows) = (admin.open_tab("/people"), css(".people li small"))
    expect tab.texts(rows).sorted()
      == ["admin@example.com, admin", "cy@example.com, member, invited"]
    tab.click("Delete cy@example.com")
    expect tab.texts(rows) == ["admin@example.com, admin"]
  })
}

test "controllers can't give a role, or change their equals or an admin" with scenarios {
  play(() => {
    ((ann, _), _) = (invited("ann", :controller), invited("bo", :controller))
    inviting = Server.people.invite("cy", "cy@example.com", :controller)
    expect ann.send(inviting) fails e and e.kind is :forbidden
    for person in ann.send(Server.people.list()) {
      expect ann.send(Server.people.set_disabled(person.id, true)) fails e and e.kind is :forbidden
    }
  })
}

test "an admin can disable another, even the first, but not themselves" with scenarios {
  play(() => {
    ((ann, ann_id), first) = (invited("ann", :admin), signed_in("admin"))
    ann.send(Server.people.set_disabled(id_of(ann, "admin"), true))
    expect first.send(Server.people.list()) fails e and e.kind is :signed_out
    expect ann.send(Server.people.set_disabled(ann_id, true)) fails e and e.kind is :forbidden
  })
}

// ## Names

const taken = "Another account has that name."

fn renaming(member: TestClient, name: Str) -> ExportCall<account.UserName> {
  Server.account.rename(Edit.of(member.send(Server.account.my_name()), name))
}

fn all_names(staff: TestClient) -> List<Text> {
  staff.send(Server.people.list()).map(person => copy person.name).sorted()
}

// Returns Admin and Ann. Bo is disabled, and Cy hasn't accepted an invitation.
fn four_accounts() -> (TestClient, TestClient) {
  (admin, ann, (_, bo_id)) = (signed_in("admin"), joined("Ann"), invited("Bo"))
  admin.send(Server.people.set_disabled(bo_id, true))
  since = checkpoint()
  admin.send(Server.people.invite("Cy", "cy@example.com", :member))
  _ = mailed_code("cy", since)
  (admin, ann)
}

test "a member can respell their own name, but can't take another's" with scenarios {
  play(() => {
    (admin, ann) = four_accounts()
    for name in ["Admin", " admin ", "BO", "Cy", "Ad\u{200b}min"] {
      expect refusal(ann, renaming(ann, name)) == taken
    }

    expect refusal(ann, renaming(ann, "ANN")) == ""
    expect all_names(admin) == ["ANN", "Admin", "Bo", "Cy"]
  })
}

test "an invitation can't take a name, but can be sent again under its own" with scenarios {
  play(() => {
    ((admin, _), since) = (four_accounts(), checkpoint())
    for address in ["di@example.com", "cy@example.com"] {
      expect refusal(admin, Server.people.invite("Ann", address, :member)) == taken
    }

    wait(1m)
    expect since.outgoing_calls("MAIL").is_empty()
    expect refusal(admin, Server.people.invite("Cy", "cy@example.com", :member)) == ""
    anonymous().send(Server.reset.set_password(mailed_code("cy", since), "a-password"))
    expect all_names(admin) == ["Admin", "Ann", "Bo", "Cy"]
  })
}

test "a withdrawn invitation frees its name, for one of two who ask together" with scenarios {
  play(() => {
    (admin, ann) = four_accounts()
    admin.send(Server.people.withdraw(id_of(admin, "cy")))
    is_invitation = each(false, true)
    (anns, admins) = (renaming(ann, "Cy"), renaming(admin, "Cy"))
    inviting = Server.people.invite("Cy", "cyril@example.com", :member)
    told = simulate(only: [], () => tasks.map_index(2, i => {
      if i == 0 { return refusal(ann, anns) }
      if is_invitation { refusal(admin, inviting) } else { refusal(admin, admins) }
    }))

    expect told.sorted() == ["", taken] and all_names(admin).count(name => name == "Cy") == 1
  })
}

test "an admin who is added at start-up gets the first name that's free" with scenarios {
  play(() => {
    (admin, _) = (signed_in("admin"), joined("Ann"))
    admin.send(Server.people.invite("ADMIN  3", "cy@example.com", :member))
    for address in ["second", "third", "third"] { start(["ADMIN_EMAIL={address}@example.com"]) }
    _ = admin.send(renaming(admin, "Con"))
    start(["ADMIN_EMAIL=fourth@example.com"])
    names = ["second", "third", "fourth"].map(it => signed_in(it).send(Server.account.my_name()))
    expect names == ["Admin 2", "Admin 4", "Admin"]
  })
}

test "both forms say that a name is taken" with scenarios, test_tabs {
  play(() => {
    tab = four_accounts().0.open_tab("/account")
    tab.type("Your name on the board", "ann")
    tab.click("Save name")
    expect tab.is_visible(taken)
    tab.click("People")
    tab.type("Their name", "Bo")
    tab.type("Their email", "di@example.com")
    tab.click("Invite")
    expect tab.is_visible(taken) and tab.value("Their email") == "di@example.com"
  })
}
