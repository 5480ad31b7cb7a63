import calls { Edit, Seen }
import server/access_test { Customer }
import server/scenarios { anonymous }
import server/two_worlds
import ../share/cave { Details }
import ../share/contact { Contact }
import ./club { invited, joined, plan_for, signed_in, with_cave }
import ./contacts
import ./main { play }
import ./people
import ./plans
import ./survey

// This fails if a user can see or change what's another's, or use what's only for controllers. It
// finds each export by itself. What the whole club is meant to share is listed here.
test "each route keeps users apart" with scenarios {
  set_time_limit(5m)
  access_test.run(play_in_cave, set_up_users, [
    :shared("/_calls/account/join"),
    :shared("/_calls/reset/*"),
    :shared("/_calls/survey/places"),
    :shared("/_calls/board/*"),
    :shared("/_calls/ropes/list"),
    :shared("/_calls/logbook/search"),
    :shared("/_calls/plans/clashes"),
  ])
}

// The test above lets a `:shared` route send anything. This one plays a scene twice, changing only
// a secret, and fails if any route then sends an outsider something different. The next two do the
// same for emergency contacts.
test "only controllers can tell what a member's email address is" with scenarios {
  set_time_limit(5m)
  two_worlds.run(play, worlds => {
    (admin, (bo, _)) = (signed_in("admin"), invited("bo"))
    _ = worlds.secretly_either(
      owner: admin,
      outsiders: [bo, anonymous()],
      () => admin.post_call(Server.people.invite("Ann", "ann@example.com", :member)),
      () => admin.post_call(Server.people.invite("Ann", "amy@example.com", :member)),
    )
  })
}

test "another member can't tell what a leader's emergency contact is" with scenarios {
  set_time_limit(5m)
  two_worlds.run(play, worlds => {
    // Every query is tried with every id in the scene, so one place keeps this quick.
    _ = signed_in("admin").send(Server.survey.add(none, Details { name: "Adit" }))
    (ann, bo) = (joined("ann"), joined("bo"))
    id = ann.send(Server.plans.add(plan_for(ann, "Divers", ["Adit"])))
    saving = Server.contacts.save(Edit.of(Contact {}, Contact { phone: "555 0142" }))
    _ = worlds.secretly(owner: ann, outsiders: [copy bo, anonymous()], () => ann.post_call(saving))
    _ = bo.post_call(Server.contacts.of_leader(id))
  })
}

test "a controller can't tell what a contact is once its owner's party is off the board"
    with scenarios {
  set_time_limit(5m)
  two_worlds.run(play, worlds => {
    (con, ann) = (signed_in("admin"), joined("ann"))
    _ = con.send(Server.survey.add(none, Details { name: "Adit" }))
    plan = plan_for(ann, "Divers", ["Adit"])
    id = ann.send(Server.plans.add(plan))
    ann.send(Server.plans.cancel(id, Seen.of(plan)))
    saving = Server.contacts.save(Edit.of(Contact {}, Contact { phone: "555 0142" }))
    _ = worlds.secretly(owner: ann, outsiders: [copy con], () => ann.post_call(saving))
    _ = con.post_call(Server.contacts.of_leader(id))
  })
}

fn play_in_cave(scene: fn()) {
  play(() => {
    _ = with_cave()
    scene()
  })
}

// These list what a lower role may use after `except`, so that a later route is refused too.
const only_for_admins = """
  /_calls/people/* except /_calls/people/list /_calls/people/invite /_calls/people/withdraw
  /_calls/people/set_disabled
  """

const only_for_members = """
  /_calls/* except /_calls/account/join /_calls/account/sign_in /_calls/reset/* /_calls/sign_out
  """

// This is called for each of two users, on one server. If the test can't make an export work, it
// prints a line to add here.
fn set_up_users(name: Str) -> Customer {
  (user, signed_out, admin) = (joined(name), joined("old-{name}"), signed_in("admin"))
  expect signed_out.post("/_calls/sign_out", "").status() == 204
  ((clerk, _), (leaver, leaver_id)) =
    (invited("clerk-{name}", :controller), invited("left-{name}", :controller))
  ropes: [Str] = ["Big Pitch", "Wet Pitch"]
  _ = user.send(
    Server.plans.add(plan_for(user, "{name} trip", ["The Sump"], remove: ropes, rig: ropes))
  )
  Customer {
    people: [user],
    staff: [copy admin, copy clerk],  // They may see every user's data.
    staff_only: [
      "/_calls/people/*",
      "/_calls/control/*",
      "/_calls/ropes/report",
      "/_calls/survey/* except /_calls/survey/places",
    ],
    refused: [(signed_out, only_for_members), (clerk, only_for_admins)],
    leavers: [(leaver, admin.new_call(Server.people.set_disabled(leaver_id, true)))],
  }
}
