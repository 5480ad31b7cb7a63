// Helpers for the scenes, which go by names as the club would. They use the sample cave:
//
//   Rowan Sink ─[Entrance Shaft]─ Crossroads
//     ├─ Sandy Crawl ─ Straw Gallery ─[Crystal Pot]─ The Grotto
//     └─[Big Pitch]─ Great Hall
//         ├─ Streamway ─[Wet Pitch]─ The Sump
//         └─[Blind Pot]─ The Dig
import calls { ExportCall, Seen }
import extra/data_table { Query }
import server/scenarios { TestClient }
import ../share/party { Plan }
import ./account { signed_in }
import ./board { ListedParty }
import ./survey { SurveyedPlace }
import ./plans
import ./control
import ./ropes
import ./logbook

// Returns a controller, who has loaded the sample cave.
pub fn with_cave() -> TestClient {
  controller = signed_in("admin")
  controller.send(Server.survey.load_sample())
  controller
}

// Finds a place by its own name, or by that of the drop that leads to it.
pub fn place(member: TestClient, name: Str) -> SurveyedPlace {
  places = member.send(Server.survey.places())
  copy (places.first_where(it => it.details.name == name or it.details.drop?.name == name)
    else panic("not on the survey"))
}

pub fn ids(member: TestClient, names: [Str]) -> List<Text> {
  names.map(name => place(member, name).id)
}

pub fn plan_for(
  leader: TestClient,
  name: Str,
  destination: Str,
  remove: [Str] = [],
  rig: [Str] = [],
  lasting: Duration = 4h,
) -> Plan {
  Plan {
    name,
    destinations: [place(leader, destination).id],
    due_out: Clock.now() + lasting,
    to_remove: ids(leader, remove),
    to_rig: ids(leader, rig),
  }
}

pub fn plan_trip(
  leader: TestClient,
  name: Str,
  destination: Str,
  remove: [Str] = [],
  rig: [Str] = [],
  lasting: Duration = 4h,
) {
  _ = leader.send(Server.plans.add(plan_for(leader, name, destination, remove, rig, lasting)))
}

// The same, for a trip with any number of destinations.
pub fn tour_for(
  leader: TestClient,
  name: Str,
  destinations: [Str],
  remove: [Str] = [],
  rig: [Str] = [],
) -> Plan {
  plan = plan_for(leader, name, destinations[0], remove, rig)
  Plan { ..plan, destinations: ids(leader, destinations) }
}

pub fn plan_tour(
  leader: TestClient,
  name: Str,
  destinations: [Str],
  remove: [Str] = [],
  rig: [Str] = [],
) {
  _ = leader.send(Server.plans.add(tour_for(leader, name, destinations, remove, rig)))
}

pub fn listed(member: TestClient, party: Str) -> ListedParty {
  parties = member.send(Server.board.parties())
  copy (parties.first_where(it => it.terms.plan.name == party) else panic("not on the board"))
}

// Returns the names of the parties that are underground with a rope missing.
pub fn cut_off(member: TestClient) -> List<Text> {
  member.send(Server.board.parties())
    .filter(it => it.status is not :waiting and it.ropes.any(rope => rope.rigging is :missing))
    .map(it => Text(it.terms.plan.name))
}

pub fn last_logged(member: TestClient) -> Text {
  copy member.send(Server.logbook.search(Query {})).rows[0].detail
}

// These make a call from the board as it is now, which a test may then send at any time.

pub fn approving(member: TestClient, party: Str, rope: Str) -> ExportCall<()> {
  Server.control.approve(Seen.of(listed(member, party).terms), place(member, rope).id)
}

pub fn withdrawing(member: TestClient, party: Str, rope: Str) -> ExportCall<()> {
  Server.control.withdraw(Seen.of(listed(member, party).terms), place(member, rope).id)
}

pub fn signing_in(member: TestClient, party: Str) -> ExportCall<()> {
  Server.control.sign_in(Seen.of(listed(member, party).terms))
}

// The same, with "Approve their own ropes" ticked.
pub fn signing_in_ticked(member: TestClient, party: Str) -> ExportCall<()> {
  shown = listed(member, party)
  Server.control.sign_in(Seen.of(shown.terms), Seen.of(shown.own_ropes))
}

pub fn marking_out(
  member: TestClient,
  party: Str,
  removed: [Str] = [],
  rigged: [Str] = [],
) -> ExportCall<()> {
  shown = listed(member, party)
  Server.control.mark_out(
    Seen.of(shown.terms),
    Seen.of(shown.standings),
    ids(member, removed),
    ids(member, rigged),
  )
}

pub fn reporting(member: TestClient, name: Str, is_in_place: Bool) -> ExportCall<()> {
  ropes_now = member.send(Server.ropes.list())
  rope = ropes_now.first_where(it => it.name == name) else panic("no such rope")
  Server.ropes.report(rope.id, Seen.of(rope.standing), is_in_place)
}

// Returns what the person is told, or "" if the call works.
pub fn refusal<T: Owned>(member: TestClient, call: ExportCall<T>) -> Text {
  _ = member.send(call) catch error { return error.message }
  ""
}
