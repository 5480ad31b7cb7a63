// The helpers that scenes share, which go by names as the club would. No other file of tests lends
// any, apart from main.tests, which starts the server. They use the sample cave:
//
//   Rowan Sink ─[Entrance Shaft]─ Crossroads
//     ├─ Sandy Crawl ─ Straw Gallery ─[Crystal Pot]─ The Grotto
//     └─[Big Pitch]─ Great Hall
//         ├─ Streamway ─[Wet Pitch]─ The Sump
//         └─[Blind Pot]─ The Dig
import calls { Edit, ExportCall, Seen }
import tasks
import test_tabs { BrowserTab, css, role }
import extra/data_table { Query }
import server/scenarios {
  Checkpoint, TestClient, anonymous, as_user, becomes_true, checkpoint, last_as_reply,
}
import ../share/cave { Details, Drop }
import ../share/party { Plan }
import ./account
import ./board { ListedParty }
import ./control
import ./logbook
import ./people
import ./plans
import ./reset
import ./roles { Role }
import ./ropes
import ./survey { SurveyedPlace }

// ## People

// The settings in `play` add an admin, who is `signed_in("admin")`.
pub fn signed_in(name: Str) -> TestClient {
  signing_in = Server.account.sign_in("{name}@example.com", "a-password")
  as_user(name).with_login(anonymous().post_call(signing_in))
}

// Returns someone whom the admin has invited, and their account's id.
pub fn invited(name: Str, role: Role = :member) -> (TestClient, Text) {
  (admin, since) = (signed_in("admin"), checkpoint())
  admin.send(Server.people.invite(name, "{name.lower_ascii()}@example.com", role))
  anonymous().send(Server.reset.set_password(mailed_code(name, since), "a-password"))
  (signed_in(name), id_of(admin, name))
}

pub fn joined(name: Str) -> TestClient { invited(name).0 }

pub fn id_of(staff: TestClient, name: Str) -> Text {
  everyone = staff.send(Server.people.list())
  copy (everyone.first_where(it => it.email == "{name.lower_ascii()}@example.com")
    else panic("not listed")).id
}

// Returns the code that ends the link at the top of the newest mail to them.
pub fn mailed_code(name: Str, since: Checkpoint) -> Text {
  to_them: Text = "MAIL {name.lower_ascii()}@example.com"
  expect becomes_true(20s, () => not since.outgoing_calls(to_them).is_empty())
  line = copy last_as_reply(since.outgoing_calls(to_them)).body.lines()[0]
  Text(line.cut('#').1 else panic("no link"))
}

// ## The survey and plans

// Finds a place by its own name, or by that of the drop that leads to it.
pub fn place(member: TestClient, name: Str) -> SurveyedPlace {
  places = member.send(Server.survey.places())
  copy (places.first_where(it => it.details.name == name or it.details.drop?.name == name)
    else panic("not on the survey"))
}

pub fn ids(member: TestClient, names: [Str]) -> List<Text> {
  names.map(name => place(member, name).id)
}

pub fn add_top_hole(con: TestClient) {
  details = Details { name: "Top Hole", drop: Drop { name: "Daylight Pot", meters: 9 } }
  _ = con.send(Server.survey.add(none, details))
}

pub fn plan_for(
  leader: TestClient,
  name: Str,
  destinations: [Str],
  remove: [Str] = [],
  rig: [Str] = [],
  lasting: Duration = 4h,
) -> Plan {
  Plan {
    name,
    destinations: ids(leader, destinations),
    due_out: Clock.now() + lasting,
    to_remove: ids(leader, remove),
    to_rig: ids(leader, rig),
  }
}

pub fn plan_trip(
  leader: TestClient,
  name: Str,
  destinations: [Str],
  remove: [Str] = [],
  rig: [Str] = [],
  lasting: Duration = 4h,
) {
  _ = leader.send(Server.plans.add(plan_for(leader, name, destinations, remove, rig, lasting)))
}

pub fn redirect(leader: TestClient, party: Str, destinations: [Str]) {
  terms = listed(leader, party).terms
  plan = Plan { ..terms.plan, destinations: ids(leader, destinations) }
  _ = leader.send(Server.plans.revise(terms.id, Edit.of(terms.plan, plan)))
}

// ## Reading the board and the logbook

pub fn listed(member: TestClient, party: Str) -> ListedParty {
  parties = member.send(Server.board.parties())
  copy (parties.first_where(it => it.terms.plan.name == party) else panic("not on the board"))
}

pub fn approvals(member: TestClient, party: Str) -> List<Text> {
  listed(member, party).ropes.filter(rope => rope.removal is :approved).map(rope => copy rope.name)
}

// Returns the names of the parties that are underground with a rope missing.
pub fn cut_off(member: TestClient) -> List<Text> {
  member.send(Server.board.parties())
    .filter(it => it.status is not :waiting and it.ropes.any(rope => rope.rigging is :missing))
    .map(it => Text(it.terms.plan.name))
}

// Reads the page of the logbook that the query asks for, with its oldest entry first.
pub fn entries(member: TestClient, query: Query = Query {}) -> List<Text> {
  rows = member.send(Server.logbook.search(query)).rows
  rows.reversed().map(it => "{it.event.label}, {it.subject}, by {it.author}: {it.detail}")
}

pub fn last_entry(member: TestClient) -> Text {
  copy (entries(member).last() else panic("nothing has been logged"))
}

// ## A controller's calls

// These make a call from the board as it is now, which a test may then send at any time.

pub fn approving(member: TestClient, party: Str, rope: Str) -> ExportCall<()> {
  Server.control.approve(Seen.of(listed(member, party).terms), place(member, rope).id)
}

pub fn withdrawing(member: TestClient, party: Str, rope: Str) -> ExportCall<()> {
  Server.control.withdraw(Seen.of(listed(member, party).terms), place(member, rope).id)
}

pub fn signing_in(member: TestClient, party: Str) -> ExportCall<()> {
  Server.control.sign_in(Seen.of(listed(member, party).terms))
}

// The same, with "Approve their own ropes" ticked.
pub fn signing_in_ticked(member: TestClient, party: Str) -> ExportCall<()> {
  shown = listed(member, party)
  Server.control.sign_in(Seen.of(shown.terms), Seen.of(shown.own_ropes))
}

pub fn marking_out(
  member: TestClient,
  party: Str,
  removed: [Str] = [],
  rigged: [Str] = [],
) -> ExportCall<()> {
  shown = listed(member, party)
  Server.control.mark_out(
    Seen.of(shown.terms),
    Seen.of(shown.standings),
    ids(member, removed),
    ids(member, rigged),
  )
}

pub fn reporting(member: TestClient, name: Str, is_in_place: Bool) -> ExportCall<()> {
  ropes_now = member.send(Server.ropes.list())
  rope = ropes_now.first_where(it => it.name == name) else panic("no such rope")
  Server.ropes.report(rope.id, Seen.of(rope.standing), is_in_place)
}

// ## Sending calls

// Returns what the person is told, or "" if the call works.
pub fn refusal<T: Owned>(member: TestClient, call: ExportCall<T>) -> Text {
  _ = member.send(call) catch error { return error.message }
  ""
}

// Sends two calls together. Each is started first in turn, and the order of tasks is varied.
pub fn race(member: TestClient, one: ExportCall<()>, other: ExportCall<()>) {
  (requests, first) = ([copy one, copy other], each(0, 1))
  _ = simulate(only: [], () => tasks.map_index(2, i => member.post_call(requests[(first + i) % 2])))
}

// ## Where scenes start

// Returns a controller, who has loaded the sample cave.
pub fn with_cave() -> TestClient {
  controller = signed_in("admin")
  controller.send(Server.survey.load_sample())
  controller
}

// Returns the controller. Three parties are below, one of them due out in a minute, and two wait.
pub fn busy_day() -> TestClient {
  (con, ann, bo, cy, di) = (with_cave(), joined("Ann"), joined("Bo"), joined("Cy"), joined("Di"))
  divers = plan_for(ann, "Divers", ["The Sump"], remove: ["Big Pitch", "Wet Pitch"], lasting: 6h)
  _ = ann.send(Server.plans.add(Plan { ..divers, companions: ["Eve Marsh", "Femi Oke"] }))
  plan_trip(bo, "Diggers", ["The Dig"], lasting: 1m)
  plan_trip(cy, "Photographers", ["Straw Gallery"], lasting: 150m)
  plan_trip(di, "Late Shift", ["The Sump"], lasting: 8h)
  con.send(reporting(con, "Crystal Pot", is_in_place: false))
  plan_trip(con, "Surveyors", ["The Grotto"], remove: ["Crystal Pot"], rig: ["Crystal Pot"])
  con.send(approving(con, "Divers", "Wet Pitch"))
  for party in ["Divers", "Diggers", "Photographers"] { con.send(signing_in(con, party)) }
  con
}

// Returns the controller. Three parties are below, and two of them each went in to rig Big Pitch.
pub fn rigging_day() -> TestClient {
  con = with_cave()
  con.send(reporting(con, "Big Pitch", is_in_place: false))
  plan_trip(joined("Ann"), "Diggers", ["The Dig"], rig: ["Big Pitch"])
  plan_trip(joined("Bo"), "Tourists", ["Great Hall"], rig: ["Big Pitch"])
  plan_trip(joined("Cy"), "Photographers", ["Straw Gallery"])
  for party in ["Diggers", "Tourists", "Photographers"] { con.send(signing_in(con, party)) }
  con
}

// Returns the controller. Photographers wait to rig Crystal Pot, and ask to bring it out.
pub fn with_photographers() -> TestClient {
  con = with_cave()
  con.send(reporting(con, "Crystal Pot", is_in_place: false))
  pot: [Str] = ["Crystal Pot"]
  plan_trip(joined("Ann"), "Photographers", ["The Grotto"], remove: pot, rig: pot)
  con
}

// Returns the controller. Divers wait to rig three bare drops, and ask for two of those and for
// Entrance Shaft.
pub fn with_divers() -> TestClient {
  con = with_cave()
  bare: [Str] = ["Big Pitch", "Wet Pitch", "Blind Pot"]
  for drop in bare { con.send(reporting(con, drop, is_in_place: false)) }
  asked: [Str] = ["Wet Pitch", "Entrance Shaft", "Big Pitch"]
  plan_trip(joined("Ann"), "Divers", ["The Sump", "The Dig"], remove: asked, rig: bare)
  con
}

// Returns the controller, who leads Riggers. They wait, and may bring out two ropes.
pub fn with_riggers() -> TestClient {
  con = with_cave()
  taken: [Str] = ["Big Pitch", "Wet Pitch"]
  plan_trip(con, "Riggers", ["The Sump", "The Grotto", "The Dig"], remove: taken)
  for rope in taken { con.send(approving(con, "Riggers", rope)) }
  con
}

// ## Through the page

// Every address that the page has, with the title that Ann sees there on a calm day. The last four
// aren't in the usual frame, or are refused.
pub const screens: List<(Text, Text)> = [
  ("/", "Surface board"),
  ("/ropes", "Ropes"),
  ("/survey", "Survey"),
  ("/logbook", "Logbook"),
  ("/account", "Your account"),
  ("/plan", "Plan a trip"),
  ("/plan/ID", "Change a plan"),
  ("/parties/ID", "Sherpas"),
  ("/parties/gone", "Leave the Rope In"),
  ("/people", "People"),
  ("/forgot-password", "Forgot your password?"),
  ("/reset", "Choose a password"),
  ("/plan/gone", "Leave the Rope In"),
  ("/nowhere", "Leave the Rope In"),
]

pub fn sign_in_by_form(tab: BrowserTab, name: Str, password: Str) {
  tab.type("Email", "{name}@example.com")
  tab.type("Password", password)
  tab.click("Sign in")
}

pub fn add_destination(tab: BrowserTab, name: Str) {
  tab.type("Add a destination", name)
  tab.click(role(:option, name))
}

// Returns the form for a new plan, with just enough filled in to be saved.
pub fn filled_plan_form(leader: TestClient, name: Str, destination: Str) -> BrowserTab {
  tab = leader.open_tab("/plan")
  tab.type("Name of the party", name)
  add_destination(tab, destination)
  tab.type("Due out", "2027-03-01T18:30")
  tab
}

// Reads part of a party's card.
pub fn on_card(tab: BrowserTab, party: Str, selector: Str) -> List<Text> {
  tab.texts(css("article[aria-label='{party}'] {selector}"))
}

pub fn steps_of(member: TestClient, party: Str) -> List<Text> {
  member.open_tab("/parties/{listed(member, party).id}").texts(css(".directions li"))
}

// Returns the numbers of the steps that have those words.
pub fn numbers_with(steps: [Text], words: Str) -> List<Int> {
  List.filled_by(steps.size, i => i + 1).filter(number => steps[number - 1].contains(words))
}

// A line of any note is about 20 pixels high.
pub fn line_counts(tab: BrowserTab, target: Str) -> List<Int> {
  tab.bounding_boxes(target)
    .map(box => (box.height / 20.0).round().to_int() else panic("not finite"))
}
