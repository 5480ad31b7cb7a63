// Who may do what. Queries and mutations ask these functions, and don't test the user themselves.
// Every member may read the survey, the board and the logbook.
import calls
import server/backend { Tx, User }
import server/private_rows
import ../share/contact { Contact }
import ../share/party { Party }
import ./privacy
import ./roles
import ./state { State }

// `job` finishes the sentence "Only a controller can…".
pub fn check_controller(tx: Tx, job: Str) {
  claim succeeds == (tx.role >= roles.Role.controller.rank())

  if not roles.is_controller(tx.role) { fail calls.forbidden("Only a controller can {job}.") }
}

pub type PlanAction = revise | cancel

// Returns why someone may not do that to a party's plan, or none if they may. The board asks this
// too, so that the page offers only what the server would allow.
pub fn plan_refusal(user_id: Str, rank: Int, party: Party, action: PlanAction) -> Str? {
  plan_rules(action, party.is_underground(), party.leader_id == user_id, roles.is_controller(rank))
}

// The first row that matches wins.
table plan_rules(
  action: PlanAction,
  is_underground: Bool,
  is_leader: Bool,
  is_controller: Bool,
) -> Str? {
  _       | true  | _     | _     => "That party is underground, so its plan stands until it's marked out."
  _       | false | true  | _     => none
  :cancel | false | false | true  => none
  :cancel | false | false | false => "Only its leader or a controller can cancel a plan."
  :revise | false | false | _     => "Only its leader can change a party's plan."
}

pub fn check_plan(user_id: Str, rank: Int, party: Party, action: PlanAction) {
  if plan_refusal(user_id, rank, party, action) is some(reason) { fail calls.forbidden(reason) }
}

// Its owner may read an emergency contact, and so may a controller while the owner leads a party
// that's on the board.
pub fn contact(db: State, user: User, owner_id: Str) -> Contact {
  claim succeeds == privacy.may_read_contact(db, user, owner_id)

  is_leading = db.parties.all().values().any(party => party.leader_id == owner_id)
  if user.id != owner_id and not (roles.is_controller(user.role) and is_leading) {
    fail calls.forbidden("That emergency contact is private.")
  }

  stored = db.contacts.get(owner_id) else return Contact {}
  stored.read(private_rows.read_as(owner_id))?.contact
    else panic("a contact is saved under its owner's id")
}
