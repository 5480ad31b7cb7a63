// Who may do what. Queries and mutations ask these functions, and don't test the user themselves.
// Every member may read the survey, the board and the logbook.
import calls
import server/backend { Tx }
import ../share/party { Party }
import ./roles

// `job` finishes the sentence "Only a controller can…".
pub fn check_controller(tx: Tx, job: Str) {
  claim succeeds == (tx.role >= roles.Role.controller.rank())

  if not roles.is_controller(tx.role) { fail calls.forbidden("Only a controller can {job}.") }
}

pub type PlanAction = revise | cancel

// Returns why someone may not do that to a party's plan, or none if they may. The board asks this
// too, so that the page offers only what the server would allow.
pub fn plan_refusal(user_id: Str, rank: Int, party: Party, action: PlanAction) -> Str? {
  plan_rules(action, party.is_underground(), party.leader_id == user_id, roles.is_controller(rank))
}

// The first row that matches wins.
table plan_rules(
  action: PlanAction,
  is_underground: Bool,
  is_leader: Bool,
  is_controller: Bool,
) -> Str? {
  _       | true  | _     | _     => "That party is underground, so its plan stands until it's marked out."
  _       | false | true  | _     => none
  :cancel | false | false | true  => none
  :cancel | false | false | false => "Only its leader or a controller can cancel a plan."
  :revise | false | false | _     => "Only its leader can change a party's plan."
}

pub fn check_plan(user_id: Str, rank: Int, party: Party, action: PlanAction) {
  if plan_refusal(user_id, rank, party, action) is some(reason) { fail calls.forbidden(reason) }
}
