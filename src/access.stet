// Who may do what. Queries and mutations ask these functions, and don't test the user themselves.
// Every member may read the survey, the board and the logbook.
import calls
import server/backend { Tx }
import ./roles

// `job` finishes the sentence "Only a controller can…".
pub fn check_controller(tx: Tx, job: Str) {
  claim succeeds == (tx.role >= roles.Role.controller.rank())

  if not roles.is_controller(tx.role) { fail calls.forbidden("Only a controller can {job}.") }
}
