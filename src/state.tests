// These tests break each rule on purpose. The mutations never do, so nothing else would notice if a
// rule were weakened or removed.
import ../share/cave { Details }

// Returns the name of the rule that stops this edit, or "" if none does. Con is the controller.
fn broken_rule(user_id: Str, make_edit: fn(edit State)) -> Text {
  before = State {}
  role = if user_id == "con" { Role.controller } else { Role.member }
  var after = copy before, tx = saved_state.fake_tx(user_id, Moment.epoch(), role.rank())
  make_edit(edit after)
  saved_state.run_rules(before, after, edit tx)
  if tx.broken_rule is some(rule) { "{rule.text()}" } else { "" }
}

test "only a controller sets someone else's name" {
  expect broken_rule(each("ann", "con"), db => db.names.put("ann", "Ann")) == ""
  expect broken_rule("bo", db => db.names.put("ann", "Ann")).contains("someone else's name")
}

test "only a controller changes the survey" {
  adit = Place { details: Details { name: "Adit" }, route: ["adit"] }
  expect broken_rule("con", db => db.places.put("adit", adit)) == ""
  expect broken_rule("ann", db => db.places.put("adit", adit)).contains("changes the survey")
}
