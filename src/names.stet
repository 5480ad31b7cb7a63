// Refuses a new name that would change how the text around it reads. A saved one may stay.
import calls
import ../share/cave { Details }
import ../share/party { Plan }
import ../share/spelling { is_plain }

pub const not_plain = "A name can't have a line break, or a hidden character that turns text round. Try typing it afresh."

pub fn check(name: Str, saved: Str? = none, field: Str? = none) {
  if name != saved and not is_plain(name) { fail calls.invalid(not_plain, field) }
}

pub fn check_place(details: Details, saved: Details? = none) {
  check(details.name, saved?.name, field: "name")
  if details.drop is some(drop) { check(drop.name, saved?.drop?.name, field: "drop.name") }
}

pub fn check_plan(plan: Plan, saved: Plan? = none) {
  check(plan.name, saved?.name, field: "name")

  // Two companions may share a name, so one more of a saved name is new too.
  for name in plan.companions {
    if plan.companions.count(it => it == name)
        > (saved?.companions.count(it => it == name) else 0) {
      check(name, field: "companions")
    }
  }
}
