// Every check on the name of an account, a party, a companion, a place or a drop. A name is *plain*
// if it leaves the text around it as it reads, and *free* if nothing else of its kind has it. One
// that's already saved needn't be plain.
import calls
import ../share/cave { Details }
import ../share/party { Plan }
import ../share/spelling { is_plain, is_same_name }
import ./roster
import ./state { State }

pub const not_plain = "A name can't have a line break, or a hidden character that turns text round. Try typing it afresh."

fn check_plain(name: Str, saved: Str? = none, field: Str? = none) {
  if name != saved and not is_plain(name) { fail calls.invalid(not_plain, field) }
}

// ## Accounts

// The board and the logbook show only names, so nobody may take another's. Anyone can keep or
// respell their own, even one that they share from before that rule.
pub fn check_for_account(db: State, user_id: Str, name: Str) {
  saved = db.names.get(user_id)
  check_plain(name, saved)
  is_own = saved is some(own) and is_same_name(own, name)
  if not (is_own or is_free_for_account(db, name)) {
    fail calls.invalid("Another account has that name.")
  }
}

// Invited and disabled accounts count too.
pub fn is_free_for_account(db: State, name: Str) -> Bool {
  not db.names.all().to_list().any(((_, other)) => is_same_name(other, name))
}

// ## Parties

pub fn check_plain_for_party(plan: Plan, saved: Plan? = none) {
  check_plain(plan.name, saved?.name, field: "name")

  // Two companions may share a name, so one more of a saved name is new too.
  for name in plan.companions {
    if plan.companions.count(it => it == name)
        > (saved?.companions.count(it => it == name) else 0) {
      check_plain(name, field: "companions")
    }
  }
}

// With two of one name on the board, a controller could mark out the wrong party.
pub fn check_free_for_party(db: State, id: Str, name: Str) {
  namesakes = roster.parties_where(db, other => is_same_name(other.plan.name, name), except: id)
  if not namesakes.is_empty() {
    fail calls.invalid("Another party on the board has that name.", field: "name")
  }
}

// ## Places and their drops

pub fn check_plain_for_place(details: Details, saved: Details? = none) {
  check_plain(details.name, saved?.name, field: "name")
  if details.drop is some(drop) {
    check_plain(drop.name, saved?.drop?.name, field: "drop.name")
  }
}

// People go by these names underground, so two ropes that shared one could be mixed up.
pub fn check_free_for_place(db: State, id: Str, details: Details) {
  for row in db.places.all() {
    if row.key() == id { continue }
    other = row.value().details
    if is_same_name(other.name, details.name) {
      fail calls.invalid("There's already a place called {other.name}.")
    }

    if other.drop is some(taken)
        and details.drop is some(drop)
        and is_same_name(taken.name, drop.name) {
      fail calls.invalid("There's already a drop called {taken.name}.")
    }
  }
}
