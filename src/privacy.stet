// Proves that an emergency contact makes no difference to what anyone is sent, unless they may read
// it. Nothing runs this code.
import calls { CallError }
import error
import extra/data_table { Query, ServerPage }
import server/backend { Now, User }
import server/private_rows { Private }
import ../share/contact { Contact }
import ../share/party { Destinations, Plan }
import ./account
import ./board
import ./contacts
import ./logbook
import ./plans
import ./roles { Role }
import ./ropes
import ./state { SavedContact, State }
import ./survey

// This doesn't call access.stet, or a slip there would change the rule along with the code.
pub spec fn may_read_contact(db: State, user: User, owner_id: Str) -> Bool {
  user.id == owner_id
    or (user.role >= Role.controller.rank() and any id: Text {
      db.parties.row(id) is some(party) and party.leader_id == owner_id
    })
}

// Each query that's given the State, with its arguments. Add a case for each new one.
pub type Question =
  | own_name
  | own_contact
  | leaders_contact(party_id: Text)
  | own_plan(party_id: Text)
  | clashes(party_id: Text, destinations: Destinations, to_remove: List<Text>, to_rig: List<Text>)
  | parties(now: Now)
  | alarms(now: Now)
  | ropes
  | places
  | logbook(Query)

// A refusal could give a contact away too, so it counts as an answer.
type Answer =
  | name(Text)
  | contact(Contact)
  | plan(Plan)
  | clashes(plans.Clashes)
  | parties(List<board.ListedParty>)
  | alarms(List<board.Alarm>)
  | ropes(List<ropes.Rope>)
  | places(List<survey.SurveyedPlace>)
  | logbook(ServerPage<logbook.Line>)
  | refused(CallError)
  | failed(error.Error)

fn ask(db: State, user: User, question: Question) -> Answer {
  match question {
    :own_name => :name(account.my_name(user, db))
    :own_contact => :contact(contacts.mine(user, db))
    :leaders_contact(id) => :contact(contacts.of_leader(user, db, id))
    :own_plan(id) => :plan(plans.own(user, db, id))
    :clashes(id, destinations, to_remove, to_rig) =>
      :clashes(plans.clashes(user, db, id, destinations, to_remove, to_rig))
    :parties(now) => :parties(board.parties(user, db, now))
    :alarms(now) => :alarms(board.alarms(user, db, now))
    :ropes => :ropes(ropes.list(user, db))
    :places => :places(survey.places(user, db))
    :logbook(query) => :logbook(logbook.search(user, db, query))
  }
}

fn answer(db: State, user: User, question: Question) -> Answer {
  ask(db, user, question) catch refusal {
    match refusal {
      CallError(it) => :refused(it)
      error.Error(it) => :failed(it)
    }
  }
}

// Someone who may not read a contact can't tell that it has been given, changed or taken away.
pub fn hidden_contact_changes_no_answer(
  edit db: State,
  user: User,
  question: Question,
  owner_id: Str,
  other_contact: Contact?,
) -> ProofOnly<Bool> fails nothing {
  claim result

  before = answer(db, user, question)
  if other_contact is some(contact) {
    db.contacts.put(owner_id, Private(owner_id, SavedContact { contact }))
  } else {
    db.contacts.remove(owner_id)
  }

  after = answer(db, user, question)
  proof_only(may_read_contact(db, user, owner_id) or identical(before, after))
}
