// Emergency contacts, which are private. access.stet says who may read one.
import calls { Edit }
import server/backend { Tx, User }
import server/private_rows { Private }
import ../share/contact { Contact }
import ./access
import ./plans
import ./state { SavedContact, State }

export query mine(user: User, db: State) -> Contact { access.contact(db, user, user.id) }

export query of_leader(user: User, db: State, party_id: Text) -> Contact {
  access.contact(db, user, plans.find(db, party_id).leader_id)
}

export mutation save(user: User, edit db: State, edit tx: Tx, change: Edit<Contact>) -> Contact {
  contact = change.over(access.contact(db, user, user.id))
  db.contacts.put(tx.user_id, Private(tx.user_id, SavedContact { contact }))
  contact
}
