// A record of each plan, decision and report, and of who made it.
import fields
import text_search
import extra/data_table { Query, ServerPage }
import server/backend { Tx, User }
import ../share/entry { Entry, Event }
import ./account
import ./state { State }

// An entry, as the page gets it.
pub data Line { key id: Text, at: Moment, author: Text, event: Event, subject: Text, detail: Text }

pub Line is fields.Fields

fn Line.new(id: Str, entry: Entry) -> Line {
  Entry { at, author, event, subject, detail } = entry
  Line { id, at, author, event, subject, detail }
}

// The newest entries come first.
export query search(_user: User, db: State, query: Query) -> ServerPage<Line> {
  (words, events) = (query.search_words(), query.filter_values("event"))
  var found = db.logbook.all().reversed().map(row => Line(row.key(), row.value()))
  found.retain(entry => events.is_empty() or events.has(entry.event.name))
  found.retain(entry => {
    words.all(word => text_search.contains("{entry.subject} {entry.detail} {entry.author}", word))
  })

  query.page_of(found)
}

// `subject` is the name of a party, a place or a drop.
pub fn write(edit db: State, edit tx: Tx, event: Event, subject: Str, detail: Str) {
  author = account.name_of(db, tx.user_id)
  db.logbook.insert(tx.new_id(), Entry { at: tx.now, author, event, subject, detail })
}

// Gives a sentence such as " Brought out Big Pitch.", or nothing if there's nothing to list.
pub fn sentence(opening: Str, listed: [Text]) -> Text {
  if listed.is_empty() { "" } else { " {opening} {listed.join(", ")}." }
}
