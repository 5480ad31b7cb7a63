// The map of the cave, which every member reads and the controllers keep.
import server/backend { User }
import ./cave { Details }
import ./state { State }

// `depth` adds up the drops on the way there, in meters.
pub data SurveyedPlace { key id: Text, parent_id: Text?, details: Details, depth: Int }

export query places(_user: User, db: State) -> List<SurveyedPlace> { in_order(db) }

// Lists each place straight before those that lie beyond it.
pub fn in_order(db: State) -> List<SurveyedPlace> {
  rows = db.places.all().to_list().sorted_by(((_, place)) => copy place.route)
  rows.map(((id, place)) => SurveyedPlace {
    id,
    parent_id: place.parent_id(),
    details: place.details,
    depth: place.route.sum(step => db.places.get(step)?.details.drop?.meters else 0),
  })
}
