import ../../share/cave { Details, Drop }

// Each step adds a place after backing out of some, so any list of them is a survey in order.
data Step { back: u8, meters: u8, pins: u8 }

fn survey_of(steps: [Step]) -> (List<SurveyedPlace>, List<Text>) {
  var places = List<SurveyedPlace>(), pinned = List<Text>(), route = List<Text>()
  for i, step in steps {
    route.truncate(max(0, route.size - step.back % 3))
    drop: Drop? = if step.meters % 2 == 0 { none } else { Drop { name: "A", meters: step.meters } }
    details = Details { name: "B", drop }
    parent_id: Text? = route.last()
    route.push("{i}")
    places.push(SurveyedPlace { id: "{i}", parent_id, route, details, depth: 0 })
    pinned.grow_by(step.pins % 3, "{i}")
  }

  (places, pinned)
}

test "in any cave, every place is inside the drawing, and no two passages cross" (
  steps: List<Step>,
) {
  (places, pinned) = survey_of(steps)
  drawn = lay_out(places, pinned)
  expect drawn.spots.size == places.size
  for i, spot in drawn.spots {
    expect 0 < spot.x < drawn.width and surface_y < spot.y < drawn.height
    expect (spot.y > spot.level) == (spot.place.details.drop is not none)
    for above in drawn.spots[..i].filter(other => other.x == spot.x) {
      expect above.y + pinned.count(id => id == above.id) * pin_height < spot.level
      if spot.place.parent_id is none {
        expect 0 < spot.from.0 < above.from.0
      } else {
        expect above.from == spot.from or above.level < spot.from.1
      }
    }
  }
}
