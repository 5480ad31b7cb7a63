// Lays the cave out as a side view, in the drawing's own units. Each step of a route takes one
// column, a drop goes straight down, and each branch passes beneath those listed before it.
import ../../src/survey { SurveyedPlace }

pub const surface_y = 44
pub const pin_height = 24
const column_width = 210
const entrance_gap = 30
const lane_height = 62
const rope_offset = 130  // How far before its place a rope hangs.

// Where a place is drawn. The passage to it leaves `from`, slopes down to `level`, runs along, and
// then drops to `y`. So for a place that's reached on foot, `level` is `y`.
pub data Spot { key id: Text, place: SurveyedPlace, from: (Int, Int), level: Int, x: Int, y: Int }

pub data Section { spots: List<Spot>, width: Int, height: Int }

// `places` has to be in the survey's order. `pinned` has a place's id for each pin that hangs
// under it.
pub fn lay_out(places: [SurveyedPlace], pinned: [Text]) -> Section {
  var spots = List<Spot>()
  var floors = Map<Int, Int>()  // The lowest point that's taken in each column, by its x.

  // Each entrance opens to the left of the one before, so that it can pass under it.
  var entrance_x = places.count(place => place.parent_id is none) * entrance_gap
  first_column_x = entrance_x + entrance_gap + rope_offset
  for place in places {
    parent = spots.first_where(spot => spot.id == place.parent_id).map(spot => (spot.x, spot.y))
    from = parent else (entrance_x, surface_y)
    if parent is none { entrance_x -= entrance_gap }
    x = if parent is none { first_column_x } else { from.0 + column_width }
    level = max(from.1, (floors.get(x) else surface_y - 14) + lane_height)
    y = level + drop_height(place)
    floors[x] = y + pinned.count(id => id == place.id) * pin_height

    // The slope starts in the column before, so the next place there has to be beneath it.
    floors[from.0] = max(level, floors.get(from.0) else 0)
    spots.push(Spot { id: place.id, place, from, level, x, y })
  }

  width = max(1100, (floors.keys().max() else 0) + 110)
  Section { spots, width, height: (floors.values().max() else surface_y) + 44 }
}

// A deeper drop is drawn longer, though not to scale, or one great shaft would dwarf the rest.
fn drop_height(place: SurveyedPlace) -> Int {
  if place.details.drop is some(drop) { 56 + min(drop.meters, 60) / 2 } else { 0 }
}

pub fn Spot.rope_x(self) -> Int { @x - rope_offset }

// The passage that leads here, as an SVG path.
pub fn Spot.passage(self) -> Text {
  (x, y) = @from
  curve = "C{x + 40} {y} {x + 15} {@level} {x + 55} {@level}"
  slope = if @place.parent_id is none { "V{@level}" } else { curve }
  "M{x} {y} {slope} H{@rope_x()} V{@y} H{@x}"
}
