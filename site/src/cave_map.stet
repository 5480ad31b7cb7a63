// Draws the cave from the side, with its ropes and the parties' destinations.
import browser
import unicode
import extra/zoomable { Zoomable }
import extra/zoomable/zoom { Zoom }
import ../../src/survey { SurveyedPlace }
import ./section { Spot }

pub table RopeLook | label: Str {
  rigged           | "In place"
  needed           | "Needed by a party below"
  leaving          | "Approved to come out"
  missing          | "No rope"
}

// A phone, held either way. cave_map.css has this too.
const small_screen = "(max-width: 56rem), (max-height: 30rem)"

// In pixels for each of the drawing's units, which makes the smallest label over 12 pixels.
const readable_size = 0.9

pub type PinLook = waiting | underground | alarm

// A party's name, under one of its destinations.
pub data Pin { key id: Text, place_id: Text, label: Text, look: PinLook }

// A rope that isn't in `ropes` is drawn as in place. `lit` has the ids of the places to light,
// each with the passage that leads to it.
pub view CaveMap(
  places: [SurveyedPlace],
  ropes: Map<Text, RopeLook> = Map(),
  pins: [Pin] = [],
  lit: [Text] = [],
  on.pick: Text,
) {
  live drawn = section.lay_out(places, pins.map(pin => copy pin.place_id))
  var view_of_cave = Zoom()

  // A phone starts at the entrance, large enough to read. "Show all" gives the whole cave.
  fn open_readably(picture: Element) {
    if not Window.matches_media(small_screen) { return }
    (frame, width) = (picture.get_bounding_client_rect(), F64(@drawn.width))
    fitted_size = min(frame.width / width, frame.height / F64(@drawn.height))
    scale = readable_size / fitted_size

    // A tall cave is centered in its frame, and a Zoom goes by the middle of what's in view.
    left = (1.0 - fitted_size * width / frame.width) / 2.0
    @view_of_cave = Zoom(scale, x: left + 0.5 / scale, y: 0.5 / scale)
  }

  <figure>
    <Zoomable
      label="Side view of the cave"
      zoom={edit @view_of_cave}
      most={F64(max(@drawn.width, @drawn.height)) / 200.0}
    >
      <svg
        class="cave"
        viewBox="0 0 {@drawn.width} {@drawn.height}"
        preserveAspectRatio="xMidYMin"
        on.mount={open_readably(element)}
      >
        <rect class="sky" width={@drawn.width} height={section.surface_y}/>
        <rect class="turf" y={section.surface_y - 4} width={@drawn.width} height="6"/>
        for spot in @drawn.spots { <path class="passage" d={spot.passage()}/> }
        for spot in @drawn.spots if lit.has(spot.id) {
          <path class="passage lit" d={spot.passage()}/>
        }
        for spot in @drawn.spots {
          <Rope spot={spot} look={ropes.get(spot.id) else :rigged}/>
          // A click is only a shortcut, since each screen also has a list of places to pick from.
          <g
            role="presentation"
            class="place"
            class.lit={lit.has(spot.id)}
            on.click={on.pick(spot.id)}
          >
            <ellipse cx={spot.x} cy={spot.y} rx="20" ry="13"/>
            <text x={spot.x} y={spot.y - 20}>{shortened(spot.place.details.name)}</text>
          </g>
          for i, pin in pins.filter(it => it.place_id == spot.id) key pin.id {
            <PinLabel pin={pin} right={spot.x + 18} top={spot.y + 17 + i * section.pin_height}/>
          }
        }
      </svg>
    </Zoomable>
    <figcaption>
      for look in RopeLook.all { <span class="key is-{look.name}">{look.label}</span> }
    </figcaption>
  </figure>
}

view Rope(spot: Spot, look: RopeLook) {
  drop = spot.place.details.drop else return
  x = spot.rope_x()

  <g class="rope is-{look.name}">
    <line x1={x} y1={spot.level - 2} x2={x} y2={spot.y + 2}/>
    <circle cx={x} cy={spot.level - 2} r="5"/>
    <text class="name" x={x + 15} y={spot.level + 2}>{shortened(drop.name)}</text>
    <text class="length" x={x + 15} y={spot.level + 19}>"{drop.meters} m"</text>
  </g>
}

view PinLabel(pin: Pin, right: Int, top: Int) {
  label = shortened(pin.label)
  width = unicode.display_width(label) * 8 + 16

  <g class="pin is-{pin.look.name}">
    <rect x={right - width} y={top} width={width} height="20" rx="10"/>
    <text x={right - width / 2} y={top + 15}>{label}</text>
  </g>
}

// A longer name would run into the next column.
fn shortened(name: Str) -> Text { unicode.truncate(name, 18) }
