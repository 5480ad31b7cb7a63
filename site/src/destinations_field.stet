// A plan's destinations, which the leader adds, removes and puts in order.
import browser
import editing { Draft }
import icons { Icon }
import text_search
import extra/sortable { Sortable }
import widgets/combobox { Combobox }
import ../../share/party { Destinations }
import ../../share/spelling { is_same_name }
import ../../src/survey { SurveyedPlace }

// Adding or removing one is left to the caller, since it changes the rest of the plan.
pub view DestinationsField(
  edit destinations: Draft<Destinations>,
  places: [SurveyedPlace],
  on.add: Text,
  on.remove: Text,
) {
  var typed = ""
  var input: HTMLInputElement? = none
  live ids = @destinations.map(id => Text(id.text()))
  live matches = offered(places, @typed)

  // A name that's typed and not picked stops the form, or that place would be left out unnoticed.
  task guard_typing {
    restart on @typed

    problem = if @typed.is_blank() { "" } else { "Pick that place from the list, or clear this." }
    if @input is some(input) { input.set_custom_validity(problem) }
  }

  fn reorder(move: sortable.Move<Text>) {
    @destinations.insert(move.to.index, @destinations.remove(move.from.index))
  }

  <fieldset class="destinations">
    <legend>"Destinations, in the order of visiting"</legend>
    <Sortable
      items={@ids}
      id={id => copy id}
      name={id => name_of(places, id)}
      label="Destinations"
      on.move={reorder(value)}
    >
      view row(id) {
        <span class="destination">{name_of(places, id)}</span>
        <button
          type="button"
          class="ghost icon small"
          aria-label="Remove {name_of(places, id)}"
          on.click={on.remove(id)}
        >
          <Icon name={icons.x}/>
        </button>
      }
    </Sortable>
    <Combobox
      aria-label="Add a destination"
      placeholder="Add a destination"
      form-part={edit @destinations}
      mode={:auto_highlight}
      text={@typed}
      options={@matches}
      on.mount={@input = element.as<HTMLInputElement>()}
      on.input={@typed = value}
      on.pick={
        @typed = ""
        on.add(value.id)
      }
    >
      view row(place) { {place.details.name} }
    </Combobox>
    <small class="muted">
      "List the farthest place that you might reach on each branch. You can also pick them on the drawing."
    </small>
  </fieldset>
}

// Enter picks the first of these.
fn offered(places: [SurveyedPlace], typed: Str) -> List<SurveyedPlace> {
  claim if places.any(place => is_same_name(place.details.name, typed)) {
    result.first() is some(first) and is_same_name(first.details.name, typed)
  }

  // An older survey may have two names that count as the same.
  claim if places.any(place => place.details.name == typed) {
    result.first()?.details.name == typed
  }

  named = places.filter(place => is_same_name(place.details.name, typed))
  others = places.filter(place => {
    text_search.contains(place.details.name, typed) and not is_same_name(place.details.name, typed)
  })

  named.sorted_by(place => place.details.name != typed) + others
}

fn name_of(places: [SurveyedPlace], id: Str) -> Text {
  places.first_where(place => place.id == id)?.details.name else "A place that has left the survey"
}
