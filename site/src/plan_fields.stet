// The fields of a plan, which is checked against the board as it's filled in.
import calls
import editing { Draft }
import locale
import widgets/toasts
import ../../share/cave
import ../../share/party { Companions, Destinations, Plan, max_destinations, one_entrance }
import ../../src/plans
import ../../src/ropes { Rope }
import ../../src/survey { SurveyedPlace }
import ./board_map { BoardMap }
import ./destinations_field { DestinationsField }
import ./layout { Field }

// `party_id` is "" for a new plan. The children are the form's buttons.
pub view PlanFields(
  party_id: Str,
  edit plan: Draft<Plan>,
  places: [SurveyedPlace],
  ropes: [Rope],
  children: view(),
) {
  live destinations = @plan.destinations.map(id => Text(id.text()))
  live way = way_to(places, @destinations)

  fn add_destination(id: Str) {
    if refusal_of(places, @destinations, id) is some(reason) {
      toasts.show(reason, kind: :error)
    } else {
      @plan.destinations.add().set(id)
    }
  }

  fn remove_destination(id: Str) {
    @plan.destinations.retain(other => other.text() != id)
    remaining = copy @way
    @plan.to_remove.retain(rope => remaining.has(rope.text()))
    @plan.to_rig.retain(rope => remaining.has(rope.text()))
  }

  <div class="planner">
    <div class="stack">
      <Field label="Name of the party" value={edit @plan.name} required/>
      <CompanionsField companions={edit @plan.companions}/>
      <DestinationsField
        destinations={edit @plan.destinations}
        places={places}
        on.add={add_destination(value)}
        on.remove={remove_destination(value)}
      />
      <Field label="Due out" type="datetime-local" value={edit @plan.due_out} required/>
      <label>"Notes for the surface" <textarea value={edit @plan.notes}></textarea></label>
    </div>
    <BoardMap places={places} ropes={ropes} lit={@way} on.pick={add_destination(value)}/>
  </div>
  if @plan.destinations.value() is some(chosen) {
    <div class="rope-choices">
      for rope in @way.filter_map(step => copy ropes.first_where(it => it.id == step)) {
        <RopeChoice rope={rope} plan={edit @plan}/>
      }
    </div>
    <Verdict
      party_id={party_id}
      destinations={chosen}
      to_remove={@plan.to_remove.value() else []}
      to_rig={@plan.to_rig.value() else []}
    />
  }
  <div class="row">children()</div>
}

fn route_to(places: [SurveyedPlace], id: Str) -> List<Text> {
  places.first_where(place => place.id == id)?.route else []
}

fn way_to(places: [SurveyedPlace], destinations: [Text]) -> List<Text> {
  cave.merge_routes(destinations.map(id => route_to(places, id)))
}

// Returns why that place can't be added to the destinations, or none if it can.
fn refusal_of(places: [SurveyedPlace], destinations: [Text], id: Str) -> Text? {
  if destinations.has(id) { return "That place is already a destination." }
  if destinations.size >= max_destinations {
    return "A plan can have up to {max_destinations} destinations."
  }

  way = way_to(places, destinations)
  if way.is_empty() or way.first() == route_to(places, id).first() { none } else { one_entrance }
}

view CompanionsField(edit companions: Draft<Companions>) {
  var typed = ""
  live names = @companions.map(name => Text(name.text()))

  // What was typed stays as it is, unless the draft has changed in some other way.
  live shown = if names_in(@typed) == @names { @typed } else { @names.join(", ") }

  // Each name goes in even if it doesn't fit, so that the form reports it.
  fn enter(text: Str) {
    @typed = text
    @companions.clear()
    for name in names_in(text) { editing.enter(edit @companions.add(), name) }
  }

  <div class="stack companions" form-part={edit @companions}>
    <label>
      "Who is going with you"
      <textarea aria-describedby="head-count" value={@shown} on.input={enter(value)}></textarea>
    </label>
    <small id="head-count" class="muted">
      "Put commas between the names. With you, that's {(@names.size + 1).with_noun("person", "people")}."
    </small>
  </div>
}

// Two people may have one name, so this keeps repeats.
fn names_in(text: Str) -> List<Text> {
  parts = text.replace(";", ",").replace("\t", ",").replace("\n", ",")
  parts.split(',').list().filter(part => not part.is_blank()).map(part => Text(part.trim()))
}

view RopeChoice(rope: Rope, edit plan: Draft<Plan>) {
  live is_carried = @plan.to_rig.any(it => it.text() == rope.id)

  <div class="card">
    <span class="rope-name">{rope.name} <small>" {rope.meters} m"</small></span>
    if rope.standing.unroped_since is not none {
      <small class="danger">"There's no rope here."</small>
    } else if rope.needed_by.is_empty() {
      <small class="muted">"Nobody below needs it."</small>
    } else {
      <small>"Needed by {locale.list(rope.needed_by.map(party => copy party.name))}."</small>
    }
    if rope.standing.unroped_since is not none or @is_carried {
      <label>
        <input
          type="checkbox"
          aria-label="We'll rig it: {rope.name}"
          value={rope.id}
          checked={edit @plan.to_rig}
        />
        "We'll rig it"
      </label>
    }
    <label>
      <input
        type="checkbox"
        aria-label="Ask to bring it out: {rope.name}"
        value={rope.id}
        checked={edit @plan.to_remove}
      />
      "Ask to bring it out"
    </label>
  </div>
}

view Verdict(party_id: Str, destinations: Destinations, to_remove: List<Text>, to_rig: List<Text>) {
  live latest = Server.plans.clashes(party_id, destinations, to_remove, to_rig)
  live kept = calls.keep_previous(@latest)

  <div class="stack verdict" role="status" aria-busy={@kept.is_stale}>
    if @kept.value is some(clashes) {
      for reason in clashes.entry {
        <p class="alert danger">"You'd be held on the surface. {reason}"</p>
      }
      for reason in clashes.removal { <p class="alert warning">"Leave the rope in. {reason}"</p> }
      if clashes.entry.is_empty() and clashes.removal.is_empty() {
        <p class="alert success">"As the board stands, these ropes clash with no other party."</p>
      }
    }
  </div>
}
