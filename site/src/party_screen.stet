// One party's sheet. A leader prints it to take below, and a controller reads it in a callout.
import icons { Icon }
import ../../src/account
import ../../src/board { ListedParty }
import ../../src/contacts
import ../../src/ropes
import ../../src/survey { SurveyedPlace }
import ./board_map { BoardMap }
import ./journey { Step }
import ./layout { Shell }
import ./note { Note }
import ./party_card { PartyCard }
import ./words

view PartyScreen(id: Text) at "/parties/{id}" in Shell {
  live parties = await Server.board.parties()
  live all_ropes = await Server.ropes.list()
  live places = await Server.survey.places()
  live is_controller = await Server.account.is_controller()

  if @parties.first_where(it => it.id == id) is some(party) {
    <title>{party.terms.plan.name}</title>
    <header>
      <hgroup>
        <h1 class="sheet-heading">
          "Trip sheet for {party.terms.plan.name}"
          <small class="below">" Due out {words.day_and_time(party.terms.plan.due_out)}"</small>
        </h1>
        if party.terms.went_in is some(went_in) {
          <p>"Signed in {words.day_and_time(went_in)}."</p>
        } else {
          <p>"Not signed in yet, so the approvals here may still change."</p>
        }
      </hgroup>
      <button class="screen-only" on.click={Window.print()}>
        <Icon name={icons.printer}/>"Print"
      </button>
    </header>
    <div class="beside-map trip-sheet">
      <div class="stack">
        <BoardMap places={@places} ropes={@all_ropes} parties={@parties} lit={party.route}/>
        <Directions party={party} places={@places}/>
      </div>
      <div class="stack">
        <PartyCard party={party} is_controller={@is_controller}/>
        if @is_controller { <Callout party={party}/> }
      </div>
    </div>
  } else {
    <h1>"That party is no longer on the board."</h1>
    <a href="/logbook">"See the logbook"</a>
  }
}

view Directions(party: ListedParty, places: [SurveyedPlace]) {
  destinations = party.terms.plan.destinations

  // The survey may be a moment behind the board, and the steps take their places' names from it.
  if not destinations.all(id => places.any(it => it.id == id)) { return }

  <h2>"The journey"</h2>
  <ol class="directions">
    for i, step in journey.steps(party.destination_routes, party.ropes) key i {
      <StepRow step={step} places={places} is_numbered={destinations.size > 1}/>
    }
  </ol>
}

view StepRow(step: Step, places: [SurveyedPlace], is_numbered: Bool) {
  place: read SurveyedPlace? = places.first_where(it => it.id == step.move.arrival)
  name = place?.details.name else "the surface"

  <li>
    if step.crossing is some(crossing) {
      direction = if step.move.is_inward { "Down" } else { "Up" }
      <strong>"{direction} {crossing.rope.name}, {crossing.rope.meters} m, to {name}."</strong>
      if crossing.order is some(order) { " {words.order(order, crossing.rope.name)}" }
    } else {
      <strong>"To {name}."</strong>
    }
    if step.move.turn is some(turn) {
      " "
      <span class="badge primary">
        "Destination" if is_numbered { " {turn}" }
      </span>
    }
    if step.is_first_arrival and place?.details.notes is some(notes) and not notes.is_blank() {
      <small class="below">" " <Note text={notes}/></small>
    }
  </li>
}

view Callout(party: ListedParty) {
  live contact = Server.contacts.of_leader(party.id)

  <div class="card stack callout">
    <h3>"If {party.leader} doesn't come back"</h3>
    if @contact is some(contact) {
      <dl>
        <Detail label="Their own phone" text={contact.phone}/>
        <Detail label="Next of kin" text={contact.next_of_kin}/>
        <Detail label="Next of kin's phone" text={contact.kin_phone}/>
      </dl>
    }
  </div>
}

view Detail(label: Str, text: Str) {
  <dt>{label}</dt>
  if text.is_blank() { <dd class="muted">"Not given"</dd> } else { <dd>{text}</dd> }
}
