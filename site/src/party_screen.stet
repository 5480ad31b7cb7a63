// One party's sheet. A leader prints it to take below, and a controller reads it in a callout.
import icons { Icon }
import ../../src/account
import ../../src/board { ListedParty, PartyRope }
import ../../src/contacts
import ../../src/ropes
import ../../src/survey { SurveyedPlace }
import ./board_map { BoardMap }
import ./layout { Shell }
import ./party_card { PartyCard }
import ./words

view PartyScreen(id: Text) at "/parties/{id}" in Shell {
  live parties = await Server.board.parties()
  live all_ropes = await Server.ropes.list()
  live places = await Server.survey.places()
  live is_controller = await Server.account.is_controller()

  if @parties.first_where(it => it.id == id) is some(party) {
    <title>{party.terms.plan.name}</title>
    <header>
      <hgroup>
        <h1>"Trip sheet"</h1>
        if party.terms.went_in is some(went_in) {
          <p>"Signed in {words.day_and_time(went_in)}."</p>
        } else {
          <p>"Not signed in yet, so the approvals here may still change."</p>
        }
      </hgroup>
      <button class="screen-only" on.click={Window.print()}>
        <Icon name={icons.printer}/>"Print"
      </button>
    </header>
    <div class="beside-map trip-sheet">
      <div class="stack">
        <BoardMap places={@places} ropes={@all_ropes} parties={@parties} route={party.route}/>
        <Directions party={party} places={@places}/>
      </div>
      <div class="stack">
        <PartyCard party={party} is_controller={@is_controller}/>
        if @is_controller { <Callout party={party}/> }
      </div>
    </div>
  } else {
    <h1>"That party is no longer on the board."</h1>
    <a href="/logbook">"See the logbook"</a>
  }
}

view Directions(party: ListedParty, places: [SurveyedPlace]) {
  <h2>"The way in"</h2>
  <ol class="directions">
    for place in places if party.route.has(place.id) {
      rope: read PartyRope? = party.ropes.first_where(it => it.id == place.id)
      <li>
        <strong>
          if rope is some(it) {
            "Down {it.meters} m to {place.details.name}."
          } else {
            "{place.details.name}."
          }
        </strong>
        if rope is some(it) { " {words.instruction(it)}" }
        if not place.details.notes.is_blank() {
          <small class="below">" {place.details.notes}"</small>
        }
      </li>
    }
  </ol>
}

view Callout(party: ListedParty) {
  live contact = Server.contacts.of_leader(party.id)

  <div class="card stack callout">
    <h3>"If {party.leader} doesn't come back"</h3>
    if @contact is some(contact) {
      <dl>
        <Detail label="Their own phone" text={contact.phone}/>
        <Detail label="Next of kin" text={contact.next_of_kin}/>
        <Detail label="Next of kin's phone" text={contact.kin_phone}/>
      </dl>
    }
  </div>
}

view Detail(label: Str, text: Str) {
  <dt>{label}</dt>
  if text.is_blank() { <dd class="muted">"Not given"</dd> } else { <dd>{text}</dd> }
}
