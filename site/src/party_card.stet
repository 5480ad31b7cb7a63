// One party on the board, with each rope that it depends on.
import icons { Icon }
import locale
import ../../src/board { ListedParty, PartyRope, Removal }
import ./note { Note }
import ./party_actions { GateButton, PlanButtons, RemovalButton }
import ./trouble { is_in_trouble }
import ./words

pub view PartyCard(party: ListedParty, is_controller: Bool) {
  live plan = party.terms.plan

  <article
    class="card party is-{party.status.name}"
    class.in-trouble={is_in_trouble(party)}
    aria-label={@plan.name}
  >
    <div class="row">
      <h3><a href="/parties/{party.id}">{@plan.name}</a></h3>
      <StatusBadge party={party}/>
    </div>
    <ul class="facts">
      <li><Icon name={icons.map_pin}/><strong>{party.destination_names}</strong></li>
      <li><Icon name={icons.users}/>{words.everyone_in(party)}</li>
      <li><Icon name={icons.clock}/>"Due out {words.day_and_time(@plan.due_out)}"</li>
      if not @plan.notes.is_blank() {
        <li><Icon name={icons.sticky_note}/><Note text={@plan.notes}/></li>
      }
    </ul>
    <ul
      class="rope-list"
      class.long={party.ropes.size > 15}
      aria-label="Ropes that {@plan.name} depends on"
    >
      for rope in party.ropes {
        <RopeRow rope={rope}>
          if is_controller { <RemovalButton party={party} rope={rope}/> }
        </RopeRow>
      }
      if party.ropes.is_empty() { <li class="muted">"No ropes on this route."</li> }
    </ul>
    if not party.holdups.is_empty() {
      <p class="alert warning">"Can't go in yet. {party.holdups.join(" ")}"</p>
    }
    <div class="row actions">
      if is_controller { <GateButton party={party}/> }
      <PlanButtons party={party}/>
    </div>
  </article>
}

view StatusBadge(party: ListedParty) {
  match party.status {
    :overdue => <span class="badge danger end">"{words.time_from_due(party)} overdue"</span>
    :underground => <span class="badge end">"{words.time_from_due(party)} left"</span>
    :waiting if party.holdups.is_empty() => <span class="badge success end">"Clear to go"</span>
    :waiting => <span class="badge warning end">"Held"</span>
  }
}

view RopeRow(rope: PartyRope, children: view()) {
  <li>
    <span class="rope-name">{rope.name} <small>" {rope.meters} m"</small></span>
    match rope.rigging {
      :in_place => {}
      :carried => <span class="badge">"Rig it"</span>
      :missing => <span class="badge danger">"No rope"</span>
    }
    if rope.removal is :approved {
      <span class="order badge warning">"Bring out"</span>
    } else {
      <span class="order muted">"Leave in"</span>
    }
    <div class="remark">
      if remark_on(rope.removal) is some(remark) { <small>{remark}</small> }
      children()
    </div>
  </li>
}

fn remark_on(removal: Removal) -> Text? {
  match removal {
    :not_asked => none
    :blocked(reasons) => "Asked to bring it out, but {reasons.join(" ")}"
    :approvable(held) if held.is_empty() => "Asked to bring it out. Nobody else needs it."
    :approvable(held) => "Asked to bring it out. Approving that would hold up {locale.list(held)}."
    :approved => "Approved, and closed to other parties."
  }
}
