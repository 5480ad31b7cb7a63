// What a controller goes through with a party on its way in, and on its way out.
import widgets/dialog
import ../../src/board { ListedParty, PartyRope }
import ./words

// This is the last chance to tell the party anything, so it spells out every rope.
pub view SignInDialog(party: ListedParty, on.confirm, on.close) {
  live plan = party.terms.plan

  <dialog.Dialog aria-label="Signing in" on.close={on.close()}>
    <form on.submit={await on.confirm()}>
      <hgroup>
        <h2>"Sign in {@plan.name}"</h2>
        <p>"Read this to the leader. Once they're underground, it can't be taken back."</p>
      </hgroup>
      <p>"{words.everyone_in(party)}, to " <strong>{party.destination}</strong> "."</p>
      <ul class="briefing">
        for rope in party.ropes { <li>{words.instruction(rope)}</li> }
        <li>"Be out by {words.day_and_time(@plan.due_out)}."</li>
      </ul>
      if party.ropes.any(rope => rope.removal is :approvable(_)) {
        <p class="alert warning">"They've asked for a rope that you could still approve."</p>
      }
      <footer>
        <button type="button" on.click={on.close()}>"Not yet"</button>
        <button class="primary">"Sign them in"</button>
      </footer>
    </form>
  </dialog.Dialog>
}

// What a party says that it did with the ropes.
pub data Report { removed: List<Text>, rigged: List<Text> }

pub view MarkOutDialog(party: ListedParty, on.confirm: Report, on.close) {
  <dialog.Dialog aria-label="Marking out" on.close={on.close()}>
    // allow(unchecked-edit): only ticked boxes change a rope, and the approvals go along as seen.
    <form on.submit={await on.confirm(form)}>
      <hgroup>
        <h2>"Mark out {party.terms.plan.name}"</h2>
        <p>"This frees their ropes for others to remove, so count heads first."</p>
      </hgroup>
      <p>"On the surface: " <strong>{words.everyone_in(party)}</strong></p>
      if party.ropes.any(rope => rope.rigging is not :missing) {
        <fieldset>
          <legend>"What did they do with the ropes?"</legend>
          <div class="stack rope-questions">
            for rope in party.ropes { <RopeQuestion rope={rope}/> }
          </div>
        </fieldset>
      }
      <footer>
        <button type="button" on.click={on.close()}>"Not yet"</button>
        <button class="primary">"They're all out"</button>
      </footer>
    </form>
  </dialog.Dialog>
}

// Each box starts on the safe side: a rope that they could take is gone, and one that they carried
// in wasn't left.
view RopeQuestion(rope: PartyRope) {
  is_approved = rope.removal is :approved

  match rope.rigging {
    :in_place => <label>
      <input type="checkbox" name="removed" value={rope.id} checked={is_approved}/>
      if is_approved {
        "Brought out {rope.name}"
      } else {
        "Brought out {rope.name}, without approval"
      }
    </label>
    :carried => <label>
      <input type="checkbox" name="rigged" value={rope.id}/>"Left {rope.name} rigged"
    </label>
    :missing => {}
  }
}
