// What a controller goes through with a party on its way in, and on its way out.
import calls { Seen }
import locale
import widgets/dialog
import ../../src/board { ListedParty, PartyRope }
import ../../src/ropes { Standing }
import ./journey
import ./words

// Fills the form of a dialog that can't be undone, so that only its `accept` button sends it.
view Decision(title: Str, advice: Str, accept: Str, children: view(), on.close) {
  // With the focus here, the dialog opens at its top, and a repeated key has no control to press.
  <hgroup>
    <h2 tabindex="-1" autofocus>{title}</h2>
    <p>{advice}</p>
  </hgroup>

  // Enter on a box would send the form. `on.keydown.enter` would miss it while Shift is held.
  <div class="decision" on.keydown={if event.key == "Enter" { event.prevent_default() }}>
    children()
  </div>
  <footer>
    <button type="button" on.click={on.close()}>"Not yet"</button>
    <button class="primary">{accept}</button>
  </footer>
}

// This is the last chance to tell the party anything, so it spells out every rope.
pub view SignInDialog(party: ListedParty, on.confirm: Seen<List<Text>>, on.close) {
  var is_ticked = true
  live plan = party.terms.plan
  live climbed_again = journey.climbed_again(party.destination_routes)

  // Only a change after this opens stops a press, since the briefing shows any from before.
  live decision = calls.deciding_on(party.own_ropes)

  // allow(unchecked-edit): unticked, a press approves nothing, whatever has changed.
  live approving = if @is_ticked { @decision.seen } else { Seen.of(List<Text>()) }
  live briefed = party.ropes.map(rope => as_briefed(rope, @approving.value))
  live held = held_up(party.ropes, @approving.value)

  <dialog.Dialog aria-label="Signing in" on.close={on.close()}>
    <form on.submit={await on.confirm(@approving)}>
      <Decision
        title="Sign in {@plan.name}"
        advice="Read this to the leader. Once they're underground, it can't be taken back."
        accept="Sign them in"
        on.close={on.close()}
      >
        <p>"{words.everyone_in(party)}, to " <strong>{party.destination_names}</strong> "."</p>
        if not party.own_ropes.is_empty() {
          <label><input type="checkbox" checked={edit @is_ticked}/>"Approve their own ropes"</label>
        }
        <ul class="briefing">
          for rope in @briefed {
            <li>{words.instruction(rope, @climbed_again.has(rope.id))}</li>
          }
          <li>"Be out by {words.day_and_time(@plan.due_out)}."</li>
        </ul>
        if not @held.is_empty() {
          <p class="alert warning">"The approval would hold up {locale.list(@held)}."</p>
        }
        if @briefed.any(rope => rope.removal is :approvable(_)) {
          <p class="alert warning">"They've asked for a rope that you could still approve."</p>
        }
      </Decision>
    </form>
  </dialog.Dialog>
}

// A rope as it will stand once the press has given those approvals.
fn as_briefed(rope: PartyRope, approving: [Text]) -> PartyRope {
  if approving.has(rope.id) { PartyRope { ..rope, removal: :approved } } else { rope }
}

// Names each waiting party that those approvals would keep on the surface, once.
fn held_up(ropes: [PartyRope], approving: [Text]) -> List<Text> {
  var names = List<Text>()
  for rope in ropes {
    if approving.has(rope.id) and rope.removal is :approvable(held) {
      names += held.filter(name => not names.has(name))
    }
  }

  names
}

pub type Outcome = left_rigged | brought_out | neither
pub data Answer { rope: Text, outcome: Outcome }

// What a party says that it did with the ropes. It has an answer for each drop that it was to rig,
// and `removed` has any other ropes that it brought out.
pub data Report { removed: List<Text>, answers: List<Answer> }

pub fn Report.answered(self, outcome: Outcome) -> List<Text> {
  @answers.filter(answer => answer.outcome == outcome).map(answer => copy answer.rope)
}

pub view MarkOutDialog(party: ListedParty, on.confirm: (Report, Seen<List<Standing>>), on.close) {
  // Only news from after this opens stops a press, since the questions show any from before.
  live news = calls.deciding_on(party.standings)

  fn confirm(report: Report) { await on.confirm((report, @news.seen)) }

  <dialog.Dialog aria-label="Marking out" on.close={on.close()}>
    // allow(unchecked-edit): the answers start from the approvals, which go along as seen.
    <form on.submit={await confirm(form)}>
      <Decision
        title="Mark out {party.terms.plan.name}"
        advice="This frees their ropes for others to remove, so count heads first."
        accept="They're all out"
        on.close={on.close()}
      >
        <p>"On the surface: " <strong>{words.everyone_in(party)}</strong></p>
        if not party.ropes.is_empty() {
          <fieldset>
            <legend>"What did they do with the ropes?"</legend>
            <div class="stack rope-questions">
              for row, rope in party.ropes {
                if party.terms.plan.to_rig.has(rope.id) {
                  <RiggingQuestion rope={rope} row={row}/>
                } else {
                  <RemovalQuestion rope={rope}/>
                }
              }
            </div>
          </fieldset>
        }
      </Decision>
    </form>
  </dialog.Dialog>
}

// Each question starts on the safe side: a rope that they could take is gone, and one that they
// carried in wasn't left.
view RiggingQuestion(rope: PartyRope, row: Int) {
  expected: Outcome = if rope.removal is :approved { :brought_out } else { :neither }

  <fieldset>
    <legend>"They were to rig {rope.name}"</legend>
    <input type="hidden" name="answers[{row}].rope" value={rope.id}/>
    <div class="stack rope-questions">
      if rope.rigging is :missing {
        <p class="alert warning">
          "That rope has been recorded as gone since they went in. Only say that they left it rigged if they did so after that, since it ends the alarm for everyone beyond."
        </p>
      }
      for outcome in Outcome.all {
        <label>
          <input
            type="radio"
            name="answers[{row}].outcome"
            value={outcome.name}
            checked={outcome == expected}
          />
          {wording(rope, outcome)}
        </label>
      }
    </div>
  </fieldset>
}

// This is asked even of a drop that's listed as bare, since another party may have rigged it.
view RemovalQuestion(rope: PartyRope) {
  is_expected = rope.removal is :approved and rope.rigging is :in_place

  <label>
    <input type="checkbox" name="removed" value={rope.id} checked={is_expected}/>
    {wording(rope, :brought_out)}
  </label>
}

fn wording(rope: PartyRope, outcome: Outcome) -> Text {
  match outcome {
    :left_rigged => "Left {rope.name} rigged"
    :brought_out if rope.removal is :approved => "Brought out {rope.name}"
    :brought_out => "Brought out {rope.name}, without approval"
    :neither => "Neither, so record nothing for {rope.name}"
  }
}
