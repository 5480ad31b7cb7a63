// The forms that add a place to the survey and correct one.
import editing { Draft }
import widgets/dialog
import ../../share/cave { Details }
import ../../src/survey { SurveyedPlace }
import ./layout { Field }

// With no `parent`, this adds an entrance. `on.add` is given the new place's id.
pub view NewPlaceDialog(parent: SurveyedPlace?, on.add: Text, on.close) {
  live title = if parent is some(it) {
    "A place beyond {it.details.name}"
  } else {
    "A new entrance"
  }

  var draft = Draft<Details>.blank()

  <dialog.Dialog aria-label={@title} on.close={on.close()}>
    <form
      edits={edit @draft}
      key={1}
      on.submit={
        id = await Server.survey.add(parent?.id, form)
        on.close()
        on.add(id)
      }
    >
      <h2>{@title}</h2>
      <PlaceFields details={edit @draft}/>
      <footer>
        <button type="button" on.click={on.close()}>"Cancel"</button>
        <button class="primary">"Add to the survey"</button>
      </footer>
    </form>
  </dialog.Dialog>
}

pub view PlaceEditor(place: SurveyedPlace, on.close) {
  var draft = Draft.of(place.details)

  <dialog.Dialog aria-label="Edit a place" on.close={on.close()}>
    <form
      edits={edit @draft}
      key={place.id}
      on.submit={
        await Server.survey.correct(place.id, form)
        on.close()
      }
    >
      <h2>"Edit {place.details.name}"</h2>
      <PlaceFields details={edit @draft}/>
      <footer>
        <button type="button" on.click={on.close()}>"Cancel"</button>
        <button class="primary">"Save"</button>
      </footer>
    </form>
  </dialog.Dialog>
}

view PlaceFields(edit details: Draft<Details>) {
  <Field label="Name of the place" value={edit @details.name} required autofocus/>
  <label><input type="checkbox" checked={edit @details.drop}/>"It's reached down a drop"</label>
  if @details.drop.is_on() {
    <Field label="Name of the drop" value={edit @details.drop.name} required/>
    <Field label="Depth in meters" inputmode="numeric" value={edit @details.drop.meters} required/>
    <small class="muted">
      "A new drop has no rope until a party rigs it, or you report one under Ropes."
    </small>
  }
  <label>"Hazards and notes" <textarea value={edit @details.notes}></textarea></label>
}
