// The survey of the cave, which members browse and controllers change.
import browser
import calls
import icons { Icon }
import extra/tree_view
import extra/viewers/trees
import widgets/dialog
import ../../src/account
import ../../src/ropes
import ../../src/survey { SurveyedPlace }
import ./board_map { BoardMap }
import ./layout { Shell }
import ./note { Note }
import ./place_forms { NewPlaceDialog, PlaceEditor }

view SurveyScreen(edit place: Text = "") at "/survey" in Shell {
  live places = await Server.survey.places()
  live all_ropes = await Server.ropes.list()
  live is_controller = await Server.account.is_controller()
  live chosen = @places.first_where(it => it.id == @place) else @places.first()
  var is_adding = false

  <title>"Survey"</title>
  <header>
    <hgroup>
      <h1>"Survey"</h1>
      <p>{summary(@places)}</p>
    </hgroup>
    if @is_controller {
      <button on.click={@is_adding = true}><Icon name={icons.plus}/>"Add an entrance"</button>
    }
  </header>
  if @chosen is some(chosen) {
    <div class="beside-map survey">
      <div class="stack">
        <BoardMap places={@places} ropes={@all_ropes} lit={chosen.route} on.pick={@place = value}/>
        <PlaceCard
          key={chosen.id}
          place={chosen}
          may_edit={@is_controller}
          on.add={@place = value}
        />
      </div>
      <PlaceList places={@places} selected={chosen.id} on.select={@place = value}/>
    </div>
  } else {
    <div class="empty">
      <p>"Nothing has been surveyed yet."</p>
      if @is_controller {
        <button on.click={await Server.survey.load_sample()}>"Load a sample cave"</button>
      }
    </div>
  }
  if @is_adding {
    <NewPlaceDialog parent={none} on.add={@place = value} on.close={@is_adding = false}/>
  }
}

fn summary(places: [SurveyedPlace]) -> Text {
  drops = places.count(place => place.details.drop is not none)
  depth = places.map(place => place.depth).max() else 0
  "{places.size.with_noun("place", "places")}, {drops.with_noun("drop", "drops")}, {depth} m deep"
}

view PlaceList(places: [SurveyedPlace], selected: Str, on.select: Text) {
  // Nested items would stop at 200 levels, and records go to any depth.
  live outline = trees.from_records(places, item_of, place => copy place.parent_id)
  live tree = tree_view.tree(
    @outline,
    selected: selected,
    selects_branches: true,
    on.select: on.select(value),
  )

  <tree_view.Rows tree={@tree} label="Places">
    view row(row) {
      <tree_view.TreeRow tree={@tree} row={row}>
        <tree_view.Label row={row}/>
        if row.is_current { <span hidden on.mount={scroll_across_to(element)}></span> }
      </tree_view.TreeRow>
    }
  </tree_view.Rows>
}

fn item_of(place: SurveyedPlace) -> trees.Item {
  trees.Item {
    id: place.id,
    label: place.details.name,
    detail: if place.details.drop is some(drop) { "↓ {drop.meters} m" } else { "" },
    starts_open: true,
  }
}

// The tree only scrolls up and down to its current row, and takes the keys that would scroll
// across.
fn scroll_across_to(marker: Element) {
  (some(list), some(text)) = (marker.closest(".tree"), marker.parent_element) else return
  (frame, box) = (list.get_bounding_client_rect(), text.get_bounding_client_rect())
  (arrow_width, end_padding) = (26.0, 8.0)
  past_right = box.right + end_padding - (frame.left + F64(list.client_width))
  list.scroll_left += min(box.left - arrow_width - frame.left, max(past_right, 0.0))
}

view PlaceCard(place: SurveyedPlace, may_edit: Bool, on.add: Text) {
  live details = place.details
  live decision = calls.deciding_on(@details)
  var is_adding = false
  var is_editing = false

  fn remove() {
    question = "Remove {@details.name} from the survey?"
    if await dialog.confirm(question, accept: "Remove it", is_destructive: true) {
      await Server.survey.remove(place.id, @decision.seen)
    }
  }

  <article class="card stack place-card">
    <hgroup>
      <h2>{@details.name}</h2>
      <p>
        "{place.depth} m down, "
        if @details.drop is some(drop) { "at the foot of {drop.name}" } else { "reached on foot" }
      </p>
    </hgroup>
    if not @details.notes.is_blank() { <p><Note text={@details.notes}/></p> }
    if may_edit {
      <div class="row">
        <button class="small primary" on.click={@is_adding = true}>"Add a place beyond"</button>
        <button class="small" on.click={@is_editing = true}>"Edit"</button>
        <button class="small ghost" on.click={await remove()}>"Remove"</button>
      </div>
    }
  </article>
  if @is_adding {
    <NewPlaceDialog parent={copy place} on.add={on.add(value)} on.close={@is_adding = false}/>
  }
  if @is_editing {
    <PlaceEditor place={place} on.close={@is_editing = false}/>
  }
}
