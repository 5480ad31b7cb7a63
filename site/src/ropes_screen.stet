// Every drop in the cave, with the parties that depend on its rope.
import calls
import locale
import extra/data_table
import widgets/dialog
import ../../src/account
import ../../src/ropes { Rope }
import ../../src/roster { PartyName }
import ./board_map { look_of }
import ./cave_map { RopeLook }
import ./layout { Shell }
import ./words

view RopesScreen() at "/ropes" in Shell {
  live all_ropes = await Server.ropes.list()
  live is_controller = await Server.account.is_controller()
  live columns = columns_for(@is_controller)
  live table = data_table.table(@all_ropes, rope => rope.id, @columns)
  live rigged = @all_ropes.filter(rope => rope.standing.unroped_since is none)

  <title>"Ropes"</title>
  <hgroup>
    <h1>"Ropes"</h1>
    <p>"{@rigged.size} of {@all_ropes.size.with_noun("drop", "drops")} rigged"</p>
  </hgroup>
  <data_table.Table table={@table} label="Ropes" empty="No drops have been surveyed.">
    view cell(rope, field) {
      match field {
        "name" => <div>
          <strong>{rope.name}</strong><small class="below">" to {rope.leads_to}"</small>
        </div>
        "meters" => "{rope.meters} m"
        "state" => <RopeState rope={rope}/>
        "needed_by" => <Parties parties={rope.needed_by}/>
        "awaited_by" => <Parties parties={rope.awaited_by}/>
        else => <ReportButtons rope={rope}/>
      }
    }
  </data_table.Table>
  if @table.page_count > 1 { <data_table.Footer table={@table}/> }
}

fn columns_for(is_controller: Bool) -> List<data_table.Column> {
  var columns: List<data_table.Column> = [
    data_table.column("name", "Drop"),
    data_table.column("meters", "Depth", numeric: true),
    data_table.column("state", "Rope", sortable: false, has_data: false),
    data_table.column("needed_by", "Underground beyond it", sortable: false, has_data: false),
    data_table.column("awaited_by", "Planning to pass", sortable: false, has_data: false),
  ]
  if is_controller {
    columns.push(data_table.actions_column("Report", width: 160))
  }

  columns
}

table tone(look: RopeLook) -> Literal {
  :rigged  => "success"
  :needed  => "needed"
  :leaving => "warning"
  :missing => "danger"
}

view RopeState(rope: Rope) {
  look = look_of(rope)

  <div>
    <span class="badge {tone(look)}">{look.label}</span>
    if rope.standing.unroped_since is some(since) {
      <small class="below">" since {words.day_and_time(since)}"</small>
    }
    if rope.approved_for is some(party) {
      <small class="below">" {party.name} may bring it out"</small>
    }
  </div>
}

view Parties(parties: [PartyName]) {
  if parties.is_empty() {
    <span class="muted">"Nobody"</span>
  } else {
    {parties.map(party => copy party.name).join(", ")}
  }
}

view ReportButtons(rope: Rope) {
  live decision = calls.deciding_on(rope.standing)
  live is_bare = rope.standing.unroped_since is not none

  fn report_rigged() {
    detail = "Parties will be signed in past it without a rope of their own."
    if await dialog.confirm("Is there a rope on {rope.name}?", detail, accept: "It's in place") {
      await Server.ropes.report(rope.id, @decision.seen, true)
    }
  }

  fn report_missing() {
    var detail =
      "This is for a rope that's already gone or unsafe. It doesn't allow anyone to remove one."
    if not rope.needed_by.is_empty() {
      detail += " The board will show {locale.list(rope.needed_by.map(it => copy it.name))} as cut off."
    }

    if await dialog.confirm(
      "Is {rope.name} without a rope?",
      detail,
      accept: "There's no rope",
      is_destructive: true,
    ) {
      await Server.ropes.report(rope.id, @decision.seen, false)
    }
  }

  <div class="row reports">
    if @is_bare {
      <button
        class="small"
        aria-label="Report rigged: {rope.name}"
        on.click={await report_rigged()}
      >
        "Report rigged"
      </button>
    }

    // A party beyond a bare drop may have rigged it, so there may be a rope to lose.
    if not @is_bare or not rope.needed_by.is_empty() {
      <button
        class="small ghost"
        aria-label="Report missing: {rope.name}"
        on.click={await report_missing()}
      >
        "Report missing"
      </button>
    }
  </div>
}
