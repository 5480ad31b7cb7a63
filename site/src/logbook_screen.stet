// Everything that has happened on the board, newest first.
import locale
import extra/data_table { FilterOption, Query }
import ../../share/entry { Event }
import ../../src/logbook
import ./layout { Shell }

view LogbookScreen(
  edit search: Text = "",
  edit filter: Text = "",
  edit sort: Text = "",
  edit page: Int = 1,
  edit page_size: Int = 25,
) at "/logbook" in Shell {
  // An awaited query's arguments can only use the parameters, so this can't pass `@query`.
  live found = await Server.logbook.search(query_of(@search, @filter, @sort, @page, @page_size))
  live query = query_of(@search, @filter, @sort, @page, @page_size)
  live columns = logbook_columns()
  live table = data_table.table(
    @found.rows,
    entry => entry.id,
    @columns,
    @query,
    server_total: @found.total,
    is_loading: @found.query != @query,
    on.query: (@search, @filter, @sort, @page, @page_size) = value.parts(),
  )

  <title>"Logbook"</title>
  <h1>"Logbook"</h1>
  <data_table.DataTable table={@table} label="Logbook" empty="Nothing has happened yet.">
    view cell(entry, field) {
      match field {
        "at" => "{locale.date_time(entry.at)}"
        "event" => <span class="badge {tone(entry.event)}">{entry.event.label}</span>
        "subject" => <strong>{entry.subject}</strong>
        "detail" => "{entry.detail}"
        else => "{entry.author}"
      }
    }
  </data_table.DataTable>
}

fn query_of(search: Str, filter: Str, sort: Str, page: Int, page_size: Int) -> Query {
  Query { search, filter, sort, page, page_size }
}

fn logbook_columns() -> List<data_table.Column> {
  events = Event.all.map(event => FilterOption { value: event.name, label: event.label })
  [
    data_table.column("at", "When", sortable: false),
    data_table.column("event", "What", sortable: false, filter: true, options: events),
    data_table.column("subject", "Party, place or drop", sortable: false),
    data_table.column("detail", "Details", sortable: false),
    data_table.column("author", "By", sortable: false),
  ]
}

table tone(event: Event) -> Literal {
  :signed_in  => "needed"
  :marked_out => "success"
  :approved   => "warning"
  else        => ""
}
