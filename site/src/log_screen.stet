// Every entry that has ever been made. The server sends a page at a time.
import locale
import extra/data_table { FilterOption, Query }
import ../../share/actions { Action }
import ../../src/history { ShownEntry }
import ./entry_parts { ActionIcon, SearchLinks, SubjectLink }
import ./shell { Shell }

view LogScreen(
  edit search: Text = "",
  edit filter: Text = "",
  edit page: Int = 1,
  edit page_size: Int = 25,
) at "/log" in Shell {
  live query = Query { search: @search, filter: @filter, page: @page, page_size: @page_size }
  live found = await Server.history.search(Query {
    search: @search,
    filter: @filter,
    page: @page,
    page_size: @page_size,
  })

  live table = data_table.table(
    @found.rows,
    entry => "{entry.number}",
    columns(),
    @query,
    server_total: @found.total,
    is_loading: @found.query != @query,
    on.query: (@search, @filter, _, @page, @page_size) = value.parts(),
  )

  <title>"Log"</title>
  <hgroup>
    <h1>"Log"</h1>
    <p>"Every entry, newest first. None can be changed or removed."</p>
  </hgroup>
  <data_table.DataTable
    table={@table}
    class="log"
    label="Log"
    empty="Nobody has made an entry yet."
    cell={EntryCell}
  />
}

fn columns() -> List<data_table.Column> {
  options = Action.all.map(it => FilterOption { value: it.name, label: it.label })
  [
    data_table.column("subject", "What", sortable: false, cell_class: "wrap"),
    data_table.column("action", "Action", sortable: false, options: options),
    data_table.column("quantity", "Pieces", sortable: false, numeric: true),
    data_table.column("note", "Note", sortable: false, cell_class: "wrap"),
    data_table.column("who", "Who", sortable: false, cell_class: "wrap"),
    data_table.column("when", "When", sortable: false),
  ]
}

view EntryCell(entry: ShownEntry, field: Text) {
  match field {
    "subject" => <span>
      <SubjectLink subject={entry.subject}/>
      if entry.subject is not :no_item and not entry.searches.is_empty() { " · " }
      <SearchLinks numbers={entry.searches}/>
    </span>
    "action" => <span class="with-icon">
      <ActionIcon action={entry.action}/>{entry.action.label}
    </span>
    "quantity" => if entry.subject is :item(_, _, quantity) { "{quantity}" }
    "note" => <span class="row note">
      {entry.note}
      if entry.action is :closed and entry.subject is :item(_, _, _) {
        <span class="badge warning">"Not found"</span>
      }
      if entry.ended_clearance is some(number) {
        <span class="badge warning">"Ended clearance {number}"</span>
      }
    </span>
    "who" => "{entry.made.name}"
    else => "{locale.date_time(entry.made.at)}"
  }
}
