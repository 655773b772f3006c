// The list of clearances, and each one as a certificate that can be printed.
import icons { Icon }
import locale
import extra/data_table { Query }
import ../../share/verdicts { Status }
import ../../src/clearances { ShownClearance }
import ../../src/status
import ./search_parts { ClosedSearches }
import ./sheet_parts { Balance, Ending, SheetTable, admission }
import ./shell { Shell }
import ./verdict

view ClearancesScreen(edit page: Int = 1, edit page_size: Int = 25) at "/clearances" in Shell {
  live query = Query { page: @page, page_size: @page_size }
  live found = await Server.clearances.list(Query { page: @page, page_size: @page_size })
  live latest = await Server.status.current()
  live columns = [
    data_table.column("title", "Clearance", sortable: false),
    data_table.column("purpose", "For", sortable: false, cell_class: "wrap"),
    data_table.column("who", "Signed by", sortable: false),
    data_table.column("when", "When", sortable: false),
    data_table.column("standing", "Status", sortable: false, cell_class: "card-top"),
  ]
  live table = data_table.table(
    @found.rows,
    clearance => "{clearance.number}",
    @columns,
    @query,
    server_total: @found.total,
    is_loading: @found.query != @query,
    on.query: (@page, @page_size) = (value.page, value.page_size),
  )

  <title>"Clearances"</title>
  <hgroup>
    <h1>"Clearances"</h1>
    <p>"Each keeps the count as it was signed, and stands until the next entry."</p>
  </hgroup>
  <data_table.Table table={@table} label="Clearances" empty="No clearance has been signed yet.">
    view cell(clearance, field) {
      <ClearanceCell clearance={clearance} field={field} latest={@latest}/>
    }
  </data_table.Table>
  <data_table.Footer table={@table}/>
}

view ClearanceCell(clearance: ShownClearance, field: Text, latest: Status) {
  match field {
    "title" => <a class="row-link item-name" href="/clearances/{clearance.number}">
      "Clearance {clearance.number}"
    </a>
    "purpose" => "{clearance.purpose}"
    "who" => "{clearance.signed.name}"
    "when" => "{locale.date_time(clearance.signed.at)}"
    else => <StandingBadge clearance={clearance} latest={latest}/>
  }
}

// After Back, `clearance` may be minutes old. So only the latest status can say that it stands.
view StandingBadge(clearance: ShownClearance, latest: Status) {
  match clearance.ending?.action {
    none if verdict.upholds(latest, clearance.number) => <span class="badge success">"Stands"</span>
    none => <span class="badge">"Status unknown"</span>
    some(:signed) => <span class="badge">"Replaced"</span>
    some(:withdrew) => <span class="badge danger">"Withdrawn"</span>
    some(:restarted) => <span class="badge warning">"Ended by a restart"</span>
    some(:unsaved) => <span class="badge warning">"Ended by an unsaved entry"</span>
    else => <span class="badge">"Canceled"</span>
  }
}

view CertificateScreen(number: Int) at "/clearances/{number}" in Shell {
  live certificate = await Server.clearances.certificate(number)
  live latest = await Server.status.current()
  live clearance = @certificate.clearance

  <title>"Clearance {number}"</title>
  <header>
    <hgroup>
      <div class="row">
        <h1>"Clearance {number}"</h1><StandingBadge clearance={@clearance} latest={@latest}/>
      </div>
      <p>{@clearance.purpose}</p>
    </hgroup>
    <button class="screen-only" on.click={Window.print()}>
      <Icon name={icons.printer}/>"Print"
    </button>
  </header>
  if @clearance.ending is some(entry) {
    <div class="alert warning">
      <div>
        <b>"This ended on {locale.date_time(entry.made.at)}."</b>
        <Ending entry={entry}/>
      </div>
    </div>
  }
  <div class="card"><Balance rows={@certificate.rows}/></div>
  <SheetTable rows={@certificate.rows} is_signed={true}/>
  <ClosedSearches closed={@certificate.searches} rows={@certificate.rows}/>
  <div class="card declaration">
    <p>
      if admission(@certificate.rows) is some(words) {
        "{words}. Every other"
      } else {
        "Every item above"
      }
      " had been carried out, or confirmed as fixed to the model."
    </p>
    <p class="signature">{@clearance.signed.name}</p>
    <p class="muted">"Test lead · {locale.date_time(@clearance.signed.at, :long, :long)}"</p>
  </div>
  <p class="muted">"A printed copy can't show a later entry. Check the door sign before a run."</p>
}
