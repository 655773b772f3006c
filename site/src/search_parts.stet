// The views of a search that several screens share.
import locale
import ../../share/areas { Area }
import ../../src/clearances { SheetRow }
import ../../src/searches { ShownCheck, ShownSearch }

// What it's for, and why it was opened.
pub view SearchAim(search: ShownSearch) {
  <div class="aim">
    if search.sought is some(sought) {
      <p class="sought">
        <a class="item-name" href="/items/{sought.item_id}">{sought.name}</a>
        ", brought by {sought.brought_by}: {outcome(search)}"
      </p>
    } else {
      <p class="sought">"For no item"</p>
    }
    <p class="reason">"“{search.reason}”"</p>
    <small class="muted">
      "Opened by {search.opened.name} · {locale.date_time(search.opened.at)}"
    </small>
  </div>
}

fn outcome(search: ShownSearch) -> Text {
  rest = if search.closing is none { "missing" } else { "not found" }
  "{search.found.with_commas()} found, {search.unfound.with_commas()} {rest}"
}

pub view AreaChecks(checks: List<ShownCheck>) {
  <dl class="areas">
    for area in Area.all {
      names = checks.filter(check => check.area == area).map(check => copy check.name)
      <div class.covered={names.size >= 2}>
        <dt>{area.label}</dt>
        <dd>
          if names.is_empty() { "Not checked" } else { {names.join(", ")} }
        </dd>
      </div>
    }
  </dl>
}

// The searches that a lead signs for, along with these rows.
pub view ClosedSearches(closed: List<ShownSearch>, rows: List<SheetRow>) {
  if closed.is_empty() { return }

  <div class="stack closed">
    <h3>"Searches closed since the signing before"</h3>
    for search in closed {
      closing = search.closing else continue
      <article class="stack">
        <a class="item-name" href="/searches/{search.number}">"Search {search.number}"</a>
        <SearchAim search={search}/>
        if name_on_sheet(search, rows) is some(name) {
          <p class="muted">"The sheet has this item as “{name}”."</p>
        }
        <AreaChecks checks={search.checks}/>
        <p class="closing">
          if closing.reason is some(reason) {
            "Closed by {closing.made.name}: “{reason}”"
          } else {
            "Closed when {closing.made.name} found the last piece."
          }
        </p>
      </article>
    }
    if closed.sum(search => search.unfound) > rows.sum(row => row.not_found) {
      <p class="muted">
        "The sheet doesn't mark the pieces that turned up after their search was closed."
      </p>
    }
  </div>
}

// The name that the sheet gives a search's item, if that was corrected after the search closed.
fn name_on_sheet(search: ShownSearch, rows: [SheetRow]) -> Text? {
  sought = try search.sought
  rows.first_where(row => row.item_id == sought.item_id and row.name != sought.name)?.name
}
