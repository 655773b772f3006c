// The views of a search that several screens share.
import locale
import ../../share/areas { Area }
import ../../src/searches { ShownCheck, ShownSearch }

// What it's for, and why it was opened.
pub view SearchAim(search: ShownSearch) {
  <div class="aim">
    if search.sought is some(sought) {
      <p class="sought">
        <a class="item-name" href="/items/{sought.item_id}">{sought.name}</a>
        ", brought by {sought.brought_by}: {outcome(search)}"
      </p>
    } else {
      <p class="sought">"For no item"</p>
    }
    <p class="reason">"“{search.reason}”"</p>
    <small class="muted">"Opened by {search.opened.name} · {locale.date_time(search.opened.at)}"</small>
  </div>
}

fn outcome(search: ShownSearch) -> Text {
  rest = if search.closing is none { "missing" } else { "not found" }
  "{search.found.with_commas()} found, {search.unfound.with_commas()} {rest}"
}

pub view AreaChecks(checks: List<ShownCheck>) {
  <dl class="areas">
    for area in Area.all {
      names = checks.filter(check => check.area == area).map(check => copy check.name)
      <div class.covered={names.size >= 2}>
        <dt>{area.label}</dt>
        <dd>if names.is_empty() { "Not checked" } else { {names.join(", ")} }</dd>
      </div>
    }
  </dl>
}
