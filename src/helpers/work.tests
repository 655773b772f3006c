// The crew's work, done by the calls that an up-to-date page would make.
import calls { Seen }
import server/scenarios { TestClient, anonymous }
import /share/areas { Area }
import /share/count { Count, Place }
import /share/inputs { ItemName, Quantity }
import ../clearances { Sheet }
import ../fixings
import ../items
import ../searches
import ../shown_fixings { ShownFixing }
import ../status
import ../versions { FixingVersion, ItemVersion, SearchVersion }

// ## Items

// The item as this person's screen would show it now.
pub fn seen_by(person: TestClient, id: Int) -> Seen<ItemVersion> {
  Seen.of(person.send(Server.items.one(id)).version)
}

pub fn count_of(person: TestClient, id: Int) -> Count { person.send(Server.items.one(id)).count }

pub fn take_out(person: TestClient, id: Int, quantity: Quantity) {
  person.send(Server.items.carry_out(seen_by(person, id), quantity, ""))
}

pub fn rename(person: TestClient, id: Int, name: ItemName) {
  person.send(Server.items.correct_name(seen_by(person, id), name))
}

// ## Fixings

// Carries a part in, and marks all of it as fixed. Returns the ids of the item and the fixing.
pub fn fit(
  person: TestClient,
  name: Str,
  quantity: Quantity,
  location: Str = "Port flap",
) -> (Int, Int) {
  item_id = person.send(Server.items.carry_in(name, :part, quantity))
  (item_id, person.send(Server.fixings.fix(seen_by(person, item_id), quantity, location)))
}

// The fixing as this person's screen would show it now.
pub fn fixing_seen_by(person: TestClient, id: Int) -> Seen<ShownFixing> {
  listed = person.send(Server.fixings.list())
  Seen.of(listed.first_where(it => it.id == id) else panic("there's no such fixing"))
}

// The oldest fixing's version, as this person's screen would show it now.
pub fn oldest_seen_by(person: TestClient) -> Seen<FixingVersion> {
  Seen.of(person.send(Server.fixings.model()).listed[0].version)
}

// The start that this person's screen would send back now.
pub fn start_seen_by(person: TestClient) -> Text {
  copy person.send(Server.fixings.model()).news.start
}

pub fn confirm_as(person: TestClient, id: Int) {
  person.send(Server.fixings.confirm(fixing_seen_by(person, id)))
}

pub fn remove_model_as(person: TestClient) {
  person.send(Server.fixings.remove_model(Seen.of(person.send(Server.fixings.list()))))
}

// ## Searches

// The open search as this person's screen would show it now.
pub fn search_seen_by(person: TestClient, number: Int) -> Seen<SearchVersion> {
  listed = person.send(Server.searches.list_open()).first_where(it => it.search.number == number)
  Seen.of(listed?.version else SearchVersion { start: start_seen_by(person), number, item: none })
}

// Returns the new search's number.
pub fn report(person: TestClient, item_id: Int, quantity: Quantity) -> Int {
  person.send(Server.searches.report_missing(seen_by(person, item_id), quantity, "Dropped"))
}

// Carries in some screws, carries out `out` of them, and reports `missing` of the rest. Returns the
// item's number.
pub fn lose_screws(person: TestClient, brought: Quantity, out: Quantity, missing: Quantity) -> Int {
  screws = person.send(Server.items.carry_in("M4 screw", :part, brought))
  take_out(person, screws, out)
  _ = report(person, screws, missing)
  screws
}

pub fn find_as(person: TestClient, number: Int, quantity: Quantity) {
  seen = search_seen_by(person, number)
  person.send(Server.searches.find(seen, quantity, "Under the floor plate"))
}

// Checks an area for every search that's open.
pub fn check_as(person: TestClient, area: Area) {
  on_screen = person.send(Server.searches.list_open()).map(it => it.search.number)
  person.send(Server.searches.check_area(area, start_seen_by(person), on_screen))
}

pub fn walk(person: TestClient) {
  for area in Area.all { check_as(person, area) }
}

pub fn close_as(person: TestClient, number: Int) {
  person.send(Server.searches.close(search_seen_by(person, number), "Probably never went in"))
}

// Both people walk the tunnel, and the lead closes the search.
pub fn give_up(other: TestClient, lead: TestClient, number: Int) {
  walk(other)
  walk(lead)
  close_as(lead, number)
}

// ## The whole tunnel

pub fn sheet_of(person: TestClient) -> Sheet { person.send(Server.clearances.sheet()) }

pub fn last_entry(person: TestClient) -> Int { sheet_of(person).version.last_entry }

// The number of the clearance that a visitor is told stands.
pub fn standing() -> Int? { anonymous().send(Server.status.current()).clearance?.number }

pub fn sign_as(person: TestClient, purpose: Str = "Run 1") -> Int {
  person.send(Server.clearances.sign(Seen.of(sheet_of(person).version), purpose))
}

// Carries in some screws as item 1, and leaves `pieces` of them in each place that a piece can be.
// Search 2 is for those that are missing, and has had all its checks.
pub fn scatter(technician: TestClient, lead: TestClient, pieces: Quantity) {
  screws = technician.send(Server.items.carry_in("M4 screw", :part, pieces * Place.all.size))
  take_out(technician, screws, pieces)
  give_up(technician, lead, report(technician, screws, pieces))
  _ = report(technician, screws, pieces)
  for person in [copy technician, copy lead] { walk(person) }
  flap = technician.send(Server.fixings.fix(seen_by(technician, screws), pieces, "Port flap"))
  confirm_as(lead, flap)
  _ = technician.send(Server.fixings.fix(seen_by(technician, screws), pieces, "Fin"))
}
