// Refusing a job that was decided on an out-of-date screen.
//
// A query sends a version with what it shows, and the page sends that back in a `Seen`. Each job's
// mutation then has the same three steps, so that nobody is asked to try again who may not try:
//
//     state.permit(user.role, :record)
//     versions.check_item(db, user, seen)
//     db.carry_out(tx, seen.value.item_id, quantity, note)
//
// A version holds just what the job depends on, so a new job takes the check that covers that. For
// anything that counts an item's pieces, that's `check_item`. Carrying in, opening a search for no
// item and withdrawing depend on nothing that was shown, so they have no check.
import calls { Seen }
import server/backend { User }
import ./news
import ./shown_fixings { ShownFixing }
import ./state { Item, State }

pub const count_has_changed =
  "This item's count has changed since it was shown, or its name has. Check it, and try again."

// ## Jobs that any entry for their item stops
// Otherwise two people could each record the same two screws of four, and the item would balance
// with two inside.

pub data ItemVersion { start: Text, item_id: Int, last_entry: Int }

pub fn of_item(start: Str, item_id: Int, item: Item) -> ItemVersion {
  ItemVersion { start, item_id, last_entry: item.last_entry }
}

pub fn check_item(db: State, user: User, seen: Seen<ItemVersion>) {
  (start, id) = (news.this_start(), seen.value.item_id)
  seen.check_unchanged(of_item(start, id, db.item(user, id)), message: count_has_changed)
}

// For taking pieces off. It has the item's version, since another of that item's fixings may look
// just the same.
pub data FixingVersion { id: Int, item: ItemVersion }

pub fn of_fixing(db: State, user: User, start: Str, id: Int, item_id: Int) -> FixingVersion {
  FixingVersion { id, item: of_item(start, item_id, db.item(user, item_id)) }
}

pub fn check_fixing(db: State, user: User, seen: Seen<FixingVersion>) {
  (start, id) = (news.this_start(), seen.value.id)
  current = of_fixing(db, user, start, id, db.fixing(user, id).item_id)
  seen.check_unchanged(current, message: count_has_changed)
}

// For a find or a closing. Checking an area changes no count, so it doesn't make a new version.
pub data SearchVersion { start: Text, number: Int, item: ItemVersion? }

pub fn check_search(db: State, user: User, seen: Seen<SearchVersion>) {
  (start, number) = (news.this_start(), seen.value.number)
  item =
    db.search(user, number).sought.map(it => of_item(start, it.item_id, db.item(user, it.item_id)))
  seen.check_unchanged(SearchVersion { start, number, item }, message: count_has_changed)
}

// ## Signing, which any entry at all stops

pub data SheetVersion { start: Text, last_entry: Int }

pub fn check_sheet(db: State, user: User, seen: Seen<SheetVersion>) {
  seen.check_unchanged(
    SheetVersion { start: news.this_start(), last_entry: db.entry_count(user) },
    message: "The count has changed since it was shown. Check it again before you sign.",
  )
}

// ## Jobs that vouch for fixings
// What was shown is its own version. So an entry about the item's other pieces stops neither job,
// and nor does a restart. A fixing that has the same id after a restore has another time.

// For confirming. A colleague's confirmation is left out of it, since trying again wouldn't help,
// and `State.confirm` says what to do instead.
pub fn check_confirmation(db: State, user: User, seen: Seen<ShownFixing>) {
  id = seen.value.id
  Seen.of(as_fixed(seen.value)).check_unchanged(
    as_fixed(shown_fixings.of(db, user, id, db.fixing(user, id))),
    message: "That fixing has changed since it was shown. See what's waiting, and try again.",
  )
}

fn as_fixed(fixing: ShownFixing) -> ShownFixing { ShownFixing { ..fixing, confirmed: none } }

// For taking the model out.
pub fn check_model(db: State, user: User, seen: Seen<List<ShownFixing>>) {
  seen.check_unchanged(shown_fixings.all(db, user))
}

// ## Jobs that only a restart stops
// No entry can change what their numbers mean, but a restored backup gives those out again.

// For sending back. A fixing can't be edited while it waits, so this says which pieces were seen,
// even if their name has been corrected.
pub data WaitingVersion { start: Text, id: Int }

pub fn check_waiting(seen: Seen<WaitingVersion>) {
  seen.check_unchanged(
    WaitingVersion { start: news.this_start(), id: seen.value.id },
    message: "The server has restarted. See what's waiting, and try again.",
  )
}

// For checking an area. That counts for whichever searches its question named, and each press asks
// afresh. So the page has no `Seen` to hold on to, and this is an ordinary refusal.
pub fn check_start(start: Str) {
  if start != news.this_start() {
    fail calls.invalid("The server has restarted. See which searches are open, and try again.")
  }
}

// ## Terms for the claims on the routes

// Whether there's been no start, and no entry about the item, since it was shown like this.
pub spec fn ItemVersion.is_current(self, db: State) -> Bool {
  news.is_this_start(@start) and db.last_entry_about(@item_id) == @last_entry
}

// The same, for the search's item if it has one.
pub spec fn SearchVersion.is_current(self, db: State) -> Bool {
  news.is_this_start(@start)
    and db.saved_search(@number) is some(search)
    and if search.sought is some(it) { db.last_entry_about(it.item_id) == @item?.last_entry }
}
