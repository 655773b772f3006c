// What the server saves. rules.stet and validity.stet have the rules that every change follows,
// ledger.stet, naming.stet, searching.stet and signing.stet make the changes, and access.stet says
// who may see and do what.
//
// What people type is saved as plain Text. It can't be rewritten, so it has to outlast a stricter
// check on new input.
part access
part ledger
part naming
part rules
part searching
part signing
part validity

import calls
import server/backend { Tx, User }
import server/members
import server/saved_state
import server/store
import ../share/areas { Area }
import ../share/count { Count, Move, Place }
import ../share/inputs { ItemName, Kind, Location, Note, Purpose, Quantity, Reason }
import ../share/roles { Role }

// A form shows the message that follows each `where`.
pub type UserName = Text where inputs.is_filled(it, 100), "Enter a name of up to 100 characters."

// This isn't unique, since ADMIN_EMAIL and older data can give two accounts one name.
pub data NameIndexes { name_key: store.Index<Text> }

pub NameIndexes is store.Indexes<Text, Text> {
  fn add_keys(edit self, _user_id: Text, name: Text) { @name_key.add(inputs.name_key(name)) }
}

// Who did something, and when. The id is enough, since their name can't change after an entry.
pub data Stamp { user_id: Text, at: Moment }

// One or more pieces of the same thing, which someone carried in together.
pub data Item {
  carried_in_as: Text,  // It may have been corrected since, so get its name from `State.item_name`.
  kind: Kind,
  brought: Stamp,
  count: Count,
  last_entry: Int,  // the number of the newest entry about it
}

pub Item is store.Row { carried_in_as as "name" }

pub data ItemIndexes {
  unbalanced: store.Index<Int>,
  inside: store.Index<Int>,
  last_entry: store.Index<Int>,
}

// The one key of an index that's just a set of rows.
const yes = 1

pub ItemIndexes is store.Indexes<Int, Item> {
  fn add_keys(edit self, _id: Int, item: Item) {
    if not item.count.is_balanced() { @unbalanced.add(yes) }
    if item.count.has_any_inside() { @inside.add(yes) }
    @last_entry.add(item.last_entry)
  }
}

// Some of an item's pieces that are on the model, or are said to be. It's removed when they come
// off, and the log keeps its history.
pub data Fixing {
  item_id: Int,
  quantity: Quantity,
  location: Text,
  fixed: Stamp,
  confirmed: Stamp? = none,
} where confirmed?.user_id != fixed.user_id

pub data Pieces { item_id: Int, quantity: Quantity }

// The log has its time.
pub data Check { area: Area, user_id: Text }

pub data Closing {
  entry: Int,
  stamp: Stamp,
  reason: Text?,  // the lead's, or none if finding the last piece closed the search
}

// A search of the tunnel, for some of an item's pieces or for no item. It closes without a reason
// just when its last piece is found.
pub data Search {
  sought: Pieces?,
  reason: Text,
  opened: Stamp,
  found: Size = 0,
  checks: List<Check> = [],  // oldest first
  closing: Closing? = none,
}
  where found <= (sought?.quantity else 0)
    and (found == sought?.quantity) == (closing is not none and closing?.reason is none)

pub data SearchIndexes { open: store.Index<Int>, closing_entry: store.Index<Int> }

pub SearchIndexes is store.Indexes<Int, Search> {
  fn add_keys(edit self, _number: Int, search: Search) {
    if search.closing is some(closing) { @closing_entry.add(closing.entry) } else { @open.add(yes) }
  }
}

pub type Event =
  | carried_in(item_id: Int, quantity: Quantity)
  | moved(item_id: Int, move: Move, quantity: Quantity)
  | signed(clearance: Int)
  | withdrew(clearance: Int)
  | restarted(clearance: Int)  // The server started while it stood. The stamp has no user's id.
  | opened                     // a search for no item. One for an item is a move of its pieces.
  | checked(area: Area)
  | closed                        // a search for no item, likewise
  | corrected_name(item_id: Int)  // `State.corrections` has the name.
  // An entry couldn't be saved while it stood. This has no user's id either.
  | unsaved(clearance: Int)

// One line of the log.
pub data Entry {
  stamp: Stamp,
  event: Event,
  note: Text,
  searches: List<Int> = [],  // those that it's a step of
}

pub fn Entry.item_id(self) -> Int? {
  match @event {
    :carried_in(item_id, _) | :moved(item_id, _, _) | :corrected_name(item_id) => item_id
    :signed(_) | :withdrew(_) | :restarted(_) | :unsaved(_) | :opened | :checked(_) | :closed =>
      none
  }
}

pub data EntryIndexes {
  item: store.Index<Int>,
  author: store.Index<Text>,
  item_and_author: store.Index<(Int, Text)>,
  search: store.Index<Int>,
}

pub EntryIndexes is store.Indexes<Int, Entry> {
  fn add_keys(edit self, _number: Int, entry: Entry) {
    // `has_entry_by` rests on this, which the loop would otherwise hide from its proof.
    claim every id: Text {
      @author.has(id) == ((old @author).has(id) or id == entry.stamp.user_id)
    }

    if entry.item_id() is some(item_id) {
      @item.add(item_id)
      @item_and_author.add((item_id, copy entry.stamp.user_id))
    }

    @author.add(entry.stamp.user_id)
    for number in entry.searches { @search.add(number) }
  }
}

pub data SheetLine { item_id: Int, count: Count }

// Nothing here says whether it still stands. It does for as long as its entry is the log's last.
pub data Clearance {
  entry: Int,
  signed: Stamp,
  purpose: Text,
  sheet: List<SheetLine>,    // the counts as they were signed
  searches: List<Int> = [],  // those that were closed since the signing before
}

// The tunnel's tables are private to this module. Other code reads them through access.stet, and
// changes them through ledger.stet, naming.stet, searching.stet and signing.stet.
pub type State {
  // By user id. Show these to others, and not email addresses.
  pub names: store.Table<Text, Text, store.InMemory, NameIndexes> = store.Table(),
  items: store.Table<Int, Item, store.InMemory, ItemIndexes> = store.Table(),  // numbered from 1
  fixings: store.Table<Int, Fixing> = store.Table(),  // by the number of the entry that made each
  log: store.Table<Int, Entry, store.InMemory, EntryIndexes> = store.Table(),  // numbered from 1
  clearances: store.Table<Int, Clearance> = store.Table(),  // numbered from 1
  searches: store.Table<Int, Search, store.InMemory, SearchIndexes> = store.Table(),  // likewise
  // Each name that an item was corrected to, by the numbers of the item and of the entry.
  corrections: store.Table<(Int, Int), Text> = store.Table(),
}

pub State is store.Tables

// Sets or removes the name of an account that's new or only invited, and so has made no entry.
pub fn State.set_name(edit self, user_id: Str, name: UserName?) {
  if @has_entry_by(user_id) { panic("that name is in the log") }

  if name is some(given) { @names.put(user_id, given) } else { @names.remove(user_id) }
}

// Refuses a name that's someone else's. Whoever is invited again may keep their own, even if they
// share it.
pub fn State.name_invitee(edit self, user_id: Str, name: UserName) {
  spec is_free = every other: Text { not (old self).has_name(other, name) }
  claim succeeds == (is_free or (old self).has_name(user_id, name))
  claim if succeeds {
    @names.row(user_id) == name and @names.differs_only_at(old @names, user_id)
  }

  holders = @names.all_with_key(it => it.name_key, inputs.name_key(name)).keys()
  if not holders.is_empty() and not holders.has(user_id) {
    prove @has_name(holders[0], name)
    fail calls.invalid("Someone already has that name. Add an initial or a surname.", field: "name")
  }

  @set_name(user_id, name)
}

spec fn State.has_name(self, user_id: Str, name: Str) -> Bool {
  @names.row(user_id) is some(own) and inputs.name_key(own) == inputs.name_key(name)
}

fn State.has_entry_by(self, user_id: Str) -> Bool {
  // The rules call this too, so only this claim would notice a mistake in it or in the index.
  claim result == any number: Int {
    @log.row(number) is some(entry) and entry.stamp.user_id == user_id
  }

  @log.count_by(it => it.author, user_id) > 0
}

pub const database = saved_state.Database<State>.new()

// Users sign in with an email address that they've shown is theirs. Their session is in a cookie.
pub const store_options: saved_state.Options = saved_state.Options {
  members: members.Options {
    token_transport: :cookie,
    names: :confirmed_emails,
    // So that an admin who leaves can be removed by another. Any admin can then demote or disable
    // the rest.
    top_role: Role.admin.rank,
  },
}
