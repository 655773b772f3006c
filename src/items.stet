// Carrying things in and out, and correcting their names.
import calls { Seen }
import text_search
import server/backend { Tx, User }
import ../share/count { Count, Place }
import ../share/inputs { ItemName, Kind, Location, Note, Quantity }
import ./account { Signature }
import ./news { News }
import ./state { Item, State }

pub data ShownItem {
  key id: Int,
  name: Text,
  carried_in_as: Text,
  kind: Kind,
  brought: Signature,
  count: Count,
  version: Version,
  news: News,
}

pub fn shown(db: State, user: User, start: Str, id: Int, item: Item) -> ShownItem {
  claim if db.saved_item(id) is not none { succeeds }
  claim if succeeds { result.id == id and db.goes_by(id, result.name) }
  claim if succeeds {
    result.count == item.count and result.brought.user_id == item.brought.user_id
  }

  ShownItem {
    id,
    name: db.item_name(user, id),
    carried_in_as: item.carried_in_as,
    kind: item.kind,
    brought: account.signature(db, item.brought),
    count: item.count,
    version: version_of(start, id, item),
    news: news.of_item(db, user, start, id),
  }
}

// The items that have a piece loose, oldest first.
export query loose(user: User, db: State) -> List<ShownItem> {
  claim succeeds and every id: Int { result.any(it => it.id == id) == (db.pieces(id, :loose) > 0) }
  claim succeeds and every it in result {
    db.saved_item(it.id) is some(item)
      and db.goes_by(it.id, it.name)
      and it.count == item.count
      and it.brought.user_id == item.brought.user_id
  }

  start = news.this_start()
  rows = db.unbalanced_items(user).filter(((_, item)) => item.count.at(:loose) > 0)
  prove every id: Int { rows.any(it => it.0 == id) == (db.pieces(id, :loose) > 0) }
  rows.map(((id, item)) => shown(db, user, start, id, item))
}

pub data Suggestion { name: Text, kind: Kind }

const items_to_suggest_from = 1_000

// The names that have been used lately, newest first.
export query suggestions(user: User, db: State) -> List<Suggestion> {
  var found = Map<Text, Suggestion>()
  for (id, item) in db.newest_items(user, items_to_suggest_from) {
    name = db.item_name(user, id)
    _ = found.get_or_insert(text_search.fold(name), Suggestion { name, kind: item.kind })
  }

  found.values()
}

export query one(user: User, db: State, id: Int) -> ShownItem {
  shown(db, user, news.this_start(), id, db.item(user, id))
}

// Returns the new item's number.
export mutation carry_in(
  edit db: State,
  edit tx: Tx,
  name: ItemName,
  kind: Kind,
  quantity: Quantity,
) -> Int {
  claim succeeds == state.is_crew(tx.role)
  claim if succeeds { db.pieces(result, :loose) == quantity }

  db.carry_in(tx, name, kind, quantity)
}

// An item as a screen showed it. Every entry about the item gives it a new version, and so does a
// start of the server.
pub data Version { start: Text, item_id: Int, last_entry: Int }

pub fn version_of(start: Str, item_id: Int, item: Item) -> Version {
  Version { start, item_id, last_entry: item.last_entry }
}

// Whether this person may move that many pieces out of `source`, going by what they were shown.
pub spec fn may_count(
  db: State,
  user: User,
  tx: Tx,
  seen: Version,
  quantity: Int,
  source: Place,
) -> Bool {
  state.is_crew(user.role)
    and state.is_crew(tx.role)
    and news.is_this_start(seen.start)
    and db.last_entry_about(seen.item_id) == seen.last_entry
    and quantity <= db.pieces(seen.item_id, source)
}

pub const count_has_changed =
  "This item's count has changed since it was shown, or its name has. Check it, and try again."

// Returns the item's number, unless it has had a new version since it was shown. Otherwise
// two people could each record the same two screws of four, and the item would balance with two
// inside.
pub fn unchanged_item(db: State, user: User, start: Str, seen: Seen<Version>) -> Int {
  state.permit(user.role, :record)
  item_id = seen.value.item_id
  seen.check_unchanged(
    version_of(start, item_id, db.item(user, item_id)),
    message: count_has_changed,
  )
  item_id
}

export mutation carry_out(
  user: User,
  edit db: State,
  edit tx: Tx,
  seen: Seen<Version>,
  quantity: Quantity,
  note: Note,
) {
  claim succeeds == may_count(old db, user, tx, seen.value, quantity, :loose)
  claim if succeeds {
    db.has_moved(old db, seen.value.item_id, quantity, :loose, :outside)
  }

  db.carry_out(tx, unchanged_item(db, user, news.this_start(), seen), quantity, note)
}

export mutation report_still_inside(
  user: User,
  edit db: State,
  edit tx: Tx,
  seen: Seen<Version>,
  quantity: Quantity,
  note: Note,
) {
  claim succeeds == may_count(old db, user, tx, seen.value, quantity, :outside)
  claim if succeeds {
    db.has_moved(old db, seen.value.item_id, quantity, :outside, :loose)
  }

  db.report_still_inside(tx, unchanged_item(db, user, news.this_start(), seen), quantity, note)
}

export mutation report_turned_up(
  user: User,
  edit db: State,
  edit tx: Tx,
  seen: Seen<Version>,
  quantity: Quantity,
  location: Location,
) {
  claim succeeds == may_count(old db, user, tx, seen.value, quantity, :not_found)
  claim if succeeds {
    db.has_moved(old db, seen.value.item_id, quantity, :not_found, :loose)
  }

  db.report_turned_up(tx, unchanged_item(db, user, news.this_start(), seen), quantity, location)
}

// It's allowed just when a count of no pieces would be, and the name is a new one.
export mutation correct_name(
  user: User,
  edit db: State,
  edit tx: Tx,
  seen: Seen<Version>,
  name: ItemName,
) {
  spec item_id = seen.value.item_id
  claim succeeds
    == (may_count(old db, user, tx, seen.value, 0, :loose) and not (old db).goes_by(item_id, name))
  claim if succeeds { db.has_corrected(old db, item_id, name) }

  // Whatever is still inside, a new name can't make it count as gone.
  claim every id: Int, place: Place { db.pieces(id, place) == (old db).pieces(id, place) }

  db.correct_name(tx, unchanged_item(db, user, news.this_start(), seen), name)
}
