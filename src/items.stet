// Carrying things in and out, and correcting their names.
import calls { Seen }
import text_search
import server/backend { Tx, User }
import ../share/count { Count, Place }
import ../share/inputs { ItemName, Kind, Location, Note, Quantity }
import ./account { Signature }
import ./news { News }
import ./state { Item, State }
import ./versions { ItemVersion }

pub data ShownItem {
  key id: Int,
  name: Text,
  carried_in_as: Text,
  kind: Kind,
  brought: Signature,
  count: Count,
  version: ItemVersion,
  news: News,
}

pub fn shown(db: State, user: User, start: Str, id: Int, item: Item) -> ShownItem {
  claim if db.saved_item(id) is not none { succeeds }
  claim if succeeds { result.id == id and db.goes_by(id, result.name) }
  claim if succeeds {
    result.count == item.count and result.brought.user_id == item.brought.user_id
  }

  ShownItem {
    id,
    name: db.item_name(user, id),
    carried_in_as: item.carried_in_as,
    kind: item.kind,
    brought: account.signature(db, item.brought),
    count: item.count,
    version: versions.of_item(start, id, item),
    news: news.of_item(db, user, start, id),
  }
}

// The items that have a piece loose, oldest first.
export query loose(user: User, db: State) -> List<ShownItem> {
  claim succeeds and every id: Int { result.any(it => it.id == id) == (db.pieces(id, :loose) > 0) }
  claim succeeds and every it in result {
    db.saved_item(it.id) is some(item)
      and db.goes_by(it.id, it.name)
      and it.count == item.count
      and it.brought.user_id == item.brought.user_id
  }

  start = news.this_start()
  rows = db.unbalanced_items(user).filter(((_, item)) => item.count.at(:loose) > 0)
  prove every id: Int { rows.any(it => it.0 == id) == (db.pieces(id, :loose) > 0) }
  rows.map(((id, item)) => shown(db, user, start, id, item))
}

pub data Suggestion { name: Text, kind: Kind }

const items_to_suggest_from = 1_000

// The names that have been used lately, newest first.
export query suggestions(user: User, db: State) -> List<Suggestion> {
  var found = Map<Text, Suggestion>()
  for (id, item) in db.newest_items(user, items_to_suggest_from) {
    name = db.item_name(user, id)
    _ = found.get_or_insert(text_search.fold(name), Suggestion { name, kind: item.kind })
  }

  found.values()
}

export query one(user: User, db: State, id: Int) -> ShownItem {
  shown(db, user, news.this_start(), id, db.item(user, id))
}

// Returns the new item's number.
export mutation carry_in(
  edit db: State,
  edit tx: Tx,
  name: ItemName,
  kind: Kind,
  quantity: Quantity,
) -> Int {
  claim succeeds == state.is_crew(tx.role)
  claim if succeeds { db.pieces(result, :loose) == quantity }

  db.carry_in(tx, name, kind, quantity)
}

// Whether this person may make an entry for the item, going by what they were shown.
spec fn may_decide(db: State, user: User, tx: Tx, seen: ItemVersion) -> Bool {
  state.is_crew(user.role) and state.is_crew(tx.role) and seen.is_current(db)
}

// Whether they may also move that many of its pieces out of `source`.
pub spec fn may_count(
  db: State,
  user: User,
  tx: Tx,
  seen: ItemVersion,
  quantity: Int,
  source: Place,
) -> Bool {
  may_decide(db, user, tx, seen) and quantity <= db.pieces(seen.item_id, source)
}

export mutation carry_out(
  user: User,
  edit db: State,
  edit tx: Tx,
  seen: Seen<ItemVersion>,
  quantity: Quantity,
  note: Note,
) {
  claim succeeds == may_count(old db, user, tx, seen.value, quantity, :loose)
  claim if succeeds {
    db.has_moved(old db, seen.value.item_id, quantity, :loose, :outside)
  }

  state.permit(user.role, :record)
  versions.check_item(db, user, seen)
  db.carry_out(tx, seen.value.item_id, quantity, note)
}

export mutation report_still_inside(
  user: User,
  edit db: State,
  edit tx: Tx,
  seen: Seen<ItemVersion>,
  quantity: Quantity,
  note: Note,
) {
  claim succeeds == may_count(old db, user, tx, seen.value, quantity, :outside)
  claim if succeeds {
    db.has_moved(old db, seen.value.item_id, quantity, :outside, :loose)
  }

  state.permit(user.role, :record)
  versions.check_item(db, user, seen)
  db.report_still_inside(tx, seen.value.item_id, quantity, note)
}

export mutation report_turned_up(
  user: User,
  edit db: State,
  edit tx: Tx,
  seen: Seen<ItemVersion>,
  quantity: Quantity,
  location: Location,
) {
  claim succeeds == may_count(old db, user, tx, seen.value, quantity, :not_found)
  claim if succeeds {
    db.has_moved(old db, seen.value.item_id, quantity, :not_found, :loose)
  }

  state.permit(user.role, :record)
  versions.check_item(db, user, seen)
  db.report_turned_up(tx, seen.value.item_id, quantity, location)
}

export mutation correct_name(
  user: User,
  edit db: State,
  edit tx: Tx,
  seen: Seen<ItemVersion>,
  name: ItemName,
) {
  spec item_id = seen.value.item_id
  claim succeeds
    == (may_decide(old db, user, tx, seen.value) and not (old db).goes_by(item_id, name))
  claim if succeeds { db.has_corrected(old db, item_id, name) }

  // Whatever is still inside, a new name can't make it count as gone.
  claim every id: Int, place: Place { db.pieces(id, place) == (old db).pieces(id, place) }

  state.permit(user.role, :record)
  versions.check_item(db, user, seen)
  db.correct_name(tx, seen.value.item_id, name)
}
