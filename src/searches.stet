// Opening a search, and taking it to its close.
import calls { Seen }
import server/backend { Tx, User }
import ../share/inputs { Quantity, Reason }
import ./items { Version }
import ./state { Pieces, State }

// Opens a search for no item, and returns its number.
export mutation open(edit db: State, edit tx: Tx, reason: Reason) -> Int {
  claim succeeds == state.is_crew(tx.role)
  claim if succeeds { db.is_open(result) and db.standing_clearance() is none }

  db.open_search(tx, none, reason)
}

// Opens a search for some of an item's loose pieces, and returns its number.
export mutation report_missing(
  user: User,
  edit db: State,
  edit tx: Tx,
  seen: Seen<Version>,
  quantity: Quantity,
  reason: Reason,
) -> Int {
  claim succeeds == items.may_count(old db, user, tx, seen.value, quantity, :loose)
  claim if succeeds {
    db.is_open(result) and db.has_moved(old db, seen.value.item_id, quantity, :loose, :missing)
  }

  db.open_search(tx, Pieces { item_id: items.unchanged_item(db, user, seen), quantity }, reason)
}
