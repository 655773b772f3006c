// Fixing things to the model, confirming them, and taking them off again.
import calls { Seen }
import fields
import server/backend { Tx, User }
import ../share/inputs { Location, Quantity, Reason }
import ./account { Signature }
import ./items { Version }
import ./news { News }
import ./state { Fixing, State }

pub data ShownFixing {
  key id: Int,
  item_id: Int,
  name: Text,
  quantity: Int,
  location: Text,
  fixed: Signature,
  confirmed: Signature?,
}

pub ShownFixing is fields.Fields

fn shown(db: State, user: User, id: Int, fixing: Fixing) -> ShownFixing {
  claim if succeeds { result.id == id and result.quantity == fixing.quantity }

  ShownFixing {
    id,
    item_id: fixing.item_id,
    name: db.item_name(user, fixing.item_id),
    quantity: fixing.quantity,
    location: fixing.location,
    fixed: account.signature(db, fixing.fixed),
    confirmed: fixing.confirmed.map(stamp => account.signature(db, stamp)),
  }
}

spec fn lists_every_fixing(listed: [ShownFixing], db: State) -> Bool {
  every id: Int {
    if db.saved_fixing(id) is some(fixing) {
      listed.any(it => it.id == id and it.quantity == fixing.quantity)
    }
  }
}

// Oldest first, whether they've been confirmed or not.
export query list(user: User, db: State) -> List<ShownFixing> {
  claim if succeeds { lists_every_fixing(result, db) }

  db.all_fixings(user).map(((id, fixing)) => shown(db, user, id, fixing))
}

// A fixing as a screen showed it. Its item may have another fixing that looks just the same, so any
// entry about the item gives it a new version.
pub data FixingVersion { id: Int, item: Version }

pub data ListedFixing { fixing: ShownFixing, version: FixingVersion }

pub ListedFixing is fields.Fields

pub data Model { listed: List<ListedFixing>, news: News }

fn version(db: State, user: User, start: Str, id: Int, item_id: Int) -> FixingVersion {
  FixingVersion { id, item: items.version_of(start, item_id, db.item(user, item_id)) }
}

export query model(user: User, db: State) -> Model {
  claim if succeeds {
    every id: Int {
      if db.saved_fixing(id) is some(saved) {
        result.listed.any(it => it.fixing.id == id and it.fixing.quantity == saved.quantity)
      }
    }
  }

  start = news.this_start()
  Model {
    listed: db.all_fixings(user).map(((id, fixing)) => ListedFixing {
      fixing: shown(db, user, id, fixing),
      version: version(db, user, start, id, fixing.item_id),
    }),
    news: news.of_tunnel(db, user, start),
  }
}

// Returns the new fixing's id.
export mutation fix(
  user: User,
  edit db: State,
  edit tx: Tx,
  seen: Seen<Version>,
  quantity: Quantity,
  location: Location,
) -> Int {
  claim succeeds == items.may_count(old db, user, tx, seen.value, quantity, :loose)
  claim if succeeds {
    db.has_moved(old db, seen.value.item_id, quantity, :loose, :awaiting)
  }

  db.fix(tx, items.unchanged_item(db, user, news.this_start(), seen), quantity, location)
}

export mutation confirm(user: User, edit db: State, edit tx: Tx, seen: Seen<ShownFixing>) {
  spec asked = seen.value
  claim if succeeds {
    (old db).saved_fixing(asked.id) is some(it)
      and (old db).goes_by(it.item_id, asked.name)
      and it.location == asked.location
      and it.fixed == state.Stamp { user_id: asked.fixed.user_id, at: asked.fixed.at }
      and db.has_moved(old db, asked.item_id, asked.quantity, :awaiting, :on_model)
  }

  state.permit(user.role, :record)
  id = seen.value.id

  // The ledger has its own words for a fixing that someone else has just confirmed.
  seen.check_unchanged(
    ShownFixing { ..shown(db, user, id, db.fixing(user, id)), confirmed: seen.value.confirmed },
    message: "That fixing has changed since it was shown. See what's waiting, and try again.",
  )
  db.confirm(tx, id)
}

// A fixing can't be edited while it waits, and no id is used twice in one start. So this says which
// pieces were seen, even if their name has been corrected.
pub data FixingId { start: Text, id: Int }

export mutation send_back(edit db: State, edit tx: Tx, seen: Seen<FixingId>, reason: Reason) {
  claim if succeeds {
    news.is_this_start(seen.value.start)
      and (old db).saved_fixing(seen.value.id) is some(it)
      and db.has_moved(old db, it.item_id, it.quantity, :awaiting, :loose)
  }

  state.permit(tx.role, :record)
  id = seen.value.id
  seen.check_unchanged(
    FixingId { start: news.this_start(), id },
    message: "The server has restarted. See what's waiting, and try again.",
  )
  db.send_back(tx, id, reason)
}

export mutation take_off(
  user: User,
  edit db: State,
  edit tx: Tx,
  seen: Seen<FixingVersion>,
  quantity: Quantity,
) {
  spec asked = seen.value
  claim if succeeds {
    (old db).saved_fixing(asked.id)?.item_id == asked.item.item_id
      and items.may_count(old db, user, tx, asked.item, quantity, :on_model)
  }

  claim if succeeds {
    db.pieces_in_fixing(asked.id) == (old db).pieces_in_fixing(asked.id) - quantity
  }

  state.permit(user.role, :record)
  id = seen.value.id
  seen.check_unchanged(
    version(db, user, news.this_start(), id, db.fixing(user, id).item_id),
    message: items.count_has_changed,
  )
  db.take_off(tx, id, quantity)
}

export mutation remove_model(
  user: User,
  edit db: State,
  edit tx: Tx,
  seen: Seen<List<ShownFixing>>,
) {
  claim if succeeds { lists_every_fixing(seen.value, old db) }

  state.permit(user.role, :lead)
  seen.check_unchanged(list(user, db))
  db.remove_model(tx)
}
