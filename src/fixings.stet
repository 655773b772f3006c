// Fixing things to the model, confirming them, and taking them off again.
import calls { Seen }
import fields
import server/backend { Tx, User }
import ../share/inputs { Location, Quantity, Reason }
import ./items
import ./news { News }
import ./shown_fixings { ShownFixing, lists_every_fixing }
import ./state { State }
import ./versions { FixingVersion, ItemVersion, WaitingVersion }

// Oldest first, whether they've been confirmed or not.
export query list(user: User, db: State) -> List<ShownFixing> {
  claim if succeeds { lists_every_fixing(result, db) }

  shown_fixings.all(db, user)
}

pub data ListedFixing { fixing: ShownFixing, version: FixingVersion }

pub ListedFixing is fields.Fields

pub data Model { listed: List<ListedFixing>, news: News }

// The same list, with what a page needs to decide on each fixing.
export query model(user: User, db: State) -> Model {
  claim if succeeds { lists_every_fixing(result.listed.map(it => it.fixing), db) }

  start = news.this_start()
  var listed = List<ListedFixing>()
  for fixing in take shown_fixings.all(db, user) {
    version = versions.of_fixing(db, user, start, fixing.id, fixing.item_id)
    listed.push(ListedFixing { fixing, version })
  }

  Model { listed, news: news.of_tunnel(db, user, start) }
}

// Returns the new fixing's id.
export mutation fix(
  user: User,
  edit db: State,
  edit tx: Tx,
  seen: Seen<ItemVersion>,
  quantity: Quantity,
  location: Location,
) -> Int {
  claim succeeds == items.may_count(old db, user, tx, seen.value, quantity, :loose)
  claim if succeeds {
    db.has_moved(old db, seen.value.item_id, quantity, :loose, :awaiting)
  }

  state.permit(user.role, :record)
  versions.check_item(db, user, seen)
  db.fix(tx, seen.value.item_id, quantity, location)
}

export mutation confirm(user: User, edit db: State, edit tx: Tx, seen: Seen<ShownFixing>) {
  spec asked = seen.value
  claim if succeeds {
    (old db).saved_fixing(asked.id) is some(it)
      and (old db).goes_by(it.item_id, asked.name)
      and it.location == asked.location
      and it.fixed == state.Stamp { user_id: asked.fixed.user_id, at: asked.fixed.at }
      and db.has_moved(old db, asked.item_id, asked.quantity, :awaiting, :on_model)
  }

  state.permit(user.role, :record)
  versions.check_confirmation(db, user, seen)
  db.confirm(tx, seen.value.id)
}

export mutation send_back(
  user: User,
  edit db: State,
  edit tx: Tx,
  seen: Seen<WaitingVersion>,
  reason: Reason,
) {
  claim if succeeds {
    news.is_this_start(seen.value.start)
      and (old db).saved_fixing(seen.value.id) is some(it)
      and db.has_moved(old db, it.item_id, it.quantity, :awaiting, :loose)
  }

  state.permit(user.role, :record)
  versions.check_waiting(seen)
  db.send_back(tx, seen.value.id, reason)
}

export mutation take_off(
  user: User,
  edit db: State,
  edit tx: Tx,
  seen: Seen<FixingVersion>,
  quantity: Quantity,
) {
  spec asked = seen.value
  claim if succeeds {
    (old db).saved_fixing(asked.id)?.item_id == asked.item.item_id
      and items.may_count(old db, user, tx, asked.item, quantity, :on_model)
  }

  claim if succeeds {
    db.pieces_in_fixing(asked.id) == (old db).pieces_in_fixing(asked.id) - quantity
  }

  state.permit(user.role, :record)
  versions.check_fixing(db, user, seen)
  db.take_off(tx, seen.value.id, quantity)
}

export mutation remove_model(
  user: User,
  edit db: State,
  edit tx: Tx,
  seen: Seen<List<ShownFixing>>,
) {
  claim if succeeds { lists_every_fixing(seen.value, old db) }

  state.permit(user.role, :lead)
  versions.check_model(db, user, seen)
  db.remove_model(tx)
}
