// A fixing as the page shows it. fixings.stet sends these, and versions.stet checks those that come
// back.
import fields
import server/backend { User }
import ./account { Signature }
import ./state { Fixing, State }

pub data ShownFixing {
  key id: Int,
  item_id: Int,
  name: Text,
  quantity: Int,
  location: Text,
  fixed: Signature,
  confirmed: Signature?,
}

pub ShownFixing is fields.Fields

pub fn of(db: State, user: User, id: Int, fixing: Fixing) -> ShownFixing {
  claim if succeeds { result.id == id and result.quantity == fixing.quantity }

  ShownFixing {
    id,
    item_id: fixing.item_id,
    name: db.item_name(user, fixing.item_id),
    quantity: fixing.quantity,
    location: fixing.location,
    fixed: account.signature(db, fixing.fixed),
    confirmed: fixing.confirmed.map(stamp => account.signature(db, stamp)),
  }
}

pub spec fn lists_every_fixing(listed: [ShownFixing], db: State) -> Bool {
  every id: Int {
    if db.saved_fixing(id) is some(fixing) {
      listed.any(it => it.id == id and it.quantity == fixing.quantity)
    }
  }
}

// Oldest first, whether they've been confirmed or not.
pub fn all(db: State, user: User) -> List<ShownFixing> {
  claim if succeeds { lists_every_fixing(result, db) }

  db.all_fixings(user).map(((id, fixing)) => of(db, user, id, fixing))
}
