// What lets a page tell a colleague's change from the person's own. site/src/decisions.stet stops
// them for the one, and not for the other.
import server/backend { User }
import ./state { State }

// This changes with each entry that someone else makes, and with none of the reader's own. Send it
// in the same result as what it's about, so that a page never has one without the other.
pub data News { entries_by_others: Int }

pub fn of_tunnel(db: State, user: User) -> News {
  News { entries_by_others: db.entries_by_others(user) }
}

pub fn of_item(db: State, user: User, item_id: Int) -> News {
  News { entries_by_others: db.entries_by_others_about(user, item_id) }
}
