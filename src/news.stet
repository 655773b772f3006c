// What lets a page tell a colleague's change from the person's own, and a restored backup from the
// data that it was shown. site/src/decisions.stet and versions.stet stop them by it.
import codec
import settings { Given }
import server/backend { User }
import ./state { State }

// A restored backup gives out the same entry, item and search numbers again, and the server can't
// tell that from any other start. So a page sends back a number with the start that it came from.
pub type Start { id: Text }

pub fn Start.new() -> Start { Start { id: codec.hex(Random.bytes(8)) } }

// A proof can't see into a port, so a request calls this once, and passes on the answer.
pub fn this_start() -> Text { copy Given<Start>.get().id }

pub spec fn is_this_start(start: Str) -> Bool {
  any this_start() returned id { id == start }
}

// This changes with each start and each entry that someone else makes, and with none of the
// reader's own. Send it in the same result as what it's about, so that a page never has one without
// the other.
pub data News { start: Text, entries_by_others: Int }

pub fn of_tunnel(db: State, user: User, start: Str) -> News {
  News { start, entries_by_others: db.entries_by_others(user) }
}

pub fn of_item(db: State, user: User, start: Str, item_id: Int) -> News {
  News { start, entries_by_others: db.entries_by_others_about(user, item_id) }
}
