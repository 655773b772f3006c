// Opening a search, and taking it to its close.
import calls { Seen }
import extra/data_table { Query }
import server/backend { Tx, User }
import ../share/areas { Area }
import ../share/count { Count }
import ../share/inputs { Location, Quantity, Reason }
import ./account { Signature }
import ./history { ShownEntry }
import ./items
import ./news { News }
import ./state { Check, Pieces, Search, State }
import ./versions { ItemVersion, SearchVersion }

pub data Sought { item_id: Int, name: Text, brought_by: Text, quantity: Int }

pub data ShownCheck { area: Area, user_id: Text, name: Text }

// The reason is the lead's, or none if finding the last piece closed the search.
pub data ShownClosing { made: Signature, reason: Text? }

pub data ShownSearch {
  key number: Int,
  sought: Sought?,
  reason: Text,
  opened: Signature,
  found: Int,
  unfound: Int,  // missing while the search is open, and not found once it's closed
  checks: List<ShownCheck>,
  closing: ShownClosing?,
}

// Whether it's that search, with the right numbers of pieces found and not found, and the name that
// its item had at its closing, or has now if it's open.
pub spec fn ShownSearch.is_true_to(self, db: State, number: Int) -> Bool {
  db.saved_search(number) is some(saved)
    and @number == number
    and @found == saved.found
    and @found + @unfound == (saved.sought?.quantity else 0)
    and if saved.sought is some(pieces) {
      @sought is some(it)
        and db.had_name(pieces.item_id, saved.closing?.entry else db.last_entry(), it.name)
    }
}

fn shown(db: State, user: User, number: Int, search: Search) -> ShownSearch {
  // A closed search never changes, even if its item's name does.
  as_of = search.closing?.entry else db.entry_count(user)
  ShownSearch {
    number,
    sought: search.sought.map(pieces => sought(db, user, pieces, as_of)),
    reason: search.reason,
    opened: account.signature(db, search.opened),
    found: search.found,
    unfound: search.unfound(),
    checks: search.checks.map(it => ShownCheck {
      area: it.area,
      user_id: it.user_id,
      name: account.name_of(db, it.user_id),
    }),
    closing: search.closing.map(it => ShownClosing {
      made: account.signature(db, it.stamp),
      reason: it.reason,
    }),
  }
}

pub fn numbered(db: State, user: User, number: Int) -> ShownSearch {
  claim if succeeds { result.is_true_to(db, number) }

  shown(db, user, number, db.search(user, number))
}

fn sought(db: State, user: User, pieces: Pieces, as_of: Int) -> Sought {
  Pieces { item_id, quantity } = pieces
  item = db.item(user, item_id)
  Sought {
    item_id,
    name: db.item_name_at(user, item_id, as_of),
    brought_by: account.name_of(db, item.brought.user_id),
    quantity,
  }
}

// An open search, with its item's count as it is now.
pub data OpenSearch {
  search: ShownSearch,
  is_covered: Bool,
  count: Count?,
  version: SearchVersion,
  news: News,
}

fn shown_open(db: State, user: User, start: Str, number: Int, search: Search) -> OpenSearch {
  claim if succeeds { result.search.number == number }

  item =
    search.sought.map(it => items.shown(db, user, start, it.item_id, db.item(user, it.item_id)))
  OpenSearch {
    search: shown(db, user, number, search),
    is_covered: search.is_covered(),
    count: item?.count,
    version: SearchVersion { start, number, item: item?.version },
    news: item?.news else news.of_tunnel(db, user, start),
  }
}

// Oldest first.
export query list_open(user: User, db: State) -> List<OpenSearch> {
  claim if succeeds {
    every number: Int {
      result.any(it => it.search.number == number) == db.is_open(number)
    }
  }

  start = news.this_start()
  db.open_searches(user).map(((number, search)) => shown_open(db, user, start, number, search))
}

pub data SearchRecord { search: ShownSearch, history: List<ShownEntry> }

export query one(user: User, db: State, number: Int) -> SearchRecord {
  SearchRecord { search: numbered(db, user, number), history: history.of_search(db, user, number) }
}

pub data SearchPage { records: List<SearchRecord>, page_count: Size }

const searches_on_a_page = 10

// Newest first. A page that's past the end gives the last one.
export query list(user: User, db: State, page: Int) -> SearchPage {
  total = db.search_count(user)
  query = Query { page, page_size: searches_on_a_page }
  numbers = query.page_of(List.filled_by(total, age => total - age)).rows
  SearchPage {
    records: numbers.map(number => one(user, db, number)),
    page_count: total.ceil_div(searches_on_a_page),
  }
}

// Opens a search for no item, and returns its number.
export mutation open(edit db: State, edit tx: Tx, reason: Reason) -> Int {
  claim succeeds == state.is_crew(tx.role)
  claim if succeeds { db.is_open(result) and db.standing_clearance() is none }

  db.open_search(tx, none, reason)
}

// Opens a search for some of an item's loose pieces, and returns its number.
export mutation report_missing(
  user: User,
  edit db: State,
  edit tx: Tx,
  seen: Seen<ItemVersion>,
  quantity: Quantity,
  reason: Reason,
) -> Int {
  claim succeeds == items.may_count(old db, user, tx, seen.value, quantity, :loose)
  claim if succeeds {
    db.is_open(result) and db.has_moved(old db, seen.value.item_id, quantity, :loose, :missing)
  }

  state.permit(user.role, :record)
  versions.check_item(db, user, seen)
  db.open_search(tx, Pieces { item_id: seen.value.item_id, quantity }, reason)
}

export mutation find(
  user: User,
  edit db: State,
  edit tx: Tx,
  seen: Seen<SearchVersion>,
  quantity: Quantity,
  location: Location,
) {
  spec number = seen.value.number
  claim if succeeds {
    seen.value.is_current(old db)
      and db.missing_in(number) == (old db).missing_in(number) - quantity
  }

  state.permit(user.role, :record)
  versions.check_search(db, user, seen)
  db.find(tx, seen.value.number, quantity, location)
}

// `on_screen` has the numbers of the open searches that the person was shown. A list that's out of
// date isn't refused, since their check is still good for the searches that it has.
export mutation check_area(
  user: User,
  edit db: State,
  edit tx: Tx,
  area: Area,
  start: Text,
  on_screen: List<Int>,
) {
  claim if succeeds {
    news.is_this_start(start)
      and db.has_added_check(old db, Check { area, user_id: tx.user_id }, on_screen)
  }

  state.permit(user.role, :record)
  versions.check_start(start)
  db.check_area(tx, area, on_screen)
}

export mutation close(
  user: User,
  edit db: State,
  edit tx: Tx,
  seen: Seen<SearchVersion>,
  reason: Reason,
) {
  claim if succeeds {
    seen.value.is_current(old db) and not db.is_open(seen.value.number)
  }

  state.permit(user.role, :lead)
  versions.check_search(db, user, seen)
  db.close_search(tx, seen.value.number, reason)
}
