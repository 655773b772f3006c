// Searching the tunnel for something that's missing.
part of state

// How many of its pieces it hasn't found, whether or not it's still looking.
pub fn Search.unfound(self) -> Int { (@sought?.quantity else 0) - @found }

pub fn Search.missing(self) -> Int {
  if @closing is none { @unfound() } else { 0 }
}

// Whether it has had all the checks that a lead needs to close it.
pub fn Search.is_covered(self) -> Bool {
  // The rules call this too, so only this claim would notice a mistake in it.
  claim result == every area: Area {
    any one in @checks {
      any other in @checks {
        one.area == area and other.area == area and one.user_id != other.user_id
      }
    }
  }

  Area.all.all(area => {
    @checks.first_where(it => it.area == area) is some(first)
      and @checks.any(it => it.area == area and it.user_id != first.user_id)
  })
}

pub fn State.open_search_count(self) -> Int {
  claim result >= 0 and (result == 0) == @has_no_open_search()

  @searches.count_by(it => it.open, yes)
}

// ## Terms for claims, including those on the routes

pub spec fn State.saved_search(self, number: Int) -> Search? { @searches.row(number) }

pub spec fn State.is_open(self, number: Int) -> Bool {
  @searches.row(number) is some(search) and search.closing is none
}

pub spec fn State.has_no_open_search(self) -> Bool {
  every number: Int { not @is_open(number) }
}

pub spec fn State.missing_in(self, number: Int) -> Int { @searches.row(number)?.missing() else 0 }

spec fn State.has_check(self, number: Int, check: Check) -> Bool {
  @searches.row(number) is some(search) and search.checks.has(check)
}

// Whether each open search among `shown` now has this check, and no search has any other new one.
pub spec fn State.has_added_check(self, before: State, check: Check, shown: [Int]) -> Bool {
  every number: Int, one: Check {
    @has_check(number, one)
      == (before.has_check(number, one)
        or (one == check and before.is_open(number) and shown.has(number)))
  }
}

// ## The steps

// Returns the new search's number.
pub fn State.open_search(edit self, tx: Tx, sought: Pieces?, reason: Reason) -> Int {
  spec are_loose = if sought is some(it) { it.quantity <= (old self).pieces(it.item_id, :loose) }
  claim succeeds == (is_crew(tx.role) and are_loose)
  claim if succeeds {
    @searches.row(result) == Search { sought, reason, opened: Stamp(tx) }
  }

  claim if succeeds and sought is some(it) {
    @has_moved(old self, it.item_id, it.quantity, :loose, :missing)
  }

  permit(tx.role, :record)
  number = @searches.size() + 1
  _ = if sought is some(pieces) {
    @move(tx, pieces.item_id, :went_missing, pieces.quantity, reason, [number])
  } else {
    @write(tx, :opened, reason, [number])
  }

  @searches.insert(number, Search { sought, reason, opened: Stamp(tx) })
  number
}

// Finding the last piece closes the search.
pub fn State.find(edit self, tx: Tx, number: Int, quantity: Quantity, location: Location) {
  spec missing = (old self).missing_in(number)
  claim if (old self).counts_its_searches() {
    succeeds == (is_crew(tx.role) and quantity <= missing)
  }

  claim if succeeds {
    @missing_in(number) == missing - quantity and @is_open(number) == (quantity < missing)
  }

  claim if succeeds {
    (old self).searches.row(number)?.sought is some(it)
      and @has_moved(old self, it.item_id, quantity, :missing, :loose)
  }

  permit(tx.role, :record)
  search = @unclosed_search(number)
  sought = search.sought else fail calls.invalid("That search isn't for an item.")
  if quantity > search.unfound() { fail too_many(search.unfound()) }

  entry = @move(tx, sought.item_id, :found, quantity, location, [number])
  closing: Closing? = if quantity == search.unfound() {
    Closing { entry, stamp: Stamp(tx), reason: none }
  } else {
    none
  }

  @searches.put(number, Search { ..search, found: search.found + quantity, closing })
}

// A search that the person hadn't been shown may have been opened after they looked, so this only
// counts for those in `shown`.
pub fn State.check_area(edit self, tx: Tx, area: Area, shown: [Int]) {
  spec asked = Check { area, user_id: tx.user_id }
  spec is_needed = any number in shown {
    (old self).is_open(number) and not (old self).has_check(number, asked)
  }

  claim succeeds == (is_crew(tx.role) and is_needed)
  claim if succeeds { @has_added_check(old self, asked, shown) }

  permit(tx.role, :record)
  check = Check { area, user_id: tx.user_id }
  numbers = @lacking(check, Set.of(shown))
  if numbers.is_empty() {
    fail calls.invalid("No open search on your screen needs you to check that area.")
  }

  _ = @write(tx, :checked(area), "", numbers)
  for done, number in numbers {
    invariant every other: Int {
      @searches.row(other)
        == if numbers[..done].has(other) {
          (old self).searches.row(other).map(it => Search { ..it, checks: it.checks + [check] })
        } else {
          (old self).searches.row(other)
        }
    }

    _ = @searches.update(number, search => search.checks.push(check))
  }
}

// The open searches, of those given, that don't have this check yet.
fn State.lacking(self, check: Check, among: Set<Int>) -> List<Int> {
  claim result.all_distinct(number => number)
  claim every number: Int {
    result.has(number) == (among.has(number) and @is_open(number) and not @has_check(number, check))
  }

  @searches
    .all_with_key(it => it.open, yes)
    .keys()
    .filter(
      number => among.has(number) and @searches.read(number, it => it.checks.has(check)) == false
    )
}

// The pieces that are still missing then count as out, marked as not found.
pub fn State.close_search(edit self, tx: Tx, number: Int, reason: Reason) {
  spec asked = (old self).searches.row(number)
  claim if (old self).counts_its_searches() {
    succeeds
      == (tx.role == Role.lead.rank
        and asked is some(it)
        and it.closing is none
        and it.is_covered())
  }

  claim if succeeds { not @is_open(number) }
  claim if succeeds and asked?.sought is some(it) {
    @has_moved(old self, it.item_id, (old self).missing_in(number), :missing, :not_found)
  }

  permit(tx.role, :lead)
  search = @unclosed_search(number)
  if not search.is_covered() {
    fail calls.invalid("Each area has to be checked by two different people first.")
  }

  entry = if search.sought is some(sought) {
    @move(tx, sought.item_id, :given_up, search.unfound(), reason, [number])
  } else {
    @write(tx, :closed, reason, [number])
  }

  @searches.put(number, Search { ..search, closing: Closing { entry, stamp: Stamp(tx), reason } })
}

fn State.find_search(self, number: Int) -> Search {
  @searches.get(number) else fail calls.not_found("There's no search with that number.")
}

fn State.unclosed_search(self, number: Int) -> Search {
  proof @has_missing_of(number)
  search = @find_search(number)
  if search.closing is not none { fail calls.invalid("That search has been closed.") }
  search
}
