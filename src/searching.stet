// Searching the tunnel for something that's missing.
part of state

// How many pieces it's still looking for.
pub fn Search.missing(self) -> Int { @sought?.quantity else 0 }

pub fn State.open_search_count(self) -> Int {
  claim result >= 0 and (result == 0) == @has_no_open_search()

  @searches.count_by(it => it.open, yes)
}

// ## Terms for claims, including those on the routes

pub spec fn State.saved_search(self, number: Int) -> Search? { @searches.row(number) }
pub spec fn State.is_open(self, number: Int) -> Bool { @searches.row(number) is not none }

pub spec fn State.has_no_open_search(self) -> Bool {
  every number: Int { not @is_open(number) }
}

// ## The steps

// Returns the new search's number.
pub fn State.open_search(edit self, tx: Tx, sought: Pieces?, reason: Reason) -> Int {
  spec are_loose = if sought is some(it) { it.quantity <= (old self).pieces(it.item_id, :loose) }
  claim succeeds == (is_crew(tx.role) and are_loose)
  claim if succeeds {
    @searches.row(result) == Search { sought, reason, opened: Stamp(tx) }
  }

  claim if succeeds and sought is some(it) {
    @has_moved(old self, it.item_id, it.quantity, :loose, :missing)
  }

  permit(tx.role, :record)
  number = @searches.size() + 1
  _ = if sought is some(pieces) {
    @move(tx, pieces.item_id, :went_missing, pieces.quantity, reason, [number])
  } else {
    @write(tx, :opened, reason, [number])
  }

  @searches.insert(number, Search { sought, reason, opened: Stamp(tx) })
  number
}
