// Every change to the count.
part of state

fn Stamp.new(tx: Tx) -> Stamp {
  // The rules call this too, so only this claim would notice a mistake in it.
  claim result.user_id == tx.user_id and result.at == tx.now

  Stamp { user_id: tx.user_id, at: tx.now }
}

// Adds an entry to the log, and returns its number.
fn State.write(edit self, tx: Tx, event: Event, note: Str, searches: [Int] = []) -> Int {
  // Whichever clearance stood before, it doesn't stand after another entry.
  claim if event is :signed(new_one) { @standing_clearance() == new_one } else { not @is_clear() }

  number = @log.size() + 1
  @log.insert(number, Entry { stamp: Stamp(tx), event, note, searches })
  number
}

// ## Terms for claims, including those on the routes

// How many of an item's pieces are in a place, or 0 if there's no such item.
pub spec fn State.pieces(self, item_id: Int, place: Place) -> Int {
  if @items.row(item_id) is some(item) { item.count.at(place) } else { 0 }
}

pub spec fn State.all_pieces(self, place: Place) -> Int {
  @items.contents().keys().sum(id => @pieces(id, place))
}

pub spec fn State.pieces_in_fixing(self, id: Int) -> Int {
  if @fixings.row(id) is some(fixing) { fixing.quantity } else { 0 }
}

pub spec fn State.saved_item(self, id: Int) -> Item? { @items.row(id) }
pub spec fn State.saved_fixing(self, id: Int) -> Fixing? { @fixings.row(id) }
pub spec fn State.last_entry(self) -> Int { @log.size() }
pub spec fn State.last_entry_about(self, item_id: Int) -> Int? { @items.row(item_id)?.last_entry }

// Whether that many of the item's pieces have gone from `source` to `target`, and no other piece of
// any item has moved.
pub spec fn State.has_moved(
  self,
  before: State,
  item_id: Int,
  quantity: Int,
  source: Place,
  target: Place,
) -> Bool {
  @items.differs_only_at(before.items, item_id) and every place: Place {
    @pieces(item_id, place) - before.pieces(item_id, place)
      == if place == target { quantity } else if place == source { -quantity } else { 0 }
  }
}

// ## In and out

// Returns the new item's number.
pub fn State.carry_in(edit self, tx: Tx, name: ItemName, kind: Kind, quantity: Quantity) -> Int {
  // A tool that can't be recorded would go in unrecorded, so nothing but the role may stop this.
  claim succeeds == is_crew(tx.role)
  claim if succeeds { @items.row(result)?.count == Count { carried_in: quantity } }

  permit(tx.role, :record)
  id = @items.size() + 1
  last_entry = @write(tx, :carried_in(id, quantity), "")
  count = Count { carried_in: quantity }
  @items.insert(id, Item { carried_in_as: name, kind, brought: Stamp(tx), count, last_entry })
  id
}

// Moves some of an item's pieces, and returns the number of the entry that says so.
fn State.move(
  edit self,
  tx: Tx,
  item_id: Int,
  move: Move,
  quantity: Quantity,
  note: Str,
  searches: [Int] = [],
) -> Int {
  permit(tx.role, :record)
  item = @items.get(item_id) else fail calls.not_found("There's no item with that number.")
  count = item.count.after(move, quantity) else fail too_many(item.count.at(move.source))
  last_entry = @write(tx, :moved(item_id, move, quantity), note, searches)
  @items.put(item_id, Item { ..item, count, last_entry })
  last_entry
}

pub fn State.carry_out(edit self, tx: Tx, item_id: Int, quantity: Quantity, note: Note) {
  claim succeeds == (is_crew(tx.role) and quantity <= (old self).pieces(item_id, :loose))
  claim if succeeds { @has_moved(old self, item_id, quantity, :loose, :outside) }

  _ = @move(tx, item_id, :carried_out, quantity, note)
}

// Corrects a carry-out that was recorded by mistake.
pub fn State.report_still_inside(edit self, tx: Tx, item_id: Int, quantity: Quantity, note: Note) {
  claim succeeds == (is_crew(tx.role) and quantity <= (old self).pieces(item_id, :outside))
  claim if succeeds { @has_moved(old self, item_id, quantity, :outside, :loose) }

  _ = @move(tx, item_id, :still_inside, quantity, note)
}

// The search that didn't find these pieces is closed, and stays as it was.
pub fn State.report_turned_up(
  edit self,
  tx: Tx,
  item_id: Int,
  quantity: Quantity,
  location: Location,
) {
  claim succeeds == (is_crew(tx.role) and quantity <= (old self).pieces(item_id, :not_found))
  claim if succeeds { @has_moved(old self, item_id, quantity, :not_found, :loose) }

  _ = @move(tx, item_id, :turned_up, quantity, location)
}

// ## On and off the model

// Returns the new fixing's id.
pub fn State.fix(edit self, tx: Tx, item_id: Int, quantity: Quantity, location: Location) -> Int {
  claim succeeds == (is_crew(tx.role) and quantity <= (old self).pieces(item_id, :loose))
  claim if succeeds { @has_moved(old self, item_id, quantity, :loose, :awaiting) }
  claim if succeeds {
    @fixings.row(result) == Fixing { item_id, quantity, location, fixed: Stamp(tx) }
  }

  id = @move(tx, item_id, :fixed, quantity, location)
  @fixings.insert(id, Fixing { item_id, quantity, location, fixed: Stamp(tx) })
  id
}

pub fn State.confirm(edit self, tx: Tx, id: Int) {
  spec asked = (old self).fixings.row(id)
  claim if (old self).counts_its_fixings() {
    succeeds
      == (is_crew(tx.role)
        and asked is some(it)
        and it.confirmed is none
        and it.fixed.user_id != tx.user_id)
  }

  claim if succeeds and asked is some(it) {
    @has_moved(old self, it.item_id, it.quantity, :awaiting, :on_model)
  }

  fixing = @unconfirmed_fixing(id)
  if fixing.fixed.user_id == tx.user_id {
    fail calls.forbidden("You fixed this, so someone else has to confirm it.")
  }

  _ = @move(tx, fixing.item_id, :confirmed, fixing.quantity, fixing.location)
  @fixings.put(id, Fixing { ..fixing, confirmed: Stamp(tx) })
}

// The pieces count as loose again. That's never unsafe, so whoever fixed them may do it too.
pub fn State.send_back(edit self, tx: Tx, id: Int, reason: Reason) {
  spec asked = (old self).fixings.row(id)
  claim if (old self).counts_its_fixings() {
    succeeds == (is_crew(tx.role) and asked is some(it) and it.confirmed is none)
  }

  claim if succeeds and asked is some(it) {
    @has_moved(old self, it.item_id, it.quantity, :awaiting, :loose)
  }

  fixing = @unconfirmed_fixing(id)
  _ = @move(tx, fixing.item_id, :sent_back, fixing.quantity, reason)
  @fixings.remove(id)
}

pub fn State.take_off(edit self, tx: Tx, id: Int, quantity: Quantity) {
  spec asked = (old self).fixings.row(id)
  claim if (old self).counts_its_fixings() {
    succeeds
      == (is_crew(tx.role)
        and asked is some(it)
        and it.confirmed is not none
        and quantity <= it.quantity)
  }

  claim if succeeds and asked is some(it) {
    @has_moved(old self, it.item_id, quantity, :on_model, :loose)
  }

  fixing = @find_fixing(id)
  if fixing.confirmed is none {
    fail calls.invalid("That hasn't been confirmed. Send it back instead.")
  }

  if quantity > fixing.quantity { fail too_many(fixing.quantity) }

  _ = @move(tx, fixing.item_id, :taken_off, quantity, fixing.location)
  if quantity == fixing.quantity {
    @fixings.remove(id)
  } else {
    @fixings.put(id, Fixing { ..fixing, quantity: fixing.quantity - quantity })
  }
}

// Counts every confirmed piece as carried out, when the model leaves with them on it.
pub fn State.remove_model(edit self, tx: Tx) {
  spec are_all_confirmed = every id: Int {
    if (old self).fixings.row(id) is some(it) { it.confirmed is not none }
  }

  claim if (old self).counts_its_fixings() {
    succeeds == (tx.role == Role.lead.rank and old @fixings.size() > 0 and are_all_confirmed)
  }

  claim if succeeds {
    every id: Int { @fixings.row(id) is none }
  }

  // Whatever is loose stays behind, so it mustn't be counted out too.
  claim every item_id: Int {
    @pieces(item_id, :loose) == (old self).pieces(item_id, :loose)
  }

  permit(tx.role, :lead)
  if @fixings.size() == 0 { fail calls.invalid("Nothing is fixed to the model.") }

  ids = @fixings.all().keys()
  for done, id in ids {
    invariant @log.size() >= old @log.size()
    invariant if (old self).counts_its_fixings() { @counts_its_fixings() }
    invariant every item_id: Int {
      @pieces(item_id, :loose) == (old self).pieces(item_id, :loose)
    }

    invariant every other: Int {
      @fixings.row(other)
        == if ids[..done].has(other) { none } else { (old self).fixings.row(other) }
    }

    fixing = @find_fixing(id)
    if fixing.confirmed is none {
      fail calls.invalid("Some fixings are still waiting. Have them confirmed or sent back first.")
    }

    _ = @move(tx, fixing.item_id, :left_with_model, fixing.quantity, fixing.location)
    @fixings.remove(id)
  }
}

fn State.find_fixing(self, id: Int) -> Fixing {
  proof @has_pieces_of(id)
  @fixings.get(id) else fail calls.not_found("That's no longer marked as fixed to the model.")
}

fn State.unconfirmed_fixing(self, id: Int) -> Fixing {
  fixing = @find_fixing(id)
  if fixing.confirmed is not none {
    fail calls.invalid(
      "Someone has already confirmed that. If it isn't secure, take it off the model."
    )
  }

  fixing
}

fn too_many(most: Int) -> calls.CallError {
  calls.invalid("That's too many. The most it can be is {most}.", field: "quantity")
}
