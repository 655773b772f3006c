// Every change to the count.
part of state

fn Stamp.new(tx: Tx) -> Stamp { Stamp { user_id: tx.user_id, at: tx.now } }

// Adds an entry to the log, and returns its number.
fn State.write(edit self, tx: Tx, event: Event, note: Str) -> Int {
  number = @log.size() + 1
  @log.insert(number, Entry { stamp: Stamp(tx), event, note })
  number
}

// Returns the new item's number.
pub fn State.carry_in(edit self, tx: Tx, name: ItemName, kind: Kind, quantity: Quantity) -> Int {
  permit(tx.role, :record)
  id = @items.size() + 1
  last_entry = @write(tx, :carried_in(id, quantity), "")
  count = Count { carried_in: quantity }
  @items.insert(id, Item { name, kind, brought: Stamp(tx), count, last_entry })
  id
}

// Moves some of an item's pieces, and returns the number of the entry that says so.
fn State.move(edit self, tx: Tx, item_id: Int, move: Move, quantity: Quantity, note: Str) -> Int {
  permit(tx.role, :record)
  item = @items.get(item_id) else fail calls.not_found("There's no item with that number.")
  count = item.count.after(move, quantity) else fail calls.invalid(
    "That's too many. The most it can be is {item.count.at(move.source)}.",
    field: "quantity",
  )
  last_entry = @write(tx, :moved(item_id, move, quantity), note)
  @items.put(item_id, Item { ..item, count, last_entry })
  last_entry
}

pub fn State.carry_out(edit self, tx: Tx, item_id: Int, quantity: Quantity, note: Note) {
  _ = @move(tx, item_id, :carried_out, quantity, note)
}

// Corrects a carry-out that was recorded by mistake.
pub fn State.report_still_inside(edit self, tx: Tx, item_id: Int, quantity: Quantity, note: Note) {
  _ = @move(tx, item_id, :still_inside, quantity, note)
}
