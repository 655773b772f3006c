// Every change to the count.
part of state

fn Stamp.new(tx: Tx) -> Stamp { Stamp { user_id: tx.user_id, at: tx.now } }

// Returns the new item's number.
pub fn State.carry_in(edit self, tx: Tx, name: ItemName, kind: Kind, quantity: Quantity) -> Int {
  permit(tx.role, :record)
  id = @items.size() + 1
  @items.insert(id, Item { name, kind, brought: Stamp(tx), quantity })
  id
}
