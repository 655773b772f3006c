// Carrying things in and out.
import server/backend { Tx, User }
import ../share/inputs { ItemName, Kind, Quantity }
import ./account
import ./state { State }

pub data ListedItem { key id: Int, name: Text, quantity: Int, brought_by: Text }

export query list(user: User, db: State) -> List<ListedItem> {
  db.all_items(user).map(((id, item)) => ListedItem {
    id,
    name: item.name,
    quantity: item.quantity,
    brought_by: account.name_of(db, item.brought.user_id),
  })
}

// Returns the new item's number.
export mutation carry_in(
  edit db: State,
  edit tx: Tx,
  name: ItemName,
  kind: Kind,
  quantity: Quantity,
) -> Int {
  db.carry_in(tx, name, kind, quantity)
}
