// The count sheet, and the clearances that leads sign on it.
import calls { Seen }
import fields
import server/backend { Tx, User }
import ../share/inputs { Kind, Purpose, Reason }
import ./account
import ./history { ShownEntry }
import ./state { SheetLine, State }

pub data SheetRow {
  item_id: Int,
  name: Text,
  kind: Kind,
  brought_by: Text,
  carried_in: Int,
  carried_out: Int,
  confirmed: Int,
  unaccounted: Int,
}

pub SheetRow is fields.Fields

pub data Sheet {
  rows: List<SheetRow>,
  last_entry: Int,  // This stands for the whole sheet, so it's what a lead signs against.
  standing_clearance: Int?,
  ending: ShownEntry?,  // the entry that ended the newest clearance
}

fn sheet_row(db: State, user: User, line: SheetLine) -> SheetRow {
  SheetLine { item_id, count } = line
  item = db.item(user, item_id)
  SheetRow {
    item_id,
    name: item.name,
    kind: item.kind,
    brought_by: account.name_of(db, item.brought.user_id),
    carried_in: count.carried_in,
    carried_out: count.carried_out,
    confirmed: count.confirmed,
    unaccounted: count.at(:loose) + count.at(:awaiting),
  }
}

export query sheet(user: User, db: State) -> Sheet {
  newest = db.clearance(user, db.clearance_count(user))
  Sheet {
    rows: db.sheet(user).map(line => sheet_row(db, user, line)),
    last_entry: db.entry_count(user),
    standing_clearance: db.standing_clearance(),
    ending: if newest is some(clearance) {
      history.find(db, user, clearance.entry + 1)
    } else {
      none
    },
  }
}

// Returns the new clearance's number.
export mutation sign(
  user: User,
  edit db: State,
  edit tx: Tx,
  last_entry: Seen<Int>,
  purpose: Purpose,
) -> Int {
  state.permit(user.role, :lead)
  last_entry.check_unchanged(
    db.entry_count(user),
    message: "There's been an entry since you saw the count. Check it again before you sign.",
  )
  db.sign(tx, purpose)
}

export mutation withdraw(edit db: State, edit tx: Tx, reason: Reason) { db.withdraw(tx, reason) }
