// The count sheet, and the clearances that leads sign on it.
import calls { Seen }
import fields
import extra/data_table { Query, ServerPage }
import server/backend { Tx, User }
import ../share/inputs { Kind, Purpose, Reason }
import ../share/roles { Role }
import ./account { Signature }
import ./history { ShownEntry }
import ./news { News }
import ./searches { ShownSearch }
import ./state { Clearance, SheetLine, State }
import ./versions { SheetVersion }

pub data SheetRow {
  item_id: Int,
  name: Text,
  kind: Kind,
  brought_by: Text,
  carried_in: Int,
  out: Int,
  not_found: Int,  // of those that are out
  confirmed: Int,
  unaccounted: Int,  // the sum of the next three
  loose: Int,
  awaiting: Int,
  missing: Int,
}

pub SheetRow is fields.Fields

pub data Sheet {
  rows: List<SheetRow>,
  version: SheetVersion,
  news: News,
  open_searches: Int,
  closed_searches: List<ShownSearch>,  // since the last signing
  standing_clearance: Int?,
  signed_rows: List<SheetRow>?,  // those of the clearance that stands
  ending: ShownEntry?,           // the entry that ended the newest clearance
}

// Whether it counts as carried out just the pieces that were, and marks the rest of those out.
spec fn SheetRow.is_true_to(self, line: SheetLine) -> Bool {
  @item_id == line.item_id
    and @out - @not_found == line.count.at(:outside)
    and @not_found == line.count.at(:not_found)
}

// The item has the name that it had at the entry `as_of`.
fn sheet_row(db: State, user: User, line: SheetLine, as_of: Int) -> SheetRow {
  SheetLine { item_id, count } = line
  item = db.item(user, item_id)
  SheetRow {
    item_id,
    name: db.item_name_at(user, item_id, as_of),
    kind: item.kind,
    brought_by: account.name_of(db, item.brought.user_id),
    carried_in: count.carried_in,
    out: count.out(),
    not_found: count.not_found,
    confirmed: count.confirmed,
    unaccounted: count.at(:loose) + count.at(:awaiting) + count.at(:missing),
    loose: count.at(:loose),
    awaiting: count.awaiting,
    missing: count.missing,
  }
}

export query sheet(user: User, db: State) -> Sheet {
  (standing_clearance, last_entry) = (db.standing_clearance(), db.entry_count(user))
  start = news.this_start()
  Sheet {
    rows: db.sheet(user).map(line => sheet_row(db, user, line, last_entry)),
    version: SheetVersion { start, last_entry },
    news: news.of_tunnel(db, user, start),
    open_searches: db.open_search_count(),
    closed_searches: db.searches_to_sign_for(user).map(it => searches.numbered(db, user, it)),
    standing_clearance,
    signed_rows: standing_clearance.map(number => certificate(user, db, number).rows),
    ending: find(db, user, db.clearance_count(user))?.ending,
  }
}

// It still stands if it has no `ending`.
pub data ShownClearance { number: Int, purpose: Text, signed: Signature, ending: ShownEntry? }

pub ShownClearance is fields.Fields

spec fn ShownClearance.names_its_signer(self, db: State, number: Int) -> Bool {
  db.signer(number) is some(stamp)
    and @signed.at == stamp.at
    and @signed.name == (db.names.row(stamp.user_id) else "")
}

fn shown(db: State, user: User, number: Int, saved: Clearance) -> ShownClearance {
  ShownClearance {
    number,
    purpose: saved.purpose,
    signed: account.signature(db, saved.signed),
    ending: history.find(db, user, saved.entry + 1),
  }
}

fn find(db: State, user: User, number: Int) -> ShownClearance? {
  claim if succeeds and db.is_valid() and result is some(it) {
    (it.ending is none) == db.stands(number)
  }

  claim if succeeds and result is some(it) { it.names_its_signer(db, number) }

  shown(db, user, number, try db.clearance(user, number))
}

// Newest first.
export query list(user: User, db: State, query: Query) -> ServerPage<ShownClearance> {
  total = db.clearance_count(user)
  numbers = query.page_of(List.filled_by(total, age => total - age)).rows
  ServerPage { rows: numbers.filter_map(number => find(db, user, number)), total, query }
}

pub data Certificate {
  clearance: ShownClearance,
  rows: List<SheetRow>,
  searches: List<ShownSearch>,
}

export query certificate(user: User, db: State, number: Int) -> Certificate {
  claim if succeeds { result.clearance.names_its_signer(db, number) }
  claim if succeeds {
    db.signed_sheet(number) is some(lines)
      and result.rows.size == lines.size
      and every i in 0..lines.size { result.rows[i].is_true_to(lines[i]) }
  }

  claim if succeeds {
    db.signing_entry(number) is some(entry)
      and every row in result.rows { db.had_name(row.item_id, entry, row.name) }
  }

  claim if succeeds {
    db.signed_searches(number) is some(numbers)
      and result.searches.size == numbers.size
      and every i in 0..numbers.size { result.searches[i].is_true_to(db, numbers[i]) }
  }

  saved =
    db.clearance(user, number) else fail calls.not_found("There's no clearance with that number.")
  Certificate {
    clearance: shown(db, user, number, saved),
    rows: saved.sheet.map(line => sheet_row(db, user, line, saved.entry)),
    searches: saved.searches.map(it => searches.numbered(db, user, it)),
  }
}

// Returns the new clearance's number.
export mutation sign(
  user: User,
  edit db: State,
  edit tx: Tx,
  seen: Seen<SheetVersion>,
  purpose: Purpose,
) -> Int {
  spec is_lead = user.role == Role.lead.rank and (old tx).role == Role.lead.rank
  claim succeeds
    == (is_lead
      and news.is_this_start(seen.value.start)
      and seen.value.last_entry == (old db).last_entry()
      and (old db).is_ready_to_sign())
  claim if succeeds { db.standing_clearance() == result }

  state.permit(user.role, :lead)
  versions.check_sheet(db, user, seen)
  db.sign(tx, purpose)
}

export mutation withdraw(edit db: State, edit tx: Tx, reason: Reason) {
  claim succeeds == (state.is_crew(tx.role) and (old db).standing_clearance() is not none)
  claim if succeeds { db.standing_clearance() is none }

  db.withdraw(tx, reason)
}
