// Whether the tunnel is clear. This is all that a visitor can see.
import server/backend { Now }
import ../share/verdicts { Contact, StandingClearance, Status }
import ./account
import ./doubts
import ./state { State }

export query current(db: State, now: Now) -> Status by anyone {
  claim succeeds and result == report(db, now)

  report(db, now)
}

// The clearance that's in doubt, though the saved data may say that it stands. A query that reads
// that data can't use a port, so a screen asks this beside `current`.
export query doubted() -> Int? by anyone { doubts.doubted_clearance() }

pub fn report(db: State, now: Moment) -> Status {
  claim result.loose == db.all_pieces(:loose) and result.awaiting == db.all_pieces(:awaiting)
  claim result.missing == db.all_pieces(:missing) and result.open_searches == db.open_search_count()
  claim result.as_of == now
  claim if db.is_valid() {
    every number: Int { (result.clearance?.number == number) == db.stands(number) }
  }

  claim if result.clearance is some(shown) {
    db.signer(shown.number) is some(stamp)
      and shown.signed_at == stamp.at
      and shown.signed_by == (db.names.row(stamp.user_id) else "")
  }

  // A screen that's in touch says "Clear" just when a clearance stands, and isn't in doubt.
  claim if db.is_valid() {
    every in_doubt: Int? {
      (result.verdict(result.as_answer(in_doubt)) is :clear)
        == any number: Int { db.stands(number) and in_doubt != number }
    }
  }

  claim if db.is_valid() {
    every number: Int, in_doubt: Int? {
      result.upholds(number, result.as_answer(in_doubt))
        == (db.stands(number) and in_doubt != number)
    }
  }

  // Even if the saved rows weren't valid, nobody would be told to run the fan on a loose screw.
  claim every contact: Contact {
    if result.verdict(contact) is :clear { db.every_item_balances() and db.has_no_open_search() }
  }

  Status {
    loose: db.loose_pieces(),
    awaiting: db.awaiting_pieces(),
    missing: db.missing_pieces(),
    open_searches: db.open_search_count(),
    clearance: db.standing_signature().map(((number, stamp)) => StandingClearance {
      number,
      signed_by: account.name_of(db, stamp.user_id),
      signed_at: stamp.at,
    }),
    as_of: now,
  }
}

// Two tunnels that agree on what a visitor may know get the same report, whatever their items are,
// and whatever anyone has written in them. So a new field that gave more away would be refused.
pub proof fn tells_nothing_else(one: State, other: State, now: Moment) {
  spec has_same_totals = one.all_pieces(:loose) == other.all_pieces(:loose)
    and one.all_pieces(:awaiting) == other.all_pieces(:awaiting)
    and one.all_pieces(:missing) == other.all_pieces(:missing)
    and one.open_search_count() == other.open_search_count()
  spec has_same_signature = one.standing_clearance() == other.standing_clearance()
    and if one.standing_clearance() is some(number) {
      one.signer(number) == other.signer(number)
        and if one.signer(number) is some(stamp) {
          one.names.row(stamp.user_id) == other.names.row(stamp.user_id)
        }
    }

  claim if has_same_totals and has_same_signature { report(one, now) == report(other, now) }
}
