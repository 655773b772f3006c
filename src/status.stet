// Whether the tunnel is clear. This is all that a visitor can see.
import server/backend { Now }
import ./account
import ./state { State }

pub data StandingClearance { number: Int, signed_by: Text, signed_at: Moment }

pub data Status {
  loose: Int,
  awaiting: Int,
  clearance: StandingClearance?,
  as_of: Moment,  // A page is sent a new one every few seconds, and so can tell if it's cut off.
}

export query current(db: State, now: Now) -> Status by anyone {
  Status {
    loose: db.loose_pieces(),
    awaiting: db.awaiting_pieces(),
    clearance: db.standing_signature().map(((number, stamp)) => StandingClearance {
      number,
      signed_by: account.name_of(db, stamp.user_id),
      signed_at: stamp.at,
    }),
    as_of: now,
  }
}
