// Saves the entries by which the server itself ends a clearance: after a start, and after an entry
// that couldn't be saved.
import tasks
import server/rules
import server/saved_state
import ./doubts { Doubts }
import ./state { database, ServerEnding }

fn save(ending: ServerEnding) {
  database.change(rules.no_caller(), (db, tx) => {
    tx.allow_when_full()
    db.record_ending(tx, ending)
  })
}

fn saved_clearance() -> Int? {
  claim any state.State.standing_clearance(_) returned found { found == result }

  database.state().standing_clearance()
}

// If this fails, the server doesn't start.
pub fn end_for_restart() {
  claim if succeeds {
    state.State.record_ending(ending: :restart) returned _ or saved_clearance returned none
  }

  claim if succeeds { saved_state.Database.change never failed }

  // After a crash, a store with no room may refuse even a change that edits nothing.
  if saved_clearance() is not none { save(:restart) }
}

const time_between_tries = 1s

// Runs until the server stops. If that's before the disk has room, the next start ends the
// clearance.
pub fn end_for_unsaved_entries() {
  while doubts.raised.wait_for_item(still_to_end) is :ok(clearance) {
    save(:unsaved_entry(clearance)) catch _ {
      // The store has logged why.
      if tasks.sleep(time_between_tries) is not :woke { return }
    }
  }
}

fn still_to_end() -> Int? {
  doubted = try Doubts.newest()
  if saved_clearance() == doubted { doubted } else { none }
}
