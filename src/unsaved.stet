// Ends a clearance when someone in the crew has tried to make an entry, and it couldn't be saved.
// The ending can't be saved either until the disk has room, so until then it's held in memory. If
// the server stops first, its next start ends the clearance.
import error
import serving
import tasks
import server/backend
import server/rules
import ./state { database }

// The newest clearance that stood when an entry couldn't be saved. It's never forgotten, so a
// screen can't miss both the doubt and the ending.
pub type Doubt { clearance: Int? = none }

pub fn Doubt.new() -> Doubt { Doubt {} }

pub locked port Doubts = Doubt { raise, newest }

const raised = tasks.Notify.new()

fn Doubt.raise(edit self, clearance: Int) {
  @clearance = max(clearance, @clearance else clearance)
  raised.wake_all()
}

fn Doubt.newest(self) -> Int? { @clearance }

// A failure doesn't say who was calling, and a store that can't save may refuse before it has
// asked.
const is_by_crew = serving.Note.new(:request)

pub fn note_caller(identity: backend.Identity) {
  if identity is :known(caller) and state.is_crew(caller.role) { is_by_crew.set(1) }
}

// Call this for each failure of a request to make an entry. Below 500, the entry was refused for
// what it said, and the person can put that right.
pub fn note_failure(failure: error.Error) {
  if failure.status < 500 or is_by_crew.get() == 0 { return }
  Doubts.raise(database.state().standing_clearance() else return)
}

const time_between_tries = 1s

// Runs until the server stops.
pub fn save_endings() {
  while raised.wait_for_item(still_to_end) is :ok(clearance) {
    database.change(rules.no_caller(), (db, tx) => {
      tx.allow_when_full()
      db.record_unsaved_entry(tx, clearance)
    }) catch _ {
      // The store has logged why.
      if tasks.sleep(time_between_tries) is not :woke { return }
    }
  }
}

fn still_to_end() -> Int? {
  doubted = try Doubts.newest()
  if database.state().standing_clearance() == doubted { doubted } else { none }
}
