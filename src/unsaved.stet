// Ends a clearance when someone in the crew has tried to make an entry, and it couldn't be saved.
// The ending can't be saved either until the disk has room, so until then it's held in memory. If
// the server stops first, its next start ends the clearance.
import error
import serving
import tasks
import server/backend
import server/http
import server/rules
import ./routes
import ./state { database }

pub type Doubt {
  // The newest clearance that stood when an entry couldn't be saved. It's never forgotten, so a
  // screen can't miss both the doubt and the ending.
  clearance: Int? = none,
  unanswered: List<MonotonicTime> = [],  // when each entry that's still being saved arrived
}

pub fn Doubt.new() -> Doubt { Doubt {} }

pub locked port Doubts = Doubt { raise, newest, hear, answer, oldest_unanswered }

const raised = tasks.Notify.new()

fn Doubt.raise(edit self, clearance: Int) {
  @clearance = max(clearance, @clearance else clearance)
  raised.wake_all()
}

fn Doubt.newest(self) -> Int? { @clearance }

fn Doubt.hear(edit self, arrival: MonotonicTime) { @unanswered.push(arrival) }

fn Doubt.answer(edit self, arrival: MonotonicTime) {
  if @unanswered.find(arrival) is some(at) { _ = @unanswered.remove(at) }
}

fn Doubt.oldest_unanswered(self) -> MonotonicTime? { @unanswered.first() }

// A screen asks every two seconds, so it still hears within ten.
const longest_save = 5s

// The clearance that no screen may show as standing, whatever the saved data says. A save that
// hangs hasn't failed, so it only casts doubt until it's answered.
pub fn doubted_clearance() -> Int? {
  if Doubts.oldest_unanswered() is some(arrival) and Clock.monotonic() - arrival >= longest_save {
    return database.state().standing_clearance() else Doubts.newest()
  }

  Doubts.newest()
}

// ## Watching the requests

// A request doesn't say who is calling, and a store that can't save may refuse before it has asked.
const is_by_crew = serving.Note.new(:request)

pub fn note_caller(identity: backend.Identity) {
  if identity is :known(caller) and state.is_crew(caller.role) { is_by_crew.set(1) }
}

fn is_entry_by_crew(route: Str, writes: Bool) -> Bool {
  is_by_crew.get() == 1 and routes.makes_an_entry(route, writes)
}

// Below 500, the entry was refused for what it said, and the person can put that right.
pub fn note_failure(request: backend.Request, failure: error.Error) {
  if failure.status < 500 or not is_entry_by_crew(request.route(), request.may_write()) { return }
  Doubts.raise(database.state().standing_clearance() else return)
}

unique type Unanswered { arrival: MonotonicTime } cleanup Doubts.answer(arrival)

// The usual order of a request's steps, which also times each entry.
pub data TimingEntries {}

pub TimingEntries is http.Order<Text> {
  fn answer(self, edit arrived: http.Arrived<Text>, steps: http.OrderSteps<Text>) -> http.Response {
    arrived.require_path()
    route = arrived.require_route()
    if not is_entry_by_crew(arrived.pattern(route), route.writes) {
      return arrived.run(steps, route)
    }

    timed = Unanswered { arrival: Clock.monotonic() }
    Doubts.hear(timed.arrival)
    arrived.run(steps, route)
  }
}

// ## Saving the ending

const time_between_tries = 1s

// Runs until the server stops.
pub fn save_endings() {
  while raised.wait_for_item(still_to_end) is :ok(clearance) {
    database.change(rules.no_caller(), (db, tx) => {
      tx.allow_when_full()
      db.record_unsaved_entry(tx, clearance)
    }) catch _ {
      // The store has logged why.
      if tasks.sleep(time_between_tries) is not :woke { return }
    }
  }
}

fn still_to_end() -> Int? {
  doubted = try Doubts.newest()
  if database.state().standing_clearance() == doubted { doubted } else { none }
}
