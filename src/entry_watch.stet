// Watches the requests for an entry from the crew that fails or hangs, which casts doubt on the
// clearance. routes.stet and main.stet call this for every request.
import error
import serving
import server/backend
import server/http
import ./doubts { Doubts }
import ./state { database }

// Every mutation in these files makes an entry in the log, and no other does.
const files_of_entries = ["clearances", "fixings", "items", "searches"]

// A request doesn't say who is calling, and a store that can't save may refuse before it has asked.
const is_by_crew = serving.Note.new(:request)

pub fn note_caller(identity: backend.Identity) {
  if identity is :known(caller) and state.is_crew(caller.role) { is_by_crew.set(1) }
}

fn is_entry_by_crew(route: Str, writes: Bool) -> Bool {
  is_by_crew.get() == 1
    and writes
    and files_of_entries.any(file => route.starts_with("/_calls/{file}/"))
}

// Below 500, the entry was refused for what it said, and the person can put that right.
pub fn note_failure(request: backend.Request, failure: error.Error) {
  if failure.status < 500 or not is_entry_by_crew(request.route(), request.may_write()) { return }
  Doubts.raise(database.state().standing_clearance() else return)
}

unique type Unanswered { arrival: MonotonicTime } cleanup Doubts.answer(arrival)

// The usual order of a request's steps, which also times each entry.
pub data TimingEntries {}

pub TimingEntries is http.Order<Text> {
  fn answer(self, edit arrived: http.Arrived<Text>, steps: http.OrderSteps<Text>) -> http.Response {
    arrived.require_path()
    route = arrived.require_route()
    if not is_entry_by_crew(arrived.pattern(route), route.writes) {
      return arrived.run(steps, route)
    }

    timed = Unanswered { arrival: Clock.monotonic() }
    Doubts.hear(timed.arrival)
    arrived.run(steps, route)
  }
}
