// A clearance is in doubt if someone in the crew has tried to make an entry while it stood, and
// that hasn't been saved. The disk may be at fault, so this is held in memory. entry_watch.stet
// raises a doubt, status.stet tells the screens, and endings.stet saves the ending.
import tasks
import ./state { database }

pub type Doubt {
  // The newest clearance that stood when an entry couldn't be saved. It's never forgotten, so a
  // screen can't miss both the doubt and the ending.
  clearance: Int? = none,
  unanswered: List<MonotonicTime> = [],  // when each entry that's still being saved arrived
}

pub fn Doubt.new() -> Doubt { Doubt {} }

pub locked port Doubts = Doubt { raise, newest, hear, answer, oldest_unanswered }

pub const raised = tasks.Notify.new()

fn Doubt.raise(edit self, clearance: Int) {
  @clearance = max(clearance, @clearance else clearance)
  raised.wake_all()
}

fn Doubt.newest(self) -> Int? { @clearance }

fn Doubt.hear(edit self, arrival: MonotonicTime) { @unanswered.push(arrival) }

fn Doubt.answer(edit self, arrival: MonotonicTime) {
  if @unanswered.find(arrival) is some(at) { _ = @unanswered.remove(at) }
}

fn Doubt.oldest_unanswered(self) -> MonotonicTime? { @unanswered.first() }

// A screen asks every two seconds, so it still hears within ten.
const longest_save = 5s

// The clearance that no screen may show as standing, whatever the saved data says. A save that
// hangs hasn't failed, so it only casts doubt until it's answered.
pub fn doubted_clearance() -> Int? {
  if Doubts.oldest_unanswered() is some(arrival) and Clock.monotonic() - arrival >= longest_save {
    return database.state().standing_clearance() else Doubts.newest()
  }

  Doubts.newest()
}
