// Reading the log.
import fields
import text_search
import extra/data_table { Query, ServerPage }
import server/backend { User }
import ../share/actions { Action }
import ../share/areas { Area }
import ../share/count { Move }
import ./account { Signature }
import ./state { Entry, State }

pub type Subject =
  | item(id: Int, name: Text, quantity: Int)
  | renamed_item(id: Int, before: Text, after: Text)
  | clearance(number: Int)
  | area(Area)
  | no_item

pub data ShownEntry {
  key number: Int,
  made: Signature,  // The server's own entries have only the time.
  action: Action,
  subject: Subject,
  searches: List<Int>,  // those that it's a step of
  note: Text,
  ended_clearance: Int?,  // the one that stood until this entry
}

pub ShownEntry is fields.Fields

// An item has the name that it had then, so that correcting it doesn't rewrite the log.
fn shown(db: State, user: User, number: Int, entry: Entry) -> ShownEntry {
  claim if succeeds and result.subject is :item(id, name, _) { db.had_name(id, number, name) }
  claim if succeeds and result.subject is :renamed_item(id, before, after) {
    db.had_name(id, number - 1, before) and db.had_name(id, number, after)
  }

  (action, subject): (Action, Subject) = match entry.event {
    :carried_in(id, quantity) =>
      (:carried_in, :item(id, db.item_name_at(user, id, number), quantity))
    :moved(id, move, quantity) =>
      (action_for(move), :item(id, db.item_name_at(user, id, number), quantity))
    :corrected_name(id) => {
      before = db.item_name_at(user, id, number - 1)
      (:corrected_name, :renamed_item(id, before, db.item_name_at(user, id, number)))
    }
    :signed(clearance) => (:signed, :clearance(clearance))
    :withdrew(clearance) => (:withdrew, :clearance(clearance))
    :restarted(clearance) => (:restarted, :clearance(clearance))
    :unsaved(clearance) => (:unsaved, :clearance(clearance))
    :opened => (:opened, :no_item)
    :closed => (:closed, :no_item)
    :checked(area) => (:checked, :area(area))
  }

  previous = db.entry(user, number - 1)?.event
  ShownEntry {
    number,
    made: account.signature(db, entry.stamp),
    action,
    subject,
    searches: entry.searches,
    note: entry.note,
    ended_clearance: if previous is some(:signed(ended)) { ended } else { none },
  }
}

table action_for(move: Move) -> Action {
  :carried_out     => :carried_out
  :still_inside    => :still_inside
  :fixed           => :fixed
  :confirmed       => :confirmed
  :sent_back       => :sent_back
  :taken_off       => :taken_off
  :left_with_model => :left_with_model
  :went_missing    => :opened
  :found           => :found
  :given_up        => :closed
  :turned_up       => :turned_up
}

pub fn find(db: State, user: User, number: Int) -> ShownEntry? {
  shown(db, user, number, try db.entry(user, number))
}

// Up to `count` entries, going back from the one numbered `newest`.
fn back_from(db: State, user: User, newest: Int, count: Int) -> List<ShownEntry> {
  List.filled_by(count, age => newest - age).filter_map(number => find(db, user, number))
}

const latest_count = 6

export query latest(user: User, db: State) -> List<ShownEntry> {
  back_from(db, user, db.entry_count(user), latest_count)
}

// Oldest first.
export query of_item(user: User, db: State, id: Int) -> List<ShownEntry> {
  db.entries_about(user, id).map(((number, entry)) => shown(db, user, number, entry))
}

// Oldest first.
pub fn of_search(db: State, user: User, search: Int) -> List<ShownEntry> {
  db.steps_of_search(user, search).map(((number, entry)) => shown(db, user, number, entry))
}

// One page of the entries that match, newest first.
export query search(user: User, db: State, query: Query) -> ServerPage<ShownEntry> {
  (words, actions) = (query.search_words(), query.filter_values("action"))
  total = db.entry_count(user)
  var numbers = List.filled_by(total, age => total - age)
  if query.is_filtered() {
    numbers = numbers.filter(
      number => find(db, user, number) is some(entry) and entry.matches(words, actions)
    )
  }

  rows = query.page_of(numbers).rows.filter_map(number => find(db, user, number))
  ServerPage { rows, total: numbers.size, query }
}

fn ShownEntry.matches(self, words: [Text], actions: [Text]) -> Bool {
  if not actions.is_empty() and not actions.has(@action.name) { return false }

  subject = match @subject {
    :item(_, name, _) => copy name
    :renamed_item(_, before, after) => "{before} {after}"
    :clearance(number) => "clearance {number}"
    :area(area) => area.label
    :no_item => ""
  }

  searches = @searches.map(number => "search {number}").join(" ")
  text = text_search.fold("{@made.name} {@action.label} {subject} {searches} {@note}")
  words.all(word => text.contains(word))
}
