// The rules that every change has to follow. One that breaks a rule saves nothing, and `stet prove`
// shows that no mutation can, including any that's added later. state.tests breaks each on purpose.
//
// They're in six groups, and each gives the numbers of the rules in NOTES.md that it's behind.
part of state

pub State is saved_state.Stored {
  keeps_members = true
  keeps_jobs = true
  staff_role = Role.admin.rank  // The lowest rank for an export that takes `Staff`.

  fn rules(before: State, after: State, edit tx: saved_state.Tx) {
    // A new table won't compile until it's listed here. Give it rules in one of the groups.
    State { names: _, items: _, fixings: _, log: _, clearances: _, searches: _, corrections: _ } =
      after

    rules_on_people(before, after, edit tx)
    rules_on_the_log(before, after, edit tx)
    rules_on_items(before, after, edit tx)
    rules_on_fixings(before, after, edit tx)
    rules_on_searches(before, after, edit tx)
    rules_on_clearances(before, after, edit tx)

    // The tests that break a rule on purpose skip the proof. package.stet lets nothing else do so.
    if not tx.skips_proof {
      proved require if before.counts_its_fixings() { after.counts_its_fixings() }
      proved require if before.counts_its_searches() { after.counts_its_searches() }
      proved require after.keeps_past_names(before)
    }
  }

  // A release also tests these on the rows that it starts with.
  fn invariants(before: State, after: State, edit checks: saved_state.Checks) {
    // The totals, behind rules 3 and 15.
    kept_in = checks.keeps_rule(
      "the number in is what the log adds up to",
      after.log_adds_up(before, entry => entry.pieces_in(), count => count.carried_in),
    )
    proved require kept_in

    kept_out = checks.keeps_rule(
      "the number out is what the log adds up to",
      after.log_adds_up(before, entry => entry.pieces_to(:outside), count => count.carried_out)
        and after.log_adds_up(
          before,
          entry => entry.pieces_to(:not_found),
          count => count.not_found,
        ),
    )
    proved require kept_out

    kept_fixed = checks.keeps_rule(
      "the numbers awaiting and confirmed are what the log adds up to",
      after.log_adds_up(before, entry => entry.pieces_to(:awaiting), count => count.awaiting)
        and after.log_adds_up(
          before,
          entry => entry.pieces_to(:on_model),
          count => count.confirmed,
        ),
    )
    proved require kept_fixed

    kept_awaiting = checks.keeps_rule(
      "the number awaiting is what the unconfirmed fixings add up to",
      after.fixings_add_up(before, fixing => fixing.confirmed is none, count => count.awaiting),
    )
    proved require kept_awaiting

    kept_confirmed = checks.keeps_rule(
      "the number confirmed is what the confirmed fixings add up to",
      after.fixings_add_up(
        before,
        fixing => fixing.confirmed is not none,
        count => count.confirmed,
      ),
    )
    proved require kept_confirmed

    kept_missing = checks.keeps_rule(
      "the number missing is what the log and the open searches add up to",
      after.log_adds_up(before, entry => entry.pieces_to(:missing), count => count.missing)
        and after.searches_add_up(before),
    )
    proved require kept_missing

    // The log and the clearances, behind rules 7 and 8.
    has_no_gap = after.log.all_changes(before.log, (number, _, _) => after.is_in_sequence(number))
    kept_sequence = checks.keeps_rule("no entry is missing from the log", has_no_gap)
    proved require kept_sequence

    is_backed = after.log.all_changes(before.log, (number, _, _) => after.is_backed(number))
    kept_backing = checks.keeps_rule("a signing or an ending names its own clearance", is_backed)
    proved require kept_backing

    is_entered =
      after.clearances.all_changes(before.clearances, (number, _, _) => after.is_entered(number))
    kept_entered = checks.keeps_rule("a clearance says what its entry says", is_entered)
    proved require kept_entered

    // A clear tunnel, behind rules 1 and 13.
    is_balanced = after.items.all_new_values(
      before.items,
      item => item.count,
      count => count.is_balanced() or not after.is_clear(),
    )
    kept_safe = checks.keeps_rule("nothing is unaccounted for in a clear tunnel", is_balanced)
    proved require kept_safe

    are_closed = after.searches.all_new_values(
      before.searches,
      search => search.closing is not none,
      is_closed => is_closed or not after.is_clear(),
    )
    kept_none_open = checks.keeps_rule("no search is open in a clear tunnel", are_closed)
    proved require kept_none_open

    // The proof of the last line gets lost unless it's given this part first.
    proved require if before.is_valid() and checks.have_passed() {
      every number: Int {
        if after.log.row(number) is not none { after.is_backed(number) }
      }
    }

    proved require if before.is_valid() and checks.have_passed() { after.is_valid() }
  }
}

// ## People's names

// Rules 7 and 12.
fn rules_on_people(before: State, after: State, edit tx: Tx) {
  State { names, .. } = after

  only_own_name = names.all_changes(before.names, (member_id, _, _) => member_id == tx.user_id)
  kept_own_name = tx.keeps_rule(
    "only an admin can set someone else's name",
    only_own_name or tx.role >= Role.admin.rank,
  )
  proved require kept_own_name

  // An admin that ADMIN_EMAIL adds counts as naming themselves.
  is_own_or_free = names.all_changes(before.names, (member_id, was, name) => {
    member_id == tx.user_id or after.is_kept_or_unique(was, name)
  })

  kept_distinct = tx.keeps_rule("nobody is given a name that someone else has", is_own_or_free)
  proved require kept_distinct

  // Whoever stamps an item, a fixing or a clearance makes an entry too, so this covers those.
  is_unused =
    names.all_changes(before.names, (member_id, _, _) => not after.has_entry_by(member_id))
  kept_names = tx.keeps_rule("a name that's in the log never changes", is_unused)
  proved require kept_names
}

fn State.is_kept_or_unique(self, old_name: Text?, new_name: Text?) -> Bool {
  key = inputs.name_key(new_name else return true)
  old_name.map(name => inputs.name_key(name)) == key or @names.count_by(it => it.name_key, key) == 1
}

// ## The log

// Rule 7, and who may record that the model has left.
fn rules_on_the_log(before: State, after: State, edit tx: Tx) {
  State { log, .. } = after

  kept_log = tx.keeps_rule("the log only grows, at its end", log_only_grows(before, after))
  proved require kept_log

  is_by_crew = log.all_new_values(
    before.log,
    entry => (entry.stamp, entry.event),
    ((stamp, event)) => stamp == Stamp(tx) and (is_crew(tx.role) or event.is_server_ending()),
  )
  kept_authors = tx.keeps_rule("an entry names the crew member who made it", is_by_crew)
  proved require kept_authors

  // A visitor's change is in nobody's name too. A limit in package.stet keeps it from making one.
  is_by_nobody = log.all_new_values(
    before.log,
    entry => entry.event,
    event => not event.is_server_ending() or tx.user_id == "",
  )
  kept_unnamed = tx.keeps_rule("the server's own entries are in nobody's name", is_by_nobody)
  proved require kept_unnamed

  is_by_lead = log.all_new_values(
    before.log,
    entry => entry.event,
    event => event is not :moved(_, :left_with_model, _) or tx.role == Role.lead.rank,
  )
  kept_model = tx.keeps_rule("only a lead records that the model has left", is_by_lead)
  proved require kept_model
}

pub fn is_crew(rank: Int) -> Bool { rank == Role.technician.rank or rank == Role.lead.rank }

fn Event.is_server_ending(self) -> Bool { self is :restarted(_) | :unsaved(_) }

fn log_only_grows(before: State, after: State) -> Bool {
  after.log.all_changes(before.log, (number, old_entry, _) => {
    old_entry is none and before.log.size() < number <= after.log.size()
  })
}

// ## Items, and their names

// Rules 3, 6 and 17.
fn rules_on_items(before: State, after: State, edit tx: Tx) {
  State { items, log, corrections, .. } = after

  has_origin = items.all_changes(before.items, (_, was, item) => keeps_origin(was, item, Stamp(tx)))
  kept_origins = tx.keeps_rule("what was carried in, and by whom, never changes", has_origin)
  proved require kept_origins

  kept_logged = tx.keeps_rule("no count changes without an entry", is_logged(before, after))
  proved require kept_logged

  // So no earlier entry, certificate or closed search is ever given another name.
  is_newly_entered = corrections.all_changes(before.corrections, ((id, entry), was, _) => {
    was is none and entry > before.log.size() and log.get(entry)?.event == Event.corrected_name(id)
  })

  kept_corrections =
    tx.keeps_rule("a name is corrected by a new entry, and that's never changed", is_newly_entered)
  proved require kept_corrections

  is_alone = corrections.all_changes(
    before.corrections,
    ((id, _), _, _) => changes_only_name(before, after, id),
  )
  kept_others = tx.keeps_rule("correcting a name changes no count, and no other item", is_alone)
  proved require kept_others
}

fn keeps_origin(old_item: Item?, new_item: Item?, stamp: Stamp) -> Bool {
  item = new_item else return false
  was = old_item else return item.brought == stamp
  item.carried_in_as == was.carried_in_as
    and item.kind == was.kind
    and item.brought == was.brought
    and item.count.carried_in == was.count.carried_in
}

fn is_logged(before: State, after: State) -> Bool {
  old_size = before.log.size()
  items_are = after.items.all_changes(before.items, (id, _, new_item) => {
    new_item is some(item)
      and item.last_entry > old_size
      and after.log.get(item.last_entry)?.item_id() == id
  })

  items_are and after.fixings.all_changes(before.fixings, (_, _, _) => after.log.size() > old_size)
}

fn changes_only_name(before: State, after: State, item_id: Int) -> Bool {
  after.corrections.all_changes(before.corrections, ((id, _), _, _) => id == item_id)
    and after.items.all_changes(before.items, (id, was, item) => {
      id == item_id and item?.count == was?.count
    })
}

// ## Fixings

// Rule 2.
fn rules_on_fixings(before: State, after: State, edit tx: Tx) {
  State { fixings, .. } = after

  is_checked =
    fixings.all_changes(before.fixings, (_, was, fixing) => takes_two(was, fixing, Stamp(tx)))
  kept_two_people = tx.keeps_rule("nobody confirms their own work", is_checked)
  proved require kept_two_people
}

fn takes_two(old_fixing: Fixing?, new_fixing: Fixing?, stamp: Stamp) -> Bool {
  fixing = new_fixing else return true
  was = old_fixing else return fixing.fixed == stamp and fixing.confirmed is none
  fixing.is_part_of(was) or fixing.is_confirmation_of(was, stamp)
}

fn Fixing.is_part_of(self, was: Fixing) -> Bool {
  @quantity <= was.quantity and self == Fixing { ..was, quantity: @quantity }
}

fn Fixing.is_confirmation_of(self, was: Fixing, stamp: Stamp) -> Bool {
  was.confirmed is none
    and stamp.user_id != was.fixed.user_id
    and self == Fixing { ..was, confirmed: stamp }
}

// ## Searches

// Rules 3, 14 and 16.
fn rules_on_searches(before: State, after: State, edit tx: Tx) {
  State { items, log, searches, .. } = after

  // So a step of a search cancels the clearance too.
  is_a_step = searches.all_changes(before.searches, (number, _, _) => {
    log.size() > before.log.size()
      and log.get(log.size()) is some(entry)
      and entry.searches.has(number)
      and not after.is_clear()
  })

  kept_steps = tx.keeps_rule("no search changes without an entry", is_a_step)
  proved require kept_steps

  has_aim =
    searches.all_changes(before.searches, (_, was, search) => keeps_aim(was, search, Stamp(tx)))
  kept_aims = tx.keeps_rule("what a search is for, and who opened it, never changes", has_aim)
  proved require kept_aims

  are_own =
    searches.all_changes(before.searches, (_, was, search) => keeps_checks(was, search, tx.user_id))
  kept_checks = tx.keeps_rule("a check is in its maker's name, and is never changed", are_own)
  proved require kept_checks

  was_open = searches.all_old_rows(before.searches, search => search.closing is none)
  kept_closed = tx.keeps_rule("a closed search never changes", was_open)
  proved require kept_closed

  is_earned = searches.all_changes(before.searches, (_, _, search) => {
    search is some(it) and is_open_or_fairly_closed(before, after, it, tx)
  })

  kept_closings = tx.keeps_rule(
    "unless all is found, a lead closes a search, after two people have checked each area",
    is_earned,
  )
  proved require kept_closings

  is_searched_for =
    items.all_changes(before.items, (id, _, _) => was_searched_for(before, after, id))
  kept_not_found =
    tx.keeps_rule("a piece only counts as not found as its search is closed", is_searched_for)
  proved require kept_not_found
}

fn keeps_aim(old_search: Search?, new_search: Search?, stamp: Stamp) -> Bool {
  search = new_search else return false
  was = old_search
    else return search == Search { sought: search.sought, reason: search.reason, opened: stamp }
  search.sought == was.sought and search.reason == was.reason and search.opened == was.opened
}

// A new search has no checks, by `keeps_aim`.
fn keeps_checks(old_search: Search?, new_search: Search?, user_id: Str) -> Bool {
  (some(was), some(search)) = (old_search, new_search) else return true
  search.checks == was.checks
    or (search.checks.last()?.user_id == user_id
      and search.checks[..search.checks.size - 1] == was.checks)
}

fn is_open_or_fairly_closed(before: State, after: State, search: Search, tx: Tx) -> Bool {
  closing = search.closing else return true
  has_found_all = search.sought is not none and search.unfound() == 0
  closing.stamp == Stamp(tx)
    and closing.entry == after.log.size()
    and (has_found_all or (tx.role == Role.lead.rank and search.is_covered()))
    and search.sought.map(it => newly_not_found(before, after, it.item_id) == search.unfound())
      != false
}

// Whether any of the item's pieces that now count as not found, and didn't before, are those of a
// search that this change has closed.
fn was_searched_for(before: State, after: State, item_id: Int) -> Bool {
  gained = newly_not_found(before, after, item_id)
  if gained <= 0 { return true }

  number = after.log.get(after.log.size())?.searches.first() else return false
  search = after.searches.get(number) else return false
  before.searches.get(number)?.missing() == gained
    and search.closing is not none
    and search.sought?.item_id == item_id
}

fn newly_not_found(before: State, after: State, item_id: Int) -> Int {
  after.not_found_of(item_id) - before.not_found_of(item_id)
}

fn State.not_found_of(self, item_id: Int) -> Int {
  @items.read(item_id, item => Int(item.count.not_found)) else 0
}

// ## Clearances

// Rules 1, 3, 4, 8, 13 and 15.
fn rules_on_clearances(before: State, after: State, edit tx: Tx) {
  State { items, log, clearances, .. } = after

  // Together, the next two keep a clearance from standing beside an item that doesn't balance.
  is_signing = after.is_clear() and log.size() > before.log.size()
  kept_balance = tx.keeps_rule(
    "only a lead clears the tunnel, and only when every item balances",
    not is_signing or (tx.role == Role.lead.rank and after.all_balance()),
  )
  proved require kept_balance

  kept_canceling = tx.keeps_rule(
    "any change to a count cancels the clearance",
    items.all_changes(before.items, (_, _, _) => false) or not after.is_clear(),
  )
  proved require kept_canceling

  kept_unsearched = tx.keeps_rule(
    "nobody signs while a search is open",
    not is_signing or after.open_search_count() == 0,
  )
  proved require kept_unsearched

  is_as_signed = clearances.all_changes(before.clearances, (number, was, clearance) => {
    was is none
      and is_signing
      and number == clearances.size()
      and after.standing_clearance() == number
      and clearance?.signed == Stamp(tx)
  })

  kept_clearances =
    tx.keeps_rule("a clearance is saved as it's signed, and never changed", is_as_signed)
  proved require kept_clearances

  // The claims on `current_sheet` say what's on it.
  has_true_sheet = clearances.all_new_values(
    before.clearances,
    clearance => clearance.sheet,
    sheet => sheet == before.current_sheet(),
  )
  kept_sheet = tx.keeps_rule("a clearance has the counts that were signed for", has_true_sheet)
  proved require kept_sheet

  has_true_list = clearances.all_new_values(
    before.clearances,
    clearance => clearance.searches,
    listed => listed == before.newly_closed(),
  )
  kept_list =
    tx.keeps_rule("a clearance lists the searches closed since the one before", has_true_list)
  proved require kept_list
}
