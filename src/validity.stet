// How the tables agree with one another. `State.invariants`, in rules.stet, holds them to it.
part of state

// What's true of the rows that a server starts with, and after every change. Claims about what
// people are shown, and about which requests are accepted, rest on it.
pub spec fn State.is_valid(self) -> Bool {
  @is_safe()
    and every number: Int {
      if @log.row(number) is not none { @is_in_sequence(number) }
    }
    and every number: Int {
      if @log.row(number) is not none { @is_backed(number) }
    }
    and every number: Int {
      if @clearances.row(number) is not none { @is_entered(number) }
    }
}

pub proof fn a_new_server_is_valid() {
  claim State {}.is_valid() and State {}.counts_its_fixings() and State {}.counts_its_searches()
}

// The brief's rule, and that no clearance stands while a search is open.
spec fn State.is_safe(self) -> Bool {
  not @is_clear() or (@every_item_balances() and @has_no_open_search())
}

// ## The log and the clearances

// Whether this entry is the log's last, or has another straight after it.
fn State.is_in_sequence(self, entry_number: Int) -> Bool {
  1 <= entry_number <= @log.size() and (entry_number == @log.size() or @log.has(entry_number + 1))
}

// A clearance has just one entry, so no later signing can name it and bring it back.
fn State.is_backed(self, entry_number: Int) -> Bool {
  entry = @log.get(entry_number) else return false
  match entry.event {
    :signed(number) => @clearances.read(number, clearance => clearance.entry) == entry_number
    :withdrew(number) | :restarted(number) | :unsaved(number) =>
      entry_number > 1 and @log.get(entry_number - 1)?.event == Event.signed(number)
    :carried_in(_, _) | :moved(_, _, _) | :corrected_name(_) | :opened | :checked(_) | :closed =>
      true
  }
}

fn State.is_entered(self, clearance_number: Int) -> Bool {
  clearance = @clearances.get(clearance_number) else return false
  @log.get(clearance.entry)
    == Entry { stamp: clearance.signed, event: :signed(clearance_number), note: clearance.purpose }
}

// ## Totals

// `State.rules` proves that every change keeps this. The invariants test the same totals at a
// start, but the prover can't get from that test to these sums, so they aren't a part of
// `is_valid`.
pub spec fn State.counts_its_fixings(self) -> Bool {
  every id: Int {
    @pieces(id, :awaiting) == @fixings.sum(fixing => fixing.pieces(id, :awaiting))
      and @pieces(id, :on_model) == @fixings.sum(fixing => fixing.pieces(id, :on_model))
  }
}

// So an item has at least the pieces of any one of its fixings.
proof fn State.has_pieces_of(self, fixing_id: Int) {
  claim if @counts_its_fixings() and @fixings.row(fixing_id) is some(fixing) {
    fixing.quantity <= @pieces(fixing.item_id, fixing.place())
  }
}

// The same two things, for searches.
pub spec fn State.counts_its_searches(self) -> Bool {
  every id: Int {
    @pieces(id, :missing) == @searches.sum(search => search.missing_of(id))
  }
}

proof fn State.has_missing_of(self, number: Int) {
  claim if @counts_its_searches() and @searches.row(number)?.sought is some(sought) {
    @missing_in(number) <= @pieces(sought.item_id, :missing)
  }
}

spec fn Search.missing_of(self, item_id: Int) -> Int {
  if @sought?.item_id == item_id { @missing() } else { 0 }
}

fn Fixing.place(self) -> Place {
  if @confirmed is none { :awaiting } else { :on_model }
}

fn Fixing.pieces(self, item_id: Int, place: Place) -> Int {
  if @item_id == item_id and @place() == place { @quantity } else { 0 }
}

inline fn State.fixings_add_up(
  self,
  before: State,
  counts: fn(Fixing) -> Bool,
  total: fn(Count) -> Int,
) -> Bool {
  @fixings.totals_match(
    before.fixings,
    key: fixing => fixing.item_id,
    amount: fixing => if counts(fixing) { Int(fixing.quantity) } else { 0 },
    totals: @items,
    totals_before: before.items,
    total: item => total(item.count),
  )
}

inline fn State.searches_add_up(self, before: State) -> Bool {
  @searches.totals_match(
    before.searches,
    key: search => search.sought?.item_id else 0,
    amount: search => search.missing(),
    totals: @items,
    totals_before: before.items,
    total: item => item.count.missing,
  )
}

inline fn State.log_adds_up(
  self,
  before: State,
  amount: fn(Entry) -> Int,
  total: fn(Count) -> Int,
) -> Bool {
  @log.totals_match(
    before.log,
    key: entry => entry.item_id() else 0,
    amount: entry => amount(entry),
    totals: @items,
    totals_before: before.items,
    total: item => total(item.count),
  )
}

fn Entry.pieces_in(self) -> Int {
  if @event is :carried_in(_, quantity) { quantity } else { 0 }
}

fn Entry.pieces_to(self, place: Place) -> Int {
  if @event is :moved(_, move, quantity) { move.effect_on(place, quantity) } else { 0 }
}
