// When the tunnel is clear, and how it becomes so.
part of state

// A clearance stands while its entry is the log's last. So any later entry cancels it, and no
// mutation has to remember to.
pub fn State.standing_clearance(self) -> Int? {
  if @log.get(@log.size())?.event is some(:signed(number)) { number } else { none }
}

fn State.is_clear(self) -> Bool { @standing_clearance() is not none }

// Whether this clearance was signed, and nobody has made an entry since. This doesn't go through
// `standing_clearance`, so a claim that uses it would notice a mistake there.
pub spec fn State.stands(self, number: Int) -> Bool {
  @clearances.row(number) is some(clearance)
    and every later: Int { later <= clearance.entry or @log.row(later) is none }
}

pub spec fn State.signer(self, number: Int) -> Stamp? { @clearances.row(number)?.signed }

pub spec fn State.signing_entry(self, number: Int) -> Int? { @clearances.row(number)?.entry }

pub spec fn State.signed_sheet(self, number: Int) -> List<SheetLine>? {
  @clearances.row(number)?.sheet
}

pub spec fn State.signed_searches(self, number: Int) -> List<Int>? {
  @clearances.row(number)?.searches
}

// The brief's own words. The number out includes the pieces that weren't found.
pub spec fn State.every_item_balances(self) -> Bool {
  every id: Int {
    if @items.row(id) is some(item) {
      item.count.carried_in == item.count.carried_out + item.count.not_found + item.count.confirmed
    }
  }
}

pub spec fn State.is_ready_to_sign(self) -> Bool {
  @every_item_balances() and @has_no_open_search()
}

fn State.all_balance(self) -> Bool {
  claim result == @every_item_balances()

  @items.count_by(it => it.unbalanced, yes) == 0
}

// Returns the new clearance's number.
pub fn State.sign(edit self, tx: Tx, purpose: Purpose) -> Int {
  // The rules would all hold if nobody could ever sign, so this says exactly when someone can.
  claim succeeds == (tx.role == Role.lead.rank and (old self).is_ready_to_sign())
  claim if succeeds { @standing_clearance() == result }

  permit(tx.role, :lead)
  if @open_search_count() > 0 {
    fail calls.invalid("A search is still open, so the tunnel can't be cleared.")
  }

  if not @all_balance() {
    fail calls.invalid("Something is still unaccounted for, so the tunnel can't be cleared.")
  }

  (number, sheet, searches) = (@clearances.size() + 1, @current_sheet(), @newly_closed())
  entry = @write(tx, :signed(number), purpose)
  @clearances.insert(number, Clearance { entry, signed: Stamp(tx), purpose, sheet, searches })
  number
}

// A withdrawal is about the tunnel and not the paperwork, so this ends whichever clearance stands,
// even one that the person's screen hasn't shown yet.
pub fn State.withdraw(edit self, tx: Tx, reason: Reason) {
  claim succeeds == (is_crew(tx.role) and (old self).is_clear())
  claim if succeeds { not @is_clear() }

  permit(tx.role, :record)
  number = @standing_clearance()
    else fail calls.invalid("There's no clearance standing, so the tunnel is already not clear.")
  _ = @write(tx, :withdrew(number), reason)
}

// Why the server itself ends a clearance.
pub type ServerEnding =
  // The rows may be a backup's, or may lack what went in while the server was down, and a start
  // can't tell. So it ends whichever clearance stands.
  | restart
  // Someone in the crew tried to make an entry while this clearance stood. A lead may have signed
  // again since, and that clearance is left alone.
  | unsaved_entry(clearance: Int)

pub fn State.record_ending(edit self, tx: Tx, ending: ServerEnding) {
  require tx.user_id == ""
  spec stood = (old self).standing_clearance()
  spec ends = stood is some(it) and (ending == :restart or ending == :unsaved_entry(it))
  claim @standing_clearance() == if ends { none } else { stood }
  claim identical(self, State { ..old self, log: @log })
  claim @log.size() == old @log.size() + if ends { 1 } else { 0 }

  number = @standing_clearance() else return
  event: Event = match ending {
    :restart => :restarted(number)
    :unsaved_entry(clearance) if clearance == number => :unsaved(number)
    :unsaved_entry(_) => return
  }

  _ = @write(tx, event, "")
}

// The items that a lead signs for: all that have a piece inside, and all that have moved since the
// last signing. Any other went out in full, and is on an earlier sheet.
fn State.current_sheet(self) -> List<SheetLine> {
  claim every line in result { @items.row(line.item_id)?.count == line.count }
  claim result.all_distinct(line => line.item_id)
  claim every id: Int {
    if @items.row(id) is some(item) {
      result.any(line => line.item_id == id)
        == (item.count.carried_out + item.count.not_found < item.count.carried_in
          or @is_after_every_signing(item.last_entry))
    }
  }

  @inside_or_moved(@last_signing()).map(item_id => SheetLine { item_id, count: @count_of(item_id) })
}

// The searches that have been closed since the last signing, in the order of their closing.
fn State.newly_closed(self) -> List<Int> {
  claim every number: Int {
    result.has(number)
      == (@searches.row(number)?.closing is some(closing)
        and @is_after_every_signing(closing.entry))
  }

  @searches.all_by(it => it.closing_entry).after(@last_signing()).keys()
}

spec fn State.is_signing(self, entry: Int) -> Bool { @log.row(entry)?.event is some(:signed(_)) }

spec fn State.is_after_every_signing(self, entry: Int) -> Bool {
  entry >= 1 and every later in entry..=@log.size() { not @is_signing(later) }
}

fn State.count_of(self, item_id: Int) -> Count {
  @items.read(item_id, item => item.count) else panic("an index has listed it")
}

fn State.inside_or_moved(self, since: Int) -> List<Int> {
  claim result.all_distinct(id => id)
  claim every id: Int {
    result.has(id)
      == (@items.row(id) is some(item) and (item.count.has_any_inside() or item.last_entry > since))
  }

  inside = @items.all_with_key(it => it.inside, yes).keys()
  Set.of(inside + @moved_after(since)).into_list().sorted()
}

fn State.moved_after(self, since: Int) -> List<Int> {
  claim every id in result { @items.row(id) is some(item) and item.last_entry > since }
  claim every id: Int {
    if @items.row(id) is some(item) and item.last_entry > since { result.has(id) }
  }

  @items.all_by(it => it.last_entry).after(since).keys()
}

// The number of the newest entry that's a signing, or 0 if there's none.
fn State.last_signing(self) -> Int {
  claim every entry: Int { (entry > result) == @is_after_every_signing(entry) }

  for number in reverse 1..=@log.size() {
    invariant @is_after_every_signing(number + 1)  // None of the later entries is a signing.

    if @log.read(number, entry => entry.event) is some(:signed(_)) { return number }
  }

  0
}
