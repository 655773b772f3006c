// Who may see and do what. Each way to read a row takes a `User`, which only a signed-in caller
// has, so an export that's open to visitors can't show one by mistake.
part of state

// ## Doing

pub type Duty = record | lead | manage_people

// An admin makes no entries. They often have a second account to work with, and could otherwise use
// one to confirm the other's fixings.
pub table may(role: Role, duty: Duty) -> Bool {
  :technician or :lead | :record        => true
  :lead                | :lead          => true
  :admin               | :manage_people => true
  _                    | _              => false
}

table refusal(duty: Duty) -> Str {
  :record        => "Only technicians and test leads can make entries."
  :lead          => "Only a test lead can do that."
  :manage_people => "Only an admin can do that."
}

pub fn permit(rank: Int, duty: Duty) {
  if not may(roles.with_rank(rank), duty) { fail calls.forbidden(refusal(duty)) }
}

// ## What a visitor may see

pub fn State.loose_pieces(self) -> Int { @unaccounted_pieces(:loose) }

pub fn State.awaiting_pieces(self) -> Int { @unaccounted_pieces(:awaiting) }

pub fn State.missing_pieces(self) -> Int { @unaccounted_pieces(:missing) }

// This reads only the items that don't balance, since no other has a piece in these places.
fn State.unaccounted_pieces(self, place: Place) -> Int {
  require place is :loose | :awaiting | :missing
  claim result == @all_pieces(place)
  claim (result == 0) == every id: Int { @pieces(id, place) == 0 }

  ids = @items.all_with_key(it => it.unbalanced, yes).keys()
  spec all_ids = @items.contents().keys()
  proof sum_without_zeros(all_ids, ids, id => @pieces(id, place))
  var total = 0
  for done, id in ids {
    invariant total == ids[..done].sum(it => @pieces(it, place))
    invariant total >= 0 and (total == 0) == every i in 0..done { @pieces(ids[i], place) == 0 }

    total += @count_of(id).at(place)
  }

  total
}

// A sum is the same over any part of a list that has all of its terms but zeros.
proof fn sum_without_zeros(whole: [Int], some_of: [Int], term: fn(Int) -> Int) {
  require whole.all_distinct(id => id) and some_of.all_distinct(id => id)
  require every id in some_of { whole.has(id) }
  require every id in whole { some_of.has(id) or term(id) == 0 }
  claim some_of.sum(term) == whole.sum(term)

  if whole.size > 0 {
    if some_of.find(whole[0]) is some(at) {
      sum_without(some_of, at, term)  // Both sums lose that one term.
      sum_without_zeros(whole[1..], some_of.without(at), term)
    } else {
      sum_without_zeros(whole[1..], some_of, term)
    }
  }
}

// The number of the clearance that stands, and who signed it.
pub fn State.standing_signature(self) -> (Int, Stamp)? {
  number = try @standing_clearance()
  (number, try @clearances.read(number, clearance => copy clearance.signed))
}

// ## What takes an account

pub fn State.unbalanced_items(self, _reader: User) -> List<(Int, Item)> {
  @items.all_with_key(it => it.unbalanced, yes).to_list()
}

pub fn State.newest_items(self, _reader: User, limit: Int) -> List<(Int, Item)> {
  @items.all().reversed().limit(limit).to_list()
}

pub fn State.item(self, _reader: User, id: Int) -> Item {
  @items.get(id) else fail calls.not_found("There's no item with that number.")
}

pub fn State.item_name(self, _reader: User, id: Int) -> Text { @name_at(id, @log.size()) }

// The name that it had once that entry had been made.
pub fn State.item_name_at(self, _reader: User, id: Int, entry: Int) -> Text { @name_at(id, entry) }

pub fn State.all_fixings(self, _reader: User) -> List<(Int, Fixing)> { @fixings.all().to_list() }

pub fn State.fixing(self, _reader: User, id: Int) -> Fixing { @find_fixing(id) }

pub fn State.open_searches(self, _reader: User) -> List<(Int, Search)> {
  claim every number: Int { result.any(it => it.0 == number) == @is_open(number) }

  @searches.all_with_key(it => it.open, yes).to_list()
}

pub fn State.search_count(self, _reader: User) -> Int { @searches.size() }

pub fn State.search(self, _reader: User, number: Int) -> Search { @find_search(number) }

pub fn State.sheet(self, _reader: User) -> List<SheetLine> { @current_sheet() }

pub fn State.searches_to_sign_for(self, _reader: User) -> List<Int> { @newly_closed() }

pub fn State.entry_count(self, _reader: User) -> Int { @log.size() }

pub fn State.entry(self, _reader: User, number: Int) -> Entry? { @log.get(number) }

pub fn State.entries_about(self, _reader: User, item_id: Int) -> List<(Int, Entry)> {
  @log.all_with_key(it => it.item, item_id).to_list()
}

pub fn State.entries_by_others(self, reader: User) -> Int {
  @log.size() - @log.count_by(it => it.author, reader.id)
}

pub fn State.entries_by_others_about(self, reader: User, item_id: Int) -> Int {
  @log.count_by(it => it.item, item_id)
    - @log.count_by(it => it.item_and_author, (item_id, copy reader.id))
}

pub fn State.steps_of_search(self, _reader: User, number: Int) -> List<(Int, Entry)> {
  @log.all_with_key(it => it.search, number).to_list()
}

pub fn State.clearance_count(self, _reader: User) -> Int { @clearances.size() }

pub fn State.clearance(self, _reader: User, number: Int) -> Clearance? { @clearances.get(number) }
