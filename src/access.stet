// Who may see and do what. Each way to read the tunnel's rows takes a `User`, which only a
// signed-in caller has, so an export that's open to visitors can't show a row by mistake.
part of state

// ## Doing

pub type Duty = record | lead | manage_people

// An admin doesn't lead: looking after the accounts doesn't qualify anyone to start the fan.
pub table may(role: Role, duty: Duty) -> Bool {
  :technician or :lead or :admin | :record        => true
  :lead                          | :lead          => true
  :admin                         | :manage_people => true
  _                              | _              => false
}

table refusal(duty: Duty) -> Str {
  :record        => "Observers can't make entries. Ask an admin to make you a technician."
  :lead          => "Only a test lead can do that."
  :manage_people => "Only an admin can do that."
}

pub fn permit(rank: Int, duty: Duty) {
  if not may(roles.with_rank(rank), duty) { fail calls.forbidden(refusal(duty)) }
}

// ## Seeing

pub fn State.all_items(self, _reader: User) -> List<(Int, Item)> { @items.all().to_list() }

pub fn State.item(self, _reader: User, id: Int) -> Item {
  @items.get(id) else fail calls.not_found("There's no item with that number.")
}

pub fn State.all_fixings(self, _reader: User) -> List<(Int, Fixing)> { @fixings.all().to_list() }

pub fn State.fixing(self, _reader: User, id: Int) -> Fixing { @find_fixing(id) }

pub fn State.sheet(self, _reader: User) -> List<SheetLine> { @current_sheet() }

pub fn State.entry_count(self, _reader: User) -> Int { @log.size() }
