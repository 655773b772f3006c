// Plays random shifts against a plain model, which follows each piece by itself and keeps no
// totals.

type Person = ann | bo | lena
type Few = Int where 1 <= it <= 3
type Label = screw | shim | torch

// `pick` chooses among the items, fixings or searches that there are by then.
type Step =
  | bring(quantity: Few)
  | take_away(pick: u8, quantity: Few)
  | take_all_away
  | correct(pick: u8, quantity: Few)
  | fit(pick: u8, quantity: Few)
  | approve(pick: u8)
  | reject(pick: u8)
  | unscrew(pick: u8, quantity: Few)
  | wheel_out
  | declare
  | take_back
  | restart
  | fail_to_save(is_stale: Bool)
  | lose(pick: u8, quantity: Few)
  | hear_a_rattle
  | spot(pick: u8, quantity: Few)
  | look(area: Area, has_seen_newest: Bool)
  | walk_in_pairs
  | stop_looking(pick: u8)
  | wind_up
  | come_across(pick: u8, quantity: Few)
  | relabel(pick: u8, label: Label)

type Spot =
  | floor
  | marked(fixing: Int)
  | checked(fixing: Int)
  | gone
  | lost(search: Int)
  | never_found

data Piece { item: Int, spot: Spot }
data Look { search: Int, area: Area, person: Person }

type Model {
  pieces: List<Piece> = [],
  item_count: Int = 0,
  fixers: Map<Int, Person> = Map(),  // by fixing
  is_signed: Bool = false,
  moved: List<Int> = [],  // the items that have moved since the last signing
  search_count: Int = 0,
  open: List<Int> = [],
  closed: List<Int> = [],  // since the last signing
  looks: List<Look> = [],
  labels: List<Label> = [],  // item 1's first
}

fn Model.sheet(self) -> List<SheetLine> {
  var lines = List<SheetLine>()
  for item_id in 1..=@item_count {
    spots = @pieces.filter(piece => piece.item == item_id).map(piece => piece.spot)
    if spots.all(spot => spot is :gone | :never_found) and not @moved.has(item_id) { continue }

    count = Count {
      carried_in: spots.size,
      carried_out: spots.count(spot => spot is :gone),
      awaiting: spots.count(spot => spot is :marked(_)),
      confirmed: spots.count(spot => spot is :checked(_)),
      missing: spots.count(spot => spot is :lost(_)),
      not_found: spots.count(spot => spot is :never_found),
    }

    lines.push(SheetLine { item_id, count })
  }

  lines
}

fn Model.count_at(self, spot: Spot) -> Int { @pieces.count(piece => piece.spot == spot) }

// Returns false if too few pieces match.
fn Model.shift(edit self, quantity: Int, to: Spot, matches: fn(Piece) -> Bool) -> Bool {
  if quantity == 0 or @pieces.count(piece => matches(piece)) < quantity { return false }

  @is_signed = false
  for _ in 0..quantity {
    at = @pieces.find_where(piece => matches(piece)) else panic("they've been counted")
    @pieces[at].spot = to
    @moved.push(@pieces[at].item)
  }

  true
}

// Takes the step in both, and expects the ledger to refuse it exactly when the model does.
fn take_step(edit db: State, edit model: Model, person: Person, step: Step) {
  tx = tx_of(person.name)
  match step {
    :bring(quantity) => {
      item = db.carry_in(tx, "screw", :part, quantity)
      for _ in 0..quantity { model.pieces.push(Piece { item, spot: :floor }) }
      model.item_count += 1
      model.labels.push(:screw)
      model.is_signed = false
      model.moved.push(item)
    }
    :take_away(pick, quantity) => {
      item = model.pick_item(pick)
      is_possible = model.shift(quantity, :gone, it => it == Piece { item, spot: :floor })
      expect is_possible != (db.carry_out(tx, item, quantity, "") fails _)
    }
    :take_all_away => {
      for piece in model.pieces.filter(it => it.spot is :floor) {
        db.carry_out(tx, piece.item, 1, "")
      }

      _ = model.shift_all(:floor, :gone)
    }
    :correct(pick, quantity) => {
      item = model.pick_item(pick)
      is_possible = model.shift(quantity, :floor, it => it == Piece { item, spot: :gone })
      expect is_possible != (db.report_still_inside(tx, item, quantity, "") fails _)
    }
    :fit(pick, quantity) => {
      (item, id) = (model.pick_item(pick), db.log.size() + 1)
      is_possible = model.shift(quantity, :marked(id), it => it == Piece { item, spot: :floor })
      expect is_possible != (db.fix(tx, item, quantity, "Fin") fails _)
      if is_possible { model.fixers[id] = person }
    }
    :approve(pick) => {
      id = model.pick_fixing(pick)
      is_possible = model.fixers.get(id) != person and model.shift_all(:marked(id), :checked(id))
      expect is_possible != (db.confirm(tx, id) fails _)
    }
    :reject(pick) => {
      id = model.pick_fixing(pick)
      is_possible = model.shift_all(:marked(id), :floor)
      expect is_possible != (db.send_back(tx, id, "Loose") fails _)
    }
    :unscrew(pick, quantity) => {
      id = model.pick_fixing(pick)
      is_possible = model.shift(quantity, :floor, it => it.spot == :checked(id))
      expect is_possible != (db.take_off(tx, id, quantity) fails _)
    }
    :wheel_out => {
      on_model = model.pieces.count(it => it.spot is :checked(_))
      is_possible = person is :lena
        and model.marked() == 0
        and model.shift(on_model, :gone, it => it.spot is :checked(_))
      before = copy db
      expect is_possible != (db.remove_model(tx) fails _)
      if not is_possible { db = before }  // The store undoes a change that fails partway.
    }
    :declare => {
      is_possible = person is :lena
        and model.marked() == 0
        and model.count_at(:floor) == 0
        and model.open.is_empty()
      expect is_possible != (db.sign(tx, "Run") fails _)
      if is_possible {
        expect db.clearances.get(db.clearances.size())?.sheet == model.sheet()
        expect db.clearances.get(db.clearances.size())?.searches == model.closed
        model.moved.clear()
        model.closed.clear()
        model.is_signed = true
      }
    }
    :take_back => {
      expect model.is_signed != (db.withdraw(tx, "Rattle") fails _)
      model.is_signed = false
    }
    :restart => {
      entries = db.log.size() + if model.is_signed { 1 } else { 0 }
      db.record_ending(tx_of(nobody), :restart)
      expect db.log.size() == entries
      model.is_signed = false
    }
    :fail_to_save(is_stale) => {
      ends = model.is_signed and not is_stale
      entries = db.log.size() + if ends { 1 } else { 0 }
      clearance = db.clearances.size() - if is_stale { 1 } else { 0 }
      db.record_ending(tx_of(nobody), :unsaved_entry(clearance))
      expect db.log.size() == entries
      if ends { model.is_signed = false }
    }
    :lose(pick, quantity) => {
      (item, search) = (model.pick_item(pick), model.search_count + 1)
      is_possible = model.shift(quantity, :lost(search), it => it == Piece { item, spot: :floor })
      expect is_possible != (db.open_search(tx, Pieces { item_id: item, quantity }, "Lost") fails _)
      if is_possible { model.begin_search() }
    }
    :hear_a_rattle => {
      model.begin_search()
      expect db.open_search(tx, none, "Rattle") == model.search_count
    }
    :spot(pick, quantity) => {
      search = model.pick_search(pick)
      is_possible = model.shift(quantity, :floor, it => it.spot == :lost(search))
      expect is_possible != (db.find(tx, search, quantity, "Fan") fails _)
      if is_possible and model.count_at(:lost(search)) == 0 { model.end_search(search) }
    }
    :look(area, has_seen_newest) => {
      shown = List
        .filled_by(model.search_count, i => i + 1)
        .filter(it => has_seen_newest or it != model.search_count)
      looks = shown
        .map(search => Look { search, area, person })
        .filter(look => model.open.has(look.search) and not model.looks.has(look))
      expect looks.is_empty() == (db.check_area(tx, area, shown) fails _)
      model.looks.extend(looks)
    }
    :walk_in_pairs => {
      for area in Area.all {
        for walker in [person, :lena] { take_step(edit db, edit model, walker, :look(area, true)) }
      }
    }
    :stop_looking(pick) => {
      search = model.pick_search(pick)
      is_possible = person is :lena and model.open.has(search) and model.is_covered(search)
      expect is_possible != (db.close_search(tx, search, "Gone") fails _)
      if is_possible {
        _ = model.shift_all(:lost(search), :never_found)
        model.end_search(search)
      }
    }
    // So that a shift with many searches still gets as far as signing.
    :wind_up => {
      take_step(edit db, edit model, :bo, :walk_in_pairs)
      for search in copy model.open {
        take_step(edit db, edit model, :lena, :stop_looking(u8(search - 1)))
      }
    }
    :come_across(pick, quantity) => {
      item = model.pick_item(pick)
      is_possible = model.shift(quantity, :floor, it => it == Piece { item, spot: :never_found })
      expect is_possible != (db.report_turned_up(tx, item, quantity, "Fan") fails _)
    }
    :relabel(pick, label) => {
      item = model.pick_item(pick)
      is_possible = model.labels[item - 1] != label
      expect is_possible != (db.correct_name(tx, item, label.name) fails _)
      if is_possible {
        model.labels[item - 1] = label
        model.is_signed = false
        model.moved.push(item)
      }
    }
  }
}

fn Model.begin_search(edit self) {
  @search_count += 1
  @open.push(@search_count)
  @is_signed = false
}

fn Model.end_search(edit self, search: Int) {
  @open.retain(it => it != search)
  @closed.push(search)
}

fn Model.is_covered(self, search: Int) -> Bool {
  Area.all.all(area => Person.all.count(person => @looks.has(Look { search, area, person })) >= 2)
}

fn Model.pick_search(self, pick: u8) -> Int { Int(pick) % max(@search_count, 1) + 1 }

fn Model.shift_all(edit self, source: Spot, target: Spot) -> Bool {
  @shift(@count_at(source), target, piece => piece.spot == source)
}

fn Model.marked(self) -> Int { @pieces.count(piece => piece.spot is :marked(_)) }
fn Model.pick_item(self, pick: u8) -> Int { Int(pick) % max(@item_count, 1) + 1 }

fn Model.pick_fixing(self, pick: u8) -> Int {
  @fixers.keys().get(Int(pick) % max(@fixers.size, 1)) else 0
}

// Every shift begins with a piece in each place, so that each kind of step has something to act on.
const opening: List<(Person, Step)> = [
  (:ann, :bring(3)), (:ann, :fit(0, 2)), (:bo, :approve(0)), (:bo, :fit(0, 1)), (:bo, :bring(2)),
  (:bo, :take_away(1, 1)),
]

// Some shifts go on to a piece that wasn't found, and a search that has one person's checks.
const searching: List<(Person, Step)> = [
  (:ann, :bring(3)), (:ann, :lose(2, 1)), (:ann, :wind_up), (:bo, :lose(2, 2)),
  (:lena, :walk_in_pairs),
]

// Every shift ends with a signing, whatever has happened in it.
fn clear_up(edit db: State, edit model: Model) {
  take_step(edit db, edit model, :lena, :wind_up)
  for pick in 0..model.fixers.size { take_step(edit db, edit model, :lena, :reject(u8(pick))) }
  for step in [Step.take_all_away, :declare] { take_step(edit db, edit model, :lena, step) }
  expect model.is_signed
}

test "the ledger agrees with a model that follows each piece" (
  has_searched: Bool,
  steps: List<(Person, Step)>,
) {
  var db = State {}, model = Model {}
  var labels_at = Map<Int, List<Label>>()  // by the entry that was then the newest
  for (person, step) in opening + (if has_searched { searching } else { [] }) + steps {
    take_step(edit db, edit model, person, step)
    expect db.loose_pieces() == model.count_at(:floor) and db.awaiting_pieces() == model.marked()
    expect (db.standing_signature() is not none) == model.is_signed
    expect db.current_sheet() == model.sheet()
    expect db.missing_pieces() == model.pieces.count(it => it.spot is :lost(_))
    expect db.open_search_count() == model.open.size and db.newly_closed() == model.closed

    // Nothing that's inside can be missing from the sheet that a lead signs.
    listed = db.current_sheet().map(line => line.item_id)
    expect model.pieces.all(piece => piece.spot is :gone | :never_found or listed.has(piece.item))
    labels_at[db.log.size()] = model.labels
  }

  clear_up(edit db, edit model)

  // Whatever has been corrected since, each item still has the name that it had at each step.
  for entry, labels in labels_at {
    for i, label in labels { expect db.name_at(i + 1, entry) == label.name }
  }

  expect db.items.all().values().all(item => item.carried_in_as == "screw")
}
