// These tests break each rule in rules.stet on purpose. The mutations never do, so nothing else
// would notice if a rule were weakened or removed. Three invariants, on gaps in the log and on a
// clear tunnel's balance and searches, can't be broken here, since a rule stops the change first.
// The proof of `is_valid` needs them all.

const nobody = ""

fn tx_of(user_id: Str) -> Tx {
  role: Role = match user_id {
    "admin" => :admin
    "lena" => :lead
    "guest" | "" => :observer
    else => :technician
  }

  saved_state.fake_tx(user_id, Moment.epoch(), role.rank)
}

const screws = 1

// Ann has carried in six screws.
fn with_screws() -> State {
  var db = State {}
  _ = db.carry_in(tx_of("ann"), "M4 screw", :part, 6)
  db
}

const flap = 2

// Ann has then marked four of them as fixed to the flap.
fn with_fixing() -> State {
  var db = with_screws()
  _ = db.fix(tx_of("ann"), screws, 4, "Port flap")
  db
}

// Returns the name of the rule that stops this edit, or "" if none does.
fn broken_rule(before: State, user_id: Str, make_edit: fn(edit State, Tx)) -> Text {
  var after = copy before, tx = tx_of(user_id)
  make_edit(edit after, tx)
  saved_state.run_rules(before, after, edit tx)
  if tx.broken_rule is some(rule) { "{rule.text()}" } else { "" }
}

test "only an admin can set someone else's name" {
  expect broken_rule(State {}, each("ann", "admin"), (db, _) => db.names.put("ann", "Ann")) == ""
  expect broken_rule(State {}, "lena", (db, _) => db.names.put("ann", "Ann"))
    == "only an admin can set someone else's name"
}

test "nobody is given a name that someone else has" {
  rule = "nobody is given a name that someone else has"
  var named = State {}
  for (id, name) in [("ann", "Ann"), ("bo", "Bo")] { named.names.put(id, name) }
  id = each("bo", "cy")
  expect broken_rule(named, "admin", (db, _) => db.names.put(id, "Ann B")) == ""
  expect broken_rule(named, "admin", (db, _) => db.names.put(id, " ANN\u{200b}")) == rule
  expect broken_rule(named, "admin", (db, _) => {
    for twin in [id, "di"] { db.names.put(twin, "Cy") }
  }) == rule
}

test "people who already share a name keep it, and go on working" {
  var twins = State {}
  for id in ["ann", "invited"] { twins.names.put(id, "Ann") }
  expect broken_rule(
    twins,
    "admin",
    (db, _) => db.name_invitee("invited", each("Ann", "ANN", "Ann B")),
  ) == ""
  expect broken_rule(twins, "admin", (db, _) => db.set_name("invited", none)) == ""
  expect broken_rule(twins, "ann", (db, tx) => _ = db.carry_in(tx, "Torch", :tool, 1)) == ""
  expect twins.name_invitee("third", "Ann") fails _
}

test "a name that's in the log never changes" {
  rule = "a name that's in the log never changes"
  var named = cleared()
  for id in ["ann", "bo", "lena", "guest"] { named.names.put(id, "Old name") }
  expect broken_rule(named, "admin", (db, _) => db.names.put("guest", "New name")) == ""

  // Ann carried in and fixed, Bo confirmed, and Lena only signed.
  author = each("ann", "bo", "lena")
  editor = each("admin", author)
  expect broken_rule(named, editor, (db, _) => db.names.put(author, "New name")) == rule
  expect broken_rule(named, editor, (db, _) => db.names.remove(author)) == rule
}

test "the log only grows, at its end" {
  rule = "the log only grows, at its end"
  entry = Entry { stamp: Stamp(tx_of("ann")), event: :carried_in(screws, 6), note: "Forged" }
  expect broken_rule(with_screws(), "ann", (db, _) => db.log.put(each(0, 1, 3), entry)) == rule
  expect broken_rule(with_screws(), "admin", (db, _) => db.log.remove(1)) == rule
}

test "an entry names the crew member who made it" {
  rule = "an entry names the crew member who made it"
  expect broken_rule(with_screws(), "bo", (db, tx) => db.carry_out(tx, screws, 1, "")) == ""
  expect broken_rule(with_screws(), "bo", (db, _) => db.carry_out(tx_of("ann"), screws, 1, ""))
    == rule
  expect broken_rule(
    with_screws(),
    each("guest", "admin", nobody),
    (db, tx) => _ = db.write(tx, :carried_in(2, 1), ""),
  ) == rule
}

test "what was carried in, and by whom, never changes" {
  rule = "what was carried in, and by whom, never changes"
  expect broken_rule(with_screws(), "admin", (db, _) => db.items.remove(screws)) == rule
  expect rule_against(item => { item.count.carried_in = 5 }) == rule
  expect rule_against(item => { item.brought.user_id = "bo" }) == rule
  expect rule_against(item => { item.carried_in_as = "Washer" }) == rule
}

fn rule_against(change: fn(edit Item)) -> Text {
  broken_rule(
    with_screws(),
    "ann",
    (db, _) => _ = db.items.update(screws, item => change(edit item)),
  )
}

test "no count changes without an entry" {
  expect rule_against(item => { item.count.carried_out = 6 }) == "no count changes without an entry"
}

test "the numbers in and out are what the log adds up to" {
  expect broken_rule(with_screws(), "ann", (db, tx) => _ = db.write(tx, :carried_in(screws, 1), ""))
    == "the number in is what the log adds up to"
  expect broken_rule(with_screws(), "ann", (db, tx) => {
    db.carry_out(tx, screws, 1, "")
    _ = db.items.update(screws, item => { item.count.carried_out = 6 })
  }) == "the number out is what the log adds up to"
}

test "the numbers awaiting and confirmed are what the log adds up to" {
  // The entry that Bo's confirmation makes is altered to say something else.
  said = each(Event.moved(screws, :sent_back, 4), :moved(screws, :confirmed, 3))
  expect broken_rule(with_fixing(), "bo", (db, tx) => {
    db.confirm(tx, flap)
    _ = db.log.update(3, entry => { entry.event = said })
  }) == "the numbers awaiting and confirmed are what the log adds up to"

  expect broken_rule(with_screws(), "ann", (db, tx) => {
    id = db.fix(tx, screws, 4, "Port flap")
    _ = db.log.update(id, entry => { entry.event = :moved(screws, :fixed, 1) })
  }) == "the numbers awaiting and confirmed are what the log adds up to"
}

fn rule_against_fixing(user_id: Str, change: fn(edit Fixing)) -> Text {
  broken_rule(with_fixing(), user_id, (db, tx) => {
    _ = db.move(tx, screws, :confirmed, 4, "")
    _ = db.fixings.update(flap, row => change(edit row))
  })
}

test "nobody confirms their own work" {
  (rule, by_ann, by_bo) =
    ("nobody confirms their own work", Stamp(tx_of("ann")), Stamp(tx_of("bo")))
  expect rule_against_fixing("bo", row => { row.confirmed = by_bo }) == ""

  // Ann can't confirm it in Bo's name, or pass the work off as Bo's so as to confirm it herself.
  expect rule_against_fixing("ann", row => { row.confirmed = by_bo }) == rule
  expect rule_against_fixing("ann", row => {
    row = Fixing { ..row, fixed: by_bo, confirmed: by_ann }
  }) == rule

  // Nor can she add one that's in Bo's name, or that's confirmed already.
  honest = Fixing { item_id: screws, quantity: 4, location: "Fin", fixed: by_ann }
  forged = each(Fixing { ..honest, fixed: by_bo }, Fixing { ..honest, confirmed: by_bo })
  expect broken_rule(with_screws(), "ann", (db, tx) => {
    id = db.move(tx, screws, :fixed, 4, "")
    db.fixings.insert(id, forged)
  }) == rule
}

test "no piece counts as fixed without a fixing" {
  expect broken_rule(with_screws(), "ann", (db, tx) => _ = db.move(tx, screws, :fixed, 1, ""))
    == "the number awaiting is what the unconfirmed fixings add up to"
  expect broken_rule(with_screws(), "ann", (db, tx) => {
    for move in [Move.fixed, :confirmed] { _ = db.move(tx, screws, move, 1, "") }
  }) == "the number confirmed is what the confirmed fixings add up to"
}

// Bo has then confirmed the fixing, and carried out the other two screws.
fn balanced() -> State {
  var db = with_fixing()
  db.confirm(tx_of("bo"), flap)
  db.carry_out(tx_of("bo"), screws, 2, "")
  db
}

test "only a lead records that the model has left" {
  expect rule_against_leaving("lena") == ""
  expect rule_against_leaving("bo") == "only a lead records that the model has left"
}

fn rule_against_leaving(user_id: Str) -> Text {
  broken_rule(balanced(), user_id, (db, tx) => {
    _ = db.move(tx, screws, :left_with_model, 4, "")
    db.fixings.remove(flap)
  })
}

// Saves what `sign` would, with none of its checks.
fn forge_signing(edit db: State, tx: Tx) { forge_clearance(edit db, tx, 1) }

fn forge_clearance(edit db: State, tx: Tx, number: Int) {
  sheet = db.current_sheet()
  entry = db.write(tx, :signed(number), "Run 1")
  db.clearances.insert(number, Clearance { entry, signed: Stamp(tx), purpose: "Run 1", sheet })
}

test "only a lead clears the tunnel, and only when every item balances" {
  rule = "only a lead clears the tunnel, and only when every item balances"
  expect broken_rule(balanced(), "lena", forge_signing) == ""
  expect broken_rule(balanced(), "ann", forge_signing) == rule
  expect broken_rule(balanced(), "admin", forge_signing)
    == "an entry names the crew member who made it"
  expect broken_rule(with_screws(), "lena", forge_signing) == rule

  var unconfirmed = with_fixing()
  unconfirmed.carry_out(tx_of("bo"), screws, 2, "")
  expect broken_rule(unconfirmed, "lena", forge_signing) == rule
}

test "any change to a count cancels the clearance" {
  expect broken_rule(with_screws(), "lena", (db, tx) => {
    db.carry_out(tx, screws, 6, "")
    _ = db.sign(tx, "Run 1")
  }) == "any change to a count cancels the clearance"
}

test "a clearance is saved as it's signed, and never changed" {
  rule = "a clearance is saved as it's signed, and never changed"
  var signed = balanced()
  number = signed.sign(tx_of("lena"), "Run 1")
  forged = Clearance { entry: 5, signed: Stamp(tx_of("lena")), purpose: "Run 2", sheet: [] }
  expect broken_rule(signed, "lena", (db, _) => db.clearances.put(number + each(0, 1), forged))
    == rule
  expect broken_rule(signed, "lena", (db, _) => db.clearances.remove(number)) == rule
  expect broken_rule(signed, "lena", (db, tx) => forge_clearance(edit db, tx, each(0, 3))) == rule
}

// Lena has then signed clearance 1, in entry 5.
fn cleared() -> State {
  var db = balanced()
  _ = db.sign(tx_of("lena"), "Run 1")
  db
}

test "a signing or an ending names its own clearance" {
  rule = "a signing or an ending names its own clearance"
  var withdrawn = cleared()
  withdrawn.withdraw(tx_of("ann"), "I heard a rattle")

  // In the first there's no such clearance, and in the others it already has its entry.
  for before in [balanced(), cleared(), copy withdrawn] {
    expect broken_rule(before, "lena", (db, tx) => _ = db.write(tx, :signed(1), "Run 1")) == rule
  }

  expect broken_rule(cleared(), "ann", (db, tx) => _ = db.write(tx, :withdrew(1), "")) == ""
  expect broken_rule(cleared(), "ann", (db, tx) => _ = db.write(tx, :withdrew(2), "")) == rule
  expect broken_rule(withdrawn, "ann", (db, tx) => _ = db.write(tx, :withdrew(1), "")) == rule

  for (wrong, late) in [(Event.restarted(2), Event.restarted(1)), (:unsaved(2), :unsaved(1))] {
    expect broken_rule(cleared(), nobody, (db, tx) => _ = db.write(tx, wrong, "")) == rule
    expect broken_rule(withdrawn, nobody, (db, tx) => _ = db.write(tx, late, "")) == rule
  }
}

test "the server's own entries are in nobody's name" {
  expect broken_rule(cleared(), nobody, (db, tx) => db.record_ending(tx, :restart)) == ""
  expect broken_rule(cleared(), nobody, (db, tx) => db.record_ending(tx, :unsaved_entry(1))) == ""
  (caller, event) = (each("ann", "lena", "guest", "admin"), each(Event.restarted(1), :unsaved(1)))
  expect broken_rule(cleared(), caller, (db, tx) => _ = db.write(tx, event, ""))
    == "the server's own entries are in nobody's name"

  // Nor can a caller leave their name off it, or a start put someone's on it.
  rule = "an entry names the crew member who made it"
  expect broken_rule(cleared(), caller, (db, _) => db.record_ending(tx_of(nobody), :restart))
    == rule
  expect broken_rule(cleared(), nobody, (db, _) => _ = db.write(tx_of(caller), event, "")) == rule
}

test "a restart changes no count" {
  expect broken_rule(cleared(), nobody, (db, tx) => {
    db.record_ending(tx, :restart)
    _ = db.items.update(screws, item => { (item.count.carried_out, item.last_entry) = (0, 6) })
  }) == "no count changes without an entry"
}

// Returns the rule that stops Lena from signing a clearance that has been altered in this way.
fn rule_against_clearance(before: State, change: fn(edit Clearance)) -> Text {
  broken_rule(before, "lena", (db, tx) => {
    number = db.sign(tx, "Run 2")
    _ = db.clearances.update(number, row => change(edit row))
  })
}

test "a clearance says what its entry says" {
  rule = "a clearance says what its entry says"
  expect rule_against_clearance(cleared(), _ => {}) == ""
  expect rule_against_clearance(cleared(), row => { row.purpose = "Run 3" }) == rule
  expect rule_against_clearance(cleared(), row => { row.entry += each(-1, 1) })
    == "a signing or an ending names its own clearance"
}

test "a clearance has the counts that were signed for" {
  rule = "a clearance has the counts that were signed for"
  line = SheetLine { item_id: screws, count: Count { carried_in: 6, carried_out: 2, confirmed: 4 } }
  all_out = SheetLine { ..line, count: Count { carried_in: 6, carried_out: 6 } }
  expect rule_against_clearance(balanced(), row => { row.sheet = [line] }) == ""

  forgeries: List<List<SheetLine>> = [
    [],
    [all_out],
    [line, line],
    [line, SheetLine { ..line, item_id: 2 }],
  ]
  for forged in forgeries {
    expect rule_against_clearance(balanced(), row => { row.sheet = forged }) == rule
  }
}

// ## Searches

// Ann has carried in six screws, and reported two of them missing in search 1.
fn with_search() -> State {
  var db = with_screws()
  _ = db.open_search(tx_of("ann"), Pieces { item_id: screws, quantity: 2 }, "Dropped")
  db
}

// Returns the rule that stops someone from altering search 1, with an entry for it.
fn rule_against_search(before: State, user_id: Str, change: fn(edit Search)) -> Text {
  broken_rule(before, user_id, (db, tx) => {
    _ = db.write(tx, :opened, "", [1])
    _ = db.searches.update(1, row => change(edit row))
  })
}

test "nobody signs while a search is open" {
  var rattling = balanced()
  _ = rattling.open_search(tx_of("bo"), none, "Rattle")
  expect broken_rule(rattling, "lena", forge_signing) == "nobody signs while a search is open"
}

test "no search changes without an entry" {
  rule = "no search changes without an entry"
  rattle = Search { sought: none, reason: "Rattle", opened: Stamp(tx_of("bo")) }
  expect broken_rule(cleared(), "bo", (db, tx) => _ = db.open_search(tx, none, "Rattle")) == ""
  expect broken_rule(cleared(), "bo", (db, _) => db.searches.insert(1, rattle)) == rule
  expect broken_rule(cleared(), "bo", (db, tx) => {
    _ = db.write(tx, :opened, "Rattle", [2])
    db.searches.insert(1, rattle)
  }) == rule
}

test "what a search is for, and who opened it, never changes" {
  rule = "what a search is for, and who opened it, never changes"
  expect rule_against_search(with_search(), "bo", row => { row.sought = none }) == rule
  expect rule_against_search(with_search(), "bo", row => { row.reason = "Other" }) == rule
  expect rule_against_search(with_search(), "bo", row => { row.opened.user_id = "bo" }) == rule
  expect broken_rule(with_search(), "bo", (db, tx) => {
    _ = db.write(tx, :opened, "", [1])
    db.searches.remove(1)
  }) == rule

  expect broken_rule(State {}, "bo", (db, tx) => {
    _ = db.write(tx, :opened, "Rattle", [1])
    db.searches.insert(1, Search { sought: none, reason: "Rattle", opened: Stamp(tx_of("ann")) })
  }) == rule
}

test "no piece is missing without a search, or without an entry that says so" {
  rule = "the number missing is what the log and the open searches add up to"
  expect broken_rule(
    with_screws(),
    "ann",
    (db, tx) => _ = db.move(tx, screws, :went_missing, 1, ""),
  ) == rule
  expect broken_rule(with_screws(), "ann", (db, tx) => {
    _ = db.open_search(tx, Pieces { item_id: screws, quantity: 2 }, "Dropped")
    _ = db.log.update(2, entry => { entry.event = :moved(screws, :went_missing, 1) })
  }) == rule
}

test "a closed search never changes" {
  var closed = with_search()
  closed.find(tx_of("bo"), 1, 2, "Under the floor plate")
  rule = "a closed search never changes"
  expect rule_against_search(closed, "lena", row => {
    row = Search { ..row, found: 1, closing: none }
  }) == rule

  late = Check { area: :fan, user_id: "lena" }
  expect rule_against_search(closed, "lena", row => row.checks.push(late)) == rule
}

test "a check is in its maker's name, and is never changed" {
  rule = "a check is in its maker's name, and is never changed"
  var checked = with_search()
  checked.check_area(tx_of("ann"), :fan, [1])
  by_bo = Check { area: :fan, user_id: "bo" }
  expect rule_against_search(checked, "bo", row => row.checks.push(by_bo)) == ""
  expect rule_against_search(checked, "ann", row => row.checks.push(by_bo)) == rule
  expect rule_against_search(checked, "bo", row => { row.checks = [by_bo] }) == rule
  expect rule_against_search(checked, "ann", row => { row.checks[0].area = :intake }) == rule
  expect rule_against_search(checked, "ann", row => row.checks.clear()) == rule

  // Nor can a search start out with an earlier one's checks.
  expect broken_rule(checked, "ann", (db, tx) => {
    number = db.open_search(tx, none, "Rattle")
    _ = db.searches.update(number, row => row.checks.push(Check { area: :fan, user_id: "ann" }))
  }) == "what a search is for, and who opened it, never changes"
}

// Ann has then checked every area, and Bo all but the one given.
fn walked(but: Area? = none) -> State {
  var db = with_search()
  for area in Area.all {
    db.check_area(tx_of("ann"), area, [1])
    if area != but { db.check_area(tx_of("bo"), area, [1]) }
  }

  db
}

// Saves what `close_search` would, with none of its checks.
fn forge_closing(edit db: State, tx: Tx) { close_by(edit db, tx, [:given_up]) }

fn close_by(edit db: State, tx: Tx, moves: [Move]) {
  for move in moves { _ = db.move(tx, screws, move, 2, "Gone", [1]) }
  closing = Closing { entry: db.log.size(), stamp: Stamp(tx), reason: "Gone" }
  _ = db.searches.update(1, row => { row.closing = closing })
}

test "unless all is found, a lead closes a search, after two people have checked each area" {
  rule = "unless all is found, a lead closes a search, after two people have checked each area"
  expect broken_rule(walked(), "lena", (db, tx) => forge_closing(edit db, tx)) == ""
  expect broken_rule(walked(), "bo", (db, tx) => forge_closing(edit db, tx)) == rule

  // Ann's second check of an area doesn't stand in for Bo's.
  area = each(Area.all)
  var alone = walked(but: area)
  _ = alone.searches.update(1, row => row.checks.push(Check { area, user_id: "ann" }))
  expect broken_rule(alone, "lena", (db, tx) => forge_closing(edit db, tx)) == rule

  // Nor can the closing pass the pieces off as carried out, or be in someone else's name.
  expect broken_rule(walked(), "lena", (db, tx) => close_by(edit db, tx, [:found, :carried_out]))
    == rule
  expect broken_rule(walked(), "lena", (db, tx) => {
    forge_closing(edit db, tx)
    closing = Closing { entry: db.log.size(), stamp: Stamp(tx_of("bo")), reason: "Gone" }
    _ = db.searches.update(1, row => { row.closing = closing })
  }) == rule
}

test "a clearance lists the searches closed since the one before" {
  rule = "a clearance lists the searches closed since the one before"
  var db = walked()
  db.close_search(tx_of("lena"), 1, "Gone")
  db.carry_out(tx_of("ann"), screws, 4, "")
  expect rule_against_clearance(db, row => { row.searches = [1] }) == ""
  expect rule_against_clearance(db, row => row.searches.clear()) == rule
  expect rule_against_clearance(db, row => {
    row.sheet[0].count = Count { carried_in: 6, carried_out: 6 }
  }) == "a clearance has the counts that were signed for"

  _ = db.sign(tx_of("lena"), "Run 1")
  expect rule_against_clearance(db, row => { row.searches = [1] }) == rule
}

test "a piece that wasn't found can't be relabeled as carried out" {
  var lost = walked()
  lost.close_search(tx_of("lena"), 1, "Gone")
  expect broken_rule(lost, "ann", (db, tx) => db.report_turned_up(tx, screws, 1, "Fan")) == ""
  expect broken_rule(lost, "ann", (db, tx) => {
    db.carry_out(tx, screws, 1, "")
    _ = db.items.update(screws, item => { item.count.not_found = 1 })
  }) == "the number out is what the log adds up to"
}

test "a piece only counts as not found as its search is closed" {
  rule = "a piece only counts as not found as its search is closed"
  expect broken_rule(walked(), "lena", (db, tx) => _ = db.move(tx, screws, :given_up, 2, "", [1]))
    == rule
  expect broken_rule(with_screws(), "lena", (db, tx) => {
    for move in [Move.went_missing, :given_up] { _ = db.move(tx, screws, move, 1, "") }
  }) == rule
}

// ## Correcting a name

// Ann has carried in six screws and a torch, and Bo has corrected the screws' name in entry 3.
fn with_correction() -> State {
  var db = with_screws()
  _ = db.carry_in(tx_of("ann"), "Torch", :tool, 1)
  db.correct_name(tx_of("bo"), screws, "M5 screw")
  db
}

const torch = 2

test "a name is corrected by a new entry, and that's never changed" {
  (rule, before) =
    ("a name is corrected by a new entry, and that's never changed", with_correction())
  expect broken_rule(before, "ann", (db, tx) => db.correct_name(tx, screws, "M6 screw")) == ""
  expect broken_rule(before, "ann", (db, _) => db.corrections.remove((screws, 3))) == rule
  expect broken_rule(before, "ann", (db, _) => db.corrections.put((screws, each(1, 3, 4)), "Nut"))
    == rule

  // Nor can it be slipped in with another kind of entry, or with another item's correction.
  expect broken_rule(before, "ann", (db, tx) => {
    db.carry_out(tx, screws, 1, "")
    db.corrections.put((screws, 4), "Nut")
  }) == rule

  expect broken_rule(before, "ann", (db, tx) => {
    db.correct_name(tx, torch, "Lamp")
    db.corrections.put((screws, 4), "Nut")
  }) == rule
}

test "correcting a name changes no count, and no other item" {
  (rule, before) = ("correcting a name changes no count, and no other item", with_correction())
  expect broken_rule(before, "ann", (db, tx) => {
    db.carry_out(tx, each(screws, torch), 1, "")
    db.correct_name(tx, screws, "M6 screw")
  }) == rule

  expect broken_rule(before, "ann", (db, tx) => {
    entry = db.write(tx, :corrected_name(torch), "")
    db.corrections.put((torch, entry), "Lamp")
    db.correct_name(tx, screws, "M6 screw")
  }) == rule
}

test "a correction can't replace the name that an item was carried in under" {
  expect broken_rule(with_correction(), "ann", (db, tx) => {
    db.correct_name(tx, screws, "M6 screw")
    _ = db.items.update(screws, item => { item.carried_in_as = "M5 screw" })
  }) == "what was carried in, and by whom, never changes"
}
