// Nobody counts, confirms or signs for something that has changed since it was shown, without being
// stopped once. These tests go through the page, and versions.tests has those of the requests
// alone.
import test_tabs { BrowserTab, css }
import server/scenarios { TestClient, becomes_true, start, wait }
import ../share/count { Count }
import ./account
import ./clearances
import ./fixings
import ./helpers/accounts { invited, sign_in_by_form, signed_in }
import ./helpers/backups { back_up, restore }
import ./helpers/screens { carry_in_by_form, counted_out, new_name, record_name, restart_warning }
import ./helpers/work {
  confirm_as, count_of, find_as, fit, fixing_seen_by, give_up, last_entry, lose_screws,
  oldest_seen_by, remove_model_as, rename, report, scatter, seen_by, sheet_of, sign_as, standing,
  take_out, walk,
}
import ./items
import ./main { play }
import ./searches

// ## The jobs

table Job      | address: Str | opener: Str                     | accept: Str {
  carry_out    | "/"          | "Carry out M4 screw"            | "Record as out"
  fix          | "/"          | "Fix to model: M4 screw"        | "Record as fixed"
  report       | "/"          | "Report missing: M4 screw"      | "Record as missing"
  find         | "/"          | "Record a find for search 2"    | "Record as found"
  close        | "/"          | "Close search 2"                | "Close it"
  still_inside | "/items/1"   | "Correct a carry-out"           | "Record as loose"
  turned_up    | "/items/1"   | "Record a turning up"           | "Record as loose"
  correct_name | "/items/1"   | "Correct the name"              | "Record the new name"
  take_off     | "/model"     | "Take off M4 screw, Port flap"  | "Record as loose"
  remove_model | "/model"     | "Take the model out"            | "Yes, with everything on it"
  sign         | "/sheet"     | ""                              | "Sign the clearance"
  confirm      | "/"          | "Confirm M4 screw (4 pieces)"   | "Yes, confirm"
  send_back    | "/"          | "Send back M4 screw (4 pieces)" | "Mark as loose"
  check        | "/"          | "Fan"                           | "Yes, I've checked it"
}

// Leaves the tunnel so that a lead can do the job.
fn prepare(job: Job, technician: TestClient, lead: TestClient) {
  match job {
    :sign => take_out(technician, technician.send(Server.items.carry_in("Pen", :tool, 1)), 1)
    :remove_model => confirm_as(lead, fit(technician, "M4 screw", 4).1)
    else => scatter(technician, lead, 4)
  }

  if job is :check { _ = technician.send(Server.searches.open("Rattle")) }
}

// Does all of the job but its last press.
fn begin(job: Job, tab: BrowserTab) {
  if job.opener != "" { tab.click(job.opener) }
  for (name, text) in [
    ("quantity", "1"),
    ("location", "Nose"),
    ("reason", "Miscounted"),
    ("name", "M5 screw"),
    ("purpose", "Run 42"),
  ] {
    field = css("{if job is :sign { "form" } else { "dialog" }} input[name={name}]")
    if tab.count(field) > 0 { tab.type(field, text) }
  }
}

// Changes what the job is about, and leaves it possible.
fn interfere(job: Job, person: TestClient) {
  match job {
    :sign => rename(person, 1, "Pencil")
    :remove_model => person.send(Server.fixings.take_off(oldest_seen_by(person), 1))
    else => take_out(person, 1, 1)
  }
}

fn reconnect(tab: BrowserTab) {
  tab.set_network(:ok)
  wait(8s)
}

// Makes the job's last press, and returns whether that made an entry. For a tab that may be
// offline, it `reconnects` before it looks.
fn is_accepted(job: Job, tab: BrowserTab, witness: TestClient, reconnects: Bool = false) -> Bool {
  before = last_entry(witness)
  if not tab.is_visible(job.accept) { tab.click(job.opener) }  // A question closes once answered.
  tab.click(job.accept)
  if reconnects { reconnect(tab) }
  last_entry(witness) > before
}

// ## A colleague's entry while a dialog is open

// Waits for the job's dialog to show the new count, and expects its next press to be stopped.
fn expect_stopped(job: Job, tab: BrowserTab, witness: TestClient, new_count: Str) {
  expect becomes_true(3s, () => tab.is_visible(new_count))
  wait(1s)
  expect not is_accepted(job, tab, witness) and tab.has_text(css("dialog"), "has changed since")
}

test "someone is stopped if a colleague counts the same item while they type"
    with scenarios, test_tabs {
  play(() => {
    (ann, bo) = (invited("ann"), invited("bo"))
    screws = ann.send(Server.items.carry_in("M4 screw", :part, 4))
    tab = ann.open_tab("/")
    tab.click("Carry out M4 screw")
    tab.type(counted_out, "2")
    take_out(bo, screws, 2)
    expect_stopped(:carry_out, tab, ann, "M4 screw: 4 in · 2 out · 2 loose")
    expect count_of(ann, screws).carried_out == 2
  })
}

test "someone is stopped if a colleague corrects the same carry-out while they type"
    with scenarios, test_tabs {
  play(() => {
    (ann, bo) = (invited("ann"), invited("bo"))
    screws = ann.send(Server.items.carry_in("M4 screw", :part, 4))
    take_out(ann, screws, 4)
    tab = ann.open_tab("/items/{screws}")
    tab.click("Correct a carry-out")
    tab.type("How many didn't come out?", "1")
    bo.send(Server.items.report_still_inside(seen_by(bo, screws), 1, ""))
    expect_stopped(:still_inside, tab, ann, "M4 screw: 3 recorded as out")
    expect count_of(ann, screws) == Count { carried_in: 4, carried_out: 3 }
  })
}

test "someone is stopped if a colleague fixes the same screws while they type"
    with scenarios, test_tabs {
  play(() => {
    (ann, bo) = (invited("ann"), invited("bo"))
    screws = ann.send(Server.items.carry_in("M4 screw", :part, 4))
    tab = ann.open_tab("/")
    tab.click("Fix to model: M4 screw")
    tab.type("How many did you fix?", "2")
    tab.type("Where on the model?", "Port flap")
    _ = bo.send(Server.fixings.fix(seen_by(bo, screws), 2, "Port flap"))
    expect_stopped(:fix, tab, ann, "M4 screw: 4 in · 2 to confirm · 2 loose")
    expect count_of(ann, screws) == Count { carried_in: 4, awaiting: 2 }
  })
}

test "someone is stopped if a colleague takes off the same screw while they type"
    with scenarios, test_tabs {
  play(() => {
    (ann, bo) = (invited("ann"), invited("bo"))
    (screws, flap) = fit(ann, "M4 screw", 4)
    confirm_as(bo, flap)
    tab = ann.open_tab("/model")
    tab.click("Take off M4 screw, Port flap")
    tab.type("How many did you take off?", "1")
    bo.send(Server.fixings.take_off(oldest_seen_by(bo), 1))
    expect_stopped(:take_off, tab, ann, "M4 screw: 3 at “Port flap”")
    expect count_of(ann, screws) == Count { carried_in: 4, confirmed: 3 }
  })
}

test "someone is stopped if a colleague takes screws off the item's other fixing while they type"
    with scenarios, test_tabs {
  play(() => {
    (ann, bo) = (invited("ann"), invited("bo"))
    screws = ann.send(Server.items.carry_in("M4 screw", :part, 8))
    for location in ["Port flap", "Port flap, outer"] {
      confirm_as(bo, ann.send(Server.fixings.fix(seen_by(ann, screws), 4, location)))
    }

    tab = ann.open_tab("/model")
    tab.click("Take off M4 screw, Port flap, outer")
    tab.type("How many did you take off?", "2")
    bo.send(Server.fixings.take_off(oldest_seen_by(bo), 2))
    wait(2s)
    expect_stopped(:take_off, tab, ann, "M4 screw: 4 at “Port flap, outer”")
    expect count_of(ann, screws) == Count { carried_in: 8, confirmed: 6 }
  })
}

test "someone is stopped if a colleague reports the same pieces, but not by a check"
    with scenarios, test_tabs {
  play(() => {
    (ann, bo) = (invited("ann"), invited("bo"))
    screws = ann.send(Server.items.carry_in("M4 screw", :part, 6))
    tab = ann.open_tab("/")
    tab.click("Report missing: M4 screw")
    tab.type("How many are missing?", "2")
    tab.type("What happened?", "Dropped")
    _ = report(bo, screws, 2)
    expect_stopped(:report, tab, ann, "M4 screw: 6 in · 2 missing · 4 loose")
    tab.click("Cancel")

    tab.click("Record a find for search 1")
    tab.type("How many did you find?", "1")
    tab.type("Where?", "Floor")
    walk(bo)
    wait(3s)
    tab.click("Record as found")
    expect count_of(ann, screws).missing == 1
  })
}

test "someone is stopped if the item's count changes while they type a find or a closing"
    with scenarios, test_tabs {
  is_a_find = each(true, false)
  play(() => {
    (ann, bo, lena) = (invited("ann"), invited("bo"), invited("lena", :lead))
    screws = lose_screws(ann, brought: 5, out: 1, missing: 3)
    for person in [copy ann, copy bo] { walk(person) }
    (finding, closing) = (ann.open_tab("/"), lena.open_tab("/"))
    finding.click("Record a find for search 1")
    finding.type("How many did you find?", "1")
    finding.type("Where?", "Floor")
    closing.click("Close search 1")
    closing.type("Why is it safe to stop?", "Miscounted")

    if is_a_find { find_as(bo, 1, 1) } else { take_out(bo, screws, 1) }
    (out, left) = if is_a_find { (1, 2) } else { (2, 3) }
    now = "{left} still missing in this search. M4 screw: 5 in · {out} out · {left} missing"
    expect_stopped(:find, finding, ann, now)
    expect_stopped(:close, closing, lena, now)
    expect count_of(ann, screws).missing == left
    closing.click("Close it")
    expect count_of(ann, screws) == Count { carried_in: 5, carried_out: out, not_found: left }
  })
}

test "someone is stopped if a colleague records the same turning up while they type"
    with scenarios, test_tabs {
  play(() => {
    (ann, lena) = (invited("ann"), invited("lena", :lead))
    screws = lose_screws(ann, brought: 4, out: 1, missing: 3)
    give_up(ann, lena, 1)
    tab = ann.open_tab("/items/{screws}")
    tab.click("Record a turning up")
    tab.type("How many turned up?", "1")
    tab.type("Where?", "Fan")
    lena.send(Server.items.report_turned_up(seen_by(lena, screws), 1, "Fan"))
    expect_stopped(:turned_up, tab, ann, "M4 screw: 2 not found")
    tab.click("Record as loose")
    expect count_of(ann, screws).not_found == 1
  })
}

test "someone is stopped once if there's an entry for the item while they type its name"
    with scenarios, test_tabs {
  play(() => {
    (ann, bo) = (invited("ann"), invited("bo"))
    spanner = ann.send(Server.items.carry_in("Spaner", :tool, 1))
    tab = ann.open_tab("/items/{spanner}")
    tab.click("Correct the name")
    tab.type(new_name, "Spanner")
    is_renamed = each(true, false)
    if is_renamed { rename(bo, spanner, "Spanner 10 mm") } else { take_out(bo, spanner, 1) }
    (before, tally) = if is_renamed {
      ("Spanner 10 mm", "1 in")
    } else {
      ("Spaner", "1 in · 1 out")
    }

    expect_stopped(:correct_name, tab, ann, "{before}: {tally}")

    tab.click(record_name)
    expect tab.texts(css("h1")) == ["Spanner"] and last_entry(ann) == 3
    expect tab.texts(css(".deed")).last() == "ann corrected the name “{before}” to “Spanner”"
  })
}

test "someone who's counting an item is stopped once if its name is corrected"
    with scenarios, test_tabs {
  play(() => {
    (ann, bo) = (invited("ann"), invited("bo"))
    screws = ann.send(Server.items.carry_in("M4 screw", :part, 4))
    tab = ann.open_tab("/")
    tab.click("Carry out M4 screw")
    tab.type(counted_out, "3")
    rename(bo, screws, "M5 screw")
    expect_stopped(:carry_out, tab, ann, "M5 screw: 4 in · 4 loose")
    tab.click("Record as out")
    expect tab.texts(css("#loose .pieces")) == ["1"]
  })
}

test "a correction stops a confirmation once, but not a sending back" with scenarios, test_tabs {
  is_confirming = each(true, false)
  play(() => {
    (ann, bo) = (invited("ann"), invited("bo"))
    (screws, _) = fit(ann, "M4 screw", 4)
    tab = bo.open_tab("/")
    tab.click(
      if is_confirming { "Confirm M4 screw (4 pieces)" } else { "Send back M4 screw (4 pieces)" }
    )
    rename(ann, screws, "Torque wrench")
    wait(3s)
    if is_confirming {
      tab.click("Yes, confirm")
      expect last_entry(bo) == 3 and tab.screen().contains("That fixing has changed since")
      wait(1s)
      tab.click("Confirm Torque wrench (4 pieces)")
      tab.click("Yes, confirm")
    } else {
      tab.type("What's wrong?", "Cross-threaded")
      tab.click("Mark as loose")
    }

    expect last_entry(bo) == 4
  })
}

test "a colleague's count stops someone once, even fifteen minutes later"
    with scenarios, test_tabs {
  play(() => {
    (ann, bo) = (invited("ann"), invited("bo"))
    screws = ann.send(Server.items.carry_in("M4 screw", :part, 6))
    tab = ann.open_tab("/")
    take_out(bo, screws, 2)
    wait(15m)
    tab.click("Carry out M4 screw")
    tab.type(counted_out, "2")
    tab.click("Record as out")
    expect tab.has_text(css("dialog"), "count has changed") and count_of(ann, screws).out() == 2
    tab.click("Record as out")
    expect count_of(ann, screws).out() == 4
  })
}

test "someone's own count on another screen stops them once, if this one hasn't shown it"
    with scenarios, test_tabs {
  play(() => {
    ann = invited("ann")
    screws = ann.send(Server.items.carry_in("M4 screw", :part, 6))
    tablet = ann.open_tab("/")
    tablet.click("Carry out M4 screw")
    tablet.type(counted_out, "2")
    tablet.set_network(:offline)
    take_out(signed_in("ann"), screws, 2)
    tablet.click("Record as out")
    reconnect(tablet)
    expect tablet.has_text(css("dialog"), "count has changed") and count_of(ann, screws).out() == 2
    tablet.click("Record as out")
    expect count_of(ann, screws).out() == 4
  })
}

test "someone who confirms a fixing just after a colleague is told that it's been done"
    with scenarios, test_tabs {
  play(() => {
    (ann, bo, cy) = (invited("ann"), invited("bo"), invited("cy"))
    (_, flap) = fit(ann, "M4 screw", 4)
    tab = bo.open_tab("/")
    begin(:confirm, tab)
    tab.set_network(:offline)
    confirm_as(cy, flap)
    expect not is_accepted(:confirm, tab, ann, reconnects: true)
    expect tab.is_visible(
      "Someone has already confirmed that. If it isn't secure, take it off the model."
    )
    expect fixing_seen_by(ann, flap).value.confirmed?.name == "cy" and last_entry(ann) == 3
  })
}

// ## What a lead vouches for

test "a lead is stopped, and shown why, if someone withdraws while they type"
    with scenarios, test_tabs {
  play(() => {
    (ann, lena) = (invited("ann"), invited("lena", :lead))
    _ = sign_as(lena)
    tab = lena.open_tab("/sheet")
    tab.type("Which run is it for?", "Run 2")
    ann.send(Server.clearances.withdraw("My pen is missing"))
    expect becomes_true(3s, () => tab.is_visible("ann withdrew clearance 1: “My pen is missing”"))
    wait(1s)
    tab.click("Sign the clearance")
    expect tab.has_text(css("form"), "has changed since")
    expect sheet_of(lena).standing_clearance is none
  })
}

test "a lead is stopped if a part is fitted after they've read the sheet"
    with scenarios, test_tabs {
  play(() => {
    (ann, bo, lena) = (invited("ann"), invited("bo"), invited("lena", :lead))
    tab = lena.open_tab("/sheet")
    expect tab.is_visible("Nothing inside, and nothing moved.")
    (_, flap) = fit(ann, "Clamp", 1)
    wait(3s)
    confirm_as(bo, flap)
    wait(3s)
    tab.type("Which run is it for?", "Run 1")
    tab.click("Sign the clearance")
    expect sheet_of(lena).standing_clearance is none
    expect tab.has_text(css("form"), "has changed since")
  })
}

// Work that starts and ends with every item in balance.
type Errand =
  | fetch_a_tool
  | fit_a_part
  | refit_the_model
  | take_the_model_out
  | sign_and_withdraw
  | search

// This pauses halfway, so that an open screen shows that too.
fn run_errand(errand: Errand, ann: TestClient, kim: TestClient) {
  match errand {
    :fetch_a_tool => {
      torch = ann.send(Server.items.carry_in("Torch", :tool, 1))
      wait(3s)
      take_out(ann, torch, 1)
    }
    :fit_a_part => {
      (_, flap) = fit(ann, "Clamp", 1)
      wait(3s)
      confirm_as(kim, flap)
    }
    :refit_the_model => {
      bolts = copy ann.send(Server.fixings.list())[0]
      ann.send(Server.fixings.take_off(oldest_seen_by(ann), 8))
      wait(3s)
      fin = ann.send(Server.fixings.fix(seen_by(ann, bolts.item_id), 8, "Fin"))
      confirm_as(kim, fin)
    }
    :take_the_model_out => remove_model_as(kim)
    :sign_and_withdraw => {
      _ = sign_as(kim)
      wait(3s)
      ann.send(Server.clearances.withdraw("Rattle"))
    }
    :search => {
      number = ann.send(Server.searches.open("Rattle"))
      wait(3s)
      give_up(ann, kim, number)
    }
  }
}

test "whatever changes on a lead's screen, they're stopped once before they vouch for it"
    with scenarios, test_tabs {
  set_time_limit(2m)
  job = each(Job.sign, :remove_model)
  errand = if job is :sign { each(Errand.all) } else { each(Errand.fit_a_part, :refit_the_model) }

  play(() => {
    (ann, kim, lena) = (invited("ann"), invited("kim", :lead), invited("lena", :lead))
    confirm_as(kim, fit(ann, "Sting bolt", 8).1)
    tab = lena.open_tab(job.address)
    run_errand(errand, ann, kim)
    wait(3s)
    begin(job, tab)
    expect not is_accepted(job, tab, lena) and tab.screen().contains("has changed since")
    wait(3s)
    expect is_accepted(job, tab, lena)
  })
}

test "a lead who waits at the sheet for the last tool isn't stopped" with scenarios, test_tabs {
  play(() => {
    (ann, lena) = (invited("ann"), invited("lena", :lead))
    torch = ann.send(Server.items.carry_in("Torch", :tool, 1))
    tab = lena.open_tab("/sheet")
    take_out(ann, torch, 1)
    wait(3s)
    begin(:sign, tab)
    expect is_accepted(:sign, tab, lena)
  })
}

// ## A save that waits for the network

type Holdup = offline | lost_reply

// Leaves the tab with a save that it hasn't had an answer to.
fn carry_in_a_torch(tab: BrowserTab, holdup: Holdup) {
  tab.set_network(if holdup is :offline { :offline } else { :lost_reply(1) })
  carry_in_by_form(tab, "Torch", 1)
}

test "screws aren't counted out twice while an earlier save waits" with scenarios, test_tabs {
  holdup = each(Holdup.all)
  play(() => {
    (ann, bo) = (invited("ann"), invited("bo"))
    screws = ann.send(Server.items.carry_in("M4 screw", :part, 4))
    tab = ann.open_tab("/")
    carry_in_a_torch(tab, holdup)
    tab.click("Carry out M4 screw")
    tab.type(counted_out, "2")
    take_out(bo, screws, 2)
    reconnect(tab)
    expect tab.texts(css("#loose .item-name")) == ["M4 screw", "Torch"]

    tab.click("Record as out")
    expect count_of(ann, screws).carried_out == 2
    expect tab.has_text(css("dialog"), "count has changed since")
    tab.click("Record as out")
    expect count_of(ann, screws).carried_out == 4
  })
}

test "screws aren't counted out twice while a confirmation of the same item waits"
    with scenarios, test_tabs {
  play(() => {
    (ann, bo) = (invited("ann"), invited("bo"))
    screws = ann.send(Server.items.carry_in("M4 screw", :part, 5))
    _ = bo.send(Server.fixings.fix(seen_by(bo, screws), 1, "Fin"))
    tab = ann.open_tab("/")
    tab.set_network(:offline)
    tab.click("Confirm M4 screw (1 piece)")
    tab.click("Yes, confirm")
    tab.click("Carry out M4 screw")
    tab.type(counted_out, "2")
    take_out(bo, screws, 2)
    reconnect(tab)

    tab.click("Record as out")
    expect count_of(ann, screws) == Count { carried_in: 5, carried_out: 2, confirmed: 1 }
    tab.click("Record as out")
    expect count_of(ann, screws).carried_out == 4
  })
}

test "shims aren't found or fixed twice while an earlier save waits" with scenarios, test_tabs {
  is_a_find = each(true, false)
  play(() => {
    (ann, bo) = (invited("ann"), invited("bo"))
    shims = ann.send(Server.items.carry_in("Shim", :part, 5))
    search = report(ann, shims, 2)
    tab = ann.open_tab("/")
    carry_in_a_torch(tab, :offline)
    if is_a_find {
      tab.click("Record a find for search 1")
      tab.type("How many did you find?", "1")
      tab.type("Where?", "Floor")
      find_as(bo, search, 1)
      reconnect(tab)
      tab.click("Record as found")
      expect ann.send(Server.searches.list_open()).map(it => it.search.unfound) == [1]
    } else {
      tab.click("Fix to model: Shim")
      tab.type("How many did you fix?", "2")
      tab.type("Where on the model?", "Fin")
      _ = bo.send(Server.fixings.fix(seen_by(bo, shims), 2, "Fin"))
      reconnect(tab)
      tab.click("Record as fixed")
      expect count_of(ann, shims).awaiting == 2
    }

    expect tab.has_text(css("dialog"), "count has changed since")
  })
}

// ## A session that ends

// Changes their password on another device, which ends the session in this tab.
fn end_session(tab: BrowserTab, name: Str) {
  signed_in(name).send(Server.account.change_password("a-password", "another-password"))
  expect becomes_true(1m, () => tab.is_visible("Your session has ended."))
}

fn sign_in_again(tab: BrowserTab, name: Str) {
  sign_in_by_form(tab, name, "another-password")
  wait(3s)
}

test "a lead who signs in again is stopped once for what changed meanwhile"
    with scenarios, test_tabs {
  play(() => {
    (ann, bo, lena) = (invited("ann"), invited("bo"), invited("lena", :lead))
    tab = lena.open_tab("/sheet")
    tab.type("Which run is it for?", "Run 42")
    end_session(tab, "lena")
    confirm_as(ann, fit(bo, "Clamp", 2).1)
    sign_in_again(tab, "lena")

    tab.click("Sign the clearance")
    expect last_entry(ann) == 3 and tab.has_text(css("form"), "count has changed since")
    tab.click("Sign the clearance")
    signed = ann.send(Server.clearances.certificate(1))
    expect signed.clearance.purpose == "Run 42"
    expect signed.rows.map(it => (copy it.name, it.carried_in, it.confirmed)) == [("Clamp", 2, 2)]
  })
}

test "someone whose dialog was open over a sign-in is stopped for what changed meanwhile"
    with scenarios, test_tabs {
  is_counting = each(true, false)
  play(() => {
    (ann, bo) = (invited("ann"), invited("bo"))
    screws = ann.send(Server.items.carry_in("M4 screw", :part, 4))
    tab = ann.open_tab(if is_counting { "/" } else { "/items/1" })
    if is_counting {
      tab.click("Carry out M4 screw")
      tab.type(counted_out, "2")
    } else {
      tab.click("Correct the name")
      tab.type("What should it be called?", "M5 screw")
    }

    end_session(tab, "ann")
    if is_counting { take_out(bo, screws, 2) } else { rename(bo, screws, "M6 screw") }
    as_bo_left_it = bo.send(Server.items.one(screws))
    sign_in_again(tab, "ann")

    tab.click(if is_counting { "Record as out" } else { "Record the new name" })
    expect bo.send(Server.items.one(screws)) == as_bo_left_it
  })
}

// ## A restart, and a backup that's restored

test "a lead whose sheet was open across a restart is stopped once" with scenarios, test_tabs {
  play(() => {
    lena = invited("lena", :lead)
    _ = sign_as(lena)
    tab = lena.open_tab("/sheet")
    start([])
    expect becomes_true(1m, () => tab.is_visible(restart_warning))
    wait(3s)
    begin(:sign, tab)
    expect not is_accepted(:sign, tab, lena) and tab.has_text(css("form"), "has changed since")
    wait(3s)
    expect is_accepted(:sign, tab, lena) and standing() == 2
  })
}

test "a restart stops a sending back and a check once, and each says why"
    with scenarios, test_tabs {
  play(() => {
    (ann, bo, cy) = (invited("ann"), invited("bo"), invited("cy"))
    _ = (fit(ann, "M4 screw", 4), ann.send(Server.searches.open("Rattle")))
    (his, hers) = (bo.open_tab("/"), cy.open_tab("/"))
    begin(:send_back, his)
    begin(:check, hers)
    start([])

    expect not is_accepted(:send_back, his, ann, reconnects: true)
    expect his.is_visible("The server has restarted. See what's waiting, and try again.")
    expect not is_accepted(:check, hers, ann, reconnects: true)
    expect hers.is_visible("The server has restarted. See which searches are open, and try again.")
    expect last_entry(ann) == 3
    expect is_accepted(:send_back, his, ann) and is_accepted(:check, hers, ann)
    expect last_entry(ann) == 5
  })
}

test "after a restore, a yes doesn't confirm another part" with scenarios, test_tabs {
  play(() => {
    (ann, bo) = (invited("ann"), invited("bo"))
    back_up()
    _ = fit(ann, "M4 screw", 4)
    tab = bo.open_tab("/")
    tab.click("Confirm M4 screw (4 pieces)")
    tab.set_network(:offline)
    restore()
    (probe, _) = fit(ann, "Pitot probe", 1, "Nose")
    reconnect(tab)
    expect tab.texts(css("#waiting .item-name")) == ["Pitot probe"]

    tab.click("Yes, confirm")
    expect count_of(ann, probe) == Count { carried_in: 1, awaiting: 1 }
    wait(1s)
    tab.click("Confirm Pitot probe (1 piece)")
    expect tab.is_visible("You're confirming Pitot probe (1 piece) as secure. Where: Nose.")
    tab.click("Yes, confirm")
    expect count_of(ann, probe) == Count { carried_in: 1, confirmed: 1 }
  })
}

test "after a restore, a signature doesn't go to another sheet" with scenarios, test_tabs {
  has_caught_up = each(true, false)
  play(() => {
    (ann, lena) = (invited("ann"), invited("lena", :lead))
    back_up()
    take_out(ann, ann.send(Server.items.carry_in("Torch", :tool, 1)), 1)
    tab = lena.open_tab("/sheet")
    tab.type("Which run is it for?", "Run 42")
    tab.set_network(:offline)
    restore()
    take_out(ann, ann.send(Server.items.carry_in("Hex key", :tool, 1)), 1)
    if has_caught_up { reconnect(tab) }
    expect tab.texts(css("tbody .item-name")) == [if has_caught_up { "Hex key" } else { "Torch" }]

    expect not is_accepted(:sign, tab, ann, reconnects: true)
      and tab.texts(css("tbody .item-name")) == ["Hex key"]
    expect is_accepted(:sign, tab, ann, reconnects: true)
    expect ann.send(Server.clearances.certificate(1)).rows.map(it => copy it.name) == ["Hex key"]
  })
}

// ## Every job, however the news comes

// When a screen hears of a change.
type Arrival = at_once | when_shown_again | with_a_save | with_a_sign_in | after_the_press

test "whatever the job, and however the news comes, a colleague's change stops it just once"
    with scenarios, test_tabs {
  set_time_limit(5m)

  // Nobody can edit a waiting fixing or a search, so a count doesn't stop those three.
  job = each(Job.all.filter(it => it is not :confirm | :send_back | :check))

  // No other screen can be used while one of its saves waits.
  arrival = each(Arrival.all.filter(it => it is not :with_a_save or job.address == "/"))
  play(() => {
    (ann, bo, lena) = (invited("ann"), invited("bo"), invited("lena", :lead))
    prepare(job, ann, lena)
    tab = lena.open_tab(job.address)
    if arrival is :with_a_save { carry_in_a_torch(tab, :offline) }
    begin(job, tab)
    match arrival {
      :when_shown_again => tab.hide()
      :with_a_sign_in => end_session(tab, "lena")
      :after_the_press => tab.set_network(:offline)
      :at_once | :with_a_save => {}
    }

    interfere(job, bo)
    match arrival {
      :when_shown_again => tab.show()
      :with_a_sign_in => sign_in_again(tab, "lena")
      :with_a_save => reconnect(tab)
      :at_once | :after_the_press => {}
    }

    wait(3s)
    expect not is_accepted(job, tab, ann, reconnects: true)
      and tab.screen().contains("has changed since")
    expect is_accepted(job, tab, ann, reconnects: true)
  })
}

test "nobody is stopped by their own change, or by a colleague's to something else"
    with scenarios, test_tabs {
  set_time_limit(5m)
  job = each(Job.all)
  play(() => {
    (ann, lena) = (invited("ann"), invited("lena", :lead))
    prepare(job, ann, lena)
    tab = lena.open_tab(job.address)
    begin(job, tab)
    if job is not :sign { _ = ann.send(Server.items.carry_in("Torch", :tool, 1)) }
    wait(3s)
    interfere(job, lena)
    wait(3s)
    expect is_accepted(job, tab, ann, reconnects: true)
  })
}

// The same work is done again, so each number is given out again, to something that looks the same.
test "whatever the job, a restore stops it just once" with scenarios, test_tabs {
  set_time_limit(5m)
  (job, has_caught_up) = (each(Job.all), each(true, false))
  play(() => {
    (ann, lena) = (invited("ann"), invited("lena", :lead))
    back_up()
    prepare(job, ann, lena)
    tab = lena.open_tab(job.address)
    begin(job, tab)
    tab.set_network(:offline)
    restore()
    prepare(job, ann, lena)
    if has_caught_up { reconnect(tab) }
    expect not is_accepted(job, tab, ann, reconnects: true)
    expect is_accepted(job, tab, ann, reconnects: true)
  })
}

test "a double click doesn't get past the stop" with scenarios, test_tabs {
  play(() => {
    (ann, lena) = (invited("ann"), invited("lena", :lead))
    job = each(Job.carry_out, :sign)
    prepare(job, ann, lena)
    tab = lena.open_tab(job.address)
    begin(job, tab)
    interfere(job, ann)
    wait(3s)
    before = last_entry(ann)
    tab.double_click(job.accept)
    wait(3s)
    expect last_entry(ann) == before
  })
}
