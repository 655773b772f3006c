// Nobody counts, confirms or signs for something that has changed since it was shown, without being
// stopped once.
import test_tabs { BrowserTab, css }
import server/scenarios { TestClient, becomes_true, wait }
import ../share/count { Count }
import ./account
import ./clearances
import ./fixings
import ./helpers/accounts { invited, sign_in_by_form, signed_in }
import ./helpers/backups { back_up, restore }
import ./helpers/screens { carry_in_by_form, counted_out }
import ./helpers/work {
  confirm_as, count_of, find_as, fit, last_entry, oldest_seen_by, rename, report, scatter, seen_by,
  take_out,
}
import ./items
import ./main { play }
import ./searches

// ## A save that waits for the network

type Holdup = offline | lost_reply

// Leaves the tab with a save that it hasn't had an answer to.
fn carry_in_a_torch(tab: BrowserTab, holdup: Holdup) {
  tab.set_network(if holdup is :offline { :offline } else { :lost_reply(1) })
  carry_in_by_form(tab, "Torch", 1)
}

fn reconnect(tab: BrowserTab) {
  tab.set_network(:ok)
  wait(8s)
}

test "screws aren't counted out twice while an earlier save waits" with scenarios, test_tabs {
  holdup = each(Holdup.all)
  play(() => {
    (ann, bo) = (invited("ann"), invited("bo"))
    screws = ann.send(Server.items.carry_in("M4 screw", :part, 4))
    tab = ann.open_tab("/")
    carry_in_a_torch(tab, holdup)
    tab.click("Carry out M4 screw")
    tab.type(counted_out, "2")
    take_out(bo, screws, 2)
    reconnect(tab)
    expect tab.texts(css("#loose .item-name")) == ["M4 screw", "Torch"]

    tab.click("Record as out")
    expect count_of(ann, screws).carried_out == 2
    expect tab.has_text(css("dialog"), "count has changed since")
    tab.click("Record as out")
    expect count_of(ann, screws).carried_out == 4
  })
}

test "nor while a confirmation waits, even of the same item" with scenarios, test_tabs {
  play(() => {
    (ann, bo) = (invited("ann"), invited("bo"))
    screws = ann.send(Server.items.carry_in("M4 screw", :part, 5))
    _ = bo.send(Server.fixings.fix(seen_by(bo, screws), 1, "Fin"))
    tab = ann.open_tab("/")
    tab.set_network(:offline)
    tab.click("Confirm M4 screw (1 piece)")
    tab.click("Yes, confirm")
    tab.click("Carry out M4 screw")
    tab.type(counted_out, "2")
    take_out(bo, screws, 2)
    reconnect(tab)

    tab.click("Record as out")
    expect count_of(ann, screws) == Count { carried_in: 5, carried_out: 2, confirmed: 1 }
    tab.click("Record as out")
    expect count_of(ann, screws).carried_out == 4
  })
}

test "nor are shims found or fixed twice" with scenarios, test_tabs {
  is_a_find = each(true, false)
  play(() => {
    (ann, bo) = (invited("ann"), invited("bo"))
    shims = ann.send(Server.items.carry_in("Shim", :part, 5))
    search = report(ann, shims, 2)
    tab = ann.open_tab("/")
    carry_in_a_torch(tab, :offline)
    if is_a_find {
      tab.click("Record a find for search 1")
      tab.type("How many did you find?", "1")
      tab.type("Where?", "Floor")
      find_as(bo, search, 1)
      reconnect(tab)
      tab.click("Record as found")
      expect ann.send(Server.searches.list_open()).map(it => it.search.unfound) == [1]
    } else {
      tab.click("Fix to model: Shim")
      tab.type("How many did you fix?", "2")
      tab.type("Where on the model?", "Fin")
      _ = bo.send(Server.fixings.fix(seen_by(bo, shims), 2, "Fin"))
      reconnect(tab)
      tab.click("Record as fixed")
      expect count_of(ann, shims).awaiting == 2
    }

    expect tab.has_text(css("dialog"), "count has changed since")
  })
}

// ## A session that ends

// Changes their password on another device, which ends the session in this tab.
fn end_session(tab: BrowserTab, name: Str) {
  signed_in(name).send(Server.account.change_password("a-password", "another-password"))
  expect becomes_true(1m, () => tab.is_visible("Your session has ended."))
}

fn sign_in_again(tab: BrowserTab, name: Str) {
  sign_in_by_form(tab, name, "another-password")
  wait(3s)
}

test "a lead who signs in again is stopped once for what changed meanwhile"
    with scenarios, test_tabs {
  play(() => {
    (ann, bo, lena) = (invited("ann"), invited("bo"), invited("lena", :lead))
    tab = lena.open_tab("/sheet")
    tab.type("Which run is it for?", "Run 42")
    end_session(tab, "lena")
    confirm_as(ann, fit(bo, "Clamp", 2).1)
    sign_in_again(tab, "lena")

    tab.click("Sign the clearance")
    expect last_entry(ann) == 3 and tab.has_text(css("form"), "count has changed since")
    tab.click("Sign the clearance")
    signed = ann.send(Server.clearances.certificate(1))
    expect signed.clearance.purpose == "Run 42"
    expect signed.rows.map(it => (copy it.name, it.carried_in, it.confirmed)) == [("Clamp", 2, 2)]
  })
}

test "so is someone whose dialog was open over a sign-in" with scenarios, test_tabs {
  is_counting = each(true, false)
  play(() => {
    (ann, bo) = (invited("ann"), invited("bo"))
    screws = ann.send(Server.items.carry_in("M4 screw", :part, 4))
    tab = ann.open_tab(if is_counting { "/" } else { "/items/1" })
    if is_counting {
      tab.click("Carry out M4 screw")
      tab.type(counted_out, "2")
    } else {
      tab.click("Correct the name")
      tab.type("What should it be called?", "M5 screw")
    }

    end_session(tab, "ann")
    if is_counting { take_out(bo, screws, 2) } else { rename(bo, screws, "M6 screw") }
    as_bo_left_it = bo.send(Server.items.one(screws))
    sign_in_again(tab, "ann")

    tab.click(if is_counting { "Record as out" } else { "Record the new name" })
    expect bo.send(Server.items.one(screws)) == as_bo_left_it
  })
}

// ## A backup that's restored

test "after a restore, a yes doesn't confirm another part" with scenarios, test_tabs {
  play(() => {
    (ann, bo) = (invited("ann"), invited("bo"))
    back_up()
    _ = fit(ann, "M4 screw", 4)
    tab = bo.open_tab("/")
    tab.click("Confirm M4 screw (4 pieces)")
    tab.set_network(:offline)
    restore()
    (probe, _) = fit(ann, "Pitot probe", 1, "Nose")
    reconnect(tab)
    expect tab.texts(css("#waiting .item-name")) == ["Pitot probe"]

    tab.click("Yes, confirm")
    expect count_of(ann, probe) == Count { carried_in: 1, awaiting: 1 }
    wait(1s)
    tab.click("Confirm Pitot probe (1 piece)")
    expect tab.is_visible("You're confirming Pitot probe (1 piece) as secure. Where: Nose.")
    tab.click("Yes, confirm")
    expect count_of(ann, probe) == Count { carried_in: 1, confirmed: 1 }
  })
}

test "nor does a signature go to another sheet" with scenarios, test_tabs {
  has_caught_up = each(true, false)
  play(() => {
    (ann, lena) = (invited("ann"), invited("lena", :lead))
    back_up()
    take_out(ann, ann.send(Server.items.carry_in("Torch", :tool, 1)), 1)
    tab = lena.open_tab("/sheet")
    tab.type("Which run is it for?", "Run 42")
    tab.set_network(:offline)
    restore()
    take_out(ann, ann.send(Server.items.carry_in("Hex key", :tool, 1)), 1)
    if has_caught_up { reconnect(tab) }
    expect tab.texts(css("tbody .item-name")) == [if has_caught_up { "Hex key" } else { "Torch" }]

    expect not is_accepted(:sign, tab, ann) and tab.texts(css("tbody .item-name")) == ["Hex key"]
    expect is_accepted(:sign, tab, ann)
    expect ann.send(Server.clearances.certificate(1)).rows.map(it => copy it.name) == ["Hex key"]
  })
}

// ## Every job, however the news comes

table Job      | address: Str | opener: Str                     | accept: Str {
  carry_out    | "/"          | "Carry out M4 screw"            | "Record as out"
  fix          | "/"          | "Fix to model: M4 screw"        | "Record as fixed"
  report       | "/"          | "Report missing: M4 screw"      | "Record as missing"
  find         | "/"          | "Record a find for search 2"    | "Record as found"
  close        | "/"          | "Close search 2"                | "Close it"
  still_inside | "/items/1"   | "Correct a carry-out"           | "Record as loose"
  turned_up    | "/items/1"   | "Record a turning up"           | "Record as loose"
  correct_name | "/items/1"   | "Correct the name"              | "Record the new name"
  take_off     | "/model"     | "Take off M4 screw, Port flap"  | "Record as loose"
  remove_model | "/model"     | "Take the model out"            | "Yes, with everything on it"
  sign         | "/sheet"     | ""                              | "Sign the clearance"
  confirm      | "/"          | "Confirm M4 screw (4 pieces)"   | "Yes, confirm"
  send_back    | "/"          | "Send back M4 screw (4 pieces)" | "Mark as loose"
  check        | "/"          | "Fan"                           | "Yes, I've checked it"
}

// Leaves the tunnel so that a lead can do the job.
fn prepare(job: Job, technician: TestClient, lead: TestClient) {
  match job {
    :sign => take_out(technician, technician.send(Server.items.carry_in("Pen", :tool, 1)), 1)
    :remove_model => confirm_as(lead, fit(technician, "M4 screw", 4).1)
    else => scatter(technician, lead, 4)
  }

  if job is :check { _ = technician.send(Server.searches.open("Rattle")) }
}

// Does all of the job but its last press.
fn begin(job: Job, tab: BrowserTab) {
  if job.opener != "" { tab.click(job.opener) }
  for (name, text) in [
    ("quantity", "1"),
    ("location", "Nose"),
    ("reason", "Miscounted"),
    ("name", "M5 screw"),
    ("purpose", "Run 42"),
  ] {
    field = css("{if job is :sign { "form" } else { "dialog" }} input[name={name}]")
    if tab.count(field) > 0 { tab.type(field, text) }
  }
}

// Changes what the job is about, and leaves it possible.
fn interfere(job: Job, person: TestClient) {
  match job {
    :sign => rename(person, 1, "Pencil")
    :remove_model => person.send(Server.fixings.take_off(oldest_seen_by(person), 1))
    else => take_out(person, 1, 1)
  }
}

// Makes the job's last press, and returns whether that made an entry.
fn is_accepted(job: Job, tab: BrowserTab, witness: TestClient) -> Bool {
  before = last_entry(witness)
  if not tab.is_visible(job.accept) { tab.click(job.opener) }  // A question closes once answered.
  tab.click(job.accept)
  reconnect(tab)
  last_entry(witness) > before
}

// When a screen hears of a change.
type Arrival = at_once | when_shown_again | with_a_save | with_a_sign_in | after_the_press

test "whatever the job, and however the news comes, a colleague's change stops it just once"
    with scenarios, test_tabs {
  set_time_limit(5m)

  // Nobody can edit a waiting fixing or a search, so a count doesn't stop those three.
  job = each(Job.all.filter(it => it is not :confirm | :send_back | :check))

  // No other screen can be used while one of its saves waits.
  arrival = each(Arrival.all.filter(it => it is not :with_a_save or job.address == "/"))
  play(() => {
    (ann, bo, lena) = (invited("ann"), invited("bo"), invited("lena", :lead))
    prepare(job, ann, lena)
    tab = lena.open_tab(job.address)
    if arrival is :with_a_save { carry_in_a_torch(tab, :offline) }
    begin(job, tab)
    match arrival {
      :when_shown_again => tab.hide()
      :with_a_sign_in => end_session(tab, "lena")
      :after_the_press => tab.set_network(:offline)
      :at_once | :with_a_save => {}
    }

    interfere(job, bo)
    match arrival {
      :when_shown_again => tab.show()
      :with_a_sign_in => sign_in_again(tab, "lena")
      :with_a_save => reconnect(tab)
      :at_once | :after_the_press => {}
    }

    wait(3s)
    expect not is_accepted(job, tab, ann) and tab.screen().contains("has changed since")
    expect is_accepted(job, tab, ann)
  })
}

test "nobody is stopped by their own change, or by a colleague's to something else"
    with scenarios, test_tabs {
  set_time_limit(5m)
  job = each(Job.all)
  play(() => {
    (ann, lena) = (invited("ann"), invited("lena", :lead))
    prepare(job, ann, lena)
    tab = lena.open_tab(job.address)
    begin(job, tab)
    if job is not :sign { _ = ann.send(Server.items.carry_in("Torch", :tool, 1)) }
    wait(3s)
    interfere(job, lena)
    wait(3s)
    expect is_accepted(job, tab, ann)
  })
}

// The same work is done again, so each number is given out again, to something that looks the same.
test "whatever the job, a restore stops it just once" with scenarios, test_tabs {
  set_time_limit(5m)
  (job, has_caught_up) = (each(Job.all), each(true, false))
  play(() => {
    (ann, lena) = (invited("ann"), invited("lena", :lead))
    back_up()
    prepare(job, ann, lena)
    tab = lena.open_tab(job.address)
    begin(job, tab)
    tab.set_network(:offline)
    restore()
    prepare(job, ann, lena)
    if has_caught_up { reconnect(tab) }
    expect not is_accepted(job, tab, ann)
    expect is_accepted(job, tab, ann)
  })
}

test "a double click doesn't get past the stop" with scenarios, test_tabs {
  play(() => {
    (ann, lena) = (invited("ann"), invited("lena", :lead))
    job = each(Job.carry_out, :sign)
    prepare(job, ann, lena)
    tab = lena.open_tab(job.address)
    begin(job, tab)
    interfere(job, ann)
    wait(3s)
    before = last_entry(ann)
    tab.double_click(job.accept)
    wait(3s)
    expect last_entry(ann) == before
  })
}
