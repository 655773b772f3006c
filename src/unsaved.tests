// What an entry that can't be saved does to a clearance.
import calls { Seen }
import tasks
import test_tabs { BrowserTab, css, open_tab }
import server/scenarios {
  Reply, TestClient, anonymous, becomes_true, kill, send_sigterm, set_disk_fault, start, wait,
}
import ./account
import ./clearances
import ./fixings
import ./helpers/accounts { id_of, invited, signed_in }
import ./helpers/screens { carry_in_by_form, column, explanation, headline }
import ./helpers/work {
  confirm_as, give_up, last_entry, lose_screws, oldest_seen_by, seen_by, sign_as, take_out,
}
import ./history
import ./items
import ./main { play }
import ./people
import ./searches

// Every screen that can say that clearance 1 stands, with the door's first.
fn open_screens(reader: TestClient) -> List<BrowserTab> {
  [open_tab("/door"), open_tab("/")]
    + ["/", "/clearances", "/clearances/1"].map(address => reader.open_tab(address))
}

fn says_clear(tab: BrowserTab) -> Bool { tab.is_visible("Clear") or tab.is_visible("Stands") }

test "with the disk full, a carry-in that's refused still ends the clearance"
    with scenarios, test_tabs {
  set_time_limit(5m)
  play(() => {
    (ann, lena, guest) = (invited("ann"), invited("lena", :lead), invited("guest", :observer))
    _ = sign_as(lena)
    (screens, tab) = (open_screens(guest), ann.open_tab("/"))
    set_disk_fault(:full)
    for outsider in [copy guest, anonymous()] {
      expect outsider.send(Server.clearances.withdraw("Mischief")) fails _
    }

    wait(10s)
    expect screens.all(says_clear)

    carry_in_by_form(tab, "Torch", 1)
    wait(10s)
    expect not screens.any(says_clear) and not says_clear(tab)
    expect becomes_true(1m, () => tab.screen().contains("no room to save that"))

    set_disk_fault(:ok)
    expect not becomes_true(5s, () => screens.any(says_clear))

    // Only the door stays in view for so long, since each screen's questions slow the test.
    for other in screens[1..] + [tab] { other.hide() }
    wait(10m)
    for other in screens[1..] + [tab] { other.show() }
    wait(3s)
    expect not screens.any(says_clear) and not says_clear(tab)
    take_out(ann, ann.send(Server.items.carry_in("Torch", :tool, 1)), 1)
    expect sign_as(lena) == 2
    expect becomes_true(5s, () => headline(screens[0]) == "Clear")
  })
}

// Every entry that can be made while a clearance stands.
type Attempt =
  | carry_in
  | still_inside
  | turned_up
  | correct_name
  | take_off
  | remove_model
  | open_a_search
  | withdraw
  | sign_again

// Signs clearance 1, for screws that are out, not found and on the model.
fn clear_with_screws(technician: TestClient, lead: TestClient) {
  screws = lose_screws(technician, brought: 3, out: 1, missing: 1)
  give_up(technician, lead, 1)
  confirm_as(lead, technician.send(Server.fixings.fix(seen_by(technician, screws), 1, "Fin")))
  _ = sign_as(lead)
}

fn make(attempt: Attempt, person: TestClient, reader: TestClient) -> Reply {
  screws = seen_by(reader, 1)
  match attempt {
    :carry_in => person.post_call(Server.items.carry_in("Torch", :tool, 1))
    :still_inside => person.post_call(Server.items.report_still_inside(screws, 1, ""))
    :turned_up => person.post_call(Server.items.report_turned_up(screws, 1, "Fan"))
    :correct_name => person.post_call(Server.items.correct_name(screws, "M5 screw"))
    :take_off => person.post_call(Server.fixings.take_off(oldest_seen_by(reader), 1))
    :remove_model =>
      person.post_call(Server.fixings.remove_model(Seen.of(reader.send(Server.fixings.list()))))
    :open_a_search => person.post_call(Server.searches.open("Rattle"))
    :withdraw => person.post_call(Server.clearances.withdraw("Rattle"))
    :sign_again => person.post_call(
      Server.clearances.sign(Seen.of(reader.send(Server.clearances.sheet()).version), "Run 2")
    )
  }
}

// Once a sync has failed, the store turns everyone away alike, before it asks who they are.
fn break_disk(is_full: Bool) {
  if is_full { set_disk_fault(:full) } else { set_disk_fault(:error) }
}

test "whichever entry can't be saved, and for whatever reason, that clearance never stands again"
    with scenarios, test_tabs {
  set_time_limit(5m)
  (attempt, is_full) = (each(Attempt.all), each(true, false))
  play(() => {
    (ann, lena) = (invited("ann"), invited("lena", :lead))
    clear_with_screws(ann, lena)
    door = open_tab("/door")
    expect becomes_true(3s, () => says_clear(door))
    break_disk(is_full)
    expect make(attempt, lena, ann).status() >= 500
    wait(10s)
    expect not says_clear(door)
    door.reload()
    expect not becomes_true(5s, () => says_clear(door))

    set_disk_fault(:ok)
    expect not becomes_true(10s, () => says_clear(door))
    expect sign_as(lena) == 2 and becomes_true(5s, () => says_clear(door))
  })
}

test "a withdrawal that meets a hanging disk doesn't leave the door saying clear"
    with scenarios, test_tabs {
  play(() => {
    (ann, lena, guest) = (invited("ann"), invited("lena", :lead), invited("guest", :observer))
    _ = sign_as(lena)
    (door, is_crew) = (open_tab("/door"), each(true, false))
    tab = ann.open_tab("/")
    expect becomes_true(3s, () => says_clear(door))
    set_disk_fault(:slow(25s))
    if is_crew {
      tab.click("Withdraw clearance")
      tab.type("Why?", "Rattle")
      tab.click("Withdraw it")
    } else {
      _ = guest.post_call(Server.clearances.withdraw("Mischief"))
    }

    wait(10s)
    expect not becomes_true(20s, () => says_clear(door) == is_crew)
  })
}

test "a bad disk ends no clearance for an outsider's try, or for a save that's no entry"
    with scenarios, test_tabs {
  set_time_limit(2m)
  is_full = each(true, false)
  play(() => {
    (ann, lena, guest) = (invited("ann"), invited("lena", :lead), invited("guest", :observer))
    (leaver, admin) = (invited("cy"), signed_in("admin"))
    admin.send(Server.people.set_disabled(id_of(admin, "cy"), true))
    clear_with_screws(ann, lena)
    door = open_tab("/door")
    break_disk(is_full)
    expect ann.post_call(Server.account.change_password("a-password", "a-new-password")).status()
      >= 500
    expect admin.post_call(Server.people.invite("di", "di@example.com", :lead)).status() >= 500
    for outsider in [guest, admin, leaver, anonymous()] {
      for attempt in Attempt.all { expect make(attempt, outsider, ann).status() >= 400 }
    }

    expect not becomes_true(15s, () => not says_clear(door))
    set_disk_fault(:ok)
    expect not becomes_true(15s, () => not says_clear(door))
  })
}

test "an entry that can't be saved while no clearance stands doesn't end the next one"
    with scenarios, test_tabs {
  play(() => {
    (ann, lena, door) = (invited("ann"), invited("lena", :lead), open_tab("/door"))
    set_disk_fault(:full)
    expect ann.post_call(Server.items.carry_in("Torch", :tool, 1)).status() == 507
    wait(10s)
    expect headline(door) == "Not signed"

    set_disk_fault(:ok)
    wait(3s)
    expect last_entry(ann) == 0
    _ = sign_as(lena)
    wait(1m)
    expect headline(door) == "Clear" and last_entry(ann) == 1
  })
}

test "a refusal that's for the person to put right ends no clearance" with scenarios, test_tabs {
  play(() => {
    (ann, lena) = (invited("ann"), invited("lena", :lead))
    clear_with_screws(ann, lena)
    expect take_out(ann, 1, 1) fails e and e.kind is :invalid
    expect sign_as(ann) fails e and e.kind is :forbidden
    wait(3s)
    expect says_clear(open_tab("/door"))
  })
}

test "a slow disk or a bad network doesn't end the clearance that's being signed"
    with scenarios, test_tabs {
  set_time_limit(2m)
  (delay, trouble) = (each(0s, 3s), each(0..=5))
  play(() => {
    lena = invited("lena", :lead)
    tab = lena.open_tab("/sheet")
    tab.type("Which run is it for?", "Run 1")
    set_disk_fault(:slow(delay))
    match trouble {
      0 => tab.set_network(:lost_reply(1))
      1 => tab.set_network(:late_reply(5s))
      2 => tab.set_network(:late_request(5s))
      3 => tab.set_network(:repeat(5s))
      else => {}
    }

    tab.click("Sign the clearance")
    if trouble == 4 { tab.close() }
    wait(20s)
    expect lena.send(Server.history.latest()).map(it => it.action.name) == ["signed"]
    expect says_clear(open_tab("/door"))
  })
}

const warning = "Clearance 1 ended when an entry couldn't be saved. Ask the crew what's missing from the log before signing again."

test "each time that a full disk ends a clearance, the screens say why" with scenarios, test_tabs {
  play(() => {
    (ann, lena) = (invited("ann"), invited("lena", :lead))
    door = open_tab("/door")
    for _ in 1..=2 {
      _ = sign_as(lena)
      expect becomes_true(3s, () => says_clear(door))
      set_disk_fault(:full)
      expect ann.post_call(Server.clearances.withdraw("Rattle")).status() == 507
      expect becomes_true(3s, () => headline(door) == "Status unknown")
      expect explanation(door)
        .starts_with("Someone made an entry that the server hasn't been able to save.")
      set_disk_fault(:ok)
      expect becomes_true(3s, () => headline(door) == "Not signed")
    }

    tab = lena.open_tab("/")
    expect tab.texts(css(".deed"))[2]
      == "The server couldn't save an entry, which ended Clearance 1"
    tab.click("Review and sign")
    expect tab.has_text(css("form"), warning.replace("1", "2"))
    tab.visit("/clearances/1")
    expect tab.is_visible("Ended by an unsaved entry") and tab.is_visible(warning)
    tab.visit("/log?filter=action:unsaved")
    expect column(tab, 1) == ["Clearance 2", "Clearance 1"] and column(tab, 5) == ["", ""]
  })
}

test "a server that stops before it has room still ends the clearance" with scenarios {
  play(() => {
    lena = invited("lena", :lead)
    _ = sign_as(lena)
    set_disk_fault(:full)
    expect lena.post_call(Server.clearances.withdraw("Rattle")).status() == 507
    if each(true, false) { kill() } else { send_sigterm() }
    set_disk_fault(:ok)
    start([])
    expect lena.send(Server.history.latest()).map(it => it.action.name) == ["restarted", "signed"]
  })
}

test "however many meet a full disk at once, the clearance is ended once, and the next one stands"
    with scenarios {
  play(() => {
    (crew, lena) = (["ann", "bo", "cy"].map(name => invited(name)), invited("lena", :lead))
    _ = sign_as(lena)
    simulate(only: [], () => {
      set_disk_fault(:full)
      replies = tasks.map(crew, person => person.post_call(Server.searches.open("Rattle")))
      expect replies.all(reply => reply.status() == 507)
      set_disk_fault(:ok)
      wait(2s)
    })

    expect sign_as(lena) == 2
    wait(5s)
    expect lena.send(Server.history.latest()).map(it => it.action.name)
      == ["signed", "unsaved", "signed"]
  })
}
