// What an entry that can't be saved does to a clearance.
import calls { Seen }
import test_tabs { BrowserTab, open_tab }
import server/scenarios { Reply, TestClient, anonymous, becomes_true, set_disk_fault, wait }
import ./account { joined, signed_in }
import ./clearances { sign_as }
import ./fixings { confirm_as, oldest_seen_by }
import ./items { seen_by, take_out }
import ./main { play }
import ./people { invited }
import ./searches { give_up, lose_screws }
import ./status { headline }

// Every screen that can say that clearance 1 stands, with the door's first.
fn open_screens(reader: TestClient) -> List<BrowserTab> {
  [open_tab("/door"), open_tab("/")]
    + ["/", "/clearances", "/clearances/1"].map(address => reader.open_tab(address))
}

fn says_clear(tab: BrowserTab) -> Bool { tab.is_visible("Clear") or tab.is_visible("Stands") }

test "with the disk full, a carry-in that's refused still ends the clearance"
    with scenarios, test_tabs {
  set_time_limit(2m)
  play(() => {
    (ann, (lena, _), (guest, _)) =
      (joined("ann"), invited("lena", :lead), invited("guest", :observer))
    _ = sign_as(lena)
    (screens, tab) = (open_screens(guest), ann.open_tab("/"))
    set_disk_fault(:full)
    for outsider in [copy guest, anonymous()] {
      expect outsider.send(Server.clearances.withdraw("Mischief")) fails _
    }

    wait(10s)
    expect screens.all(says_clear)

    tab.type("What are you taking in?", "Torch")
    tab.type("How many", "1")
    tab.click("Carry in")
    wait(10s)
    expect not screens.any(says_clear) and not says_clear(tab)
    expect becomes_true(1m, () => tab.screen().contains("no room to save that"))

    set_disk_fault(:ok)
    wait(10m)
    expect not screens.any(says_clear) and not says_clear(tab)
    take_out(ann, ann.send(Server.items.carry_in("Torch", :tool, 1)), 1)
    expect sign_as(lena) == 2
    expect becomes_true(5s, () => headline(screens[0]) == "Clear")
  })
}

// Every entry that can be made while a clearance stands.
type Attempt =
  | carry_in
  | still_inside
  | turned_up
  | correct_name
  | take_off
  | remove_model
  | open_a_search
  | withdraw
  | sign_again

// Signs clearance 1, for screws that are out, not found and on the model.
fn clear_with_screws(technician: TestClient, lead: TestClient) {
  screws = lose_screws(technician, brought: 3, out: 1, missing: 1)
  give_up(technician, lead, 1)
  confirm_as(lead, technician.send(Server.fixings.fix(seen_by(technician, screws), 1, "Fin")))
  _ = sign_as(lead)
}

fn make(attempt: Attempt, person: TestClient, reader: TestClient) -> Reply {
  screws = seen_by(reader, 1)
  match attempt {
    :carry_in => person.post_call(Server.items.carry_in("Torch", :tool, 1))
    :still_inside => person.post_call(Server.items.report_still_inside(screws, 1, ""))
    :turned_up => person.post_call(Server.items.report_turned_up(screws, 1, "Fan"))
    :correct_name => person.post_call(Server.items.correct_name(screws, "M5 screw"))
    :take_off => person.post_call(Server.fixings.take_off(oldest_seen_by(reader), 1))
    :remove_model =>
      person.post_call(Server.fixings.remove_model(Seen.of(reader.send(Server.fixings.list()))))
    :open_a_search => person.post_call(Server.searches.open("Rattle"))
    :withdraw => person.post_call(Server.clearances.withdraw("Rattle"))
    :sign_again => person.post_call(
      Server.clearances.sign(Seen.of(reader.send(Server.clearances.sheet()).version), "Run 2")
    )
  }
}

// Once a sync has failed, the store turns everyone away alike, before it asks who they are.
fn break_disk(is_full: Bool) {
  if is_full { set_disk_fault(:full) } else { set_disk_fault(:error) }
}

test "whichever entry can't be saved, and for whatever reason, that clearance never stands again"
    with scenarios, test_tabs {
  set_time_limit(5m)
  (attempt, is_full) = (each(Attempt.all), each(true, false))
  play(() => {
    (ann, (lena, _)) = (joined("ann"), invited("lena", :lead))
    clear_with_screws(ann, lena)
    door = open_tab("/door")
    expect becomes_true(3s, () => says_clear(door))
    break_disk(is_full)
    expect make(attempt, lena, ann).status() >= 500
    wait(10s)
    expect not says_clear(door)
    door.reload()
    expect not becomes_true(5s, () => says_clear(door))

    set_disk_fault(:ok)
    expect not becomes_true(10s, () => says_clear(door))
    expect sign_as(lena) == 2 and becomes_true(5s, () => says_clear(door))
  })
}

test "nobody outside the crew ends a clearance that way, and nor does a save that's no entry"
    with scenarios, test_tabs {
  set_time_limit(2m)
  is_full = each(true, false)
  play(() => {
    (ann, (lena, _), (guest, _)) =
      (joined("ann"), invited("lena", :lead), invited("guest", :observer))
    ((leaver, leaver_id), admin) = (invited("cy"), signed_in("admin"))
    admin.send(Server.people.set_disabled(leaver_id, true))
    clear_with_screws(ann, lena)
    door = open_tab("/door")
    break_disk(is_full)
    expect ann.post_call(Server.account.change_password("a-password", "a-new-password")).status()
      >= 500
    expect admin.post_call(Server.people.invite("di", "di@example.com", :lead)).status() >= 500
    for outsider in [guest, admin, leaver, anonymous()] {
      for attempt in Attempt.all { expect make(attempt, outsider, ann).status() >= 400 }
    }

    expect not becomes_true(15s, () => not says_clear(door))
    set_disk_fault(:ok)
    expect not becomes_true(15s, () => not says_clear(door))
  })
}
