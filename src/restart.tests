// What a start of the server does to a clearance.
import tasks
import test_tabs { css, open_tab }
import server/scenarios {
  TestClient, anonymous, becomes_true, checkpoint, kill, power_loss, send_sigterm, set_disk_fault,
  start, start_build, wait,
}
import ./clearances
import ./helpers/accounts { invited }
import ./helpers/backups { back_up, copy_folder, restore }
import ./helpers/screens { column, explanation, headline, restart_warning }
import ./helpers/work { confirm_as, fit, sign_as, standing }
import ./history
import ./items
import ./main { play }
import ./status

test "a restored backup doesn't say clear with a tool inside" with scenarios, test_tabs {
  play(() => {
    (ann, lena) = (invited("ann"), invited("lena", :lead))
    _ = sign_as(lena)
    back_up()
    _ = ann.send(Server.items.carry_in("Torque driver", :tool, 1))

    for number in 1..=2 {
      send_sigterm()
      copy_folder("backup", "copy_{number}")
      start(["DATA=copy_{number}"])
      expect standing() is none
      door = open_tab("/door")
      expect not becomes_true(5s, () => headline(door) == "Clear")
      expect ann.send(Server.history.latest()).map(it => it.action.name) == ["restarted", "signed"]
    }
  })
}

// What the log ends with when the server goes down.
type Last = nothing | confirming | signing | second_signing | withdrawal | carry_in

fn work_until(last: Last, ann: TestClient, lena: TestClient) {
  if last is :nothing { return }
  confirm_as(lena, fit(ann, "M4 screw", 4).1)
  if last is :confirming { return }
  _ = sign_as(lena)
  match last {
    :second_signing => _ = sign_as(lena)
    :withdrawal => ann.send(Server.clearances.withdraw("Rattle"))
    :carry_in => _ = ann.send(Server.items.carry_in("Hex key", :tool, 1))
    else => {}
  }
}

type Outage = stop | crash | power_cut | deploy | restore

fn come_back_from(outage: Outage, ann: TestClient) {
  match outage {
    :stop => send_sigterm()
    :crash => kill()
    :power_cut => power_loss()
    :deploy => return start_build(1, [])
    :restore => {
      back_up()
      _ = ann.send(Server.items.carry_in("Torque driver", :tool, 1))
      return restore()
    }
  }

  start([])
}

test "every start ends a clearance that stands, by one entry, and otherwise changes nothing"
    with scenarios {
  set_time_limit(2m)
  (last, outage) = (each(Last.all), each(Outage.all))
  play(() => {
    (ann, lena) = (invited("ann"), invited("lena", :lead))
    work_until(last, ann, lena)
    before = ann.send(Server.clearances.sheet())
    come_back_from(outage, ann)

    expect standing() is none
    after = ann.send(Server.clearances.sheet())
    added = if last is :signing | :second_signing { 1 } else { 0 }
    expect after.version.last_entry == before.version.last_entry + added
      and after.rows == before.rows
  })
}

// Asks for the status until it's answered, or for a second.
fn pester() {
  for _ in 0..200 {
    reply = anonymous().post_call(Server.status.current())
    expect not reply.body.contains("signed_by")
    if reply.end is :status(200) { return }
    wait(5ms)
  }
}

test "whatever fails as the server starts, nobody is told of the old clearance" with scenarios {
  set_time_limit(2m)
  play(() => {
    lena = invited("lena", :lead)
    _ = sign_as(lena)
    kill()
    simulate(() => _ = tasks.all(() => start([]), () => pester()))
    expect standing() is none and lena.send(Server.clearances.sheet()).version.last_entry == 2
  })
}

test "a full disk stops a start only if there's a clearance to end" with scenarios {
  play(() => {
    lena = invited("lena", :lead)
    kill()
    set_disk_fault(:full)
    start([])
    expect standing() is none

    set_disk_fault(:ok)
    start([])
    _ = sign_as(lena)
    kill()
    set_disk_fault(:full)
    since = checkpoint()
    start([])
    expect since.exit_codes() == [1]
    set_disk_fault(:ok)
    start([])
    expect standing() is none
  })
}

// ## Through the page

test "each screen says that a restart ended the clearance, until a lead signs again"
    with scenarios, test_tabs {
  play(() => {
    (ann, bo, lena) = (invited("ann"), invited("bo"), invited("lena", :lead))
    confirm_as(bo, fit(ann, "M4 screw", 4).1)
    _ = sign_as(lena)
    kill()
    for _ in 0..3 {
      wait(1h)
      start([])
      expect lena.send(Server.history.latest()).map(it => it.number) == [5, 4, 3, 2, 1]
    }

    tab = lena.open_tab("/clearances")
    expect column(tab, 5) == ["Ended by a restart"]
    tab.click("Clearance 1")
    expect tab.is_visible(restart_warning)
      and tab.is_visible("This ended on Mar 1, 2027, 10:00 AM.")
    expect tab.texts(css(".balance dd")) == ["4", "0", "4", "0"]
    expect tab.texts(css(".signature")) == ["lena"]
    tab.click("Tunnel")
    expect headline(tab) == "Not signed" and tab.is_visible(restart_warning)
    tab.click("Review and sign")
    expect tab.has_text(css("form"), restart_warning)

    tab.type("Which run is it for?", "Run 2")
    tab.click("Sign the clearance")
    expect headline(open_tab("/door")) == "Clear" and not tab.is_visible(restart_warning)
    expect lena.send(Server.clearances.sheet()).version.last_entry == 6
    rows = [1, 2].map(number => lena.send(Server.clearances.certificate(number)).rows)
    expect rows[0].size == 1 and rows[1] == rows[0]
    tab.click("Sheet")
    expect tab.is_visible("Signing again replaces clearance 2.")
      and not tab.is_visible(restart_warning)
  })
}

test "the log shows a restart in nobody's name, and its search and filter find it"
    with scenarios, test_tabs {
  play(() => {
    (ann, lena) = (invited("ann"), invited("lena", :lead))
    _ = sign_as(lena)
    wait(1h)
    start([])
    _ = ann.send(Server.items.carry_in("Torch", :tool, 1))
    tab = ann.open_tab("/")
    expect tab.is_visible(restart_warning)
    expect tab.texts(css(".deed")) == [
      "ann carried in Torch (1)",
      "The server restarted, which ended Clearance 1",
      "lena signed Clearance 1",
    ]

    for query in ["search=restart", "filter=action:restarted"] {
      tab.visit("/log?{query}")
      expect tab.texts(css("tbody tr > *"))
        == ["Clearance 1", "Server restarted", "", "Ended clearance 1", "", "Mar 1, 2027, 10:00 AM"]
    }
  })
}

test "a clearance that was canceled before a restart stays so" with scenarios, test_tabs {
  play(() => {
    (ann, lena) = (invited("ann"), invited("lena", :lead))
    _ = sign_as(lena)
    _ = ann.send(Server.items.carry_in("Hex key", :tool, 1))
    start([])
    tab = ann.open_tab("/log")
    expect column(tab, 2) == ["Carried in", "Signed"]
    tab.click("Clearances")
    expect column(tab, 5) == ["Canceled"]
    tab.click("Tunnel")
    expect explanation(tab) == "1 piece is loose inside." and not tab.is_visible(restart_warning)
  })
}
