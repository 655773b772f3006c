// What a start of the server does to a clearance.
import io
import tasks
import test_tabs { open_tab }
import server/scenarios {
  TestClient, anonymous, becomes_true, kill, power_loss, send_sigterm, start, start_build, wait,
}
import ./account { joined }
import ./clearances { sign_as }
import ./fixings { fit }
import ./history
import ./items
import ./main { play }
import ./people { invited }
import ./status { headline }

fn copy_folder(from: Path, to: Path) {
  io.make_folders(to)
  for entry in io.walk(from, _ => true) {
    target: Path = "{to}/{entry.name}"
    if entry.stat.kind is :folder {
      io.make_folders(target)
    } else {
      io.copy_file(entry.path, target)
    }
  }
}

fn standing() -> Int? { anonymous().send(Server.status.current()).clearance?.number }

test "a restored backup doesn't say clear with a tool inside" with scenarios, test_tabs {
  play(() => {
    (ann, (lena, _)) = (joined("ann"), invited("lena", :lead))
    _ = sign_as(lena)
    copy_folder("data", "backup")
    _ = ann.send(Server.items.carry_in("Torque driver", :tool, 1))

    for number in 1..=2 {
      send_sigterm()
      copy_folder("backup", "copy_{number}")
      start(["DATA=copy_{number}"])
      expect standing() is none
      door = open_tab("/door")
      expect not becomes_true(5s, () => headline(door) == "Clear")
      expect ann.send(Server.history.latest()).map(it => it.action.name) == ["restarted", "signed"]
    }
  })
}

// What the log ends with when the server goes down.
type Last = nothing | confirming | signing | second_signing | withdrawal | carry_in

fn work_until(last: Last, ann: TestClient, lena: TestClient) {
  if last is :nothing { return }
  lena.send(Server.fixings.confirm(fit(ann, "M4 screw", 4).1))
  if last is :confirming { return }
  _ = sign_as(lena)
  match last {
    :second_signing => _ = sign_as(lena)
    :withdrawal => ann.send(Server.clearances.withdraw("Rattle"))
    :carry_in => _ = ann.send(Server.items.carry_in("Hex key", :tool, 1))
    else => {}
  }
}

type Outage = stop | crash | power_cut | deploy | restore

fn come_back_from(outage: Outage, ann: TestClient) {
  match outage {
    :stop => send_sigterm()
    :crash => kill()
    :power_cut => power_loss()
    :deploy => return start_build(1, [])
    :restore => {
      copy_folder("data", "backup")
      _ = ann.send(Server.items.carry_in("Torque driver", :tool, 1))
      return start(["DATA=backup"])
    }
  }

  start([])
}

test "every start ends a clearance that stands, by one entry, and otherwise changes nothing"
    with scenarios {
  set_time_limit(2m)
  (last, outage) = (each(Last.all), each(Outage.all))
  play(() => {
    (ann, (lena, _)) = (joined("ann"), invited("lena", :lead))
    work_until(last, ann, lena)
    before = ann.send(Server.clearances.sheet())
    come_back_from(outage, ann)

    expect standing() is none
    after = ann.send(Server.clearances.sheet())
    added = if last is :signing | :second_signing { 1 } else { 0 }
    expect after.last_entry == before.last_entry + added and after.rows == before.rows
  })
}

// Asks for the status until it's answered, or for a second.
fn pester() {
  for _ in 0..200 {
    reply = anonymous().post_call(Server.status.current())
    expect not reply.body.contains("signed_by")
    if reply.end is :status(200) { return }
    wait(5ms)
  }
}

test "whatever fails as the server starts, nobody is told of the old clearance" with scenarios {
  set_time_limit(2m)
  play(() => {
    (lena, _) = invited("lena", :lead)
    _ = sign_as(lena)
    kill()
    simulate(() => _ = tasks.all(() => start([]), () => pester()))
    expect standing() is none and lena.send(Server.clearances.sheet()).last_entry == 2
  })
}
