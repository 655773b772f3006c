// What a start of the server does to a clearance.
import io
import test_tabs { open_tab }
import server/scenarios { TestClient, anonymous, becomes_true, send_sigterm, start }
import ../share/actions { Action }
import ./account { joined }
import ./clearances { sign_as }
import ./history
import ./items
import ./main { play }
import ./people { invited }
import ./status { headline }

fn copy_folder(from: Path, to: Path) {
  io.make_folders(to)
  for entry in io.walk(from, _ => true) {
    target: Path = "{to}/{entry.name}"
    if entry.stat.kind is :folder {
      io.make_folders(target)
    } else {
      io.copy_file(entry.path, target)
    }
  }
}

fn standing() -> Int? { anonymous().send(Server.status.current()).clearance?.number }

test "a restored backup doesn't say clear with a tool inside" with scenarios, test_tabs {
  play(() => {
    (ann, (lena, _)) = (joined("ann"), invited("lena", :lead))
    _ = sign_as(lena)
    copy_folder("data", "backup")
    _ = ann.send(Server.items.carry_in("Torque driver", :tool, 1))

    for number in 1..=2 {
      send_sigterm()
      copy_folder("backup", "copy_{number}")
      start(["DATA=copy_{number}"])
      expect standing() is none
      door = open_tab("/door")
      expect not becomes_true(5s, () => headline(door) == "Clear")
      expect ann.send(Server.history.latest()).map(it => it.action.name) == ["restarted", "signed"]
    }
  })
}
