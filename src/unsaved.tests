// What an entry that can't be saved does to a clearance.
import test_tabs { BrowserTab, open_tab }
import server/scenarios { TestClient, anonymous, becomes_true, set_disk_fault, wait }
import ./account { joined }
import ./clearances { sign_as }
import ./items { take_out }
import ./main { play }
import ./people { invited }
import ./status { headline }

// Every screen that can say that clearance 1 stands, with the door's first.
fn open_screens(reader: TestClient) -> List<BrowserTab> {
  [open_tab("/door"), open_tab("/")]
    + ["/", "/clearances", "/clearances/1"].map(address => reader.open_tab(address))
}

fn says_clear(tab: BrowserTab) -> Bool { tab.is_visible("Clear") or tab.is_visible("Stands") }

test "with the disk full, a carry-in that's refused still ends the clearance"
    with scenarios, test_tabs {
  set_time_limit(2m)
  play(() => {
    (ann, (lena, _), (guest, _)) =
      (joined("ann"), invited("lena", :lead), invited("guest", :observer))
    _ = sign_as(lena)
    (screens, tab) = (open_screens(guest), ann.open_tab("/"))
    set_disk_fault(:full)
    for outsider in [copy guest, anonymous()] {
      expect outsider.send(Server.clearances.withdraw("Mischief")) fails _
    }

    wait(10s)
    expect screens.all(says_clear)

    tab.type("What are you taking in?", "Torch")
    tab.type("How many", "1")
    tab.click("Carry in")
    wait(10s)
    expect not screens.any(says_clear) and not says_clear(tab)
    expect becomes_true(1m, () => tab.screen().contains("no room to save that"))

    set_disk_fault(:ok)
    wait(10m)
    expect not screens.any(says_clear) and not says_clear(tab)
    take_out(ann, ann.send(Server.items.carry_in("Torch", :tool, 1)), 1)
    expect sign_as(lena) == 2
    expect becomes_true(5s, () => headline(screens[0]) == "Clear")
  })
}
