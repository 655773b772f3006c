// When a dialog that makes an entry closes.
import test_tabs { BrowserTab, css }
import server/scenarios { wait }
import ./helpers/accounts { invited }
import ./helpers/screens { counted_out, new_name, record_name }
import ./helpers/work { count_of }
import ./items
import ./main { play }

// The page lets a person leave a dialog once its save has had no answer for 30 seconds.
fn press_and_give_up(tab: BrowserTab, button: Str) {
  tab.set_network(:lost_reply(100))
  tab.click(button)
  wait(31s)
  tab.press("escape")
  expect tab.count(css("dialog")) == 0
}

test "a save that ends late closes its own dialog, even one that's been reopened, and no other"
    with scenarios, test_tabs {
  (opener, is_left_open) = each(("Carry out M4 screw", false), ("Fix to model: M4 screw", true))
  play(() => {
    ann = invited("ann")
    screws = ann.send(Server.items.carry_in("M4 screw", :part, 6))
    tab = ann.open_tab("/")
    tab.click("Carry out M4 screw")
    tab.type(counted_out, "2")
    press_and_give_up(tab, "Record as out")
    tab.click(opener)
    tab.set_network(:ok)
    wait(40s)
    expect count_of(ann, screws).out() == 2 and (tab.count(css("dialog")) == 1) == is_left_open
  })
}

test "a correction that's saved late closes its dialog, even if that's been reopened"
    with scenarios, test_tabs {
  play(() => {
    ann = invited("ann")
    tab = ann.open_tab("/items/{ann.send(Server.items.carry_in("Tourch", :tool, 1))}")
    tab.click("Correct the name")
    tab.type(new_name, "Torch")
    press_and_give_up(tab, record_name)
    tab.click("Correct the name")
    expect tab.count(css("dialog")) == 1

    tab.set_network(:ok)
    wait(40s)
    expect tab.texts(css("h1")) == ["Torch"] and tab.count(css("dialog")) == 0
  })
}
