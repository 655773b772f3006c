// What a dialog that makes an entry says of a blank field, and when it closes.
import test_tabs { BrowserTab, css }
import server/scenarios { wait }
import ./helpers/accounts { invited }
import ./helpers/screens { counted_out, new_name, record_name }
import ./helpers/work { count_of, scatter }
import ./items
import ./main { play }

const say_where = "Say where it is, in up to 120 characters."

test "a field that's left blank in a dialog says what it needs" with scenarios, test_tabs {
  (address, opener, button, message) = each(
    ("/", "Fix to model: M4 screw", "Record as fixed", say_where),
    ("/", "Report missing: M4 screw", "Record as missing", "Say why, in up to 200 characters."),
    ("/items/1", "Record a turning up", "Record as loose", say_where),
  )

  play(() => {
    ann = invited("ann")
    scatter(ann, invited("lena", :lead), 2)
    tab = ann.open_tab(address)
    tab.click(opener)
    tab.click(button)
    expect tab.texts(css("dialog .field-error")) == ["This is required.", message]
  })
}

// The page lets a person leave a dialog once its save has had no answer for 30 seconds.
fn press_and_give_up(tab: BrowserTab, button: Str) {
  tab.set_network(:lost_reply(100))
  tab.click(button)
  wait(31s)
  tab.press("escape")
  expect tab.count(css("dialog")) == 0
}

test "a save that ends late closes its own dialog, even one that's been reopened, and no other"
    with scenarios, test_tabs {
  (opener, is_left_open) = each(("Carry out M4 screw", false), ("Fix to model: M4 screw", true))
  play(() => {
    ann = invited("ann")
    screws = ann.send(Server.items.carry_in("M4 screw", :part, 6))
    tab = ann.open_tab("/")
    tab.click("Carry out M4 screw")
    tab.type(counted_out, "2")
    press_and_give_up(tab, "Record as out")
    tab.click(opener)
    tab.set_network(:ok)
    wait(40s)
    expect count_of(ann, screws).out() == 2 and (tab.count(css("dialog")) == 1) == is_left_open
  })
}

test "a correction that's saved late closes its dialog, even if that's been reopened"
    with scenarios, test_tabs {
  play(() => {
    ann = invited("ann")
    tab = ann.open_tab("/items/{ann.send(Server.items.carry_in("Tourch", :tool, 1))}")
    tab.click("Correct the name")
    tab.type(new_name, "Torch")
    press_and_give_up(tab, record_name)
    tab.click("Correct the name")
    expect tab.count(css("dialog")) == 1

    tab.set_network(:ok)
    wait(40s)
    expect tab.texts(css("h1")) == ["Torch"] and tab.count(css("dialog")) == 0
  })
}
