import test_tabs { css }
import server/scenarios { wait }
import ./helpers/accounts { invited }
import ./helpers/screens { column }
import ./helpers/work { confirm_as, fit, sign_as, take_out }
import ./items
import ./main { play }

test "the log says who did what, and can be searched and filtered" with scenarios, test_tabs {
  play(() => {
    (ann, lena) = (invited("ann"), invited("lena", :lead))
    tab = ann.open_tab("/log")
    expect tab.is_visible("Nobody has made an entry yet.")
    confirm_as(lena, fit(ann, "M4 screw", 4).1)
    _ = sign_as(lena)
    take_out(lena, ann.send(Server.items.carry_in("Clamp", :tool, 3)), 2)

    tab.reload()
    expect column(tab, 1) == ["Clamp", "Clamp", "Clearance 1", "M4 screw", "M4 screw", "M4 screw"]
    expect column(tab, 2)
      == ["Carried out", "Carried in", "Signed", "Confirmed", "Fixed", "Carried in"]
    expect column(tab, 3) == ["2", "3", "", "4", "4", "4"]
    expect column(tab, 4) == ["", "Ended clearance 1", "Run 1", "Port flap", "Port flap", ""]
    expect column(tab, 5) == ["lena", "ann", "lena", "lena", "ann", "ann"]

    tab.type("Search", "FLAP lena")
    wait(1s)
    expect column(tab, 2) == ["Confirmed"]
    tab.visit("/log?filter=action:carried_in")
    expect column(tab, 1) == ["Clamp", "M4 screw"]
    tab.visit("/")
    expect tab.texts(css(".deed"))[..3]
      == ["lena carried out Clamp (2)", "ann carried in Clamp (3)", "lena signed Clearance 1"]
  })
}

test "the log's second page starts where the first one ends" with scenarios, test_tabs {
  play(() => {
    ann = invited("ann")
    for number in 1..=27 {
      _ = ann.send(Server.items.carry_in("Shim {number}", :part, 1))
    }

    tab = ann.open_tab("/log")
    expect column(tab, 1).last() == "Shim 3"
    tab.click("Next page")
    expect column(tab, 1) == ["Shim 2", "Shim 1"]
  })
}
