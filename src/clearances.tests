import test_tabs { css }
import server/scenarios { start, wait }
import ./fixings
import ./helpers/accounts { invited, signed_in }
import ./helpers/screens { column, headline }
import ./helpers/work {
  confirm_as, fit, oldest_seen_by, remove_model_as, seen_by, sheet_of, sign_as, take_out,
}
import ./items
import ./main { play }

test "a lead signs once everything is out or confirmed, and nobody else can" with scenarios {
  play(() => {
    (ann, lena) = (invited("ann"), invited("lena", :lead))
    torch = ann.send(Server.items.carry_in("Torch", :tool, 1))
    expect sign_as(lena) fails e and e.message.contains("still unaccounted for")
    (_, flap) = fit(ann, "M4 screw", 4)
    take_out(ann, torch, 1)
    expect sign_as(lena) fails e and e.message.contains("still unaccounted for")

    confirm_as(lena, flap)
    for other in [copy ann, signed_in("admin")] {
      expect sign_as(other) fails e and e.message == "Only a test lead can do that."
    }

    expect sheet_of(ann).standing_clearance is none
    expect sign_as(lena) == 1
    wait(48h)  // A clearance doesn't expire.
    expect sheet_of(ann).standing_clearance == 1
  })
}

type Later = carry_in | still_inside | take_off | remove_model | withdraw

test "any later entry cancels the clearance" with scenarios {
  later = each(Later.all)
  play(() => {
    (ann, lena) = (invited("ann"), invited("lena", :lead))
    confirm_as(lena, fit(ann, "M4 screw", 4).1)
    torch = ann.send(Server.items.carry_in("Torch", :tool, 1))
    take_out(ann, torch, 1)
    _ = sign_as(lena)
    match later {
      :carry_in => take_out(ann, ann.send(Server.items.carry_in("Pen", :tool, 1)), 1)
      :still_inside => ann.send(Server.items.report_still_inside(seen_by(ann, torch), 1, ""))
      :take_off => ann.send(Server.fixings.take_off(oldest_seen_by(ann), 1))
      :remove_model => remove_model_as(lena)
      :withdraw => ann.send(Server.clearances.withdraw("I heard a rattle"))
    }

    expect sheet_of(lena).standing_clearance is none
    expect ann.send(Server.clearances.withdraw("Again")) fails e
      and e.message.contains("already not clear")
  })
}

test "a crash or a bad disk never leaves a tool inside a clear tunnel" with scenarios {
  play(() => {
    lena = invited("lena", :lead)
    _ = sign_as(lena)
    reply = simulate(() => lena.post_call(Server.items.carry_in("Torch", :tool, 1)))
    after = sheet_of(lena)
    if reply.end is :status(200) { expect after.standing_clearance is none }
    is_ended_by_server = after.ending?.action is some(:restarted | :unsaved)
    expect after.rows.is_empty() == (after.standing_clearance == 1 or is_ended_by_server)
  })
}

// ## Through the page

test "the sheet shows each item's sum, and offers only a lead the pen" with scenarios, test_tabs {
  play(() => {
    (ann, lena) = (invited("ann"), invited("lena", :lead))
    confirm_as(lena, fit(ann, "Sting bolt", 8).1)
    take_out(ann, ann.send(Server.items.carry_in("Old spanner", :tool, 1)), 1)
    _ = sign_as(lena)
    take_out(ann, lena.send(Server.items.carry_in("Torch", :tool, 1)), 1)
    screws = ann.send(Server.items.carry_in("M4 screw", :part, 10))
    take_out(ann, screws, 1)
    confirm_as(lena, ann.send(Server.fixings.fix(seen_by(ann, screws), 2, "Fin")))
    flap = ann.send(Server.fixings.fix(seen_by(ann, screws), 3, "Flap"))

    tab = lena.open_tab("/sheet")
    expect column(tab, 1) == ["M4 screw", "Sting bolt", "Torch"]
    expect column(tab, 2) == ["ann", "ann", "lena"]
    expect column(tab, 3) == ["10", "8", "1"] and column(tab, 4) == ["1", "0", "1"]
    expect column(tab, 5) == ["2", "8", "0"] and column(tab, 6) == ["4", "0", "0"]
    expect column(tab, 7) == ["3", "0", "0"] and tab.texts(css(".balance dd"))[3] == "7"
    expect tab.is_visible("1 item doesn't balance, so the tunnel can't be cleared yet.")
    expect not tab.is_visible("Sign the clearance")
    tab.click(css("th button", text: "Fixed"))
    expect column(tab, 5) == ["0", "2", "8"]

    take_out(ann, screws, 4)
    confirm_as(lena, flap)
    expect not ann.open_tab("/sheet").is_visible("Sign the clearance")
    expect not ann.open_tab("/").is_visible("Review and sign")
    tab.visit("/")
    expect tab.is_visible("Clearance 1 was canceled when lena carried in “Torch”.")
    tab.click("Review and sign")
    tab.type("Which run is it for?", "Run 2")
    tab.click("Sign the clearance")
    expect headline(tab) == "Clear" and tab.texts(css(".balance dd")) == ["19", "6", "13", "0"]
  })
}

test "the form for signing warns of a withdrawal, but not of an ordinary entry"
    with scenarios, test_tabs {
  play(() => {
    (ann, lena) = (invited("ann"), invited("lena", :lead))
    _ = sign_as(lena)
    take_out(ann, ann.send(Server.items.carry_in("Torch", :tool, 1)), 1)
    tab = lena.open_tab("/sheet")
    expect tab.is_visible("Sign the clearance") and tab.count(css("form .alert")) == 0

    _ = sign_as(lena)
    ann.send(Server.clearances.withdraw("Rattle"))
    wait(3s)
    expect tab.texts(css("form .alert")) == ["ann withdrew clearance 2: “Rattle”"]
  })
}

test "an observer sees how each clearance ended, and its count as signed"
    with scenarios, test_tabs {
  play(() => {
    (ann, lena) = (invited("ann"), invited("lena", :lead))
    tab = invited("guest", :observer).open_tab("/clearances")
    expect tab.is_visible("No clearance has been signed yet.")
    confirm_as(lena, fit(ann, "Sting bolt", 8).1)
    _ = sign_as(lena, "Run 1")
    remove_model_as(lena)
    _ = sign_as(lena, "Run 2")
    ann.send(Server.clearances.withdraw("I heard a rattle"))
    _ = (sign_as(lena, "Run 3"), sign_as(lena, "Run 4"))

    tab.reload()
    expect column(tab, 2) == ["Run 4", "Run 3", "Run 2", "Run 1"]
    expect column(tab, 5) == ["Stands", "Replaced", "Withdrawn", "Canceled"]
    tab.click("Clearance 1")
    expect tab.texts(css(".balance dd")) == ["8", "0", "8", "0"]
    expect tab.texts(css(".signature")) == ["lena"]
    tab.visit("/clearances/3")
    expect tab.is_visible("lena replaced clearance 3 with clearance 4.")
    tab.visit("/clearances/5")
    expect tab.is_visible("There's no clearance with that number.")

    tab.visit("/")
    expect not tab.is_visible("Withdraw clearance")
    tab.click("See the clearance")
    expect tab.is_visible("Run 4") and tab.is_visible("Stands")
    tab.set_network(:offline)
    wait(10s)
    expect tab.texts(css("main .badge")) == ["Status unknown"]
  })
}

type Ender = carry_in | withdrawal | another_lead | restart

test "a clearance shows who signed it and when, however it ended" with scenarios, test_tabs {
  (ender, notice) = each(
    (Ender.carry_in, "Clearance 1 was canceled when ann carried in “Hex key”."),
    (:withdrawal, "ann withdrew clearance 1: “Rattle”"),
    (:another_lead, "kim replaced clearance 1 with clearance 2."),
    (:restart, "Clearance 1 ended when the server restarted."),
  )

  play(() => {
    (ann, kim, lena) = (invited("ann"), invited("kim", :lead), invited("lena", :lead))
    _ = sign_as(lena)
    wait(1h)
    match ender {
      :carry_in => _ = ann.send(Server.items.carry_in("Hex key", :tool, 1))
      :withdrawal => ann.send(Server.clearances.withdraw("Rattle"))
      :another_lead => _ = sign_as(kim)
      :restart => start([])
    }

    wait(5m)  // So that the time of reading can't pass for either.
    tab = ann.open_tab("/clearances")
    expect column(tab, 3).last() == "lena" and column(tab, 4).last() == "Mar 1, 2027, 9:00 AM"
    tab.click("Clearance 1")
    expect tab.texts(css(".declaration p"))[1..]
      == ["lena", "Test lead · March 1, 2027 at 9:00:00 AM UTC"]
    expect tab.texts(css(".alert b")) == ["This ended on Mar 1, 2027, 10:00 AM."]
    expect tab.has_text(css(".alert .ending"), notice)
  })
}

test "a clearance that replaces another doesn't list the earlier run's tools"
    with scenarios, test_tabs {
  play(() => {
    (ann, lena) = (invited("ann"), invited("lena", :lead))
    confirm_as(lena, fit(ann, "Sting bolt", 8).1)
    take_out(ann, ann.send(Server.items.carry_in("Torch", :tool, 1)), 1)
    _ = (sign_as(lena, "Run 1"), sign_as(lena, "Run 2"))
    tab = lena.open_tab("/")
    expect tab.texts(css(".balance dd")) == ["8", "0", "8", "0"]
    tab.click("See the clearance")
    expect tab.texts(css(".balance dd")) == ["8", "0", "8", "0"]
    expect column(tab, 1) == ["Sting bolt"]
  })
}

test "a sheet of over a thousand items is drawn whole" with scenarios, test_tabs {
  set_time_limit(5m)
  play(() => {
    ann = invited("ann")
    for number in 1..=1_001 {
      _ = ann.send(Server.items.carry_in("Shim {number}", :part, 1))
    }

    expect ann.open_tab("/sheet").count(css("tbody tr")) == 1_001
  })
}
