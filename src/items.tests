import test_tabs { css }
import server/scenarios { kill, start, wait }
import ./fixings
import ./helpers/accounts { invited }
import ./helpers/screens { carry_in_by_form, counted_out }
import ./helpers/work { confirm_as, count_of, fit, scatter, seen_by, take_out }
import ./main { play }

test "anyone in the crew carries out what's loose, and no more" with scenarios {
  play(() => {
    (ann, bo) = (invited("ann"), invited("bo"))
    screws = ann.send(Server.items.carry_in("M4 screw", :part, 6))
    take_out(bo, screws, 4)
    expect take_out(ann, screws, 3) fails e
      and e.message == "That's too many. The most it can be is 2."
    expect count_of(ann, screws) == Count { carried_in: 6, carried_out: 4 }
  })
}

test "a mistaken carry-out is corrected, but not by more than was recorded" with scenarios {
  play(() => {
    ann = invited("ann")
    screws = ann.send(Server.items.carry_in("M4 screw", :part, 6))
    take_out(ann, screws, 4)
    expect ann.send(Server.items.report_still_inside(seen_by(ann, screws), 5, "")) fails e
      and e.kind is :invalid
    ann.send(Server.items.report_still_inside(seen_by(ann, screws), 1, "Miscounted"))
    expect count_of(ann, screws) == Count { carried_in: 6, carried_out: 3 }
  })
}

test "a carry-in counts once, even if it's sent again after the server is killed" with scenarios {
  play(() => {
    ann = invited("ann")
    same_call = ann.with_header("idempotency-key", "k1")
    expect same_call.send(Server.items.carry_in("M4 screw", :part, 6)) == 1
    kill()
    start([])
    expect same_call.send(Server.items.carry_in("M4 screw", :part, 6)) == 1
    expect ann.send(Server.items.loose()).size == 1
  })
}

// ## Through the page

test "what's loose is listed under who brought it, with one's own first" with scenarios, test_tabs {
  play(() => {
    (ann, bo, cy) = (invited("ann"), invited("bo"), invited("cy"))
    take_out(ann, cy.send(Server.items.carry_in("Washer", :part, 9)), 2)
    take_out(ann, ann.send(Server.items.carry_in("Pen", :tool, 1)), 1)
    _ = fit(ann, "Dowel", 2)
    _ = ann.send(Server.items.carry_in("Clamp", :tool, 3))
    _ = cy.send(Server.items.carry_in("Hex key", :tool, 1))
    tab = bo.open_tab("/")
    carry_in_by_form(tab, "Torch", 1)

    expect tab.texts(css("#loose h3")) == ["bo (you)", "ann", "cy"]
    expect tab.texts(css("#loose .badge")) == ["1 piece", "3 pieces", "8 pieces"]
    expect tab.texts(css("#loose .item-name")) == ["Torch", "Clamp", "Washer", "Hex key"]
    expect tab.texts(css("#loose .pieces")) == ["1", "3", "7", "1"]
    expect tab.value("What are you taking in?") == ""

    watching = invited("guest", :observer).open_tab("/")
    expect watching.count(css("#loose li")) == 4 and watching.count(css("main button")) == 0
  })
}

test "a technician counts screws out and onto the model, and is told of mistakes"
    with scenarios, test_tabs {
  play(() => {
    tab = invited("ann").open_tab("/")
    expect tab.is_visible("Nothing is loose in the tunnel.")
    tab.type("What are you taking in?", " ")
    tab.click("Carry in")
    expect tab.is_visible("Say what it is, in up to 80 characters.")
    carry_in_by_form(tab, "M4 screw", 12)

    tab.click("Carry out M4 screw")
    expect tab.value(counted_out) == ""
    tab.type(counted_out, "13")
    tab.click("Record as out")
    expect tab.is_visible("That's too many. The most it can be is 12.")
    tab.type(counted_out, "3")
    tab.click("Record as out")

    tab.click("Fix to model: M4 screw")
    tab.type("How many did you fix?", "8")
    tab.type("Where on the model?", "Port flap")
    tab.click("Record as fixed")
    expect tab.texts(css("#loose .tally")) == ["12 in · 3 out · 8 to confirm"]
    expect tab.texts(css("#loose .pieces")) == ["1"]
  })
}

test "the number carried in starts blank, so a name alone records nothing"
    with scenarios, test_tabs {
  play(() => {
    ann = invited("ann")
    tab = ann.open_tab("/")
    tab.type("What are you taking in?", "M4 screw")
    tab.press("enter")
    expect ann.send(Server.items.loose()).is_empty()
    expect tab.is_focused("How many") and tab.count(css(".field-error")) == 1

    tab.type("How many", "12")
    tab.click("Carry in")
    expect tab.texts(css("#loose .pieces")) == ["12"] and tab.value("How many") == ""
    tab.type("What are you taking in?", "scr")
    tab.click(css("[role=option]"))
    expect tab.value("How many") == ""
    for kind in ["Part", "Tool"] {
      tab.type("Kind", kind)
      expect tab.value("How many") == ""
    }

    tab.click("Carry out M4 screw")
    tab.type(counted_out, "11")
    tab.click("Record as out")
    tab.click("Carry out M4 screw")
    expect tab.value(counted_out) == "1"
  })
}

// This presses whichever buttons it finds, so it also covers a form that's added later.
test "no form fills in a number of pieces, unless it can only be one" with scenarios, test_tabs {
  set_time_limit(2m)
  pieces: Quantity = each(1, 2)
  (address, dialogs) = each(("/", 4), ("/items/1", 2), ("/model", 1))
  play(() => {
    lena = invited("lena", :lead)
    scatter(invited("ann"), lena, pieces)
    tab = lena.open_tab(address)

    // Any number can be carried in, however few are inside.
    on_screen = css("main input[name=quantity]")
    expect tab.count(on_screen) == 0 or tab.value(on_screen) == ""

    var filled_in = List<Text>()
    for label in tab.texts(css("main button:not(:disabled)")).filter(it => not it.is_empty()) {
      tab.click(css("main button", text: label))
      in_dialog = css("dialog input[name=quantity]")
      if tab.count(in_dialog) > 0 { filled_in.push(tab.value(in_dialog)) }
      tab.press("escape")
    }

    expect filled_in == List.filled(dialogs, Text(if pieces == 1 { "1" } else { "" }))
  })
}

test "a name that's been used is offered once, and brings its kind" with scenarios, test_tabs {
  play(() => {
    ann = invited("ann")
    for name in ["m4 screw", "Washer", "M4 screw"] {
      _ = ann.send(Server.items.carry_in(name, :part, 2))
    }

    tab = ann.open_tab("/")
    tab.type("What are you taking in?", "scr")
    expect tab.texts(css("[role=option]")) == ["M4 screw"]
    tab.click(css("[role=option]"))
    tab.type("How many", "2")
    tab.click("Carry in")
    added = ann.send(Server.items.one(4))
    expect added.name == "M4 screw" and added.kind is :part
  })
}

test "a carry-out counts once, whatever the network does" with scenarios, test_tabs {
  play(() => {
    ann = invited("ann")
    screws = ann.send(Server.items.carry_in("M4 screw", :part, 4))
    tab = ann.open_tab("/")
    tab.click("Carry out M4 screw")
    tab.type(counted_out, "2")
    tab.set_network(each(:lost_request(1), :lost_reply(1), :repeat(5s)))
    tab.click("Record as out")
    wait(45s)
    expect count_of(ann, screws).carried_out == 2 and tab.texts(css("#loose .pieces")) == ["2"]
  })
}

test "an item's screen tells its story, and corrects a carry-out" with scenarios, test_tabs {
  play(() => {
    (ann, bo) = (invited("ann"), invited("bo"))
    screws = ann.send(Server.items.carry_in("M4 screw", :part, 10))
    _ = fit(bo, "Dowel", 2)
    confirm_as(bo, ann.send(Server.fixings.fix(seen_by(ann, screws), 3, "Fin")))
    take_out(bo, screws, 6)
    tab = ann.open_tab("/")
    expect tab.texts(css(".tally")) == ["10 in · 6 out · 3 fixed"]
    tab.click(css("#loose .item-name"))
    expect tab.texts(css(".places dd")) == ["1", "0", "3", "6"]
    expect (tab.attribute(css(".bar .on_model"), "style") else "").contains("flex-grow: 3")

    tab.click("Correct a carry-out")
    tab.type("How many didn't come out?", "1")
    tab.click("Record as loose")
    expect tab.texts(css(".places dd")) == ["2", "0", "3", "5"] and tab.count(css(".bar span")) == 3
    expect tab.texts(css(".deed")) == [
      "ann carried in M4 screw (10)",
      "ann fixed M4 screw (3)",
      "bo confirmed M4 screw (3)",
      "bo carried out M4 screw (6)",
      "ann reported as still inside M4 screw (1)",
    ]
  })
}

test "a name that can't be seen, or that turns the count round, is refused"
    with scenarios, test_tabs {
  name = each("\u{200b}", "Screw\u{202e}")
  play(() => {
    ann = invited("ann")
    tab = ann.open_tab("/")
    carry_in_by_form(tab, name, 1)
    expect ann.send(Server.items.loose()).is_empty()
    expect tab.is_visible("Say what it is, in up to 80 characters.")
  })
}
