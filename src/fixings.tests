import tasks
import test_tabs { css }
import server/scenarios { TestClient, becomes_true, wait }
import ../share/count { Count }
import ./helpers/accounts { invited, signed_in }
import ./helpers/screens { column, explanation, headline }
import ./helpers/work {
  confirm_as, count_of, fit, fixing_seen_by, oldest_seen_by, remove_model_as, seen_by, sign_as,
  start_seen_by, take_out,
}
import ./main { play }

fn id_seen_by(person: TestClient, id: Int) -> Seen<WaitingVersion> {
  Seen.of(WaitingVersion { start: start_seen_by(person), id })
}

test "nobody confirms their own fixing, whatever their role" with scenarios {
  play(() => {
    bo = invited("bo")
    for person in [invited("ann"), invited("lena", :lead)] {
      (screws, flap) = fit(person, "M4 screw", 4)
      expect confirm_as(person, flap) fails e
        and e.message == "You fixed this, so someone else has to confirm it."
      confirm_as(bo, flap)
      expect count_of(bo, screws) == Count { carried_in: 4, confirmed: 4 }
    }
  })
}

test "whoever only carried a part in may confirm it, but no observer or admin" with scenarios {
  play(() => {
    (ann, bo, guest) = (invited("ann"), invited("bo"), invited("guest", :observer))
    screws = ann.send(Server.items.carry_in("M4 screw", :part, 4))
    flap = bo.send(Server.fixings.fix(seen_by(bo, screws), 4, "Port flap"))
    for outsider in [guest, signed_in("admin")] {
      expect confirm_as(outsider, flap) fails e
        and e.message == "Only technicians and test leads can make entries."
    }

    confirm_as(ann, flap)
  })
}

test "a fixing that's sent back is loose again, and a late confirmation is refused" with scenarios {
  play(() => {
    (ann, bo) = (invited("ann"), invited("bo"))
    (screws, flap) = fit(ann, "M4 screw", 4)
    expect take_out(ann, screws, 1) fails e and e.kind is :invalid
    late = Server.fixings.confirm(fixing_seen_by(bo, flap))
    ann.send(Server.fixings.send_back(id_seen_by(ann, flap), "One is cross-threaded"))
    _ = ann.send(Server.fixings.fix(seen_by(ann, screws), 3, "Port flap"))
    expect bo.send(late) fails e and e.kind is :not_found
    expect count_of(bo, screws) == Count { carried_in: 4, awaiting: 3 }
  })
}

test "of three people who judge a fixing at once, just one succeeds" with scenarios {
  play(() => {
    (ann, judges) = (invited("ann"), ["bo", "cy", "di"].map(name => invited(name)))
    (screws, flap) = fit(ann, "M4 screw", 4)
    verdicts = [
      Server.fixings.send_back(id_seen_by(ann, flap), "Loose"),
      Server.fixings.confirm(fixing_seen_by(ann, flap)),
      Server.fixings.confirm(fixing_seen_by(ann, flap)),
    ]
    simulate(only: [], () => {
      replies = tasks.map_index(3, i => judges[i].post_call(verdicts[i]))
      expect replies.count(reply => reply.status() == 200) == 1
      confirmed: Size = if replies[0].status() == 200 { 0 } else { 4 }
      expect count_of(ann, screws) == Count { carried_in: 4, confirmed }
    })
  })
}

test "what's taken off the model is loose, and isn't taken off twice" with scenarios {
  play(() => {
    (ann, bo) = (invited("ann"), invited("bo"))
    (screws, flap) = fit(ann, "M4 screw", 4)
    confirm_as(bo, flap)
    seen = oldest_seen_by(bo)
    expect ann.send(Server.fixings.take_off(seen, 5)) fails e and e.kind is :invalid
    ann.send(Server.fixings.take_off(seen, 1))
    expect bo.send(Server.fixings.take_off(seen, 1)) fails e and e.code == "changed_elsewhere"
    expect count_of(ann, screws) == Count { carried_in: 4, confirmed: 3 }
  })
}

test "a lead takes the model out with its parts, once they're all confirmed" with scenarios {
  play(() => {
    (ann, lena) = (invited("ann"), invited("lena", :lead))
    ((screws, flap), (_, fin)) = (fit(ann, "M4 screw", 4), fit(ann, "Dowel", 2, "Fin"))
    torch = ann.send(Server.items.carry_in("Torch", :tool, 1))
    confirm_as(lena, flap)
    expect remove_model_as(lena) fails e and e.message.contains("still waiting")
    expect count_of(ann, screws) == Count { carried_in: 4, confirmed: 4 }

    stale = Server.fixings.remove_model(Seen.of(lena.send(Server.fixings.list())))
    confirm_as(lena, fin)
    expect lena.send(stale) fails e and e.code == "changed_elsewhere"
    expect remove_model_as(ann) fails e and e.message == "Only a test lead can do that."
    remove_model_as(lena)
    expect count_of(ann, screws) == Count { carried_in: 4, carried_out: 4 }
    expect count_of(ann, torch) == Count { carried_in: 1 }
  })
}

// ## Through the page

test "a second person confirms one fixing and sends another back" with scenarios, test_tabs {
  play(() => {
    (ann, bo) = (invited("ann"), invited("bo"))
    _ = (fit(ann, "M4 screw", 4), fit(ann, "Dowel", 2, "Fin"))
    take_out(ann, ann.send(Server.items.carry_in("Clamp", :tool, 10)), 7)
    (hers, his) = (ann.open_tab("/"), bo.open_tab("/"))
    expect hers.texts(css("#waiting .item-name")) == ["M4 screw", "Dowel"]
    expect hers.texts(css("#waiting .pieces")) == ["4", "2"]
    expect hers.texts(css("#waiting button")) == ["Send back", "Send back"]
    expect hers.texts(css(".balance dd")) == ["16", "7", "0", "9"]

    his.click("Confirm M4 screw (4 pieces)")
    his.click("Yes, confirm")
    wait(1s)
    his.click("Send back Dowel (2 pieces)")
    his.type("What's wrong?", "It pulls out by hand")
    his.click("Mark as loose")
    expect becomes_true(3s, () => hers.is_visible("No fixing needs confirming."))
    expect hers.texts(css("#loose .item-name")) == ["Dowel", "Clamp"]
    expect hers.texts(css(".balance dd")) == ["16", "7", "4", "5"]
  })
}

test "the model's screen lists what's confirmed, until it's taken off or leaves"
    with scenarios, test_tabs {
  play(() => {
    (ann, lena) = (invited("ann"), invited("lena", :lead))
    confirm_as(lena, fit(ann, "M4 screw", 4).1)
    (_, fin) = fit(lena, "Dowel", 2, "Fin")
    tab = ann.open_tab("/model")
    expect tab.is_visible("4 pieces confirmed as fixed") and column(tab, 1) == ["M4 screw"]
    expect column(tab, 4)[0].starts_with("ann") and column(tab, 5)[0].starts_with("lena")
    expect tab.is_visible("1 more fixing is waiting to be confirmed.")
    expect not tab.is_visible("Take the model out")

    tab.click("Take off M4 screw, Port flap")
    tab.type("How many did you take off?", "1")
    tab.click("Record as loose")
    confirm_as(ann, fin)
    leading = lena.open_tab("/model")
    expect column(leading, 2) == ["2", "3"] and column(leading, 3) == ["Fin", "Port flap"]

    leading.click("Take the model out")
    leading.click("Yes, with everything on it")
    expect leading.is_visible("Nothing has been confirmed as fixed.")
    leading.click("Tunnel")
    expect leading.texts(css(".balance dd")) == ["6", "5", "0", "1"]
  })
}

test "whoever fixed a tool takes it off again, which cancels the clearance"
    with scenarios, test_tabs {
  play(() => {
    (ann, bo, lena) = (invited("ann"), invited("bo"), invited("lena", :lead))
    clamps = ann.send(Server.items.carry_in("Clamp", :tool, 2))
    confirm_as(bo, ann.send(Server.fixings.fix(seen_by(ann, clamps), 2, "Sting")))
    _ = sign_as(lena)
    tab = ann.open_tab("/model")
    tab.click("Take off Clamp, Sting")
    tab.type("How many did you take off?", "2")
    tab.click("Record as loose")
    expect tab.is_visible("Nothing has been confirmed as fixed.")

    tab.click("Tunnel")
    expect headline(tab) == "Not clear" and explanation(tab) == "2 pieces are loose inside."
    expect tab.is_visible("Clearance 1 was canceled when ann took off “Clamp”.")
  })
}
