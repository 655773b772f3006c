// Correcting an item's name, and what each screen then calls it.
import calls { Seen }
import json
import test_tabs { css, open_tab }
import server/scenarios { TestClient, anonymous, becomes_true, kill, start, wait }
import ./clearances
import ./helpers/accounts { invited, signed_in }
import ./helpers/screens { column, headline, labels, new_name, record_name }
import ./helpers/work {
  check_as, confirm_as, find_as, fit, give_up, last_entry, lose_screws, rename, report, seen_by,
  sign_as, start_seen_by, take_out,
}
import ./items
import ./main { play }
import ./versions { ItemVersion }
import ./searches

test "a corrected name is on the first screen and the sheet, and the log finds it by either"
    with scenarios, test_tabs {
  play(() => {
    (ann, bo) = (invited("ann"), invited("bo"))
    screws = ann.send(Server.items.carry_in("M4 srew", :part, 12))
    take_out(ann, screws, 2)
    rename(bo, screws, "M4 screw")
    expect last_entry(bo) == 3 and bo.send(Server.items.one(screws)).kind is :part

    tab = bo.open_tab("/")
    expect tab.texts(css("#loose h3")) == ["ann"] and tab.texts(css("#loose .pieces")) == ["10"]
    expect tab.texts(css("#loose .item-name")) == ["M4 screw"]
    expect tab.texts(css(".deed"))[0] == "bo corrected the name “M4 srew” to “M4 screw”"
    tab.visit("/sheet")
    expect [1, 2, 3, 4].flat_map(it => column(tab, it)) == ["M4 screw", "ann", "12", "2"]

    // The earlier entries say what they always did.
    tab.visit("/log")
    correction = "“M4 srew” to “M4 screw”"
    expect column(tab, 1) == [correction, "M4 srew", "M4 srew"]
    expect column(tab, 2) == ["Corrected a name", "Carried out", "Carried in"]
    expect column(tab, 3) == ["", "2", "12"] and column(tab, 5) == ["bo", "ann", "ann"]
    tab.visit("/log?search=srew")
    expect column(tab, 1) == [correction, "M4 srew", "M4 srew"]
    tab.visit("/log?filter=action:corrected_name")
    expect column(tab, 1) == [correction]
    take_out(ann, screws, 1)
    tab.visit("/log?search=screw")
    expect column(tab, 1) == ["M4 screw", correction]
  })
}

test "a corrected name follows a fixing onto the model and the certificate"
    with scenarios, test_tabs {
  play(() => {
    (ann, bo, lena) = (invited("ann"), invited("bo"), invited("lena", :lead))
    (screws, flap) = fit(ann, "M4 screw", 4)
    rename(ann, screws, "M5 screw")
    tab = bo.open_tab("/")
    expect last_entry(bo) == 3 and tab.texts(css("#waiting .item-name")) == ["M5 screw"]
    confirm_as(bo, flap)
    tab.visit("/model")
    expect column(tab, 1) == ["M5 screw"]
    expect sign_as(lena) == 1 and last_entry(lena) == 5
    tab.visit("/clearances/1")
    expect [1, 3, 5].flat_map(it => column(tab, it)) == ["M5 screw", "4", "4"]
  })
}

fn suggested(person: TestClient) -> List<Text> {
  person.send(Server.items.suggestions()).map(it => copy it.name)
}

test "a correction leaves a namesake alone, and outlasts a restart" with scenarios {
  play(() => {
    ann = invited("ann")
    for _ in 1..=2 { _ = ann.send(Server.items.carry_in("Hex key", :tool, 1)) }
    var first = ann.send(Server.items.one(1))
    rename(ann, 2, "Hex key 3 mm")
    rename(ann, 2, "Hex key 4 mm")
    if each(false, true) {
      kill()
      start([])
      (first.version.start, first.news.start) = (start_seen_by(ann), start_seen_by(ann))
    }

    second = ann.send(Server.items.one(2))
    expect ann.send(Server.items.one(1)) == first and first.name == "Hex key"
    expect second.name == "Hex key 4 mm" and second.carried_in_as == "Hex key"
    expect suggested(ann) == ["Hex key 4 mm", "Hex key"]

    // It may take another item's name, and the old one then leaves the suggestions.
    rename(ann, 1, "Hex key 4 mm")
    expect suggested(ann) == ["Hex key 4 mm"]
  })
}

test "only the crew correct a name, and only to a different one" with scenarios {
  play(() => {
    (ann, bo) = (invited("ann"), invited("bo"))
    torch = ann.send(Server.items.carry_in("torch", :tool, 1))
    expect rename(ann, torch, "torch") fails e and e.message == "That's already its name."
    for name in ["   ", "x".repeat(81)] {
      body = json.fill(
        `{"seen":{"start":?,"item_id":1,"last_entry":1},"name":?}`,
        seen_by(ann, torch).value.start,
        name,
      )
      expect ann.post("/_calls/items/correct_name", body).contains("in up to 80 characters")
    }

    call = Server.items.correct_name(seen_by(ann, torch), "Torch")
    for outsider in [invited("guest", :observer), signed_in("admin")] {
      expect outsider.send(call) fails e and e.kind is :forbidden
    }

    expect anonymous().post_call(call).status() == 401
    unknown = Seen.of(ItemVersion { ..seen_by(ann, torch).value, item_id: 2 })
    expect ann.send(Server.items.correct_name(unknown, "Torch")) fails e and e.kind is :not_found
    expect last_entry(ann) == 1

    bo.send(call)
    expect ann.send(Server.items.one(torch)).name == "Torch"
    expect rename(ann, torch, "Torch") fails e and e.message == "That's already its name."
    rename(ann, torch, "x".repeat(80))
    rename(ann, torch, "torch")
    expect last_entry(ann) == 4
  })
}

test "an open search takes the corrected name, and keeps its checks" with scenarios, test_tabs {
  play(() => {
    (ann, bo) = (invited("ann"), invited("bo"))
    shims = ann.send(Server.items.carry_in("Shim", :part, 5))
    take_out(ann, shims, 3)
    search = report(ann, shims, 2)
    check_as(ann, :intake)
    (tab, door) = (ann.open_tab("/"), open_tab("/door"))
    expect labels(tab) == ["2 missing"] and labels(door) == ["2 missing"]

    rename(bo, shims, "Brass shim")
    expect last_entry(bo) == 5
    expect becomes_true(
      3s,
      () => tab.texts(css(".sought")) == ["Brass shim, brought by ann: 0 found, 2 missing"],
    )
    expect tab.texts(css(".areas dd")) == ["ann", "Not checked", "Not checked", "Not checked"]

    find_as(bo, search, 1)
    expect becomes_true(3s, () => labels(tab) == ["1 loose", "1 missing"])
    expect becomes_true(3s, () => labels(door) == ["1 loose", "1 missing"])
  })
}

// ## The item's screen

test "a correction starts from the present name, and the screen gives the name at the carry-in"
    with scenarios, test_tabs {
  play(() => {
    (ann, bo) = (invited("ann"), invited("bo"))
    _ = ann.send(Server.items.carry_in("M4 srew", :part, 12))
    tab = bo.open_tab("/items/1")
    expect tab.is_visible("Item 1 · Part · 12 carried in by ann")
    tab.click("Correct the name")
    expect tab.value(new_name) == "M4 srew"
    tab.click(record_name)
    expect tab.is_visible("That's already its name.")
    tab.type(new_name, each("   ", "x".repeat(81)))
    tab.click(record_name)
    expect tab.is_visible("Say what it is, in up to 80 characters.") and last_entry(bo) == 1
    tab.click("Cancel")

    for (before, after) in [("M4 srew", "M4 screw"), ("M4 screw", "M5 screw")] {
      tab.click("Correct the name")
      expect tab.value(new_name) == before
      tab.type(new_name, after)
      tab.click(record_name)
      expect tab.texts(css("h1")) == [after] and not tab.is_visible(record_name)
      expect tab.is_visible("Item 1 · Part · 12 carried in by ann as “M4 srew”")
    }

    expect tab.texts(css(".deed")) == [
      "ann carried in M4 srew (12)",
      "bo corrected the name “M4 srew” to “M4 screw”",
      "bo corrected the name “M4 screw” to “M5 screw”",
    ]
    for outsider in [invited("guest", :observer), signed_in("admin")] {
      watching = outsider.open_tab("/items/1")
      expect watching.texts(css("h1")) == ["M5 screw"] and watching.count(css("main button")) == 0
    }
  })
}

test "a correction is one entry, whatever the network does" with scenarios, test_tabs {
  play(() => {
    ann = invited("ann")
    tab = ann.open_tab("/items/{ann.send(Server.items.carry_in("Tourch", :tool, 1))}")
    tab.click("Correct the name")
    tab.type(new_name, "Torch")
    tab.set_network(each(:lost_request(1), :lost_reply(1), :repeat(5s)))
    tab.click(record_name)
    wait(45s)
    expect last_entry(ann) == 2 and tab.texts(css("h1")) == ["Torch"]
    expect not tab.is_visible(record_name)
  })
}

// ## What was recorded before

test "a correction cancels the clearance, and is on the next certificate but not that one"
    with scenarios, test_tabs {
  play(() => {
    (ann, bo, lena) = (invited("ann"), invited("bo"), invited("lena", :lead))
    for name in ["Tourch", "Pen"] {
      take_out(ann, ann.send(Server.items.carry_in(name, :tool, 1)), 1)
    }

    _ = sign_as(lena)
    signed = lena.send(Server.clearances.certificate(1)).rows
    rename(bo, 1, "Torch")

    tab = lena.open_tab("/")
    ending = "Clearance 1 was canceled when bo corrected the name “Tourch” to “Torch”."
    expect headline(tab) == "Not signed" and tab.is_visible(ending)
    tab.visit("/sheet")
    expect column(tab, 1) == ["Torch"]
    _ = sign_as(lena)
    rename(bo, 1, "Head torch")

    expect lena.send(Server.clearances.certificate(1)).rows == signed
    tab.visit("/clearances/1")
    expect column(tab, 1) == ["Tourch", "Pen"] and tab.is_visible(ending)
    tab.visit("/clearances/2")
    expect column(tab, 1) == ["Torch"]
  })
}

test "a closed search keeps the name that it closed with, and gives the sheet's too"
    with scenarios, test_tabs {
  play(() => {
    (ann, lena) = (invited("ann"), invited("lena", :lead))
    screws = lose_screws(ann, brought: 3, out: 1, missing: 2)
    rename(ann, screws, "M5 screw")
    give_up(ann, lena, 1)
    closed = ann.send(Server.searches.one(1))
    tab = lena.open_tab("/sheet")
    expect not tab.screen().contains("The sheet has this item as")

    rename(ann, screws, "M6 screw")
    hint = "The sheet has this item as “M6 screw”."
    expect becomes_true(3s, () => tab.is_visible(hint))
    _ = sign_as(lena)
    rename(ann, screws, "M8 screw")

    expect ann.send(Server.searches.one(1)) == closed
    tab.visit("/clearances/1")
    expect tab.texts(css(".sought")) == ["M5 screw, brought by ann: 0 found, 2 not found"]
    expect column(tab, 1) == ["M6 screw"] and tab.is_visible(hint)
  })
}
