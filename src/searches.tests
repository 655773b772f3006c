import tasks
import test_tabs { BrowserTab, css, open_tab }
import server/scenarios { TestClient, anonymous, becomes_true, kill, start, wait }
import ../share/count { Count }
import ./clearances
import ./fixings
import ./helpers/accounts { invited, signed_in }
import ./helpers/screens { column, explanation, headline, labels }
import ./helpers/work {
  check_as, close_as, confirm_as, count_of, find_as, give_up, last_entry, lose_screws, report,
  search_seen_by, seen_by, sign_as, start_seen_by, take_out, walk,
}
import ./main { play }

// Each open search's checks, as in "ann fan, bo intake".
fn checks_seen_by(person: TestClient) -> List<Text> {
  person.send(Server.searches.list_open())
    .map(it => it.search.checks.map(check => "{check.name} {check.area.name}").join(", "))
}

test "missing pieces can't be carried out, fixed or reported again" with scenarios, test_tabs {
  play(() => {
    ann = invited("ann")
    screws = lose_screws(ann, brought: 12, out: 9, missing: 2)
    too_many = "That's too many. The most it can be is 1."
    expect take_out(ann, screws, 2) fails e and e.message == too_many
    expect ann.send(Server.fixings.fix(seen_by(ann, screws), 2, "Fin")) fails e
      and e.message == too_many
    expect report(ann, screws, 2) fails e and e.message == too_many
    expect last_entry(ann) == 3
    expect count_of(ann, screws) == Count { carried_in: 12, carried_out: 9, missing: 2 }

    door = open_tab("/door")
    expect explanation(door)
      == "1 search is open, and 2 pieces are missing. 1 piece is loose inside."
    expect report(ann, screws, 1) == 2
    expect becomes_true(
      3s,
      () => explanation(door) == "2 searches are open, and 3 pieces are missing.",
    )
    expect headline(door) == "Not clear"
  })
}

test "the drawings label the missing pieces, for as long as there are any"
    with scenarios, test_tabs {
  play(() => {
    ann = invited("ann")
    _ = lose_screws(ann, brought: 5, out: 3, missing: 2)
    _ = ann.send(Server.searches.open("Rattle"))
    tab = if each(true, false) { ann.open_tab("/") } else { open_tab("/door") }
    expect labels(tab) == ["2 missing"]
    find_as(ann, 1, 1)
    expect becomes_true(3s, () => labels(tab) == ["1 loose", "1 missing"])
    find_as(ann, 1, 1)
    expect becomes_true(3s, () => labels(tab) == ["2 loose"])
  })
}

test "a search for no item cancels the clearance, and nobody can sign" with scenarios, test_tabs {
  play(() => {
    (bo, lena) = (invited("bo"), invited("lena", :lead))
    _ = sign_as(lena)
    expect bo.send(Server.searches.open("Rattle near the fan")) == 1
    door = open_tab("/door")
    expect headline(door) == "Not clear"
    expect explanation(door) == "1 search is open, and 0 pieces are missing."
    expect sign_as(lena) fails e and e.message.contains("A search is still open")

    tab = lena.open_tab("/")
    expect tab.is_visible("Clearance 1 was canceled when bo opened a search: “Rattle near the fan”")
    expect not tab.is_visible("Review and sign")
    tab.click("Sheet")
    expect tab.is_visible("1 search is open, so nobody can sign yet.")
    expect not tab.is_visible("Sign the clearance")
  })
}

test "found pieces are loose again, and the last one closes the search" with scenarios {
  play(() => {
    (ann, bo, lena) = (invited("ann"), invited("bo"), invited("lena", :lead))
    screws = lose_screws(ann, brought: 12, out: 9, missing: 2)
    find_as(bo, 1, 1)
    expect count_of(bo, screws) == Count { carried_in: 12, carried_out: 9, missing: 1 }
    expect find_as(bo, 1, 2) fails e and e.message == "That's too many. The most it can be is 1."
    find_as(bo, 1, 1)
    expect last_entry(bo) == 5 and bo.send(Server.searches.list_open()).is_empty()

    now = Seen.of(SearchVersion {
      start: start_seen_by(bo),
      number: 1,
      item: seen_by(bo, screws).value,
    })

    expect bo.send(Server.searches.find(now, 1, "Fan")) fails e
      and e.message == "That search has been closed."
    take_out(ann, screws, 3)
    expect sign_as(lena) == 1 and last_entry(lena) == 7
  })
}

test "a search can't find another's pieces, or go by another item's count" with scenarios {
  play(() => {
    ann = invited("ann")
    screws = lose_screws(ann, brought: 6, out: 1, missing: 1)
    expect report(ann, screws, 3) == 2
    _ = lose_screws(ann, brought: 2, out: 1, missing: 1)
    expect find_as(ann, 1, 2) fails e and e.message.contains("The most it can be is 1.")
    other = Seen.of(SearchVersion { ..search_seen_by(ann, 3).value, number: 1 })
    expect ann.send(Server.searches.find(other, 1, "Fan")) fails e
      and e.message == versions.count_has_changed
    expect find_as(ann, ann.send(Server.searches.open("Rattle")), 1) fails e
      and e.message == "That search isn't for an item."
    expect find_as(ann, 5, 1) fails e and e.kind is :not_found
  })
}

const not_needed = "No open search on your screen needs you to check that area."

test "a check counts once for each open search that was shown, and for no other" with scenarios {
  play(() => {
    (ann, bo) = (invited("ann"), invited("bo"))
    expect check_as(ann, :intake) fails e and e.message == not_needed
    for reason in ["Rattle", "Squeak", "Clunk"] { _ = bo.send(Server.searches.open(reason)) }
    ann.send(Server.searches.check_area(:intake, start_seen_by(ann), [3, 1, 1, 4, -1]))
    expect checks_seen_by(bo) == ["ann intake", "", "ann intake"]
    for on_screen in [List<Int>(), [1, 3], [4]] {
      expect ann.send(Server.searches.check_area(:intake, start_seen_by(ann), on_screen)) fails e
        and e.message == not_needed
    }

    check_as(ann, :intake)
    check_as(bo, :fan)
    _ = bo.send(Server.searches.open("Hum"))
    kill()
    start([])
    expect checks_seen_by(bo) == List.filled(3, Text("ann intake, bo fan")) + [""]
    expect bo.send(Server.history.latest()).map(it => it.searches)[..4]
      == [[4], [1, 2, 3], [2], [1, 3]]
  })
}

test "checks that are made at once all count, but each person's only once" with scenarios {
  play(() => {
    (ann, bo) = (invited("ann"), invited("bo"))
    call = Server.searches.check_area(:fan, start_seen_by(ann), [
      ann.send(Server.searches.open("Rattle")),
    ])
    senders = [copy ann, copy ann, bo]
    simulate(only: [], () => {
      replies = tasks.map_index(senders.size, i => senders[i].post_call(call))
      expect replies.map(reply => reply.status()).sorted() == [200, 200, 400]
    })

    expect checks_seen_by(ann)[0] is "ann fan, bo fan" | "bo fan, ann fan"
    expect last_entry(ann) == 3
  })
}

const not_covered = "Each area has to be checked by two different people first."

test "a lead closes a search once two people have checked each area" with scenarios, test_tabs {
  play(() => {
    (ann, bo, lena) = (invited("ann"), invited("bo"), invited("lena", :lead))
    screws = lose_screws(ann, brought: 4, out: 3, missing: 1)
    walk(ann)
    for area in [Area.intake, :test_section, :diffuser] { check_as(bo, area) }
    expect last_entry(ann) == 10
    expect check_as(ann, :fan) fails e and e.message == not_needed
    expect close_as(lena, 1) fails e and e.message == not_covered
    check_as(bo, :fan)
    expect close_as(bo, 1) fails e and e.message == "Only a test lead can do that."
    close_as(lena, 1)
    expect last_entry(ann) == 12 and headline(open_tab("/door")) == "Not signed"
    expect count_of(ann, screws) == Count { carried_in: 4, carried_out: 3, not_found: 1 }
    expect sign_as(lena) == 1 and last_entry(ann) == 13
  })
}

test "a second search for the same item needs checks of its own" with scenarios {
  play(() => {
    (ann, bo, lena) = (invited("ann"), invited("bo"), invited("lena", :lead))
    shims = ann.send(Server.items.carry_in("Shim", :part, 5))
    expect report(ann, shims, 1) == 1
    walk(ann)
    expect report(bo, shims, 2) == 2
    walk(bo)
    expect close_as(lena, 2) fails e and e.message == not_covered
    close_as(lena, 1)
    expect count_of(ann, shims) == Count { carried_in: 5, not_found: 1, missing: 2 }
    walk(ann)
    find_as(bo, 2, 1)
    close_as(lena, 2)
    expect count_of(ann, shims) == Count { carried_in: 5, not_found: 2 }
    expect check_as(lena, :fan) fails e and e.message == not_needed
    expect lena.send(Server.searches.check_area(:fan, start_seen_by(ann), [1, 2])) fails e
      and e.message == not_needed
  })
}

test "no screen passes off a piece that wasn't found as carried out" with scenarios, test_tabs {
  play(() => {
    (ann, lena) = (invited("ann"), invited("lena", :lead))
    screws = lose_screws(ann, brought: 7, out: 4, missing: 2)
    give_up(ann, lena, 1)
    tab = lena.open_tab("/")
    expect tab.texts(css("#loose .tally")) == ["7 in · 6 out (2 not found)"]
    take_out(ann, screws, 1)

    tab.visit("/sheet")
    expect tab.is_visible(
      "I, lena, declare that 2 pieces above weren't found when the tunnel was searched, and that every other has been carried out, or confirmed as fixed to the model."
    )
    _ = sign_as(lena)
    for address in ["/", "/clearances/1"] {
      tab.visit(address)
      expect tab.texts(css(".balance dd")) == ["7", "7", "0", "0"]
      expect tab.texts(css(".balance dt"))[1] == "Out, of which 2 not found"
    }

    expect column(tab, 4) == ["7 (2 not found)"]
    expect tab.texts(css(".declaration p"))[0]
      == "2 pieces above weren't found when the tunnel was searched. Every other had been carried out, or confirmed as fixed to the model."
    tab.visit("/items/{screws}")
    expect tab.texts(css(".places .outside > *")) == ["Out, of which 2 not found", "7"]
  })
}

test "a piece that turns up is loose again, and cancels the clearance" with scenarios, test_tabs {
  play(() => {
    (ann, bo, lena) = (invited("ann"), invited("bo"), invited("lena", :lead))
    screws = lose_screws(ann, brought: 4, out: 3, missing: 1)
    give_up(ann, lena, 1)
    _ = sign_as(lena)
    first = lena.send(Server.clearances.certificate(1)).rows
    expect ann.send(Server.items.report_still_inside(seen_by(ann, screws), 4, "")) fails e
      and e.message == "That's too many. The most it can be is 3."
    expect ann.send(Server.items.report_turned_up(seen_by(ann, screws), 2, "Fan")) fails e
      and e.message == "That's too many. The most it can be is 1."

    tab = bo.open_tab("/items/{screws}")
    tab.click("Record a turning up")
    tab.type("Where?", "Behind the corner vanes")
    tab.click("Record as loose")
    expect last_entry(bo) == 14 and tab.texts(css(".places dd")) == ["1", "0", "0", "3"]
    expect tab.texts(css(".places .outside dt")) == ["Carried out"]
    expect not tab.is_visible("Record a turning up")
    tab.click("Tunnel")
    expect tab.is_visible("Clearance 1 was canceled when bo reported as turned up “M4 screw”.")
    expect lena.send(Server.clearances.certificate(1)).rows == first and first[0].not_found == 1
    for query in ["search=vanes", "filter=action:turned_up"] {
      tab.visit("/log?{query}")
      expect column(tab, 2) == ["Turned up"] and column(tab, 5) == ["bo"]
    }

    take_out(bo, screws, 1)
    expect sign_as(lena) == 2 and last_entry(bo) == 16
    tab.visit("/clearances/2")
    expect column(tab, 3) == ["4"] and column(tab, 4) == ["4"]
    expect not tab.screen().contains("found")
  })
}

test "the log has each step of a search, and its search and filter find them"
    with scenarios, test_tabs {
  play(() => {
    (ann, bo) = (invited("ann"), invited("bo"))
    _ = lose_screws(ann, brought: 4, out: 1, missing: 3)
    _ = bo.send(Server.searches.open("Rattle"))
    find_as(bo, 1, 1)
    check_as(ann, :test_section)
    tab = ann.open_tab("/")
    expect tab.texts(css(".deed"))[..4] == [
      "ann checked Test section for Search 1, Search 2",
      "bo found M4 screw (1) for Search 1",
      "bo opened Search 2",
      "ann opened Search 1 for M4 screw (3)",
    ]

    for query in ["search=floor+PLATE", "filter=action:found"] {
      tab.visit("/log?{query}")
      expect tab.texts(css("tbody tr > *"))[..5]
        == ["M4 screw · Search 1", "Found", "1", "Under the floor plate", "bo"]
    }

    for query in ["search=section+ann", "filter=action:checked"] {
      tab.visit("/log?{query}")
      expect tab.texts(css("tbody tr > *"))[..5]
        == ["Test section · Search 1, Search 2", "Checked", "", "", "ann"]
    }

    tab.visit("/log?filter=action:opened")
    expect column(tab, 1) == ["Search 2", "M4 screw · Search 1"] and column(tab, 3) == ["", "3"]
    expect column(tab, 4) == ["Rattle", "Dropped"] and column(tab, 5) == ["bo", "ann"]
    tab.visit("/log?search=search+2")
    expect column(tab, 2) == ["Checked", "Opened a search"]

    lena = invited("lena", :lead)
    for area in [Area.intake, :diffuser, :fan] { check_as(ann, area) }
    walk(lena)
    for number in 1..=2 { close_as(lena, number) }
    tab.visit("/")
    expect tab.texts(css(".deed"))[..2]
      == ["lena closed Search 2", "lena closed Search 1 without finding M4 screw (2)"]
    for query in ["search=never+went", "filter=action:closed"] {
      tab.visit("/log?{query}")
      expect column(tab, 1) == ["Search 2", "M4 screw · Search 1"] and column(tab, 3) == ["", "2"]
      expect tab.texts(css("tbody .badge")) == ["Not found"]
    }
  })
}

// ## On the first screen

fn check_on(tab: BrowserTab, area: Str) {
  tab.click(area)
  tab.click("Yes, I've checked it")
}

test "the crew take a search from its report to its close" with scenarios, test_tabs {
  play(() => {
    (ann, bo, lena) = (invited("ann"), invited("bo"), invited("lena", :lead))
    screws = ann.send(Server.items.carry_in("M4 screw", :part, 12))
    tab = bo.open_tab("/")
    expect not tab.is_visible("Open searches")
    tab.click("Report missing: M4 screw")
    tab.type("What happened?", "Tub fell over")
    tab.type("How many are missing?", "0")
    tab.click("Record as missing")
    expect last_entry(bo) == 1
    tab.type("How many are missing?", "5")
    tab.click("Record as missing")
    expect tab.texts(css("#loose .tally")) == ["12 in · 5 missing"]

    tab.click("Record a find for search 1")
    tab.type("How many did you find?", "2")
    tab.type("Where?", "Floor")
    tab.click("Record as found")
    check_on(tab, "Diffuser")
    expect tab.is_disabled("Diffuser") and not tab.is_disabled("Fan")
    expect not tab.is_visible("Close search 1")
    check_as(ann, :diffuser)
    check_as(ann, :intake)

    leading = lena.open_tab("/")
    expect leading.texts(css(".aim p"))
      == ["M4 screw, brought by ann: 2 found, 3 missing", "“Tub fell over”"]
    expect leading.texts(css(".areas dt")) == ["Intake", "Test section", "Diffuser", "Fan"]
    expect leading.texts(css(".areas dd")) == ["ann", "Not checked", "bo, ann", "Not checked"]
    expect leading.is_disabled("Close search 1")
    for area in [Area.test_section, :fan] { check_as(ann, area) }
    for area in ["Intake", "Test section", "Fan"] { check_on(leading, area) }
    leading.click("Close search 1")
    leading.type("Why is it safe to stop?", "Miscounted")
    leading.click("Close it")
    expect not leading.is_visible("Open searches")
    expect count_of(ann, screws) == Count { carried_in: 12, not_found: 3 }
  })
}

test "a check doesn't count for a search that the screen hadn't shown" with scenarios, test_tabs {
  is_on_its_way = each(true, false)
  play(() => {
    (ann, bo) = (invited("ann"), invited("bo"))
    tab = ann.open_tab("/")
    tab.click("Open a search")
    tab.type("Why?", "Rattle")
    tab.click("Open it")

    // Bo opens his while her check is on its way, or while she's still being asked about it.
    tab.click("Intake")
    if is_on_its_way {
      tab.set_network(:offline)
      tab.click("Yes, I've checked it")
    }

    _ = bo.send(Server.searches.open("Squeak"))
    wait(3s)
    if is_on_its_way { tab.set_network(:ok) } else { tab.click("Yes, I've checked it") }
    expect becomes_true(30s, () => tab.count(css(".search")) == 2 and last_entry(bo) == 3)
    expect checks_seen_by(bo) == ["ann intake", ""]

    wait(3s)
    check_on(tab, "Intake")
    expect checks_seen_by(bo) == ["ann intake", "ann intake"] and tab.is_disabled("Intake")
  })
}

// ## The Searches screen

test "the searches are listed newest first, each with its own history" with scenarios, test_tabs {
  play(() => {
    (ann, bo, lena) = (invited("ann"), invited("bo"), invited("lena", :lead))
    tab = ann.open_tab("/")
    tab.click("Searches")
    expect tab.is_visible("Nobody has opened a search yet.")
    screws = lose_screws(ann, brought: 9, out: 1, missing: 3)
    check_as(ann, :intake)
    _ = report(bo, screws, 1)
    check_as(bo, :intake)
    find_as(ann, 2, 1)
    find_as(bo, 1, 1)
    for area in [Area.test_section, :diffuser, :fan] { check_as(ann, area) }
    walk(lena)
    close_as(lena, 1)
    _ = bo.send(Server.searches.open("Rattle"))
    closed = ann.send(Server.searches.one(1))
    ann.send(Server.items.report_turned_up(seen_by(ann, screws), 2, "Fan"))
    expect ann.send(Server.searches.one(1)) == closed

    tab.reload()
    expect tab.texts(css("article h2")) == ["Search 3", "Search 2", "Search 1"]
    expect tab.texts(css("article .badge")) == ["Open", "Closed", "Closed, 2 not found"]
    expect tab.texts(css(".sought")) == [
      "For no item",
      "M4 screw, brought by ann: 1 found, 0 not found",
      "M4 screw, brought by ann: 1 found, 2 not found",
    ]

    expect tab.texts(css(".deed"))[..5] == [
      "bo opened Search 3",
      "bo opened Search 2 for M4 screw (1)",
      "bo checked Intake for Search 1, Search 2",
      "ann found M4 screw (1) for Search 2",
      "ann opened Search 1 for M4 screw (3)",
    ]

    tab.visit("/items/{screws}")
    tab.click(css(".entries li:nth-child(3) a", text: "Search 1"))
    expect tab.address() == "/searches/1" and tab.count(css(".deed")) == 12
    expect tab.texts(css(".note")) == ["Dropped", "Under the floor plate", "Probably never went in"]
    tab.visit("/searches/4")
    expect tab.is_visible("There's no search with that number.")
  })
}

test "the second page of searches starts where the first one ends" with scenarios, test_tabs {
  play(() => {
    ann = invited("ann")
    for _ in 1..=12 { _ = ann.send(Server.searches.open("Rattle")) }
    tab = ann.open_tab("/searches")
    expect tab.texts(css("article h2")).last() == "Search 3"
    tab.click("Next page")
    expect tab.texts(css("article h2")) == ["Search 2", "Search 1"]
    tab.visit("/searches?page={each(0, 99)}")
    expect tab.count(css("article")) > 0
  })
}

test "an observer and the admin read a search but take no step, and a visitor can't read it"
    with scenarios, test_tabs {
  play(() => {
    (bo, guest) = (invited("bo"), invited("guest", :observer))
    _ = bo.send(Server.searches.open("Rattle near the fan"))
    screws = lose_screws(bo, brought: 4, out: 1, missing: 1)
    (item, search) = (seen_by(bo, screws), search_seen_by(bo, 2))
    for reader in [guest, signed_in("admin")] {
      for address in ["/", "/searches", "/searches/1"] {
        tab = reader.open_tab(address)
        expect tab.is_visible("“Rattle near the fan”") and tab.count(css("main button")) == 0
      }

      expect reader.send(Server.searches.open("Hum")) fails e and e.kind is :forbidden
      expect reader.send(Server.searches.report_missing(item, 1, "Gone")) fails e
        and e.kind is :forbidden
      for step in [
        Server.searches.find(search, 1, "Fan"),
        Server.searches.check_area(:fan, start_seen_by(bo), [1]),
        Server.searches.close(search, "Gone"),
        Server.items.report_turned_up(item, 1, "Fan"),
      ] {
        expect reader.send(step) fails e and e.kind is :forbidden
      }
    }

    for address in ["/", "/door", "/searches", "/searches/1"] {
      expect not open_tab(address, browser: "visitor").screen().contains("Rattle")
    }

    expect anonymous().send(Server.searches.one(1)) fails e and e.kind is :signed_out
  })
}

// ## On the sheet and the certificate

test "the sheet splits what's unaccounted for into loose, waiting and missing"
    with scenarios, test_tabs {
  play(() => {
    ann = invited("ann")
    take_out(ann, ann.send(Server.items.carry_in("Clamp", :tool, 1)), 1)
    screws = lose_screws(ann, brought: 15, out: 9, missing: 2)
    _ = ann.send(Server.fixings.fix(seen_by(ann, screws), 3, "Fin"))
    tab = ann.open_tab("/sheet")
    expect tab.texts(css("thead th"))[5..] == ["Loose", "Waiting", "Missing"]
    expect tab.texts(css("tbody tr:first-child > *"))
      == ["M4 screw", "ann", "15", "9", "0", "1", "3", "2"]
    expect tab.texts(css(".balance dd")) == ["16", "10", "0", "6"]
    tab.visit("/items/{screws}")
    expect tab.texts(css(".places dd")) == ["1", "2", "3", "0", "9"]
  })
}

test "a certificate lists a search that found everything, and marks nothing"
    with scenarios, test_tabs {
  play(() => {
    (ann, bo, lena) = (invited("ann"), invited("bo"), invited("lena", :lead))
    screws = lose_screws(ann, brought: 12, out: 9, missing: 2)
    for _ in 0..2 { find_as(bo, 1, 1) }
    take_out(ann, screws, 3)
    _ = sign_as(lena)
    tab = ann.open_tab("/clearances/1")
    expect tab.texts(css("tbody tr > *")) == ["M4 screw", "ann", "12", "12", "0", "0"]
    expect tab.texts(css(".closed p")) == [
      "M4 screw, brought by ann: 2 found, 0 not found",
      "“Dropped”",
      "Closed when bo found the last piece.",
    ]

    expect tab.is_visible(
      "Every item above had been carried out, or confirmed as fixed to the model."
    )
  })
}

test "the form and the certificate list who checked each area, and who closed the search and why"
    with scenarios, test_tabs {
  play(() => {
    (ann, bo, lena) = (invited("ann"), invited("bo"), invited("lena", :lead))
    screws = lose_screws(ann, brought: 4, out: 3, missing: 1)
    for person in [copy ann, copy bo] { walk(person) }
    close_as(lena, 1)
    tab = lena.open_tab("/sheet")
    expect_search_listed(tab)
    _ = sign_as(lena)
    expect becomes_true(3s, () => tab.count(css(".closed")) == 0)

    // Nothing that happens later changes it.
    bo.send(Server.items.report_turned_up(seen_by(bo, screws), 1, "Fan"))
    take_out(bo, screws, 1)
    _ = sign_as(lena)
    tab.visit("/clearances/1")
    expect_search_listed(tab)
    expect tab.texts(css("tbody tr > *")) == ["M4 screw", "ann", "4", "4 (1 not found)", "0", "0"]
    expect tab.has_text(css(".declaration"), "1 piece above wasn't found")
    tab.visit("/clearances/2")
    expect tab.count(css(".closed")) == 0
  })
}

fn expect_search_listed(tab: BrowserTab) {
  expect tab.texts(css(".closed article > a")) == ["Search 1"]
  expect tab.texts(css(".closed dd")) == List.filled(4, Text("ann, bo"))
  expect tab.texts(css(".closed p")) == [
    "M4 screw, brought by ann: 0 found, 1 not found",
    "“Dropped”",
    "Closed by lena: “Probably never went in”",
  ]
}

test "a search for no item outlasts a restart, and is on the next certificate only"
    with scenarios, test_tabs {
  play(() => {
    (ann, bo, lena) = (invited("ann"), invited("bo"), invited("lena", :lead))
    _ = sign_as(lena)
    _ = bo.send(Server.searches.open("Rattle near the fan"))
    walk(ann)
    start([])
    walk(lena)
    close_as(lena, 1)
    expect sign_as(lena) == 2 and last_entry(lena) == 12
    _ = sign_as(lena)
    listed = [1, 2, 3].map(number => lena.send(Server.clearances.certificate(number)).searches.size)
    expect listed == [0, 1, 0]
    tab = ann.open_tab("/clearances/2")
    expect tab.texts(css(".closed .aim p")) == ["For no item", "“Rattle near the fan”"]
    expect tab.texts(css(".closed dd")) == List.filled(4, Text("ann, lena"))
  })
}

test "a declaration admits what's still not found, whichever run lost it"
    with scenarios, test_tabs {
  play(() => {
    (ann, lena) = (invited("ann"), invited("lena", :lead))
    screws = lose_screws(ann, brought: 9, out: 2, missing: 3)
    confirm_as(lena, ann.send(Server.fixings.fix(seen_by(ann, screws), 4, "Fin")))
    give_up(ann, lena, 1)
    ann.send(Server.items.report_turned_up(seen_by(ann, screws), 1, "Fan"))
    take_out(ann, screws, 1)
    for number in 1..=2 {
      tab = lena.open_tab("/clearances/{sign_as(lena)}")
      expect column(tab, 4) == ["5 (2 not found)"]
      expect tab.has_text(css(".declaration"), "2 pieces above weren't found")
      expect tab.screen().contains("turned up after their search") == (number == 1)
    }
  })
}
