import test_tabs { css, open_tab }
import server/scenarios { TestClient, becomes_true }
import ../share/count { Count }
import ./account { joined }
import ./clearances { sign_as }
import ./fixings
import ./history { column }
import ./items { count_of, seen_by, take_out }
import ./main { play }
import ./people { invited }
import ./status { explanation, headline }

// Returns the new search's number.
pub fn report(person: TestClient, item_id: Int, quantity: Quantity) -> Int {
  person.send(Server.searches.report_missing(seen_by(person, item_id), quantity, "Dropped"))
}

// Carries in some screws, carries out `out` of them, and reports `missing` of the rest. Returns the
// item's number.
pub fn lose_screws(person: TestClient, brought: Quantity, out: Quantity, missing: Quantity) -> Int {
  screws = person.send(Server.items.carry_in("M4 screw", :part, brought))
  take_out(person, screws, out)
  _ = report(person, screws, missing)
  screws
}

pub fn last_entry(person: TestClient) -> Int { person.send(Server.clearances.sheet()).last_entry }

test "missing pieces can't be carried out, fixed or reported again" with scenarios, test_tabs {
  play(() => {
    ann = joined("ann")
    screws = lose_screws(ann, brought: 12, out: 9, missing: 2)
    too_many = "That's too many. The most it can be is 1."
    expect take_out(ann, screws, 2) fails e and e.message == too_many
    expect ann.send(Server.fixings.fix(seen_by(ann, screws), 2, "Fin")) fails e
      and e.message == too_many
    expect report(ann, screws, 2) fails e and e.message == too_many
    expect last_entry(ann) == 3
    expect count_of(ann, screws) == Count { carried_in: 12, carried_out: 9, missing: 2 }

    door = open_tab("/door")
    expect explanation(door)
      == "1 search is open, and 2 pieces are missing. 1 piece is loose inside."
    expect report(ann, screws, 1) == 2
    expect becomes_true(
      3s,
      () => explanation(door) == "2 searches are open, and 3 pieces are missing.",
    )
    expect headline(door) == "Not clear"
  })
}

test "a search for no item cancels the clearance, and nobody can sign" with scenarios, test_tabs {
  play(() => {
    (bo, (lena, _)) = (joined("bo"), invited("lena", :lead))
    _ = sign_as(lena)
    expect bo.send(Server.searches.open("Rattle near the fan")) == 1
    door = open_tab("/door")
    expect headline(door) == "Not clear"
    expect explanation(door) == "1 search is open, and 0 pieces are missing."
    expect sign_as(lena) fails e and e.message.contains("A search is still open")

    tab = lena.open_tab("/")
    expect tab.is_visible("Clearance 1 was canceled when bo opened a search: “Rattle near the fan”")
    expect not tab.is_visible("Review and sign")
    tab.click("Sheet")
    expect tab.is_visible("1 search is open, so nobody can sign yet.")
    expect not tab.is_visible("Sign the clearance")
  })
}

test "the log has each step of a search, and its search and filter find them"
    with scenarios, test_tabs {
  play(() => {
    (ann, bo) = (joined("ann"), joined("bo"))
    _ = lose_screws(ann, brought: 4, out: 1, missing: 3)
    _ = bo.send(Server.searches.open("Rattle"))
    tab = ann.open_tab("/")
    expect tab.texts(css(".deed"))[..2]
      == ["bo opened Search 2", "ann opened Search 1 for M4 screw (3)"]
    tab.visit("/log?filter=action:opened")
    expect column(tab, 1) == ["Search 2", "M4 screw · Search 1"] and column(tab, 3) == ["", "3"]
    expect column(tab, 4) == ["Rattle", "Dropped"] and column(tab, 5) == ["bo", "ann"]
    tab.visit("/log?search=search+2")
    expect column(tab, 4) == ["Rattle"]
  })
}
