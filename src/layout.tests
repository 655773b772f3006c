// How the screens fit a phone and a tablet.
import test_tabs { BrowserTab, css }
import server/scenarios
import ./helpers/accounts { invited }
import ./helpers/screens { carry_in_by_form, column, counted_out }
import ./helpers/work { fit, give_up, rename, report, sign_as, take_out }
import ./items
import ./main { play }

const long_name = "Countersunk titanium rivet for the port flap bracket"

// Whether each big number on the screen fits its own box. A total's box has padding for the signs.
fn numbers_fit(tab: BrowserTab) -> Bool {
  not tab.overflows_horizontally(css("html, .balance dd, .pieces, .places dd"))
}

fn log_fits(tab: BrowserTab) -> Bool {
  edge = tab.bounding_box(css("main"))
  times = tab.bounding_boxes(css("tbody tr > :last-child"))
  not times.is_empty()
    and times.all(it => it.x + it.width <= edge.x + edge.width)
    and not tab.overflows_horizontally(css("html, div:has(> table), td"))
}

test "a day's work alone is never stopped, and its big numbers fit a phone and a tablet"
    with scenarios, test_tabs {
  set_time_limit(5m)
  play(() => {
    (ann, lena) = (invited("ann"), invited("lena", :lead))
    tab = ann.open_tab("/")
    for round in 1..=8 {
      carry_in_by_form(tab, "Rivet", 9_000)
      tab.click(css("#loose li:nth-child({round}) button", text: "Carry out"))
      tab.type(counted_out, "8999")
      tab.click("Record as out")
    }

    carry_in_by_form(tab, long_name, 2_000)
    tab.click("Fix to model: {long_name}")
    tab.type("How many did you fix?", "2000")
    tab.type("Where on the model?", "Port flap")
    tab.click("Record as fixed")
    expect tab.texts(css(".balance dd")) == ["74,000", "71,992", "0", "2,008"]

    tab.resize(390, 800)
    expect numbers_fit(tab)

    tab.click(css("#loose li:first-child button", text: "Missing"))
    tab.type("What happened?", "Dropped")
    tab.click("Record as missing")
    give_up(ann, lena, 1)
    tab.resize(820, 1_100)
    tab.visit("/log")
    expect column(tab, 6)[0].starts_with("Mar 1, 2027, 9:0") and log_fits(tab)
  })
}

test "the largest numbers fit each screen of a small phone" with scenarios, test_tabs {
  set_time_limit(5m)
  play(() => {
    ann = invited("ann")
    _ = fit(ann, long_name, 9_999)
    for _ in 1..=101 {
      take_out(ann, ann.send(Server.items.carry_in(long_name, :part, 9_999)), 5_000)
    }

    tab = ann.open_tab("/")
    expect tab.texts(css(".balance dd")) == ["1,019,898", "505,000", "0", "514,898"]
    for address in ["/", "/sheet", "/items/2"] {
      tab.visit(address)
      for width in [320, 390] {
        tab.resize(width, 800)
        expect numbers_fit(tab)
      }
    }
  })
}

test "the longest entries fit the log on any tablet" with scenarios, test_tabs {
  set_time_limit(5m)
  play(() => {
    (ann, lena) = (invited("annkathrin_schwarzenberger"), invited("lena", :lead))
    rivets = ann.send(Server.items.carry_in(long_name, :part, 9_999))
    give_up(ann, lena, report(ann, rivets, 9_999))
    _ = sign_as(lena, "x".repeat(120))
    rename(ann, rivets, "y".repeat(80))
    tab = ann.open_tab("/log")
    for width in [600, 700, 768, 820, 1_024, 1_180] {
      tab.resize(width, 1_100)
      expect log_fits(tab)
    }
  })
}
