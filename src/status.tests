// What the door sign and the first screen say of the tunnel.
import test_server
import test_tabs { BrowserTab, css, open_blank_tab, open_tab }
import server/scenarios { becomes_true, kill, move_clock, start, wait }
import ./clearances
import ./helpers/accounts { invited }
import ./helpers/screens { explanation, headline }
import ./helpers/work { confirm_as, fit, sign_as, take_out }
import ./items
import ./main { play }

test "the door sign follows the count from loose to clear, and back" with scenarios, test_tabs {
  play(() => {
    (ann, lena) = (invited("ann"), invited("lena", :lead))
    washers = ann.send(Server.items.carry_in("Washer", :part, 5))
    take_out(ann, washers, 2)
    (_, fin) = fit(ann, "Dowel", 1)
    door = open_tab("/door")
    expect headline(door) == "Not clear"
    expect explanation(door) == "3 pieces are loose inside, and 1 piece is waiting to be confirmed."
    expect (door.count(css(".nut")), door.count(css(".ring"))) == (3, 1)
    expect door.texts(css("svg text")) == ["3 loose", "1 to confirm"]

    expect explanation(open_tab("/")) == explanation(door)

    take_out(ann, washers, 3)
    expect becomes_true(3s, () => explanation(door) == "1 piece is waiting to be confirmed.")
    expect headline(door) == "Not clear"
    confirm_as(lena, fin)
    expect becomes_true(3s, () => headline(door) == "Not signed")
    _ = sign_as(lena)
    expect becomes_true(3s, () => headline(door) == "Clear")
    expect explanation(door).starts_with("Clearance 1, signed by lena on Mar 1, 2027, 9:00")

    _ = ann.send(Server.items.carry_in("Trip dot", :part, 1_200))
    expect becomes_true(3s, () => explanation(door) == "1,200 pieces are loose inside.")
    expect door.count(css(".nut")) == 30
  })
}

// No claim covers what a view draws, so this reads back each place that shows the verdict.
test "every headline, title, lamp and color gives the same verdict" with scenarios, test_tabs {
  play(() => {
    lena = invited("lena", :lead)
    (door, welcome, board) = (open_tab("/door"), open_tab("/"), lena.open_tab("/"))
    wait(3s)
    expect_verdict([door, welcome], board, "Not signed", "unsigned")
    torch = lena.send(Server.items.carry_in("Torch", :tool, 1))
    wait(3s)
    expect_verdict([door, welcome], board, "Not clear", "unbalanced")
    take_out(lena, torch, 1)
    _ = sign_as(lena)
    wait(3s)
    expect_verdict([door, welcome], board, "Clear", "clear")

    kill()
    wait(10s)
    expect_verdict([door], board, "Status unknown", "unknown")
    expect welcome.texts(css("h1")) == ["The server can't be reached. Please try again."]
  })
}

// The first of `signs` is the door's.
fn expect_verdict(signs: [BrowserTab], board: BrowserTab, words: Str, color: Str) {
  for tab in signs + [board] {
    expect headline(tab) == words
    expect tab.count(css(".signal[data-verdict={color}]")) == if tab == board { 2 } else { 1 }
    expect (tab.count(css(".stream")) > 0) == (words == "Clear")
  }

  expect board.texts(css(".lamp")) == [words]
  expect signs[0].title().starts_with("{words} ·") and board.title().starts_with("{words} ·")
}

test "a sign that loses the server stops saying clear, and then recovers"
    with scenarios, test_tabs {
  is_server_down = each(true, false)
  play(() => {
    lena = invited("lena", :lead)
    _ = sign_as(lena)
    door = open_tab("/door")
    expect not becomes_true(30s, () => headline(door) != "Clear")

    if is_server_down { kill() } else { door.set_network(:offline) }
    wait(10s)
    expect headline(door) == "Status unknown" and door.count(css(".stream")) == 0

    if is_server_down {
      start([])
      expect not becomes_true(1m, () => headline(door) == "Clear")
      expect headline(door) == "Not signed"
      _ = sign_as(lena)
    } else {
      door.set_network(:ok)
    }

    expect becomes_true(1m, () => headline(door) == "Clear")
  })
}

test "a technician withdraws the clearance, and the door sign changes" with scenarios, test_tabs {
  play(() => {
    _ = sign_as(invited("lena", :lead))
    (tab, door) = (invited("ann").open_tab("/"), open_tab("/door"))
    tab.click("Withdraw clearance")
    tab.type("Why?", "I can't find my pen")
    tab.click("Withdraw it")
    expect headline(tab) == "Not signed"
    expect becomes_true(3s, () => headline(door) == "Not signed")
  })
}

// ## Going back

test "going back to an old screen doesn't revive a stale clearance" with scenarios, test_tabs {
  play(() => {
    lena = invited("lena", :lead)
    _ = sign_as(lena)
    tab = lena.open_tab("/")
    tab.click("Your account")
    wait(5s)
    expect tab.texts(css(".lamp")) == ["Clear"]
    tab.set_network(:offline)
    wait(10s)
    tab.back()
    expect not becomes_true(5s, () => tab.is_visible("Clear"))
    expect tab.texts(css(".lamp")) == ["Status unknown"]
  })
}

test "going back on a stalled network doesn't revive a clearance that was seen to be canceled"
    with scenarios, test_tabs {
  (address, away) = (each("/", "/clearances/1"), each(css(".lamp"), "Log"))
  play(() => {
    lena = invited("lena", :lead)
    _ = sign_as(lena)
    tab = lena.open_tab(address)
    tab.click(away)
    wait(3s)
    _ = lena.send(Server.items.carry_in("Torch", :tool, 1))
    expect becomes_true(3s, () => tab.is_visible("Not clear"))
    tab.set_network(:late_request(20s), only: "/_calls/")
    tab.back()
    expect not becomes_true(15s, () => tab.is_visible("Clear") or tab.is_visible("Stands"))
    wait(10s)
    expect tab.is_visible("Not clear")
  })
}

test "going back, offline, to a screen that said a clearance stands doesn't revive it"
    with scenarios, test_tabs {
  (address, ending) = (each("/clearances", "/clearances/1"), each("Replaced", "Withdrawn"))
  play(() => {
    lena = invited("lena", :lead)
    _ = sign_as(lena)
    tab = lena.open_tab(address)
    wait(3s)
    expect tab.texts(css("main .badge")) == ["Stands"]
    tab.click("Log")

    // After a new signing the tunnel is clear, but not by the clearance that's shown.
    if ending == "Replaced" {
      _ = sign_as(lena)
    } else {
      lena.send(Server.clearances.withdraw("Rattle"))
    }

    wait(3s)
    tab.set_network(:offline)
    tab.back()
    expect not becomes_true(15s, () => tab.is_visible("Stands"))

    tab.set_network(:ok)
    expect becomes_true(1m, () => tab.is_visible(ending))
  })
}

test "a visitor who's cut off can't bring back clear by going between the signs"
    with scenarios, test_tabs {
  (address, away) = each(("/door", "Open the count"), ("/", "Open the door sign"))
  play(() => {
    _ = sign_as(invited("lena", :lead))
    tab = open_tab(address)
    wait(3s)
    tab.click(away)
    wait(5s)
    expect headline(tab) == "Clear"
    tab.set_network(:offline)
    wait(10s)
    tab.back()
    expect not becomes_true(45s, () => headline(tab) == "Clear")
    tab.forward()
    expect not becomes_true(45s, () => headline(tab) == "Clear")
  })
}

// ## Sleep, and clocks that are set
// `move_clock` changes the date, for the page and the server alike, while no timer runs. That's
// just what a page sees when its tablet has been asleep.

// A door sign that says "Clear", and has been following the server for a while.
fn clear_door() -> BrowserTab {
  _ = sign_as(invited("lena", :lead))
  door = open_tab("/door")
  wait(5s)
  expect headline(door) == "Clear"
  door
}

test "a sign that wakes to a dead connection stops saying clear within a second"
    with scenarios, test_tabs {
  (slept, is_server_down) = (each(10s, 8h), each(true, false))
  play(() => {
    door = clear_door()
    if is_server_down { kill() } else { door.set_network(:offline) }
    move_clock(slept)
    wait(1s)
    expect headline(door) == "Status unknown" and door.title() == "Status unknown · Door sign"

    if is_server_down { start([]) } else { door.set_network(:ok) }
    _ = invited("ann").send(Server.items.carry_in("Torch", :tool, 1))
    expect becomes_true(1m, () => headline(door) == "Not clear")
  })
}

test "a sign that's cut off gains no time when its clock is set back" with scenarios, test_tabs {
  (silent_for, step_back) = (each(0s, 6s), each(5s, 24h))
  play(() => {
    door = clear_door()
    door.set_network(:offline)
    wait(silent_for)
    move_clock(-step_back)
    wait(10s - silent_for)
    expect headline(door) == "Status unknown"

    move_clock(-step_back)
    expect not becomes_true(15s, () => headline(door) != "Status unknown")
  })
}

test "a sign that's in touch goes on following the count when the clocks are set"
    with scenarios, test_tabs {
  step = each(-24h, 24h)
  play(() => {
    door = clear_door()
    move_clock(step)
    wait(3s)
    expect not becomes_true(15s, () => headline(door) != "Clear")
    _ = invited("ann").send(Server.items.carry_in("Torch", :tool, 1))
    expect becomes_true(3s, () => headline(door) == "Not clear")
  })
}

// ## Answers that are old when they arrive

fn lose_every_call(tab: BrowserTab) {
  tab.set_network(:lost_request(test_server.every_time), only: "/_calls/", optional: true)
}

test "a status that was 25 seconds on its way doesn't say clear" with scenarios, test_tabs {
  play(() => {
    lena = invited("lena", :lead)
    _ = sign_as(lena)
    door = open_blank_tab()
    door.set_network(:late_reply(25s), only: "/_calls/status/")
    door.visit("/door")
    lose_every_call(door)
    _ = lena.send(Server.items.carry_in("Torch", :tool, 1))
    expect not becomes_true(45s, () => headline(door) == "Clear")
    expect headline(door) == "Status unknown"
  })
}

// What makes the door sign ask the server again.
type Prompt = nothing | reload | link | back | shown_again

fn prompt_a_call(door: BrowserTab, prompt: Prompt) {
  match prompt {
    :nothing => wait(2s)
    :reload => door.reload()
    :link => door.click("Open the count")
    :back => door.back()
    :shown_again => {
      door.hide()
      door.show()
    }
  }
}

test "however late its last answer comes, no screen says clear ten seconds after a withdrawal"
    with scenarios, test_tabs {
  set_time_limit(5m)
  (prompt, is_signed_in) = (each(Prompt.all), each(true, false))
  held = each("/_calls/", "/_calls/status/")
  (delay, slept) = each((5s, 0s), (25s, 0s), (3s, 8h))
  play(() => {
    lena = invited("lena", :lead)
    _ = sign_as(lena)
    tab = if is_signed_in { lena.open_tab("/") } else { open_tab("/") }
    tab.click(css("a[href='/door']"))
    expect headline(tab) == "Clear"

    tab.set_network(:late_reply(delay), only: held, optional: true)
    prompt_a_call(tab, prompt)
    lose_every_call(tab)
    lena.send(Server.clearances.withdraw("Rattle"))
    move_clock(slept)
    wait(if slept > 0s { 1s } else { 10s })
    expect not becomes_true(30s, () => tab.is_visible("Clear"))

    // A screen that never said it again would pass that too.
    _ = sign_as(lena)
    tab.set_network(:ok)
    expect becomes_true(1m, () => headline(tab) == "Clear")
  })
}

test "a sign says clear only once it has asked, and drops that as soon as it's told"
    with scenarios, test_tabs {
  play(() => {
    (door, kim) = (clear_door(), invited("kim", :lead))

    // It's still sent each status, but its own questions are lost.
    door.set_network(:lost_request(test_server.every_time), only: "POST /_calls/status/")
    kim.send(Server.clearances.withdraw("Rattle"))
    expect becomes_true(3s, () => headline(door) == "Not signed")
    _ = sign_as(kim)
    expect becomes_true(3s, () => headline(door) == "Checking")
    expect not becomes_true(15s, () => headline(door) == "Clear")
    expect headline(door) == "Status unknown"
  })
}

test "a slow answer doesn't bring back a clearance that a sign has seen end"
    with scenarios, test_tabs {
  head_start = each(0..4)
  play(() => {
    (door, ann) = (clear_door(), invited("ann"))
    wait(500ms * head_start)
    door.set_network(:late_reply(1900ms), only: "POST /_calls/status/")
    wait(500ms)
    ann.send(Server.clearances.withdraw("Rattle"))
    expect becomes_true(3s, () => headline(door) == "Not signed")
    expect not becomes_true(5s, () => headline(door) == "Clear")
  })
}

test "a sign that's left alone doesn't flood the server" with scenarios, test_tabs {
  play(() => {
    door = clear_door()
    wait(55s)
    expect 30 <= door.received_text().split_text("as_of").list().size <= 120
  })
}
