import tasks
import test_tabs { css }
import server/scenarios { TestClient, kill, start }
import ./account { joined }
import ./main { play }

// The item as this person's screen would show it now.
pub fn seen_by(person: TestClient, id: Int) -> Seen<Version> {
  Seen.of(person.send(Server.items.one(id)).version)
}

pub fn count_of(person: TestClient, id: Int) -> Count { person.send(Server.items.one(id)).count }

pub fn take_out(person: TestClient, id: Int, quantity: Quantity) {
  person.send(Server.items.carry_out(seen_by(person, id), quantity, ""))
}

test "anyone in the crew carries out what's loose, and no more" with scenarios {
  play(() => {
    (ann, bo) = (joined("ann"), joined("bo"))
    screws = ann.send(Server.items.carry_in("M4 screw", :part, 6))
    take_out(bo, screws, 4)
    expect take_out(ann, screws, 3) fails e
      and e.message == "That's too many. The most it can be is 2."
    expect count_of(ann, screws) == Count { carried_in: 6, carried_out: 4 }
  })
}

test "a mistaken carry-out is corrected, but not by more than was recorded" with scenarios {
  play(() => {
    ann = joined("ann")
    screws = ann.send(Server.items.carry_in("M4 screw", :part, 6))
    take_out(ann, screws, 4)
    expect ann.send(Server.items.report_still_inside(seen_by(ann, screws), 5, "")) fails e
      and e.kind is :invalid
    ann.send(Server.items.report_still_inside(seen_by(ann, screws), 1, "Miscounted"))
    expect count_of(ann, screws) == Count { carried_in: 6, carried_out: 3 }
  })
}

test "three people record the same two screws at once, and they count once" with scenarios {
  play(() => {
    crew = ["ann", "bo", "cy"].map(name => joined(name))
    screws = crew[0].send(Server.items.carry_in("M4 screw", :part, 6))
    call = Server.items.carry_out(seen_by(crew[0], screws), 2, "")
    _ = simulate(only: [], () => tasks.map_index(crew.size, i => crew[i].post_call(call)))
    expect count_of(crew[0], screws) == Count { carried_in: 6, carried_out: 2 }
  })
}

test "a carry-in counts once, even if it's sent again after the server is killed" with scenarios {
  play(() => {
    ann = joined("ann")
    same_call = ann.with_header("idempotency-key", "k1")
    expect same_call.send(Server.items.carry_in("M4 screw", :part, 6)) == 1
    kill()
    start([])
    expect same_call.send(Server.items.carry_in("M4 screw", :part, 6)) == 1
    expect ann.send(Server.items.list()).size == 1
  })
}

test "what's carried in is listed with who brought it" with scenarios, test_tabs {
  play(() => {
    tab = joined("ann").open_tab("/")
    tab.type("What is it?", "Torch")
    tab.click("Carry in")
    expect tab.texts(css("li")) == ["1 × Torch (ann)"]
  })
}
