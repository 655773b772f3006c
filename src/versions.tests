// The server refuses a request that was decided on an out-of-date screen, even in a race.
// decisions.tests has the tests that go through the page.
import tasks
import server/scenarios
import ../share/count { Count }
import ./clearances
import ./helpers/accounts { invited }
import ./helpers/work {
  count_of, last_entry, lose_screws, search_seen_by, seen_by, sheet_of, sign_as, walk,
}
import ./items
import ./main { play }
import ./searches

test "three people record the same two screws at once, and they count once" with scenarios {
  play(() => {
    crew = ["ann", "bo", "cy"].map(name => invited(name))
    screws = crew[0].send(Server.items.carry_in("M4 screw", :part, 6))
    call = Server.items.carry_out(seen_by(crew[0], screws), 2, "")
    simulate(only: [], () => {
      replies = tasks.map_index(crew.size, i => crew[i].post_call(call))
      expect replies.count(reply => reply.status() == 200) == 1
      expect replies.count(reply => reply.contains("changed_elsewhere")) == 2
    })

    expect count_of(crew[0], screws) == Count { carried_in: 6, carried_out: 2 }
  })
}

test "of two corrections and a carry-out that are made at once, only one is saved" with scenarios {
  play(() => {
    crew = ["ann", "bo", "cy"].map(name => invited(name))
    seen = seen_by(crew[0], crew[0].send(Server.items.carry_in("Spaner", :tool, 1)))
    racing = [
      Server.items.correct_name(seen, "Spanner"),
      Server.items.correct_name(seen, "Wrench"),
      Server.items.carry_out(seen, 1, ""),
    ]
    simulate(only: [], () => {
      replies = tasks.map_index(crew.size, i => crew[i].post_call(racing[i]))
      expect replies.count(reply => reply.contains("changed_elsewhere")) == 2
      winner = replies.find_where(reply => reply.status() == 200) else panic("none was saved")
      expect crew[0].send(Server.items.one(1)).name == ["Spanner", "Wrench", "Spaner"][winner]
      expect last_entry(crew[0]) == 2
    })
  })
}

test "three people report or find the same screw at once, and it counts once" with scenarios {
  is_finding = each(false, true)
  play(() => {
    crew = ["ann", "bo", "cy"].map(name => invited(name))
    screws = lose_screws(crew[0], brought: 9, out: 1, missing: 4)
    finding = Server.searches.find(search_seen_by(crew[0], 1), 1, "Fan")
    reporting = Server.searches.report_missing(seen_by(crew[0], screws), 1, "Dropped")
    simulate(only: [], () => {
      replies = tasks.map_index(crew.size, i => {
        if is_finding { crew[i].post_call(finding) } else { crew[i].post_call(reporting) }
      })

      expect replies.count(reply => reply.status() == 200) == 1
      expect replies.count(reply => reply.contains("changed_elsewhere")) == 2
    })

    expect count_of(crew[0], screws).missing == if is_finding { 3 } else { 5 }
  })
}

test "if a lead closes a search just as a piece is found, only one of them counts" with scenarios {
  play(() => {
    (ann, lena) = (invited("ann"), invited("lena", :lead))
    screws = lose_screws(ann, brought: 4, out: 1, missing: 3)
    for person in [copy ann, copy lena] { walk(person) }
    seen = search_seen_by(ann, 1)
    racing = [Server.searches.close(seen, "Gone"), Server.searches.find(seen, 1, "Fan")]
    simulate(only: [], () => {
      replies = tasks.map_index(2, i => lena.post_call(racing[i]))
      expect replies.count(reply => reply.contains("changed_elsewhere")) == 1
      count = count_of(ann, screws)
      expect (count.not_found, count.missing)
        == if replies[0].status() == 200 { (3, 0) } else { (0, 2) }
    })
  })
}

test "a signature that arrives after a withdrawal doesn't undo it" with scenarios {
  play(() => {
    (ann, lena) = (invited("ann"), invited("lena", :lead))
    late = Server.clearances.sign(Seen.of(sheet_of(lena).version), "Run 1")
    _ = sign_as(lena)
    ann.send(Server.clearances.withdraw("My pen is missing"))
    expect lena.send(late) fails e and e.message.contains("Check it again before you sign")
  })
}

test "if a lead signs just as a tool goes in, the tunnel isn't clear" with scenarios {
  play(() => {
    people = [invited("lena", :lead), invited("ann")]
    racing = [
      Server.clearances.sign(Seen.of(sheet_of(people[0]).version), "Run 1"),
      Server.items.carry_in("Torch", :tool, 1),
    ]
    simulate(only: [], () => {
      replies = tasks.map_index(2, i => people[i].post_call(racing[i]))
      expect replies[0].status() == 200 or replies[0].contains("changed_elsewhere")
      expect replies[1].status() == 200
      expect sheet_of(people[0]).standing_clearance is none
    })
  })
}
