import tasks
import server/scenarios { TestClient, kill, start }
import ./account { joined, signed_in }
import ./fixings { fit, remove_model_as }
import ./items { seen_by, take_out }
import ./main { play }
import ./people { invited }

fn sheet_of(person: TestClient) -> Sheet { person.send(Server.clearances.sheet()) }

pub fn sign_as(person: TestClient, purpose: Str = "Run 1") -> Int {
  person.send(Server.clearances.sign(Seen.of(sheet_of(person).last_entry), purpose))
}

test "a lead signs once everything is out or confirmed, and nobody else can" with scenarios {
  play(() => {
    (ann, (lena, _)) = (joined("ann"), invited("lena", :lead))
    torch = ann.send(Server.items.carry_in("Torch", :tool, 1))
    expect sign_as(lena) fails e and e.message.contains("still unaccounted for")
    (_, flap) = fit(ann, "M4 screw", 4)
    take_out(ann, torch, 1)
    expect sign_as(lena) fails e and e.message.contains("still unaccounted for")

    lena.send(Server.fixings.confirm(flap))
    for other in [copy ann, signed_in("admin")] {
      expect sign_as(other) fails e and e.message == "Only a test lead can do that."
    }

    expect sheet_of(ann).standing_clearance is none
    expect sign_as(lena) == 1
    kill()
    start([])
    expect sheet_of(ann).standing_clearance == 1
  })
}

type Later = carry_in | still_inside | take_off | remove_model | withdraw

test "any later entry cancels the clearance" with scenarios {
  later = each(Later.all)
  play(() => {
    (ann, (lena, _)) = (joined("ann"), invited("lena", :lead))
    lena.send(Server.fixings.confirm(fit(ann, "M4 screw", 4).1))
    torch = ann.send(Server.items.carry_in("Torch", :tool, 1))
    take_out(ann, torch, 1)
    _ = sign_as(lena)
    match later {
      :carry_in => take_out(ann, ann.send(Server.items.carry_in("Pen", :tool, 1)), 1)
      :still_inside => ann.send(Server.items.report_still_inside(seen_by(ann, torch), 1, ""))
      :take_off => ann.send(Server.fixings.take_off(Seen.of(ann.send(Server.fixings.list())[0]), 1))
      :remove_model => remove_model_as(lena)
      :withdraw => ann.send(Server.clearances.withdraw("I heard a rattle"))
    }

    expect sheet_of(lena).standing_clearance is none
    expect ann.send(Server.clearances.withdraw("Again")) fails e
      and e.message.contains("already not clear")
  })
}

test "a signature that arrives after a withdrawal doesn't undo it" with scenarios {
  play(() => {
    (ann, (lena, _)) = (joined("ann"), invited("lena", :lead))
    late = Server.clearances.sign(Seen.of(sheet_of(lena).last_entry), "Run 1")
    _ = sign_as(lena)
    ann.send(Server.clearances.withdraw("My pen is missing"))
    expect lena.send(late) fails e and e.message.contains("Check it again before you sign")
  })
}

test "if a lead signs just as a tool goes in, the tunnel isn't clear" with scenarios {
  play(() => {
    people = [invited("lena", :lead).0, joined("ann")]
    racing = [Server.clearances.sign(Seen.of(0), "Run 1"), Server.items.carry_in("Torch", :tool, 1)]
    simulate(only: [], () => {
      _ = tasks.map_index(2, i => people[i].post_call(racing[i]))
      expect sheet_of(people[0]).standing_clearance is none
    })
  })
}

test "a crash or a bad disk never leaves a tool inside a clear tunnel" with scenarios {
  play(() => {
    (lena, _) = invited("lena", :lead)
    _ = sign_as(lena)
    _ = simulate(() => lena.post_call(Server.items.carry_in("Torch", :tool, 1)))
    after = sheet_of(lena)
    expect after.rows.is_empty() == (after.standing_clearance == 1)
  })
}
