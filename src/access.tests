import calls { Seen }
import server/access_test { Customer }
import server/scenarios { Reply, TestClient, anonymous }
import server/two_worlds
import ../share/areas { Area }
import ./clearances
import ./fixings
import ./helpers/accounts { id_of, invited, signed_in }
import ./helpers/work {
  close_as, confirm_as, find_as, fit, rename, report, seen_by, sign_as, start_seen_by, take_out,
}
import ./items
import ./main { play }
import ./people
import ./searches

// Everyone works on the same count, so every route is shared. This fails if a role can use a route
// that `set_up_users` doesn't list for it, including one that's added later.
test "each role is refused what isn't theirs to do" with scenarios {
  set_time_limit(5m)
  access_test.run(play, set_up_users, [:shared("/*")])
}

// The test above lets a `:shared` route send anything. This one plays a scene twice, changing only
// a secret, and fails if any route then sends an outsider something different.
test "only an admin can tell what a member's email address is" with scenarios {
  set_time_limit(5m)
  two_worlds.run(play, worlds => {
    (admin, bo) = (signed_in("admin"), invited("bo"))
    washer = bo.send(Server.items.carry_in("Washer", :part, 1))
    find_as(bo, report(bo, washer, 1), 1)
    take_out(bo, washer, 1)
    lena = invited("lena", :lead)
    _ = sign_as(lena)
    bo.send(Server.clearances.withdraw("Rattle"))
    _ = sign_as(lena)
    _ = worlds.secretly_either(
      owner: admin,
      outsiders: [bo, anonymous()],
      () => admin.post_call(Server.people.invite("Ann", "ann@example.com", :technician)),
      () => admin.post_call(Server.people.invite("Ann", "amy@example.com", :technician)),
    )
  })
}

test "a visitor can't tell what the parts are, or what anyone wrote" with scenarios {
  set_time_limit(5m)
  two_worlds.run(play, worlds => {
    (ann, lena) = (invited("ann"), invited("lena", :lead))
    _ = worlds.secretly_either(
      owner: lena,
      outsiders: [anonymous()],
      () => clear_with(ann, lena, "canard"),
      () => clear_with(ann, lena, "strake"),
    )
  })
}

test "a visitor can't tell what a search is for" with scenarios {
  set_time_limit(5m)
  two_worlds.run(play, worlds => {
    ann = invited("ann")
    _ = worlds.secretly_either(
      owner: ann,
      outsiders: [anonymous()],
      () => search_with(ann, "rattle"),
      () => search_with(ann, "squeak"),
    )
  })
}

// Opens a search of each kind, with the secret in everything that's typed.
fn search_with(technician: TestClient, secret: Str) -> Reply {
  item_id = technician.send(Server.items.carry_in(secret, :part, 3))
  rename(technician, item_id, "{secret} shim")
  _ = technician.send(Server.searches.report_missing(seen_by(technician, item_id), 2, secret))
  technician.post_call(Server.searches.open(secret))
}

// Fits a part and clears the tunnel, with the secret in everything that's typed.
fn clear_with(technician: TestClient, lead: TestClient, secret: Str) -> Reply {
  confirm_as(lead, fit(technician, secret, 2, secret).1)
  lead.post_call(
    Server.clearances.sign(Seen.of(lead.send(Server.clearances.sheet()).version), secret)
  )
}

// Each list names what the role may use, so that a route that's added later is refused too.
const for_everyone = """
  /_calls/account/* /_calls/reset/* /_calls/session /_calls/sign_out
  /_calls/items/loose /_calls/items/suggestions /_calls/items/one
  /_calls/fixings/list /_calls/fixings/model
  /_calls/clearances/sheet /_calls/clearances/list /_calls/clearances/certificate
  /_calls/status/* /_calls/history/*
  /_calls/searches/list_open /_calls/searches/list /_calls/searches/one
  """

const for_the_crew = """
  /_calls/items/* /_calls/clearances/withdraw
  /_calls/searches/open /_calls/searches/report_missing /_calls/searches/find
  /_calls/searches/check_area
  /_calls/fixings/fix /_calls/fixings/confirm /_calls/fixings/send_back /_calls/fixings/take_off
  """

// This is called for each of two crews, on one server.
fn set_up_users(name: Str) -> Customer {
  (technician, signed_out, admin) = (invited(name), invited("old-{name}"), signed_in("admin"))
  (lead, observer) = (invited("lead-{name}", :lead), invited("guest-{name}", :observer))
  leaver = invited("left-{name}", :lead)
  admin.send(Server.people.set_disabled(id_of(admin, "left-{name}"), true))
  expect signed_out.post("/_calls/sign_out", "").status() == 204
  work_a_shift(technician, lead, name)
  Customer {
    people: [lead, copy technician],
    staff: [copy admin],
    staff_only: ["/_calls/people/*"],
    refused: [
      (signed_out, "/_calls/account/me"),
      (leaver, "/_calls/account/me {for_the_crew}"),
      (admin, "/_calls/* except {for_everyone} /_calls/people/*"),
      (observer, "/_calls/* except {for_everyone}"),
      (technician, "/_calls/* except {for_everyone} {for_the_crew}"),
    ],
  }
}

// Makes the calls that only work in the right order, so that the test can copy them. The second
// crew finds whatever the test has left in the tunnel, so some of theirs are refused.
fn work_a_shift(technician: TestClient, lead: TestClient, name: Str) {
  (item_id, fixing_id) = fit(technician, "{name} screw", 4)
  confirm_as(lead, fixing_id)
  newest =
    copy (lead.send(Server.fixings.model()).listed.last() else panic("it has just been fixed"))
  technician.send(Server.fixings.take_off(Seen.of(newest.version), 1))
  take_out(technician, item_id, 1)
  technician.send(Server.items.report_still_inside(seen_by(technician, item_id), 1, ""))
  take_out(technician, item_id, 1)
  _ = lead.post_call(Server.fixings.remove_model(Seen.of(lead.send(Server.fixings.list()))))

  washers = technician.send(Server.items.carry_in("{name} washer", :part, 9))
  rename(technician, washers, "{name} spring washer")
  number = report(technician, washers, 5)
  find_as(technician, number, 1)
  rattle = technician.send(Server.searches.open("{name} rattle"))
  for person in [copy technician, copy lead] {
    for area in Area.all {
      person.send(Server.searches.check_area(area, start_seen_by(person), [number, rattle]))
    }
  }

  close_as(lead, number)
  technician.send(Server.items.report_turned_up(seen_by(technician, washers), 1, "Fan"))
}
