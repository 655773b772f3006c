import tasks
import test_tabs { css, open_tab }
import server/scenarios { TestClient, anonymous, checkpoint, start, wait }
import ./helpers/accounts { id_of, invited, mailed_code, signed_in }
import ./helpers/work { sign_as }
import ./items
import ./main { play }
import ./reset

test "an admin invites a technician, demotes them, and disables them" with scenarios, test_tabs {
  play(() => {
    (office, since) = (signed_in("admin").open_tab("/account"), checkpoint())
    office.click("People")
    office.click("Invite someone")
    office.type("Their name", "ann")
    office.type("Their email", "ann@example.com")
    office.click("Invite")
    anonymous().send(Server.reset.set_password(mailed_code("ann", since), "a-password"))

    (ann, carry_in) = (signed_in("ann"), Server.items.carry_in("Torch", :tool, 1))
    expect ann.send(carry_in) == 1
    wait(3s)
    office.click("Change ann@example.com")
    office.click("Observer")
    expect ann.send(carry_in) fails e and e.kind is :forbidden
    office.click("Change ann@example.com")
    office.click("Disable")
    expect ann.send(Server.account.me()) fails e and e.kind is :signed_out
  })
}

test "not even a test lead can invite anyone, give a role or disable an account" with scenarios {
  play(() => {
    (admin, lena, _) = (signed_in("admin"), invited("lena", :lead), invited("bo"))
    (lena_id, bo_id) = (id_of(admin, "lena"), id_of(admin, "bo"))
    for call in [
      Server.people.invite("cy", "cy@example.com", :technician),
      Server.people.set_role(lena_id, :admin),
      Server.people.set_role(bo_id, :observer),
      Server.people.set_disabled(bo_id, true),
    ] {
      expect lena.send(call) fails e and e.kind is :forbidden
    }
  })
}

test "an admin can disable another, even the first, but not themselves" with scenarios {
  play(() => {
    (ann, first) = (invited("ann", :admin), signed_in("admin"))
    ann.send(Server.people.set_disabled(id_of(ann, "admin"), true))
    expect first.send(Server.people.list()) fails e and e.kind is :signed_out
    ann_id = id_of(ann, "ann")
    expect ann.send(Server.people.set_disabled(ann_id, true)) fails e and e.kind is :forbidden
  })
}

test "an invitation can be corrected or withdrawn until it's accepted" with scenarios {
  play(() => {
    admin = signed_in("admin")
    for name in ["Anne", "Ann"] {
      admin.send(Server.people.invite(name, "ann@example.com", :technician))
    }

    expect admin.send(Server.people.list()).map(it => it.name).sorted() == ["Admin", "Ann"]
    admin.send(Server.people.withdraw(id_of(admin, "ann")))
    expect admin.send(Server.people.list()).map(it => it.name) == ["Admin"]
  })
}

test "a signer's name stays on the record, whatever an admin does" with scenarios, test_tabs {
  play(() => {
    (admin, lena) = (signed_in("admin"), invited("lena", :lead))
    _ = sign_as(lena)
    lena_id = id_of(admin, "lena")
    admin.send(Server.people.set_role(lena_id, :observer))
    for is_disabled in [false, true] {
      admin.send(Server.people.set_disabled(lena_id, is_disabled))
      expect admin.send(Server.people.invite("Someone else", "lena@example.com", :lead)) fails _
      expect admin.send(Server.people.withdraw(lena_id)) fails _
    }

    expect admin.open_tab("/clearances/1").texts(css(".signature")) == ["lena"]
    expect admin.open_tab("/").texts(css(".deed")) == ["lena signed Clearance 1"]
    expect open_tab("/door").has_text(css(".statement"), "signed by lena on")
    expect admin.open_tab("/clearances").is_visible("Stands")
  })
}

// ## A name of one's own

const name_is_taken = "Someone already has that name. Add an initial or a surname."

// Expects the invitation to be refused for its name, with nothing saved or mailed.
fn expect_taken(admin: TestClient, name: UserName, email: Str) {
  wait(5s)  // Earlier mail goes out.
  (listed, since) = (admin.send(Server.people.list()), checkpoint())
  expect admin.send(Server.people.invite(name, email, :lead)) fails e and e.message == name_is_taken
  wait(20s)
  expect admin.send(Server.people.list()) == listed and since.outgoing_calls("MAIL").is_empty()
}

test "nobody is invited under another account's name, even a disabled one's" with scenarios {
  play(() => {
    (admin, _, _) = (signed_in("admin"), invited("ann"), invited("bo"))
    admin.send(Server.people.set_disabled(id_of(admin, "bo"), true))
    for name in ["ann", "Ann", " ANN ", "Ann\u{200b}", "bo", "Bo", "admin"] {
      expect_taken(admin, name, "new@example.com")
    }
  })
}

test "an invitation holds its name until it's withdrawn" with scenarios {
  play(() => {
    (admin, _, _) = (signed_in("admin"), invited("ann"), invited("lena", :lead))
    admin.send(Server.people.invite("Ann B", "annb@example.com", :technician))
    expect_taken(admin, "ann  b", "other@example.com")
    admin.send(Server.people.invite("Ann B", "annb@example.com", :technician))
    expect_taken(admin, "Lena", "annb@example.com")

    admin.send(Server.people.withdraw(id_of(admin, "annb")))
    admin.send(Server.people.invite("Ann B", "other@example.com", :technician))
    expect admin.send(Server.people.list()).map(it => it.name).sorted()
      == ["Admin", "Ann B", "ann", "lena"]
  })
}

test "a refused invitation leaves the earlier link working" with scenarios {
  play(() => {
    (admin, since) = (signed_in("admin"), checkpoint())
    admin.send(Server.people.invite("Ann", "ann@example.com", :technician))
    code = mailed_code("ann", since)
    expect_taken(admin, "Admin", "ann@example.com")
    anonymous().send(Server.reset.set_password(code, "a-password"))
    me = signed_in("ann").send(Server.account.me())
    expect me.name == "Ann" and me.role is :technician
  })
}

test "of two admins who invite a Cy at once, just one succeeds" with scenarios {
  play(() => {
    admins = [signed_in("admin"), invited("kim", :admin)]
    simulate(only: [], () => {
      replies = tasks.map_index(2, i => {
        admins[i].post_call(Server.people.invite("Cy", "cy{i}@example.com", :technician))
      })

      expect replies.count(reply => reply.status() == 200) == 1
      expect replies.count(reply => reply.contains(name_is_taken)) == 1
    })

    expect admins[0].send(Server.people.list()).count(it => it.name == "Cy") == 1
  })
}

test "ADMIN_EMAIL adds an admin, though another has the name" with scenarios {
  play(() => {
    start(["ADMIN_EMAIL=second@example.com"])
    second = signed_in("second")
    expect second.send(Server.people.list()).map(it => it.name) == ["Admin", "Admin"]
    second.send(Server.people.invite("Ann", "ann@example.com", :technician))
  })
}

test "an admin is told that a name is taken, and adds an initial" with scenarios, test_tabs {
  play(() => {
    (_, office) = (invited("ann"), signed_in("admin").open_tab("/people"))
    office.click("Invite someone")
    office.type("Their name", "Ann")
    office.type("Their email", "annb@example.com")
    office.click("Invite")
    expect office.is_visible(name_is_taken) and office.count(css("tbody tr")) == 2
    office.type("Their name", "Ann B")
    office.click("Invite")
    expect office.count(css("dialog")) == 0 and office.count(css("tbody tr")) == 3
  })
}
