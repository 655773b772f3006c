import test_tabs { css, open_tab }
import server/scenarios { TestClient, anonymous, checkpoint, wait }
import ./account { mailed_code, signed_in }
import ./clearances { sign_as }
import ./main { play }
import ./people
import ./reset
import ../share/roles { Role }
import ./items

// Returns someone whom the admin has invited, and their account's id.
pub fn invited(name: Str, role: Role = :technician) -> (TestClient, Text) {
  (admin, since) = (signed_in("admin"), checkpoint())
  admin.send(Server.people.invite(name, "{name}@example.com", role))
  anonymous().send(Server.reset.set_password(mailed_code(name, since), "a-password"))
  (signed_in(name), id_of(admin, name))
}

fn id_of(staff: TestClient, name: Str) -> Text {
  everyone = staff.send(Server.people.list())
  copy (everyone.first_where(it => it.email == "{name}@example.com") else panic("not listed")).id
}

test "an admin invites a technician, demotes them, and disables them" with scenarios, test_tabs {
  play(() => {
    (office, since) = (signed_in("admin").open_tab("/account"), checkpoint())
    office.click("People")
    office.click("Invite someone")
    office.type("Their name", "ann")
    office.type("Their email", "ann@example.com")
    office.click("Invite")
    anonymous().send(Server.reset.set_password(mailed_code("ann", since), "a-password"))

    (ann, carry_in) = (signed_in("ann"), Server.items.carry_in("Torch", :tool, 1))
    expect ann.send(carry_in) == 1
    wait(3s)
    office.click("Change ann@example.com")
    office.click("Observer")
    expect ann.send(carry_in) fails e and e.kind is :forbidden
    office.click("Change ann@example.com")
    office.click("Disable")
    expect ann.send(Server.account.me()) fails e and e.kind is :signed_out
  })
}

test "not even a test lead can invite anyone, give a role or disable an account" with scenarios {
  play(() => {
    ((lena, lena_id), (_, bo_id)) = (invited("lena", :lead), invited("bo"))
    for call in [
      Server.people.invite("cy", "cy@example.com", :technician),
      Server.people.set_role(lena_id, :admin),
      Server.people.set_role(bo_id, :observer),
      Server.people.set_disabled(bo_id, true),
    ] {
      expect lena.send(call) fails e and e.kind is :forbidden
    }
  })
}

test "an admin can disable another, even the first, but not themselves" with scenarios {
  play(() => {
    ((ann, ann_id), first) = (invited("ann", :admin), signed_in("admin"))
    ann.send(Server.people.set_disabled(id_of(ann, "admin"), true))
    expect first.send(Server.people.list()) fails e and e.kind is :signed_out
    expect ann.send(Server.people.set_disabled(ann_id, true)) fails e and e.kind is :forbidden
  })
}

test "an invitation can be corrected or withdrawn until it's accepted" with scenarios {
  play(() => {
    admin = signed_in("admin")
    for name in ["Anne", "Ann"] {
      admin.send(Server.people.invite(name, "ann@example.com", :technician))
    }

    expect admin.send(Server.people.list()).map(it => it.name).sorted() == ["Admin", "Ann"]
    admin.send(Server.people.withdraw(id_of(admin, "ann")))
    expect admin.send(Server.people.list()).map(it => it.name) == ["Admin"]
  })
}

test "a signer's name stays on the record, whatever an admin does" with scenarios, test_tabs {
  play(() => {
    (admin, (lena, lena_id)) = (signed_in("admin"), invited("lena", :lead))
    _ = sign_as(lena)
    for is_disabled in [false, true] {
      admin.send(Server.people.set_disabled(lena_id, is_disabled))
      expect admin.send(Server.people.invite("Someone else", "lena@example.com", :lead)) fails _
      expect admin.send(Server.people.withdraw(lena_id)) fails _
    }

    expect admin.open_tab("/clearances/1").texts(css(".signature")) == ["lena"]
    expect admin.open_tab("/").texts(css(".deed")) == ["lena signed Clearance 1"]
    expect open_tab("/door").has_text(css(".statement"), "signed by lena on")
  })
}
