import test_tabs { open_tab }
import server/scenarios { TestClient, anonymous, checkpoint, wait }
import ./account { mailed_code, signed_in }
import ./main { play }
import ./people
import ./reset
import ../share/roles { Role }
import ./items

// Returns someone whom the admin has invited, and their account's id.
pub fn invited(name: Str, role: Role = :technician) -> (TestClient, Text) {
  (admin, since) = (signed_in("admin"), checkpoint())
  admin.send(Server.people.invite(name, "{name}@example.com", role))
  anonymous().send(Server.reset.set_password(mailed_code(name, since), "a-password"))
  (signed_in(name), id_of(admin, name))
}

fn id_of(staff: TestClient, name: Str) -> Text {
  everyone = staff.send(Server.people.list())
  copy (everyone.first_where(it => it.email == "{name}@example.com") else panic("not listed")).id
}

test "an admin invites a technician, demotes them, and disables them" with scenarios, test_tabs {
  play(() => {
    (office, since) = (signed_in("admin").open_tab("/account"), checkpoint())
    office.click("People")
    office.click("Invite someone")
    office.type("Their name", "ann")
    office.type("Their email", "ann@example.com")
    office.click("Invite")
    anonymous().send(Server.reset.set_password(mailed_code("ann", since), "a-password"))

    (ann, carry_in) = (signed_in("ann"), Server.items.carry_in("Torch", :tool, 1))
    expect ann.send(carry_in) == 1
    wait(3s)
    office.click("Change ann@example.com")
    office.click("Observer")
    expect ann.send(carry_in) fails e and e.kind is :forbidden
    office.click("Change ann@example.com")
    office.click("Disable")
    expect ann.send(Server.account.me()) fails e and e.kind is :signed_out
  })
}

test "not even a test lead can invite anyone, give a role or disable an account" with scenarios {
  play(() => {
    ((lena, lena_id), (_, bo_id)) = (invited("lena", :lead), invited("bo"))
    for call in [
      Server.people.invite("cy", "cy@example.com", :technician),
      Server.people.set_role(lena_id, :admin),
      Server.people.set_role(bo_id, :observer),
      Server.people.set_disabled(bo_id, true),
    ] {
      expect lena.send(call) fails e and e.kind is :forbidden
    }
  })
}

test "an admin can disable another, even the first, but not themselves" with scenarios {
  play(() => {
    ((ann, ann_id), first) = (invited("ann", :admin), signed_in("admin"))
    ann.send(Server.people.set_disabled(id_of(ann, "admin"), true))
    expect first.send(Server.people.list()) fails e and e.kind is :signed_out
    expect ann.send(Server.people.set_disabled(ann_id, true)) fails e and e.kind is :forbidden
  })
}
