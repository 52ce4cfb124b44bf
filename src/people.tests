import test_tabs { open_tab }
import server/scenarios { TestClient, anonymous, checkpoint }
import ./account { mailed_code, signed_in }
import ./main { play }
import ./people
import ./reset
import ./roles { Role }

// Returns someone whom the head bander has invited, and their account's id.
pub fn invited(name: Str, role: Role = :trainee) -> (TestClient, Text) {
  (admin, since) = (signed_in("admin"), checkpoint())
  admin.send(Server.people.invite(name, "{name}@example.com", role))
  anonymous().send(Server.reset.set_password(mailed_code(name, since), "a-password"))
  (signed_in(name), id_of(admin, name))
}

pub fn id_of(staff: TestClient, name: Str) -> Text {
  everyone = staff.send(Server.people.list())
  copy (everyone.first_where(it => it.email == "{name}@example.com") else panic("not listed")).id
}

test "the head bander invites a bander, demotes them, and disables them" with scenarios, test_tabs {
  play(() => {
    (office, since) = (signed_in("admin").open_tab("/"), checkpoint())
    office.click("People")
    office.type("Their name", "ann")
    office.type("Their email", "ann@example.com")
    office.type("Their role", "Bander")
    office.click("Invite")
    anonymous().send(Server.reset.set_password(mailed_code("ann", since), "a-password"))

    ann = signed_in("ann")
    expect ann.send(Server.account.me()).role == :bander
    office.click("Make ann@example.com a trainee")
    expect ann.send(Server.account.me()).role == :trainee
    office.click("Disable ann@example.com")
    expect ann.send(Server.account.me()) fails e and e.kind is :signed_out
  })
}

test "a trainee or a bander can't list, invite, promote or disable anyone" with scenarios {
  play(() => {
    ((ann, _), (_, bo_id)) = (invited("ann", each(Role.trainee, :bander)), invited("bo"))
    inviting = Server.people.invite("cy", "cy@example.com", :trainee)
    expect ann.send(inviting) fails e and e.kind is :forbidden
    expect ann.send(Server.people.list()) fails e and e.kind is :forbidden
    expect ann.send(Server.people.set_role(bo_id, :bander)) fails e and e.kind is :forbidden
    expect ann.send(Server.people.set_disabled(bo_id, true)) fails e and e.kind is :forbidden
  })
}

test "a head bander can disable another, even the first, but not themselves" with scenarios {
  play(() => {
    ((ann, ann_id), first) = (invited("ann", :head_bander), signed_in("admin"))
    ann.send(Server.people.set_disabled(id_of(ann, "admin"), true))
    expect first.send(Server.people.list()) fails e and e.kind is :signed_out
    expect ann.send(Server.people.set_disabled(ann_id, true)) fails e and e.kind is :forbidden
  })
}

test "an invitation can be withdrawn until it's accepted, which ends its link" with scenarios {
  play(() => {
    (admin, (bo, bo_id)) = (signed_in("admin"), invited("bo"))
    since = checkpoint()
    admin.send(Server.people.invite("ann", "ann@example.com", :head_bander))
    code = mailed_code("ann", since)
    admin.send(Server.people.withdraw(id_of(admin, "ann")))
    expect anonymous().send(Server.reset.set_password(code, "a-password")) fails e
      and e.kind is :invalid

    expect admin.send(Server.people.withdraw(bo_id)) fails e and e.kind is :invalid
    expect bo.send(Server.account.me()).name == "bo"
  })
}
