import test_tabs { css, open_tab }
import server/scenarios { TestClient, anonymous, checkpoint }
import ./account { email_of, joined, mailed_code, sign_in_by_form, signed_in }
import ./main { play }
import ./people
import ./reset
import ./roles { Role }
import ./trips

// Returns someone whom the admin has invited, and their account's id.
pub fn invited(name: Str, role: Role = :member) -> (TestClient, Text) {
  (admin, since) = (signed_in("admin"), checkpoint())
  admin.send(Server.people.invite(name, email_of(name), role))
  anonymous().send(Server.reset.set_password(mailed_code(email_of(name), since), "a-password"))
  (signed_in(name), id_of(admin, name))
}

fn id_of(staff: TestClient, name: Str) -> Text {
  everyone = staff.send(Server.people.list())
  copy (everyone.first_where(it => it.email == email_of(name)) else panic("not listed")).id
}

test "an admin invites someone as staff, demotes them, and disables them"
    with scenarios, test_tabs {
  play(() => {
    (office, since) = (signed_in("admin").open_tab("/account"), checkpoint())
    office.click("People")
    office.type("Their name", "ann")
    office.type("Their email", "ann@example.com")
    office.type("Their role", "staff")
    office.click("Invite")
    anonymous().send(Server.reset.set_password(mailed_code("ann@example.com", since), "a-password"))

    ann = signed_in("ann")
    expect ann.send(Server.people.list()).size == 2
    office.click("Make ann@example.com member")
    expect ann.send(Server.people.list()) fails e and e.kind is :forbidden
    office.click("Disable ann@example.com")
    expect ann.send(Server.people.list()) fails e and e.kind is :signed_out
  })
}

test "someone who is disabled and then enabled has their password and their trips"
    with scenarios, test_tabs {
  play(() => {
    _ = joined("bo").send(Server.trips.plan("Desert"))
    (office, bo) = (signed_in("admin").open_tab("/people"), open_tab("/", browser: "phone"))
    office.click("Disable bo@example.com")
    sign_in_by_form(bo, "bo", "a-password")
    expect bo.is_visible("Sign in") and not bo.is_visible("Your account")

    office.click("Enable bo@example.com")
    sign_in_by_form(bo, "bo", "a-password")
    expect bo.texts(css(".trip-card h3")) == ["Desert"]
  })
}

test "staff can't give a role, or change their equals or an admin" with scenarios {
  play(() => {
    ((ann, _), _) = (invited("ann", :staff), invited("bo", :staff))
    inviting = Server.people.invite("cy", "cy@example.com", :staff)
    expect ann.send(inviting) fails e and e.kind is :forbidden
    for person in ann.send(Server.people.list()) {
      expect ann.send(Server.people.set_disabled(person.id, true)) fails e and e.kind is :forbidden
    }
  })
}

test "an admin can disable another, even the first, but not themselves" with scenarios {
  play(() => {
    ((ann, ann_id), first) = (invited("ann", :admin), signed_in("admin"))
    ann.send(Server.people.set_disabled(id_of(ann, "admin"), true))
    expect first.send(Server.people.list()) fails e and e.kind is :signed_out
    expect ann.send(Server.people.set_disabled(ann_id, true)) fails e and e.kind is :forbidden
  })
}

test "staff withdraw a member's invitation, but not an admin's, or an account that's in use"
    with scenarios {
  play(() => {
    ((ann, _), (_, bo_id)) = (invited("ann", :staff), invited("bo"))
    (admin, since) = (signed_in("admin"), checkpoint())
    admin.send(Server.people.invite("cy", "cy@example.com", :member))
    admin.send(Server.people.invite("di", "di@example.com", :admin))
    code = mailed_code("cy@example.com", since)

    expect ann.send(Server.people.withdraw(bo_id)) fails e and e.kind is :invalid
    expect ann.send(Server.people.withdraw(id_of(ann, "di"))) fails e and e.kind is :forbidden
    ann.send(Server.people.withdraw(id_of(ann, "cy")))
    expect anonymous().send(Server.reset.set_password(code, "a-password")) fails e
      and e.kind is :invalid
    expect ann.send(Server.people.list()).map(person => person.name) == ["Admin", "ann", "bo", "di"]
  })
}
