import test_tabs { css }
import server/scenarios { TestClient, anonymous, checkpoint }
import ./account { mailed_code, signed_in }
import ./main { play }
import ./people
import ./reset
import ./employers

// Returns someone whom the admin has invited, and their account's id.
pub fn invited(name: Str, position: Position = :unassigned) -> (TestClient, Text) {
  (admin, since) = (signed_in("admin"), checkpoint())
  admin.send(Server.people.invite(Invitation { name, email: "{name}@example.com", position }))
  anonymous().send(Server.reset.set_password(mailed_code(name, since), "a-password"))
  (signed_in(name), copy listed(admin, name).id)
}

fn listed(staff: TestClient, name: Str) -> Person {
  everyone = staff.send(Server.people.list())
  everyone.first_where(it => it.email == "{name}@example.com") else panic("not listed")
}

pub fn move_clerk(admin: TestClient, name: Str, to: Position) {
  person = listed(admin, name)
  _ = admin.send(Server.people.set_position(person.id, Edit.of(person.position, to)))
}

// Adds an employer, and returns a clerk who works for it.
pub fn clerk_of(employer: Str, name: Str) -> TestClient {
  invited(name, :clerk(signed_in("admin").send(Server.employers.add(employer)))).0
}

test "an administrator invites a clerk, moves them to another employer, and disables them"
    with scenarios, test_tabs {
  play(() => {
    (admin, since) = (signed_in("admin"), checkpoint())
    for name in ["Bakery", "Mill"] { _ = admin.send(Server.employers.add(name)) }
    office = admin.open_tab("/people")
    office.click("Invite someone")
    office.type("Their name", "ann")
    office.type("Their email", "ann@example.com")
    office.type("Employer", "Mill")
    office.click("Send invitation")
    anonymous().send(Server.reset.set_password(mailed_code("ann", since), "a-password"))
    ann = signed_in("ann")
    expect ann.send(Server.account.me()).employer == "Mill"

    office.click("Manage ann@example.com")
    office.click("Change role or employer")
    office.type("Employer", "Bakery")
    office.click("Save")
    expect ann.send(Server.account.me()).employer == "Bakery"
    expect office.texts(css(".position")) == ["Administrator", "Clerk at Bakery"]

    office.click("Manage ann@example.com")
    office.click("Disable")
    expect ann.send(Server.account.me()) fails e and e.kind is :signed_out
  })
}

test "someone whose invitation is withdrawn isn't listed, and can't get in"
    with scenarios, test_tabs {
  play(() => {
    (admin, since) = (signed_in("admin"), checkpoint())
    admin.send(Server.people.invite(Invitation {
      name: "Cy",
      email: "cy@example.com",
      position: :unassigned,
    }))

    code = mailed_code("cy", since)
    office = admin.open_tab("/people")
    expect office.texts(css("li strong")) == ["Administrator", "Cy"]
    office.click("Manage cy@example.com")
    office.click("Withdraw invitation")
    expect office.texts(css("li strong")) == ["Administrator"]
    expect anonymous().send(Server.reset.set_password(code, "a-password")) fails e
      and e.message == "This link has been used or has expired."
    expect anonymous().send(Server.account.join("Cy", "cy@example.com", "a-password", none)) fails e
      and e.kind is :forbidden
      and e.message == "You need an invitation to join."
  })
}

test "a clerk can't invite anyone, or choose their own employer" with scenarios {
  play(() => {
    mill = Position.clerk(signed_in("admin").send(Server.employers.add("Mill")))
    (ann, ann_id) = invited("ann")
    expect ann.send(Server.people.invite(Invitation {
      name: "cy",
      email: "cy@example.com",
      position: mill,
    })) fails e and e.kind is :forbidden

    expect ann.send(Server.people.set_position(ann_id, Edit.of(:unassigned, mill))) fails e
      and e.kind is :forbidden
  })
}

test "an admin can disable another, even the first, but not themselves" with scenarios {
  play(() => {
    ((ann, ann_id), first) = (invited("ann", :administrator), signed_in("admin"))
    ann.send(Server.people.set_disabled(listed(ann, "admin").id, true))
    expect first.send(Server.people.list()) fails e and e.kind is :signed_out
    expect ann.send(Server.people.set_disabled(ann_id, true)) fails e and e.kind is :forbidden
  })
}
