import test_tabs { open_tab }
import server/scenarios { TestClient, anonymous, checkpoint }
import ./account { mailed_code, signed_in }
import ./helpers { enrolled, opened_study, skip_days }
import ./main { play }
import ./mine
import ./people
import ./reset
import ./roles { Role }

// Returns someone whom the first lead has invited, and their account's id.
pub fn invited(name: Str, role: Role = :participant) -> (TestClient, Text) {
  (admin, since) = (signed_in("admin"), checkpoint())
  admin.send(Server.people.invite(name, "{name}@example.com", role))
  anonymous().send(Server.reset.set_password(mailed_code(name, since), "a-password"))
  (signed_in(name), id_of(admin, name))
}

fn id_of(staff: TestClient, name: Str) -> Text {
  everyone = staff.send(Server.people.list())
  copy (everyone.first_where(it => it.email == "{name}@example.com") else panic("not listed")).id
}

test "a lead invites someone as an assistant, demotes them, and disables them"
    with scenarios, test_tabs {
  play(() => {
    (office, since) = (signed_in("admin").open_tab("/account"), checkpoint())
    office.click("People")
    office.click("Invite a colleague")
    office.type("Their name", "ann")
    office.type("Their email", "ann@example.com")
    office.type("Their role", "Assistant")
    office.click("Invite")
    anonymous().send(Server.reset.set_password(mailed_code("ann", since), "a-password"))

    ann = signed_in("ann")
    expect ann.send(Server.people.list()).size == 2
    office.click("Change ann@example.com")
    office.click("Make participant")
    expect ann.send(Server.people.list()) fails e and e.kind is :forbidden
    office.click("Change ann@example.com")
    office.click("Disable")
    expect ann.send(Server.people.list()) fails e and e.kind is :signed_out
  })
}

test "an assistant can't give a role, or change their equals or a lead" with scenarios {
  play(() => {
    ((ann, _), _) = (invited("ann", :assistant), invited("bo", :assistant))
    inviting = Server.people.invite("cy", "cy@example.com", :assistant)
    expect ann.send(inviting) fails e and e.kind is :forbidden
    for person in ann.send(Server.people.list()) {
      expect ann.send(Server.people.set_disabled(person.id, true)) fails e and e.kind is :forbidden
    }
  })
}

test "a lead can disable another, even the first, but not themselves" with scenarios {
  play(() => {
    ((ann, ann_id), first) = (invited("ann", :lead), signed_in("admin"))
    ann.send(Server.people.set_disabled(id_of(ann, "admin"), true))
    expect first.send(Server.people.list()) fails e and e.kind is :signed_out
    expect ann.send(Server.people.set_disabled(ann_id, true)) fails e and e.kind is :forbidden
  })
}

test "an assistant invites a participant again, whose first link has expired"
    with scenarios, test_tabs {
  play(() => {
    (lead, (ash, _)) = (signed_in("admin"), invited("ash", :assistant))
    first = checkpoint()
    _ = enrolled(ash, opened_study(lead), "pat", "pat@example.com")
    old_code = mailed_code("pat", first)
    skip_days(8)
    expect anonymous().send(Server.reset.set_password(old_code, "a-password")) fails _

    (tab, second) = (ash.open_tab("/people"), checkpoint())
    tab.click("Change pat@example.com")
    tab.click("Invite again")
    anonymous().send(Server.reset.set_password(mailed_code("pat", second), "a-password"))
    expect signed_in("pat").send(Server.mine.outlooks()).size == 1
  })
}
