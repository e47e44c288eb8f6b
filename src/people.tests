import calls { Edit }
import tasks
import test_tabs { open_tab }
import server/scenarios { TestClient, anonymous, checkpoint }
import ./account { Me, joined, mailed_code, signed_in }
import ./enrollment { Contact }
import ./helpers { came_on, enrolled, opened_study, skip_days }
import ./main { play }
import ./mine
import ./participants
import ./people
import ./records
import ./reset
import ./roles { Role }

// Returns someone whom the first lead has invited, and their account's id.
pub fn invited(name: Str, role: Role = :participant) -> (TestClient, Text) {
  (admin, since) = (signed_in("admin"), checkpoint())
  admin.send(Server.people.invite(name, "{name}@example.com", role))
  anonymous().send(Server.reset.set_password(mailed_code(name, since), "a-password"))
  (signed_in(name), id_of(admin, name))
}

fn id_of(staff: TestClient, name: Str) -> Text {
  everyone = staff.send(Server.people.list())
  copy (everyone.first_where(it => it.email == "{name}@example.com") else panic("not listed")).id
}

test "a lead invites someone as an assistant, demotes them, and disables them"
    with scenarios, test_tabs {
  play(() => {
    (office, since) = (signed_in("admin").open_tab("/account"), checkpoint())
    office.click("People")
    office.click("Invite a colleague")
    office.type("Their name", "ann")
    office.type("Their email", "ann@example.com")
    office.type("Their role", "Assistant")
    office.click("Invite")
    anonymous().send(Server.reset.set_password(mailed_code("ann", since), "a-password"))

    ann = signed_in("ann")
    expect ann.send(Server.people.list()).size == 2
    office.click("Change ann@example.com")
    office.click("Make participant")
    expect ann.send(Server.people.list()) fails e and e.kind is :forbidden
    office.click("Change ann@example.com")
    office.click("Disable")
    expect ann.send(Server.people.list()) fails e and e.kind is :signed_out
  })
}

test "an assistant can't give a role, or change their equals or a lead" with scenarios {
  play(() => {
    ((ann, _), _) = (invited("ann", :assistant), invited("bo", :assistant))
    inviting = Server.people.invite("cy", "cy@example.com", :assistant)
    expect ann.send(inviting) fails e and e.kind is :forbidden
    for person in ann.send(Server.people.list()) {
      expect ann.send(Server.people.set_disabled(person.id, true)) fails e and e.kind is :forbidden
    }
  })
}

test "a lead can disable another, even the first, but not themselves" with scenarios {
  play(() => {
    ((ann, ann_id), first) = (invited("ann", :lead), signed_in("admin"))
    ann.send(Server.people.set_disabled(id_of(ann, "admin"), true))
    expect first.send(Server.people.list()) fails e and e.kind is :signed_out
    expect ann.send(Server.people.set_disabled(ann_id, true)) fails e and e.kind is :forbidden
  })
}

test "an assistant invites a participant again, whose first link has expired"
    with scenarios, test_tabs {
  play(() => {
    (lead, (ash, _)) = (signed_in("admin"), invited("ash", :assistant))
    first = checkpoint()
    _ = enrolled(ash, opened_study(lead), "pat", "pat@example.com")
    old_code = mailed_code("pat", first)
    skip_days(8)
    expect anonymous().send(Server.reset.set_password(old_code, "a-password")) fails _

    (tab, second) = (ash.open_tab("/people"), checkpoint())
    tab.click("Change pat@example.com")
    tab.click("Invite again")
    anonymous().send(Server.reset.set_password(mailed_code("pat", second), "a-password"))
    expect signed_in("pat").send(Server.mine.outlooks()).size == 1
  })
}

test "a late Invite again doesn't give back a role that another lead has taken away"
    with scenarios, test_tabs {
  play(() => {
    (lead, (lee, _)) = (signed_in("admin"), invited("lee", :lead))
    lead.send(Server.people.invite("bo", "bo@example.com", :lead))
    tab = lead.open_tab("/people")
    tab.click("Change bo@example.com")
    tab.set_network(:late_request(3s))
    tab.click("Invite again")
    lee.send(Server.people.set_role(id_of(lee, "bo"), :participant))
    tab.set_network(:ok)
    test_tabs.wait(10s)
    expect lee.send(Server.people.list()).first_where(it => it.name == "bo")?.role == :participant
  })
}

test "deleting an unused invitation ends its link and frees its address" with scenarios, test_tabs {
  play(() => {
    (lead, since) = (signed_in("admin"), checkpoint())
    lead.send(Server.people.invite("Annabel", "ann@example.com", :lead))
    (code, tab) = (mailed_code("ann", since), lead.open_tab("/people"))
    tab.click("Change ann@example.com")
    tab.click("Delete the invitation")
    expect not tab.screen().contains("ann@example.com")
    expect lead.send(Server.people.list()).map(it => copy it.email) == ["admin@example.com"]
    expect not scenarios.stored_rows("names").any(row => row.value.contains("Annabel"))
    expect anonymous().send(Server.reset.set_password(code, "a-password")) fails e
      and e.kind is :invalid

    // Whoever joins with that address gets neither the name nor the role.
    expect joined("ann").send(Server.account.me())
      == Me { name: "ann", is_staff: false, is_lead: false }
  })
}

test "an invitation that has been accepted isn't deleted or sent again, even from a list that's out of date"
    with scenarios {
  play(() => {
    (lead, (ann, ann_id)) = (signed_in("admin"), invited("ann"))
    expect lead.post_call(Server.people.withdraw(ann_id)).status() == 409
    expect lead.post_call(Server.people.invite_again(ann_id)).status() == 409
    expect ann.send(Server.account.me()).name == "ann"
  })
}

test "an assistant can delete or resend a participant's invitation, but not a colleague's"
    with scenarios {
  role = each(Role.participant, Role.assistant, Role.lead)
  play(() => {
    (lead, (ash, _)) = (signed_in("admin"), invited("ash", :assistant))
    lead.send(Server.people.invite("bo", "bo@example.com", role))
    (resending, deleting) = (
      Server.people.invite("Bob", "bo@example.com", :participant),
      Server.people.withdraw(id_of(lead, "bo")),
    )
    reminding = Server.people.invite_again(id_of(lead, "bo"))
    lead.send(reminding)
    if role is :participant {
      ash.send(reminding)
      ash.send(resending)
      ash.send(deleting)
    } else {
      expect ash.send(reminding) fails e and e.kind is :forbidden
      expect ash.send(resending) fails e and e.kind is :forbidden
      expect ash.send(deleting) fails e and e.kind is :forbidden
    }

    left = lead.send(Server.people.list()).filter(it => it.is_invited)
    expect left.size == if role is :participant { 0 } else { 1 }
    expect left.all(it => it.name == "bo" and it.role == role)
  })
}

test "an invitation can be deleted once its address is off their record, which stays"
    with scenarios {
  play(() => {
    lead = signed_in("admin")
    id = came_on(lead, opened_study(lead), "pat", [1], "pat@example.com")
    contact = lead.send(Server.records.get(id)).contact
    _ = lead.send(Server.participants.set_contact(id, Edit.of(contact, Contact {
      ..contact,
      email: "",
    })))

    lead.send(Server.people.withdraw(id_of(lead, "pat")))
    expect lead.send(Server.records.get(id)).outlook.next == 1
    expect joined("pat").send(Server.mine.outlooks()).is_empty()
  })
}

test "if an invitation is deleted just as its person is enrolled, they can still get to their dates"
    with scenarios {
  (delay_of_deleting, delay_of_enrolling) = each((0ms, 0ms), (50ms, 0ms), (0ms, 50ms))
  play(() => {
    (lead, (ash, _)) = (signed_in("admin"), invited("ash", :assistant))
    (study, since) = (opened_study(lead), checkpoint())
    lead.send(Server.people.invite("pat", "pat@example.com", :participant))
    first_id = id_of(lead, "pat")
    _ = tasks.all(
      () => {
        scenarios.wait(delay_of_deleting)
        lead.post_call(Server.people.withdraw(first_id)).status()
      },
      () => {
        scenarios.wait(delay_of_enrolling)
        enrolled(ash, study, "pat", "pat@example.com")
      },
    )

    scenarios.wait(1m)
    anonymous().send(Server.reset.set_password(mailed_code("pat", since), "a-password"))
    expect signed_in("pat").send(Server.mine.outlooks()).size == 1
  })
}
