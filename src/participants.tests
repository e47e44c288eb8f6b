import test_tabs { css }
import server/scenarios { anonymous, checkpoint }
import ./account { joined, mailed_code, signed_in }
import ./attendance
import ./helpers {
  attend, came_on, drafted_study, enrolled, march, opened_study, refusal, seen_record, skip_days,
}
import ./main { play }
import ./mine
import ./people { invited }
import ./reset
import ./roster
import ./studies

with scenarios

test "an assistant enrolls people, who are invited if they give an address" with test_tabs {
  play(() => {
    (study, (assistant, _)) = (opened_study(signed_in("admin")), invited("ash", :assistant))
    (tab, since) = (assistant.open_tab("/studies/{study}"), checkpoint())
    expect tab.is_visible("Nobody is enrolled yet.")
    for (name, email) in [("Pat", "pat@example.com"), ("Quinn", "")] {
      tab.click("Enroll someone")
      tab.type("Name", name)
      tab.type("Email", email)
      tab.click("Enroll")
    }

    expect tab.has_text(css("tbody tr", showing: "Pat"), "P001")
    expect tab.has_text(css("tbody tr", showing: "Quinn"), "P002")
    anonymous().send(Server.reset.set_password(mailed_code("pat", since), "a-password"))
    expect signed_in("pat").send(Server.account.me()).name == "pat"
  })
}

test "nobody is enrolled in a study twice, and no two people share an ID" {
  play(() => {
    (lead, _) = (signed_in("admin"), joined("pat"))
    study = opened_study(lead)
    _ = enrolled(lead, study, "pat", "pat@example.com")
    same_address = Contact { code: "P2", name: "Patricia", email: " Pat@Example.com" }
    expect refusal(lead, Server.participants.enroll(study, same_address))
      == "Someone with that address is already in this study."
    expect refusal(lead, Server.participants.enroll(study, Contact { code: "PAT", name: "Quinn" }))
      == "Someone else in this study has that ID."
    bad_address = Contact { code: "P3", name: "Rae", email: "rae at home" }
    expect refusal(lead, Server.participants.enroll(study, bad_address))
      == "Enter a valid email address."
    _ = enrolled(lead, opened_study(lead, "Faces"), "pat", "pat@example.com")
  })
}

test "a draft has no participants, and a study that has some stays open" {
  play(() => {
    lead = signed_in("admin")
    enrolling = Server.participants.enroll(drafted_study(lead), Contact { code: "P1", name: "Pat" })
    expect refusal(lead, enrolling) == "This study is still a draft, so nobody can be enrolled yet."
    study = opened_study(lead)
    _ = enrolled(lead, study, "pat")
    expect refusal(lead, Server.studies.return_to_draft(study))
      == "People are enrolled in this study, so it has to stay open."
  })
}

test "correcting an address moves the dates to the right account" with test_tabs {
  play(() => {
    (lead, wrong, right) = (signed_in("admin"), joined("pam"), joined("pat"))
    tab = lead.open_tab(
      "/participants/{enrolled(lead, opened_study(lead), "pat", "pam@example.com")}"
    )
    tab.click("More about this participant")
    tab.click("Edit their details")
    tab.type("Email", "pat@example.com")
    tab.click("Save")
    expect tab.is_visible("Lead researcher (admin@example.com) changed their details.")
    expect wrong.send(Server.mine.outlooks()).is_empty()
      and right.send(Server.mine.outlooks()).size == 1
  })
}

test "whoever has an address that was typed by mistake doesn't learn the participant's name" {
  play(() => {
    (lead, since) = (signed_in("admin"), checkpoint())
    mistyped = Contact { code: "P1", name: "Patricia Okafor", email: "pam@example.com" }
    id = lead.send(Server.participants.enroll(opened_study(lead), mistyped))
    corrected = Contact { ..mistyped, email: "pat@example.com" }
    _ = lead.send(Server.participants.set_contact(id, Edit.of(mistyped, corrected)))

    anonymous().send(Server.reset.set_password(mailed_code("pam", since), "a-password"))
    expect not signed_in("pam").send(Server.account.me()).name.contains("Okafor")
  })
}

test "someone who let an invitation expire is invited again when they're enrolled again" {
  play(() => {
    lead = signed_in("admin")
    _ = enrolled(lead, opened_study(lead), "pat", "pat@example.com")
    scenarios.wait(1m)
    skip_days(8)
    since = checkpoint()
    _ = enrolled(lead, opened_study(lead, "Faces"), "pat", "pat@example.com")
    anonymous().send(Server.reset.set_password(mailed_code("pat", since), "a-password"))
    expect signed_in("pat").send(Server.mine.outlooks()).size == 2
  })
}

test "correcting a name, or enrolling a colleague or someone who is disabled, sends no new link" {
  play(() => {
    (lead, (ash, _)) = (signed_in("admin"), invited("ash", :assistant))
    (study, pat) =
      (opened_study(lead), Contact { code: "P1", name: "Pta", email: "pat@example.com" })
    id = ash.send(Server.participants.enroll(study, pat))
    lead.send(Server.people.invite("lee", "lee@example.com", :lead))
    lead.send(Server.people.invite("dee", "dee@example.com", :participant))
    dee = lead.send(Server.people.list()).first_where(it => it.name == "dee")
      else panic("not listed")
    lead.send(Server.people.set_disabled(dee.id, true))
    scenarios.wait(1m)

    since = checkpoint()
    _ = ash.send(Server.participants.set_contact(id, Edit.of(pat, Contact { ..pat, name: "Pat" })))
    for name in ["lee", "dee"] { _ = enrolled(ash, study, name, "{name}@example.com") }
    scenarios.wait(1m)
    for name in ["pat", "lee", "dee"] {
      expect since.outgoing_calls("MAIL {name}@example.com").is_empty()
    }
  })
}

test "someone who withdraws keeps their dates and is offered none, until they're reinstated"
    with test_tabs {
  play(() => {
    (lead, pat) = (signed_in("admin"), joined("pat"))
    id = came_on(lead, opened_study(lead), "pat", [1], "pat@example.com")
    tab = lead.open_tab("/participants/{id}")
    tab.click("More about this participant")
    tab.click("Withdraw them")
    tab.type("Note", "Moved away")
    tab.click("Withdraw")
    expect tab.is_visible("Withdrawn") and not tab.is_visible("Check in for Recall")
    expect refusal(lead, Server.attendance.check_in(id, 1, march(1), "Came anyway"))
      == "They've withdrawn from this study."
    expect pat.send(Server.mine.book(id, 1, march(4))) fails _

    own_tab = pat.open_tab("/")
    expect own_tab.is_visible("You've left this study.")
      and own_tab.is_visible("Attended Mon, Mar 1")
    expect own_tab.count(css(".runs li")) == 0
      and not own_tab.received_text().contains("Moved away")

    tab.click("More about this participant")
    tab.click("Reinstate them")
    expect tab.texts(css(".next .runs li")) == ["Thu, Mar 4 – Fri, Mar 5"]
  })
}

test "only a lead researcher can erase a participant" with test_tabs {
  play(() => {
    (lead, (ash, _)) = (signed_in("admin"), invited("ash", :assistant))
    study = opened_study(lead)
    id = came_on(lead, study, "pat", [1])
    seen = seen_record(ash, id)
    expect refusal(ash, Server.participants.erase(id, seen), :forbidden)
      == "Only a lead researcher can do that."

    tab = lead.open_tab("/participants/{id}")
    tab.click("More about this participant")
    tab.click("Erase their record")
    tab.click("Erase")
    expect tab.address() == "/studies/{study}" and tab.is_visible("Nobody is enrolled yet.")
  })
}

test "a visit that's recorded while a lead is asked about erasing isn't erased unseen"
    with test_tabs {
  play(() => {
    (lead, (ash, _)) = (signed_in("admin"), invited("ash", :assistant))
    study = opened_study(lead)
    id = enrolled(lead, study, "pat")
    tab = lead.open_tab("/participants/{id}")
    tab.click("More about this participant")
    tab.click("Erase their record")
    attend(ash, id, 0, 1)
    test_tabs.wait(2s)
    tab.click("Erase")
    expect lead.send(Server.roster.of_study(study)).rows.map(row => copy row.attended)
      == [[march(1)]]
  })
}

test "an invitation isn't deleted while its person is in a study" {
  play(() => {
    lead = signed_in("admin")
    _ = enrolled(lead, opened_study(lead), "pat", "pat@example.com")
    pat = lead.send(Server.people.list()).first_where(it => it.is_invited) else panic("not invited")
    expect refusal(lead, Server.people.withdraw(pat.id))
      == "They're in a study. Take their address off their record there first."
  })
}

test "an address finds its account however it's spelled, even if that's invited or disabled" {
  play(() => {
    (lead, (_, pat_id)) = (signed_in("admin"), invited("pat"))
    lead.send(Server.people.set_disabled(pat_id, true))
    for (title, addresses) in [
      ("Words", ["PAT@example.com", " Quinn@Example.COM "]),
      ("Faces", ["pat@EXAMPLE.com", "quinn@example.com"]),
    ] {
      study = opened_study(lead, title)
      for i, address in addresses { _ = enrolled(lead, study, "P{i}", address) }
    }

    expect lead.send(Server.people.list()).size == 3
    lead.send(Server.people.set_disabled(pat_id, false))
    expect signed_in("pat").send(Server.mine.outlooks()).map(it => it.title) == ["Words", "Faces"]
  })
}
