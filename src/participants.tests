import test_tabs { css }
import server/scenarios { anonymous, checkpoint }
import ./account { joined, mailed_code, signed_in }
import ./helpers { drafted_study, enrolled, opened_study, refusal }
import ./main { play }
import ./people { invited }
import ./reset
import ./studies

with scenarios

test "an assistant enrolls people, who are invited if they give an address" with test_tabs {
  play(() => {
    (study, (assistant, _)) = (opened_study(signed_in("admin")), invited("ash", :assistant))
    (tab, since) = (assistant.open_tab("/studies/{study}"), checkpoint())
    expect tab.is_visible("Nobody is enrolled yet.")
    for (name, email) in [("Pat", "pat@example.com"), ("Quinn", "")] {
      tab.click("Enroll someone")
      tab.type("Name", name)
      tab.type("Email", email)
      tab.click("Enroll")
    }

    expect tab.has_text(css("tbody tr", showing: "Pat"), "P001")
    expect tab.has_text(css("tbody tr", showing: "Quinn"), "P002")
    anonymous().send(Server.reset.set_password(mailed_code("pat", since), "a-password"))
    expect signed_in("pat").send(Server.account.me()).name == "Pat"
  })
}

test "nobody is enrolled in a study twice, and no two people share an ID" {
  play(() => {
    (lead, _) = (signed_in("admin"), joined("pat"))
    study = opened_study(lead)
    _ = enrolled(lead, study, "pat", "pat@example.com")
    same_address = Contact { code: "P2", name: "Patricia", email: " Pat@Example.com" }
    expect refusal(lead, Server.participants.enroll(study, same_address))
      == "Someone with that address is already in this study."
    expect refusal(lead, Server.participants.enroll(study, Contact { code: "PAT", name: "Quinn" }))
      == "Someone else in this study has that ID."
    bad_address = Contact { code: "P3", name: "Rae", email: "rae at home" }
    expect refusal(lead, Server.participants.enroll(study, bad_address))
      == "Enter a valid email address."
    _ = enrolled(lead, opened_study(lead, "Faces"), "pat", "pat@example.com")
  })
}

test "a draft has no participants, and a study that has some stays open" {
  play(() => {
    lead = signed_in("admin")
    enrolling = Server.participants.enroll(drafted_study(lead), Contact { code: "P1", name: "Pat" })
    expect refusal(lead, enrolling) == "This study is still a draft, so nobody can be enrolled yet."
    study = opened_study(lead)
    _ = enrolled(lead, study, "pat")
    expect refusal(lead, Server.studies.return_to_draft(study))
      == "People are enrolled in this study, so it has to stay open."
  })
}
