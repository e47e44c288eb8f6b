import calls { Edit }
import test_tabs { css, wait }
import server/scenarios { TestClient }
import ./account { joined, signed_in }
import ./helpers {
  attend, came_on, days_attended, enrolled, march, opened_study, set_withdrawn, skip_days, undoing,
}
import ./main { play }
import ./participants
import ./people { invited }

with scenarios, test_tabs

test "an assistant checks someone in, undoes it, and the history shows both" {
  play(() => {
    (lead, (ash, _)) = (signed_in("admin"), invited("ash", :assistant))
    study = opened_study(lead)
    skip_days(4)
    pat = came_on(lead, study, "pat", [1])
    tab = ash.open_tab("/studies/{study}")
    tab.click(css("a", text: "pat"))
    tab.click("Check in for Recall")
    expect tab.value("Day they came") == "2027-03-05"
    tab.click("Record visit")
    expect tab.texts(css(".runs li")) == ["Tue, Mar 9 – Wed, Mar 10"]

    tab.click("More about this participant")
    tab.click("Undo the last check-in")
    tab.click("Undo")
    expect days_attended(lead, pat) == [1]
    expect tab.texts(css(".history p")) == [
      "ash (ash@example.com) undid Recall on Fri, Mar 5.",
      "ash (ash@example.com) recorded Recall on Fri, Mar 5.",
      "Lead researcher (admin@example.com) recorded Learning on Mon, Mar 1.",
      "Lead researcher (admin@example.com) enrolled them.",
    ]
  })
}

test "an assistant who takes the lead's name is told apart by an address that only staff see" {
  play(() => {
    (lead, (ada, _), pat) = (signed_in("admin"), invited("ada", :assistant), joined("pat"))
    id = enrolled(lead, opened_study(lead), "pat", "pat@example.com")
    _ = ada.send(Server.account.set_name(Edit.of("ada", "Lead researcher")))
    attend(ada, id, 0, 1)
    expect lead.open_tab("/participants/{id}").texts(css(".history p")) == [
      "Lead researcher (ada@example.com) recorded Learning on Mon, Mar 1.",
      "Lead researcher (admin@example.com) enrolled them.",
    ]

    received = pat.open_tab("/").received_text()
    expect received.contains("Learning")
    expect not ["ada@", "Lead researcher", "checked_in"].any(secret => received.contains(secret))
  })
}

test "every kind of line has its author's address, whatever they call themselves later" {
  name = each("Lead researcher", "Lead researcher (admin@example.com)", "admin@example.com")
  play(() => {
    (lead, (ada, adas_id)) = (signed_in("admin"), invited("ada", :assistant))
    id = came_on(ada, opened_study(lead), "pat", [1])
    ada.send(undoing(ada, id, 0, march(1)))
    for is_withdrawn in [true, false] { set_withdrawn(ada, id, is_withdrawn) }
    was = Contact { code: "pat", name: "pat" }
    _ = ada.send(Server.participants.set_contact(id, Edit.of(was, Contact { ..was, name: "Pat" })))

    _ = ada.send(Server.account.set_name(Edit.of("ada", name)))
    lead.send(Server.people.set_disabled(adas_id, true))
    addresses = lead.open_tab("/participants/{id}").texts(css(".history .address"))
    expect addresses.size == 6 and addresses.all(address => address == "(ada@example.com)")
  })
}

test "the second of two people who withdraw someone doesn't lose their note" {
  play(() => {
    (lead, (ash, _)) = (signed_in("admin"), invited("ash", :assistant))
    pat = came_on(lead, opened_study(lead), "pat", [1])
    (first, second) = (lead.open_tab("/participants/{pat}"), ash.open_tab("/participants/{pat}"))
    for tab in [first, second] {
      tab.click("More about this participant")
      tab.click("Withdraw them")
    }

    second.type("Note", "Fainted in the scanner")
    for tab in [first, second, second] {
      if tab.is_visible("Withdraw") { tab.click("Withdraw") }
      wait(2s)
    }

    expect lead.send(Server.records.get(pat)).history.last()?.note == "Fainted in the scanner"
  })
}

type NoteForm = check_in | withdrawal
type Meanwhile = nothing | checked_in | withdrew

test "a note is saved or stays on the screen, whatever a colleague has done meanwhile" {
  form = each(NoteForm.check_in, NoteForm.withdrawal)
  meanwhile = each(Meanwhile.nothing, Meanwhile.checked_in, Meanwhile.withdrew)
  play(() => {
    (lead, (ash, _), note) = (signed_in("admin"), invited("ash", :assistant), "Felt dizzy")
    pat = enrolled(lead, opened_study(lead), "pat")
    tab = ash.open_tab("/participants/{pat}")
    (steps, save): (List<Text>, Text) = match form {
      :check_in => (["Check in for Learning"], "Record visit")
      :withdrawal => (["More about this participant", "Withdraw them"], "Withdraw")
    }

    for step in steps { tab.click(step) }
    tab.type("Note", note)
    match meanwhile {
      :nothing => {}
      :checked_in => attend(lead, pat, 0, 1)
      :withdrew => set_withdrawn(lead, pat, true, "Moved away")
    }

    // They press again if they're refused.
    for _ in 0..2 {
      wait(2s)
      if tab.is_visible(save) { tab.click(save) }
    }

    wait(1m)
    is_saved = lead.send(Server.records.get(pat)).history.any(line => line.note == note)
    is_in_form = tab.is_visible(save) and tab.value("Note") == note
    expect is_saved or is_in_form or tab.screen().contains(note)
  })
}

test "a check-in whose reply is lost is recorded once, and the assistant is told that it worked" {
  play(() => {
    lead = signed_in("admin")
    pat = enrolled(lead, opened_study(lead), "pat")
    tab = lead.open_tab("/participants/{pat}")
    tab.click("Check in for Learning")
    tab.set_network(:lost_reply(1), only: "/_calls/attendance/check_in")
    tab.click("Record visit")
    expect test_tabs.becomes_true(30s, () => tab.is_visible("pat is checked in for Learning."))
    expect days_attended(lead, pat) == [1]
  })
}
