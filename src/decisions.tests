// A press that removes or reverses something is held up on the network, while a colleague changes
// that same thing. Their work has to stand, and a press on a fresh screen has to go through.
import calls { Edit }
import test_tabs { BrowserTab, wait }
import server/scenarios
import ../share/study { Details }
import ./account { signed_in }
import ./helpers {
  attend, came_on, close_days, drafted_study, march, opened_study, set_withdrawn, setting_gap,
  skip_days, undoing,
}
import ./main { play }
import ./people { invited }
import ./records
import ./studies

with scenarios, test_tabs

table Decision | item: Str                | confirmation: Str {
  erase        | "Erase their record"     | "Erase"
  undo         | "Undo the last check-in" | "Undo"
  withdraw     | "Withdraw them"          | "Withdraw"
  reinstate    | "Reinstate them"         | ""
}

fn Decision.make(self, tab: BrowserTab) {
  tab.click("More about this participant")
  tab.click(@item)
  if self is not :reinstate { tab.click(@confirmation) }
}

// Two of these leave the visits and the status just as they were.
type RecordChange = next_visit | same_visit_again | withdrawn_and_back

test "a decision about a participant isn't carried out on a record that has changed since" {
  decision = each(Decision.erase, Decision.undo, Decision.withdraw, Decision.reinstate)
  change =
    each(RecordChange.next_visit, RecordChange.same_visit_again, RecordChange.withdrawn_and_back)
  play(() => {
    (lead, (ash, _)) = (signed_in("admin"), invited("ash", :assistant))
    study = opened_study(lead)
    skip_days(3)
    id = came_on(lead, study, "pat", [1])
    is_away = decision is :reinstate
    set_withdrawn(ash, id, is_away)
    tab = lead.open_tab("/participants/{id}")
    tab.set_network(:late_request(3s))
    decision.make(tab)

    set_withdrawn(ash, id, false)
    match change {
      :next_visit => attend(ash, id, 1, 4)
      :same_visit_again => {
        ash.send(undoing(ash, id, 0, march(1)))
        attend(ash, id, 0, 1)
      }
      :withdrawn_and_back => set_withdrawn(ash, id, true)
    }

    set_withdrawn(ash, id, is_away)
    left = ash.send(Server.records.get(id))
    tab.set_network(:ok)
    wait(10s)
    expect ash.send(Server.records.get(id)) == left

    // Without this, the page would stop one more press, for the change that it has just drawn.
    tab.reload()
    decision.make(tab)
    if decision is :erase {
      expect ash.send(Server.records.get(id)) fails e and e.kind is :not_found
    } else {
      expect ash.send(Server.records.get(id)).history.size == left.history.size + 1
    }
  })
}

type DraftChange = details | calendar | gap

test "a draft isn't deleted if it has changed since" {
  change = each(DraftChange.details, DraftChange.calendar, DraftChange.gap)
  play(() => {
    (lead, (lee, _)) = (signed_in("admin"), invited("lee", :lead))
    id = drafted_study(lead)
    tab = lead.open_tab("/studies/{id}")
    tab.set_network(:late_request(3s))
    delete_draft(tab)

    match change {
      :details => {
        details = lee.send(Server.studies.get(id)).details
        directed = Details { ..details, directions: "Room 12" }
        _ = lee.send(Server.studies.set_details(id, Edit.of(details, directed)))
      }
      :calendar => close_days(lee, id, [17])
      :gap => lee.send(setting_gap(lee, id, 0, 1, 3, 3))
    }

    tab.set_network(:ok)
    wait(10s)
    expect lee.send(Server.studies.list()).size == 1
    delete_draft(tab)
    expect lee.send(Server.studies.list()).is_empty()
  })
}

fn delete_draft(tab: BrowserTab) {
  for step in ["More about this study", "Delete this draft", "Delete"] { tab.click(step) }
}

type InvitationChange = demoted | promoted | renamed | disabled | deleted

test "sending an invitation again changes nobody's name, role or account" {
  change = each(
    InvitationChange.demoted, InvitationChange.promoted, InvitationChange.renamed,
    InvitationChange.disabled, InvitationChange.deleted,
  )
  play(() => {
    (lead, (lee, _)) = (signed_in("admin"), invited("lee", :lead))
    lead.send(Server.people.invite("bo", "bo@example.com", :assistant))
    tab = lead.open_tab("/people")
    tab.click("Change bo@example.com")
    tab.set_network(:late_request(3s))
    tab.click("Invite again")

    bo = lee.send(Server.people.list()).first_where(it => it.is_invited) else panic("not listed")
    match change {
      :demoted => lee.send(Server.people.set_role(bo.id, :participant))
      :promoted => lee.send(Server.people.set_role(bo.id, :lead))
      :renamed => lee.send(Server.people.invite("Bob", bo.email, :assistant))
      :disabled => lee.send(Server.people.set_disabled(bo.id, true))
      :deleted => lee.send(Server.people.withdraw(bo.id))
    }

    left = lee.send(Server.people.list())
    tab.set_network(:ok)
    wait(10s)
    expect lee.send(Server.people.list()) == left
  })
}
