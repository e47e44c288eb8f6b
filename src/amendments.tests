import test_tabs { css }
import server/scenarios
import ../share/study { Calendar }
import ./account { joined, signed_in }
import ./desk
import ./helpers {
  book, came_on, close_days, march, offered, opened_study, refusal, seen_protocol, set_withdrawn,
  setting_calendar, setting_gap, skip_days, status_of,
}
import ./main { play }
import ./mine
import ./protocols
import ./records
import ./roster
import ./studies

with scenarios, test_tabs

test "closing a day warns of who would be stranded or lose a booking, and can be saved anyway" {
  play(() => {
    lead = signed_in("admin")
    study = opened_study(lead)
    skip_days(4)
    _ = came_on(lead, study, "P1", [1, 4])  // Retest can only be on the 9th.
    _ = came_on(lead, study, "P2", [1, 5])  // It can be on the 9th or the 10th.
    book(lead, came_on(lead, study, "P3", [1, 5]), 9)

    tab = lead.open_tab("/studies/{study}/settings")
    tab.click("Closed on Tuesday, March 9, 2027")
    tab.click("Save calendar")
    expect tab.is_visible("This would put P1 outside the rules. P3 would have to book another day.")
    expect lead.send(Server.studies.get(study)).calendar.closed.is_empty()
    tab.click("Save anyway")
    expect lead.send(Server.roster.of_study(study)).rows.map(row => (row.status, row.booked))
      == [(:cannot_finish, none), (:on_track, none), (:on_track, none)]
  })
}

test "narrowing a gap warns again if someone else has come to be affected" {
  play(() => {
    lead = signed_in("admin")
    study = opened_study(lead)
    skip_days(4)
    _ = came_on(lead, study, "P1", [1, 4])
    _ = came_on(lead, study, "P2", [1, 2])  // They're outside the rules already.
    tab = lead.open_tab("/studies/{study}/protocol")
    tab.click("Edit Learning to Recall")
    tab.type("Smallest gap", "4")
    tab.click("Save gap")
    expect tab.is_visible("This would put P1 outside the rules.")
    _ = came_on(lead, study, "P3", [2, 5])
    test_tabs.wait(1s)
    tab.click("Save anyway")
    expect tab.is_visible("This would put P1, P3 outside the rules.")
    test_tabs.wait(1s)
    tab.click("Save anyway")
    expect tab.is_visible("Recall is exactly 4 days after Learning")
  })
}

test "the warning names someone who is withdrawn, if they could no longer come back and finish" {
  play(() => {
    lead = signed_in("admin")
    study = opened_study(lead)
    skip_days(4)
    set_withdrawn(lead, came_on(lead, study, "P001", [1, 4]), true)
    set_withdrawn(lead, came_on(lead, study, "P002", [1, 5]), true)
    was = lead.send(Server.studies.get(study))
    tab = lead.open_tab("/studies/{study}/protocol")
    tab.click("Edit Learning to Recall")
    tab.type("Largest gap", "3")
    tab.click("Save gap")
    expect tab.is_visible("This would put P002 (withdrawn) outside the rules.")
    expect lead.send(Server.studies.get(study)) == was
    test_tabs.wait(1s)
    tab.click("Save anyway")
    expect tab.is_visible("Recall is 2 to 3 days after Learning")
  })
}

test "widening a gap needs no warning, and brings someone back within the rules" {
  play(() => {
    lead = signed_in("admin")
    study = opened_study(lead)
    skip_days(5)
    id = came_on(lead, study, "P1", [1])
    expect status_of(lead, id) is :cannot_finish
    lead.send(setting_gap(lead, study, 0, 1, 2, 5))
    expect offered(lead, id, 1) == [6]
  })
}

test "opening a day again needs no warning, and doesn't bring back a booking for it" {
  play(() => {
    (lead, pat) = (signed_in("admin"), joined("pat"))
    study = opened_study(lead)
    id = came_on(lead, study, "Pat", [1], "pat@example.com")
    pat.send(Server.mine.book(id, 1, march(4)))
    close_days(lead, study, [4], "Pat would have to book another day.")
    expect lead.send(Server.records.get(id)).outlook.lapsed_booking == march(4)
    close_days(lead, study, [])
    for _ in 0..2 {
      expect pat.send(Server.mine.outlooks())[0].booked is none
      expect lead.send(Server.roster.of_study(study)).rows[0].booked is none
      expect lead.send(Server.desk.today()).upcoming.map(it => it.is_booked) == [false]
      scenarios.kill()
      scenarios.start([])
    }

    tab = pat.open_tab("/")
    expect tab.is_visible("The booking for Thu, Mar 4 no longer holds. Choose another day.")
    expect tab.texts(css(".runs li")) == ["Thu, Mar 4 – Fri, Mar 5", "Tue, Mar 9 – Wed, Mar 10"]
    tab.click("Book Thursday, March 4, 2027")
    expect tab.texts(css(".runs li")) == ["Thu, Mar 4 – Fri, Mar 5", "Tue, Mar 9"]
    expect tab.count(css(".alert")) == 0
  })
}

test "removing a gap doesn't bring back a booking that it ended, and leaves the others" {
  play(() => {
    lead = signed_in("admin")
    study = opened_study(lead)
    (pat, quinn) = (came_on(lead, study, "Pat", [1]), came_on(lead, study, "Quinn", [1]))
    book(lead, pat, 5)
    book(lead, quinn, 4)
    warning = refusal(lead, setting_gap(lead, study, 0, 1, 2, 3))
    expect warning == "Pat would have to book another day."
    lead.send(Server.protocols.set_gap(study, seen_protocol(lead, study), 0, 1, 2, 3, warning))
    lead.send(Server.protocols.remove_gap(study, seen_protocol(lead, study), 0, 1))

    rows = lead.send(Server.roster.of_study(study)).rows
    expect rows.all(row => row.offered_soon == march(4).through(march(8)))
    expect rows.map(row => row.booked) == [none, some(march(4))]
  })
}

test "moving the lab's clock back doesn't bring back a booking whose day had passed" {
  play(() => {
    lead = signed_in("admin")
    study = opened_study(lead)
    id = came_on(lead, study, "Pat", [1])
    book(lead, id, 4)
    skip_days(4)
    (was, revision) =
      (lead.send(Server.studies.get(study)).calendar, lead.send(Server.records.get(id)).revision)
    moved = Calendar { ..was, zone: "Pacific/Honolulu" }
    _ = lead.send(setting_calendar(study, was, moved))

    record = lead.send(Server.records.get(id))
    expect record.outlook.today == march(4) and record.revision == revision
    expect record.outlook.booked is none and record.outlook.lapsed_booking == march(4)
  })
}
