// Setting a study's limit, and what a change of rules does to the places that are held.
import calls { Edit }
import test_tabs { css }
import server/scenarios
import ../share/study { Calendar }
import ./account { signed_in }
import ./helpers {
  book, booked, came_on, close_days, enrolled, held, limited_study, march, opened_study, refusal,
  seen_protocol, setting_calendar, setting_limit, skip_days, status_of,
}
import ./main { play }
import ./people { invited }
import ./records
import ./studies
import ./study_history

with scenarios, test_tabs

test "a lead sets, raises and removes a limit, and each adds a line to the history" {
  play(() => {
    lead = signed_in("admin")
    study = opened_study(lead)
    tab = lead.open_tab("/studies/{study}/settings")
    for typed in ["1", "500", "500", ""] {
      tab.type("Places a day", typed)
      tab.click("Save limit")
      test_tabs.wait(1s)
      expect lead.send(Server.studies.get(study)).limit == typed.to_int()
    }

    tab.click("History")
    expect tab.texts(css(".change")) == [
      "The limit was 500 places a day, and was removed.",
      "The limit was 1 place a day, and became 500 places a day.",
      "The limit was not set, and became 1 place a day.",
    ]
  })
}

test "limits of 0 and 501 are refused, and so is any from an assistant or an old screen" {
  play(() => {
    (lead, (ash, _)) = (signed_in("admin"), invited("ash", :assistant))
    study = limited_study(lead, 2)
    tab = lead.open_tab("/studies/{study}/settings")
    for (limit, status) in [(2, 200), (0, 400), (501, 400)] {
      body = `{"id": "` + study + `", "change": {"was": 2, "now": ` + "{limit}" + `}}`
      expect lead.post("/_calls/studies/set_limit", body).status() == status
    }

    for typed in ["0", "501"] {
      tab.type("Places a day", typed)
      tab.click("Save limit")
      expect tab.is_visible("Enter a number from 1 to 500, or leave this blank.")
    }

    expect refusal(ash, setting_limit(ash, study, 3), :forbidden)
      == "Only a lead researcher can do that."
    expect ash.open_tab("/studies/{study}/settings").is_disabled("Places a day")
    expect lead.send(Server.studies.set_limit(study, Edit.of(none, 3))) fails _
    expect lead.send(Server.studies.get(study)).limit == 2
  })
}

// ## Held days

test "held days that a change breaks are worked out afresh, and the others stay" {
  play(() => {
    lead = signed_in("admin")
    study = limited_study(lead)
    (pat, quinn) = (came_on(lead, study, "Pat", [1]), enrolled(lead, study, "Quinn"))
    book(lead, quinn, 4)
    close_days(lead, study, [10])
    expect held(lead, pat) == [5, 9] and held(lead, quinn) == [4, 8, 13]
    close_days(lead, study, [])
    expect held(lead, pat) == [5, 9]

    warning = "Pat would be left waiting for a place."
    expect close_days(lead, study, [5, 10]) fails e and e.message == warning
    close_days(lead, study, [5, 10], warning)
    expect status_of(lead, pat) is :waiting and held(lead, pat).is_empty()
    expect held(lead, quinn) == [4, 8, 13]
  })
}

test "a first limit serves those with bookings first, and removing it frees every hold" {
  play(() => {
    lead = signed_in("admin")
    study = opened_study(lead)
    (pat, quinn) = (came_on(lead, study, "Pat", [1]), came_on(lead, study, "Quinn", [1]))
    rae = enrolled(lead, study, "Rae")
    book(lead, quinn, 5)
    _ = lead.send(setting_limit(lead, study, 1))
    expect [pat, quinn, rae].map(id => held(lead, id)) == [[4, 9], [5, 10], []]
    _ = lead.send(setting_limit(lead, study, none))
    expect [pat, quinn, rae].all(id => held(lead, id).is_empty())
    expect booked(lead, quinn) == 5
  })
}

test "someone who is served a day that they've already come on takes no second place" {
  play(() => {
    lead = signed_in("admin")
    study = lead.send(Server.studies.create("Faces", march(1), march(31), "UTC"))
    lead.send(Server.studies.open(study, seen_protocol(lead, study)))
    (pat, quinn) = (came_on(lead, study, "Pat", [1]), enrolled(lead, study, "Quinn"))
    for id in [pat, quinn] { book(lead, id, 1) }
    _ = lead.send(setting_limit(lead, study, 2))
    expect held(lead, pat) == [1] and held(lead, quinn) == [1, 31]
  })
}

test "moving the lab's clock back doesn't bring back held days that had lapsed" {
  play(() => {
    lead = signed_in("admin")
    study = limited_study(lead)
    pat = came_on(lead, study, "Pat", [1])
    skip_days(5)
    was = lead.send(Server.studies.get(study)).calendar
    moved = Calendar { ..was, zone: "Pacific/Honolulu" }
    _ = lead.send(setting_calendar(study, was, moved))
    outlook = lead.send(Server.records.get(pat)).outlook
    expect outlook.today == march(5) and outlook.status is :on_track and outlook.held.is_empty()
  })
}

test "a limit warns of who would be left waiting, and can't go below what's taken" {
  play(() => {
    lead = signed_in("admin")
    study = opened_study(lead)
    ids = ["P001", "P002", "P003"].map(code => came_on(lead, study, code, [1]))
    skip_days(1)
    book(lead, ids[2], 5)
    tab = lead.open_tab("/studies/{study}/settings")
    tab.type("Places a day", "1")
    tab.click("Save limit")
    expect tab.texts(css(".alert")) == ["P002 would be left waiting for a place."]
    expect lead.send(Server.studies.get(study)).limit is none and held(lead, ids[0]).is_empty()
    tab.click("Save anyway")
    expect ids.map(id => held(lead, id)) == [[4, 9], [], [5, 10]]
    expect status_of(lead, ids[1]) is :waiting

    _ = lead.send(setting_limit(lead, study, 2))
    expect ids.map(id => held(lead, id)) == [[4, 9], [5, 10], [5, 10]]
    expect refusal(lead, setting_limit(lead, study, 1))
      == "2 places are taken on Fri, Mar 5, 2027, so the limit can't be 1."
    _ = lead.send(setting_limit(lead, study, none))
    expect ids.all(id => held(lead, id).is_empty())
    expect booked(lead, ids[2]) == 5
    expect lead.send(Server.study_history.lines(study)).size == 3
  })
}

test "a booking that isn't offered at its turn lapses, and its owner is served with the rest" {
  play(() => {
    lead = signed_in("admin")
    study = opened_study(lead)
    (pat, quinn) = (came_on(lead, study, "Pat", [1]), came_on(lead, study, "Quinn", [1]))
    book(lead, quinn, 5)
    book(lead, pat, 5)
    warning = "Quinn would have to book another day."
    expect refusal(lead, setting_limit(lead, study, 1)) == warning
    _ = lead.send(setting_limit(lead, study, 1, warning))
    expect held(lead, pat) == [5, 10] and held(lead, quinn) == [4, 9]

    // Today is overfull, which stops the limit from being lowered, and not from being raised.
    _ = came_on(lead, study, "Rae", [1])
    _ = lead.send(setting_limit(lead, study, 2))
    outlook = lead.send(Server.records.get(quinn)).outlook
    expect outlook.booked is none and outlook.lapsed_booking == march(5)
    expect refusal(lead, setting_limit(lead, study, 1)).contains("Mon, Mar 1, 2027")
  })
}
