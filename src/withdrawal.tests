// Each study has one place a day, unless a test says not.
import tasks
import test_tabs { css }
import server/scenarios { TestClient }
import ./account { joined, signed_in }
import ./helpers {
  book, booked, came_on, close_days, days, enrolled, error_from, held, limited_study, march,
  offered, opened_study, places_on, seen_record, set_withdrawn, setting_gap, setting_limit,
  skip_days, status_of, undoing,
}
import ./main { play }
import ./mine
import ./participants
import ./people { invited }
import ./records

with scenarios, test_tabs

// Reinstates someone from their record, and returns what its one new line says was done.
fn press_reinstate(staff: TestClient, id: Str) -> Text {
  tab = staff.open_tab("/participants/{id}")
  were = tab.texts(css(".history p"))
  tab.click("More about this participant")
  tab.click("Reinstate them")
  lines = tab.texts(css(".history p"))
  expect lines[1..] == were and tab.count(css(".journey .alert")) == 0
  lines[0].cut_text(") ").1 else panic("a line begins with its author")
}

// Pat comes for Learning on the 1st, books the 4th, and is withdrawn.
fn withdrawn_pat(staff: TestClient, study: Str, email: Str = "") -> Text {
  pat = came_on(staff, study, "Pat", [1], email)
  book(staff, pat, 4)
  set_withdrawn(staff, pat, true)
  pat
}

test "reinstating someone gives back their booking and its held days, even after a restart" {
  play(() => {
    (lead, (ash, _)) = (signed_in("admin"), invited("ash", :assistant))
    study = limited_study(lead)
    pat = withdrawn_pat(lead, study)
    expect booked(lead, pat) is none and held(lead, pat).is_empty()
    expect places_on(lead.open_tab("/studies/{study}/places"), 4) == ["0 of 1"]

    scenarios.kill()
    scenarios.start([])
    skip_days(1)
    expect press_reinstate(ash, pat) == "reinstated them, with their booking for Thu, Mar 4."
    expect booked(lead, pat) == 4 and held(lead, pat) == [4, 9]
    expect lead.send(Server.records.get(pat)).outlook.next == 1
    expect places_on(lead.open_tab("/studies/{study}/places"), 4)
      == ["1 of 1", "Full", "Pat", "Booked"]
  })
}

test "with no limit, a booking comes back on its own day, and narrows the later windows" {
  play(() => {
    lead = signed_in("admin")
    pat = enrolled(lead, opened_study(lead), "Pat")
    book(lead, pat, 5)
    set_withdrawn(lead, pat, true)
    skip_days(4)
    expect press_reinstate(lead, pat) == "reinstated them, with their booking for Fri, Mar 5."
    expect lead.open_tab("/today").texts(css("tbody a, tbody .badge")) == ["Pat", "Booked today"]
    expect held(lead, pat).is_empty()
    expect offered(lead, pat, 1) == [8, 9] and offered(lead, pat, 2) == [13, 14]
  })
}

test "a booking whose day has passed isn't given back" {
  play(() => {
    lead = signed_in("admin")
    pat = withdrawn_pat(lead, limited_study(lead))
    skip_days(4)
    expect press_reinstate(lead, pat) == "reinstated them."
    expect status_of(lead, pat) is :on_track
    expect booked(lead, pat) is none and held(lead, pat) == [5, 10]
  })
}

test "a booking isn't given back once a check-in has been undone" {
  play(() => {
    lead = signed_in("admin")
    pat = withdrawn_pat(lead, limited_study(lead))
    lead.send(undoing(lead, pat, 0, march(1)))
    expect press_reinstate(lead, pat) == "reinstated them."
    expect status_of(lead, pat) is :not_started and offered(lead, pat, 0) == days(1, 23)
    expect booked(lead, pat) is none and held(lead, pat).is_empty()
  })
}

test "a second withdrawal keeps the dropped day, and a later one with no booking has none" {
  play(() => {
    (lead, (ash, _), (bea, _)) =
      (signed_in("admin"), invited("ash", :assistant), invited("bea", :assistant))
    pat = enrolled(lead, limited_study(lead), "Pat")
    book(lead, pat, 5)
    set_withdrawn(ash, pat, true, "Moved away")
    set_withdrawn(bea, pat, true, "Rang to say so")
    expect press_reinstate(ash, pat) == "reinstated them, with their booking for Fri, Mar 5."
    expect booked(lead, pat) == 5 and held(lead, pat) == [5, 9, 14]

    book(lead, pat, none)
    set_withdrawn(ash, pat, true)
    expect press_reinstate(ash, pat) == "reinstated them."
    expect booked(lead, pat) is none and held(lead, pat).is_empty()
  })
}

test "a booking isn't given back on a day that has filled" {
  play(() => {
    lead = signed_in("admin")
    study = limited_study(lead)
    (pat, quinn) = (withdrawn_pat(lead, study), enrolled(lead, study, "Quinn"))
    book(lead, quinn, 4)
    expect press_reinstate(lead, pat) == "reinstated them."
    expect booked(lead, pat) is none and held(lead, pat) == [5, 10]
    expect held(lead, quinn) == [4, 8, 13]

    // Nor does it come back afterwards.
    book(lead, quinn, none)
    expect booked(lead, pat) is none
    set_withdrawn(lead, pat, true)
    expect press_reinstate(lead, pat) == "reinstated them."
  })
}

type Obstacle = later_day_filled | day_closed | later_day_closed | gap_changed

// Recall on the 4th leaves only the 9th for Retest.
test "a booking isn't given back if it would leave no way to finish" {
  obstacle = each(
    Obstacle.later_day_filled, Obstacle.day_closed, Obstacle.later_day_closed, Obstacle.gap_changed,
  )
  play(() => {
    lead = signed_in("admin")
    study = limited_study(lead)
    pat = withdrawn_pat(lead, study)
    match obstacle {
      :later_day_filled => book(lead, enrolled(lead, study, "Quinn"), 9)
      :day_closed => close_days(lead, study, [4])
      :later_day_closed => close_days(lead, study, [9])
      :gap_changed => lead.send(setting_gap(lead, study, 0, 1, 4, 4))
    }

    expect press_reinstate(lead, pat) == "reinstated them."
    expect booked(lead, pat) is none and held(lead, pat) == [5, 10]
  })
}

test "only a booking that had lapsed before the withdrawal stays lost when its day reopens" {
  had_lapsed = each(true, false)
  play(() => {
    lead = signed_in("admin")
    study = opened_study(lead)
    pat = came_on(lead, study, "Pat", [1])
    book(lead, pat, 4)
    if not had_lapsed { set_withdrawn(lead, pat, true) }
    close_days(
      lead,
      study,
      [4],
      if had_lapsed { "Pat would have to book another day." } else { "" },
    )
    set_withdrawn(lead, pat, true)
    close_days(lead, study, [])
    set_withdrawn(lead, pat, false)
    expect booked(lead, pat) == if had_lapsed { none } else { some(4) }
  })
}

test "a limit that's set while someone is withdrawn holds their days once they're back" {
  play(() => {
    lead = signed_in("admin")
    study = opened_study(lead)
    pat = withdrawn_pat(lead, study)
    _ = lead.send(setting_limit(lead, study, 1))
    expect held(lead, pat).is_empty()
    set_withdrawn(lead, pat, false)
    expect booked(lead, pat) == 4 and held(lead, pat) == [4, 9]
  })
}

test "while someone is withdrawn, their dropped day shows nowhere, and a late Cancel leaves it" {
  play(() => {
    (lead, pat) = (signed_in("admin"), joined("pat"))
    study = if each(true, false) { limited_study(lead) } else { opened_study(lead) }
    id = withdrawn_pat(lead, study, "pat@example.com")
    pat.send(Server.mine.book(id, 1, none))
    for tab in [
      pat.open_tab("/"),
      lead.open_tab("/participants/{id}"),
      lead.open_tab("/studies/{study}"),
      lead.open_tab("/studies/{study}/places"),
      lead.open_tab("/today"),
    ] {
      expect tab.received_text().contains("2027-03-01")
      expect not tab.received_text().contains("2027-03-04")
    }

    set_withdrawn(lead, id, false)
    expect pat.open_tab("/").is_visible("You're booked for Recall on Thu, Mar 4.")
  })
}

test "if two assistants reinstate someone as another person asks for their day, one has it" {
  play(() => {
    (lead, (ash, _), quinn) = (signed_in("admin"), invited("ash", :assistant), joined("quinn"))
    study = limited_study(lead)
    (pat, quinns) =
      (withdrawn_pat(lead, study), enrolled(lead, study, "Quinn", "quinn@example.com"))
    reinstating = Server.participants.set_withdrawn(pat, seen_record(lead, pat), false, "")
    (by_lead, by_ash, quinn_has_it) = tasks.all(
      () => error_from(lead, reinstating) is none,
      () => error_from(ash, reinstating) is none,
      () => error_from(quinn, Server.mine.book(quinns, 0, march(4))) is none,
    )

    expect by_lead != by_ash
    expect (booked(lead, pat), booked(lead, quinns))
      == if quinn_has_it { (none, some(4)) } else { (some(4), none) }
    expect held(lead, pat) == if quinn_has_it { [5, 10] } else { [4, 9] }
  })
}
