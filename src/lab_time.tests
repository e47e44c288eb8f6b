// A day ends at the lab's midnight, and not at the server's or the browser's.
import test_tabs
import server/scenarios
import ../share/status { Status }
import ./account { joined, signed_in }
import ./attendance
import ./desk
import ./helpers {
  attend, book, came_on, days_attended, drafted_study, enrolled, march, opened_study, refusal,
  seen_protocol, status_of,
}
import ./main { play }
import ./mine
import ./records
import ./roster
import ./spreadsheet
import ./studies

fn day_in(zone: Str, moment: Str) -> Text {
  calendar = Calendar { first_day: march(1), last_day: march(31), zone }
  "{today(calendar, time.parse(moment) else panic("it's a time"))}"
}

// New York's March 14 has 23 hours, and its November 7 has 25.
test day_in {
  "America/New_York", "2027-03-14T04:59:59Z" => "2027-03-13"
  "America/New_York", "2027-03-14T05:00:00Z" => "2027-03-14"
  "America/New_York", "2027-03-15T03:59:59Z" => "2027-03-14"
  "America/New_York", "2027-03-15T04:00:00Z" => "2027-03-15"
  "America/New_York", "2027-11-07T04:00:00Z" => "2027-11-07"
  "America/New_York", "2027-11-08T04:59:59Z" => "2027-11-07"
  "America/New_York", "2027-11-08T05:00:00Z" => "2027-11-08"
  "America/New_York", "2045-07-01T04:00:00Z" => "2045-07-01"
  "Asia/Kathmandu", "2027-12-31T18:14:59Z"   => "2027-12-31"
  "Asia/Kathmandu", "2027-12-31T18:15:00Z"   => "2028-01-01"
}

// A scene starts at 09:00 UTC, and `to_midnight` is from then until March 1 ends at the lab. The
// date in UTC is the same on both sides of that: March 1 for the first, and March 2 for the second.
table Lab | zone: Str             | to_midnight: Duration {
  ahead   | "Pacific/Auckland"    | 2h
  behind  | "America/Los_Angeles" | 23h
}

fn Lab.skip_to_last_minute_of(self, day: Int) {
  lost_to_summer_time = if self is :behind and day >= 14 { 1h } else { 0h }
  scenarios.move_clock(@to_midnight + 24h * (day - 1) - lost_to_summer_time - 1m)
}

test "a visit can be recorded for a day as soon as that begins at the lab" with scenarios {
  lab = each(Lab.ahead, Lab.behind)
  play(() => {
    lead = signed_in("admin")
    study = opened_study(lead, zone: lab.zone)
    (early, late) = (enrolled(lead, study, "early"), enrolled(lead, study, "late"))
    lab.skip_to_last_minute_of(1)
    expect lead.send(Server.attendance.preview(late, 0, march(2))).verdict is :impossible
    expect refusal(
      lead,
      Server.attendance.check_in(late, 0, march(2), "Why not", is_day_chosen: true),
    ) == "That day hasn't come yet."
    attend(lead, early, 0, 1)
    expect lead.send(Server.desk.today()).arrived.map(it => copy it.code) == ["early"]

    scenarios.wait(1m)
    expect lead.send(Server.attendance.preview(late, 0, march(2))).verdict is :offered
    attend(lead, late, 0, 2)
    expect lead.send(Server.desk.today()).arrived.map(it => copy it.code) == ["late"]
  })
}

test "a day can be booked until it ends at the lab, and then its booking lapses" with scenarios {
  lab = each(Lab.ahead, Lab.behind)
  play(() => {
    (lead, pat) = (signed_in("admin"), joined("pat"))
    id = came_on(lead, opened_study(lead, zone: lab.zone), "pat", [1], "pat@example.com")
    lab.skip_to_last_minute_of(4)
    book(lead, id, 4)
    pat.send(Server.mine.book(id, 1, none))
    pat.send(Server.mine.book(id, 1, march(4)))
    before = pat.send(Server.mine.outlooks())[0]
    expect before.booked == march(4) and before.lapsed_booking is none
    expect before.sessions[1].offered == [march(4), march(5)]
    expect before.sessions[2].offered == [march(9)]

    scenarios.wait(1m)
    after = pat.send(Server.mine.outlooks())[0]
    expect after.booked is none and after.lapsed_booking == march(4)
    expect after.sessions[1].offered == [march(5)]
    expect after.sessions[2].offered == [march(9), march(10)]
    not_offered = "That day isn't on offer. Choose one of the marked days."
    expect refusal(pat, Server.mine.book(id, 1, march(4))) == not_offered
    expect refusal(lead, Server.records.book(id, 1, march(4))) == not_offered
  })
}

test "staff see someone run out of time when their last day ends at the lab" with scenarios {
  lab = each(Lab.ahead, Lab.behind)
  play(() => {
    lead = signed_in("admin")
    study = opened_study(lead, zone: lab.zone)
    id = came_on(lead, study, "pat", [1])
    lab.skip_to_last_minute_of(5)
    for (status, due) in [(Status.on_track, 1), (Status.cannot_finish, 0)] {
      expect status_of(lead, id) == status
      expect lead.send(Server.roster.of_study(study)).rows[0].status == status
      expect lead.send(Server.studies.list())[0].tallies.map(it => it.status) == [status]
      expect lead.send(Server.spreadsheet.of_study(study)).contains("pat,{status.name},")
      expect lead.send(Server.desk.today()).due.size == due
      scenarios.wait(1m)
    }
  })
}

test "a study can be opened until its last day to start ends at the lab" with scenarios {
  lab = each(Lab.ahead, Lab.behind)
  play(() => {
    lead = signed_in("admin")
    (first, second) = (drafted_study(lead, zone: lab.zone), drafted_study(lead, zone: lab.zone))
    lab.skip_to_last_minute_of(23)
    lead.send(Server.studies.open(first, seen_protocol(lead, first)))
    scenarios.wait(1m)
    expect refusal(lead, Server.studies.open(second, seen_protocol(lead, second)))
      == "Nobody could finish this study on the days that its calendar has left."
  })
}

test "pages that are left open move on at the lab's midnight, and a check-in has the lab's date"
    with scenarios, test_tabs {
  lab = each(Lab.ahead, Lab.behind)
  play(() => {
    (lead, pat) = (signed_in("admin"), joined("pat"))
    id = came_on(lead, opened_study(lead, zone: lab.zone), "pat", [1], "pat@example.com")
    lab.skip_to_last_minute_of(3)
    (home, desk) = (pat.open_tab("/"), lead.open_tab("/today"))
    expect home.is_visible("Your first day for Recall is Thu, Mar 4.")
    expect desk.is_visible("Nobody's window includes today.")

    // Nothing is saved meanwhile, so only the clock can bring them up to date.
    test_tabs.wait(65s)
    expect home.is_visible("You can come for Recall today.")
    desk.click("Check in pat")
    expect desk.value("Day they came") == "2027-03-04"
    desk.click("Record visit")
    expect days_attended(lead, id) == [1, 4]
  })
}
