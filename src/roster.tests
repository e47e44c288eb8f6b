import test_tabs { BrowserTab, css }
import server/scenarios { TestClient, becomes_true }
import ./account { signed_in }
import ./helpers { came_on, enrolled, erase, opened_study, skip_days }
import ./main { play }
import ./records

with scenarios, test_tabs

// On Wednesday, March 10, this has someone in each state. Returns the study's id.
fn busy_study(lead: TestClient) -> Text {
  study = opened_study(lead)
  skip_days(9)
  _ = came_on(lead, study, "ada", [1, 4, 9])
  _ = came_on(lead, study, "ben", [1, 4, 10])
  _ = came_on(lead, study, "cyd", [6])
  _ = came_on(lead, study, "dee", [5])
  _ = came_on(lead, study, "eli", [7, 9])
  _ = enrolled(lead, study, "fay")
  _ = came_on(lead, study, "gus", [4, 8])
  _ = came_on(lead, study, "hal", [7])
  study
}

fn describe(tab: BrowserTab, name: Str) -> Text {
  tab.type(css("input[type=search]"), name)
  test_tabs.wait(1s)
  (tab.texts(css("tbody .badge")) + tab.texts(css(".next-session > *"))).join(" | ")
}

test "the roster says who can still finish, and why the others can't" {
  play(() => {
    lead = signed_in("admin")
    tab = lead.open_tab("/studies/{busy_study(lead)}")
    expect tab.texts(css(".stats dd")) == ["8", "4", "1", "3"]
    expect tab.texts(css("tbody td:first-child"))
      == ["cyd", "hal", "gus", "fay", "dee", "eli", "ada", "ben"]
    expect describe(tab, "ada") == "Finished"
    expect describe(tab, "ben")
      == "Finished outside the rules | Retest was 6 days after Recall, and had to be 3 to 5 days."
    expect describe(tab, "cyd") == "On track | Recall | Last day is today"
    expect describe(tab, "dee") == "Can't finish | The last day for Recall was Tue, Mar 9."
    expect describe(tab, "eli") == "Can't finish | No open days fit the sessions that are left."
    expect describe(tab, "fay") == "Not started | Learning | By Tue, Mar 23"
    expect describe(tab, "gus") == "On track | Retest | Between Fri, Mar 12 and Sat, Mar 13"
    expect describe(tab, "hal") == "On track | Recall | By Thu, Mar 11"
  })
}

test "a window of one day that hasn't come is given as that day" {
  play(() => {
    lead = signed_in("admin")
    study = opened_study(lead)
    skip_days(3)
    _ = came_on(lead, study, "ada", [1, 4])
    expect describe(lead.open_tab("/studies/{study}"), "ada")
      == "On track | Retest | Only on Tue, Mar 9"
  })
}

test "the squares are headed by their months, weekdays and dates" {
  play(() => {
    lead = signed_in("admin")
    study = opened_study(lead)
    _ = enrolled(lead, study, "ada")
    tab = lead.open_tab("/studies/{study}")
    expect tab.texts(css(".heading > :nth-child(1) > *")) == ["Feb", "Mo", "22"]
    expect tab.texts(css(".heading > .today > *")) == ["Mar", "Mo", "1"]
    expect tab.texts(css(".heading > :nth-child(21) > *")) == ["", "Su", "14"]
  })
}

test "a row's squares mark the visits and the next window" {
  play(() => {
    lead = signed_in("admin")
    tab = lead.open_tab("/studies/{busy_study(lead)}")
    _ = describe(tab, "gus")
    expect tab.texts(css("tbody .attended")) == ["1", "2"]
    expect tab.count(css("tbody .offered")) == 2

    // The squares begin on March 3.
    for (square, mark) in [
      (2, "attended"), (6, "attended"), (8, "today"), (10, "offered"), (11, "offered"),
    ] {
      expect tab.count(css("tbody .strip > .{mark}:nth-child({square})")) == 1
    }
  })
}

test "a roster that's left open overnight shows who has run out of time" {
  play(() => {
    lead = signed_in("admin")
    tab = lead.open_tab("/studies/{busy_study(lead)}")
    skip_days(1)
    expect becomes_true(5s, () => tab.texts(css(".stats dd")) == ["8", "3", "1", "4"])
  })
}

test "each study's card counts its own participants" {
  play(() => {
    lead = signed_in("admin")
    _ = busy_study(lead)
    _ = enrolled(lead, opened_study(lead, "Faces"), "ivy")
    tab = lead.open_tab("/studies")
    expect tab.texts(css(".study-card:first-child .badge")) == ["1 not started"]
    expect tab.texts(css(".study-card:last-child .badge")) == [
      "3 on track",
      "1 not started",
      "2 can't finish",
      "1 finished",
      "1 finished outside the rules",
    ]
  })
}

// ## The ID that's suggested

fn suggested(staff: TestClient, study: Str) -> Text {
  staff.send(Server.roster.of_study(study)).next_code
}

test "an erased ID isn't suggested again, but can be typed" {
  play(() => {
    lead = signed_in("admin")
    study = opened_study(lead)
    _ = enrolled(lead, study, "P001")
    erase(lead, came_on(lead, study, "P002", [1]))
    expect suggested(lead, study) == "P003"
    scenarios.kill()
    scenarios.start([])
    tab = lead.open_tab("/studies/{study}")
    tab.click("Enroll someone")
    expect tab.value("Participant ID") == "P003"

    record = lead.send(Server.records.get(enrolled(lead, study, "P002")))
    expect record.outlook.status is :not_started
    expect record.history.map(line => line.event) == [:enrolled]
  })
}

test "an ID that's in use isn't suggested" {
  play(() => {
    lead = signed_in("admin")
    study = opened_study(lead)
    for code in ["P002", "P001"] { _ = enrolled(lead, study, code) }
    expect suggested(lead, study) == "P003"
  })
}

type SmallNumber = Int where 1 <= it <= 5
type IdStep { is_in_first_study: Bool, number: SmallNumber, is_lower_case: Bool }

// A step erases whoever has its ID, or else enrolls someone under it.
test "the suggestion is the next ID that its study has never had" (steps: [IdStep; 12]) {
  play(() => {
    lead = signed_in("admin")
    (first, second) = (opened_study(lead), opened_study(lead, "Faces"))
    var used = Set<(Text, Int)>()
    for step in steps {
      study = if step.is_in_first_study { first } else { second }
      rows = lead.send(Server.roster.of_study(study)).rows
      if rows.first_where(row => row.code.ends_with("{step.number}")) is some(holder) {
        erase(lead, holder.id)
      } else {
        _ = enrolled(lead, study, "{if step.is_lower_case { "p" } else { "P" }}00{step.number}")
        _ = used.add((study, step.number))
      }

      roster = lead.send(Server.roster.of_study(study))
      latest = roster.rows.last()?.code else "P000"
      var number = (latest[1..].to_int() else panic("it ends with a number")) + 1
      while used.has((study, number)) { number += 1 }
      expect roster.next_code == "{latest[..1]}00{number}"
    }
  })
}
