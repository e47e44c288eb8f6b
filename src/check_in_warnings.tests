// What the check-in form says that a visit would mean, before it's recorded.
import test_tabs { BrowserTab, css, wait }
import server/scenarios
import ./account { signed_in }
import ./attendance
import ./helpers {
  attend, book, came_on, close_days, days_attended, enrolled, held, limited_study, march,
  opened_study, refusal, set_withdrawn, skip_days, status_of,
}
import ./main { play }
import ./people { invited }
import ./records

with scenarios, test_tabs

fn warnings(tab: BrowserTab) -> List<Text> { tab.texts(css("dialog .alert")) }

// ## Days that weren't offered

test "a day outside the window is warned of, and needs a reason" {
  play(() => {
    lead = signed_in("admin")
    study = opened_study(lead)
    skip_days(5)
    tab = lead.open_tab("/participants/{came_on(lead, study, "pat", [1])}")
    tab.click("Check in for Recall")
    expect tab.has_text(css("dialog .alert"), "they won't finish within the rules")
    tab.click("Record visit")
    expect tab.is_visible("That day is outside their window. Say why, to record it anyway.")
    tab.type("Note", "Had the flu")
    tab.click("Record visit")
    expect tab.is_visible("Recall was 5 days after Learning, and had to be 2 to 4 days.")
    expect tab.is_visible("“Had the flu”")
  })
}

test "a visit on a closed day needs a reason, but doesn't break the rules" {
  play(() => {
    lead = signed_in("admin")
    study = opened_study(lead)
    close_days(lead, study, [1])
    tab = lead.open_tab("/participants/{enrolled(lead, study, "pat")}")
    tab.click("Check in for Learning")
    expect tab.has_text(css("dialog .alert"), "wasn't offered, but they can still keep the rules")
    tab.type("Note", "Opened specially")
    tab.click("Record visit")
    expect tab.is_visible("On track")
  })
}

test "a visit on a closed day that's entered late isn't said to break the rules" {
  play(() => {
    lead = signed_in("admin")
    study = opened_study(lead)
    close_days(lead, study, [1])
    pat = enrolled(lead, study, "Pat")
    skip_days(5)
    tab = lead.open_tab("/participants/{pat}")
    tab.click("Check in for Learning")
    tab.type("Day they came", "2027-03-01")
    expect warnings(tab)
      == ["That day wasn't offered, but it doesn't by itself break the rules. Say why in the note."]
    tab.click("Record visit")
    expect tab.is_visible("That day is outside their window. Say why, to record it anyway.")
    tab.type("Note", "Opened specially")
    tab.click("Record visit")

    tab.click("Check in for Recall")
    tab.type("Day they came", "2027-03-02")
    expect tab.has_text(css("dialog .alert"), "they won't finish within the rules")
    tab.type("Day they came", "0027-03-04")
    expect warnings(tab).is_empty()
    tab.type("Day they came", "2027-03-04")
    expect warnings(tab) == ["That day is in their window."]
    tab.click("Record visit")
    expect status_of(lead, pat) is :on_track
  })
}

// ## Places

test "a first visit on a full day needs a reason" {
  play(() => {
    lead = signed_in("admin")
    study = limited_study(lead)
    book(lead, enrolled(lead, study, "Pat"), 1)
    quinn = enrolled(lead, study, "Quinn")
    tab = lead.open_tab("/participants/{quinn}")
    tab.click("Check in for Learning")
    expect tab.has_text(css("dialog .alert"), "Today is full, so it wasn't offered.")
    tab.click("Record visit")
    expect tab.is_visible("Today is full. Say why, to record it anyway.")
    tab.type("Note", "Came a long way")
    tab.click("Record visit")
    expect held(lead, quinn) == [4, 9]
  })
}

test "a visit on an empty day needs a reason if it leaves no place for a later session" {
  play(() => {
    lead = signed_in("admin")
    study = limited_study(lead)
    book(lead, enrolled(lead, study, "Pat"), 5)
    quinn = enrolled(lead, study, "Quinn")
    tab = lead.open_tab("/participants/{quinn}")
    tab.click("Check in for Learning")
    expect tab.has_text(
      css("dialog .alert"),
      "the days that it leaves for a later session are full. They'll be waiting for a place.",
    )
    expect refusal(lead, Server.attendance.check_in(quinn, 0, march(1), ""))
      == "Coming today leaves them no place for a later session. Say why, to record it anyway."

    // An earlier day is judged without places.
    skip_days(1)
    attend(lead, quinn, 0, 1)
    expect status_of(lead, quinn) is :waiting
  })
}

test "a visit on a full day says that they'll be waiting, just if it leaves them no place" {
  has_rae_booked = each(true, false)
  play(() => {
    lead = signed_in("admin")
    study = limited_study(lead)
    pat = came_on(lead, study, "Pat", [1])
    expect held(lead, pat) == [5, 10]
    book(lead, enrolled(lead, study, "Quinn"), 4)
    if has_rae_booked { book(lead, enrolled(lead, study, "Rae"), 9) }
    skip_days(3)
    tab = lead.open_tab("/participants/{pat}")
    tab.click("Check in for Recall")
    waiting = if has_rae_booked { " They'll be waiting for a place." } else { "" }
    expect warnings(tab) == [
      "Today is full, so it wasn't offered. Recording it breaks no rule, and takes nobody's place.{waiting} Say why in the note.",
    ]

    tab.click("Record visit")
    expect tab.is_visible("Today is full. Say why, to record it anyway.")
    tab.type("Note", "Came a long way")
    tab.click("Record visit")
    if has_rae_booked {
      expect status_of(lead, pat) is :waiting and held(lead, pat).is_empty()
    } else {
      expect status_of(lead, pat) is :on_track and held(lead, pat) == [9]
    }
  })
}

test "a visit that was in their window and is entered late can leave them waiting too" {
  play(() => {
    lead = signed_in("admin")
    study = limited_study(lead)
    pat = came_on(lead, study, "Pat", [1])
    book(lead, pat, 4)
    skip_days(4)
    book(lead, enrolled(lead, study, "Quinn"), 9)
    tab = lead.open_tab("/participants/{pat}")
    tab.click("Check in for Recall")
    tab.type("Day they came", "2027-03-04")
    expect warnings(tab) == ["That day is in their window. They'll be waiting for a place."]
    tab.click("Record visit")
    expect status_of(lead, pat) is :waiting
  })
}

test "so can a visit on a closed day" {
  play(() => {
    lead = signed_in("admin")
    study = limited_study(lead)
    pat = came_on(lead, study, "Pat", [1])
    close_days(lead, study, [4])
    book(lead, enrolled(lead, study, "Quinn"), 9)
    skip_days(3)
    tab = lead.open_tab("/participants/{pat}")
    tab.click("Check in for Recall")
    expect warnings(tab) == [
      "That day wasn't offered, but they can still keep the rules. They'll be waiting for a place. Say why in the note.",
    ]

    tab.type("Note", "Opened specially")
    tab.click("Record visit")
    expect status_of(lead, pat) is :waiting
  })
}

// ## Visits that can't be recorded

test "the second of two assistants with the form open is told that it's already recorded" {
  play(() => {
    (lead, (ash, _), (bea, _)) =
      (signed_in("admin"), invited("ash", :assistant), invited("bea", :assistant))
    pat = enrolled(lead, opened_study(lead), "pat")
    (first, second) = (ash.open_tab("/participants/{pat}"), bea.open_tab("/participants/{pat}"))
    first.click("Check in for Learning")
    second.click("Check in for Learning")
    first.click("Record visit")
    wait(5s)
    expect second.is_visible("This visit has just been recorded.")
    second.click("Record visit")
    expect second.is_visible(
      "ash had already recorded this visit, for Mon, Mar 1. Nothing was changed."
    )
    expect days_attended(lead, pat) == [1] and lead.send(Server.records.get(pat)).history.size == 2
  })
}

test "a day that hasn't come has no verdict, and nor has someone who is withdrawn meanwhile" {
  play(() => {
    (lead, (ash, _)) = (signed_in("admin"), invited("ash", :assistant))
    pat = came_on(lead, opened_study(lead), "Pat", [1])
    skip_days(3)
    tab = ash.open_tab("/participants/{pat}")
    tab.click("Check in for Recall")
    expect warnings(tab) == ["That day is in their window."]
    tab.type("Day they came", "2027-03-05")
    expect warnings(tab).is_empty()
    tab.click("Record visit")
    expect tab.is_visible("That day hasn't come yet.")
    tab.type("Day they came", "2027-03-04")
    expect warnings(tab) == ["That day is in their window."]

    set_withdrawn(lead, pat, true)
    wait(3s)
    expect warnings(tab).is_empty()
    tab.click("Record visit")
    expect tab.is_visible("They've withdrawn from this study.")
    expect days_attended(lead, pat) == [1]
  })
}

test "the year 0027 isn't said to be in their window" {
  play(() => {
    lead = signed_in("admin")
    tab = lead.open_tab("/participants/{enrolled(lead, opened_study(lead), "Pat")}")
    tab.click("Check in for Learning")
    tab.type("Day they came", "0027-03-01")
    expect warnings(tab).is_empty()
    tab.click("Record visit")
    expect tab.is_visible("Enter the year in full.")
  })
}

test "whatever is typed, the form has a verdict just when its date could be recorded" (
  typed: [(Year, Day); 4],
) {
  set_time_limit(2m)
  play(() => {
    lead = signed_in("admin")
    pat = came_on(lead, opened_study(lead), "Pat", [1])
    skip_days(3)
    tab = lead.open_tab("/participants/{pat}")
    tab.click("Check in for Recall")
    for (year, day) in typed {
      tab.type("Day they came", if year is :blank { "" } else { "{year.digits}-03-0{day}" })
      expect warnings(tab).size == if year is :this_one and day <= 4 { 1 } else { 0 }
    }
  })
}

table Year | digits: Str {
  this_one | "2027"
  earlier  | "2026"
  later    | "2028"
  short    | "0027"
  blank    | ""
}

type Day = Int where 1 <= it <= 6
