import test_tabs { css }
import server/scenarios
import ./account { signed_in }
import ./helpers { book, came_on, enrolled, limited_study, opened_study, skip_days, status_of }
import ./main { play }
import ./people { invited }

with scenarios, test_tabs

test "an assistant starts at today's list, with the most pressing first, and checks someone in" {
  play(() => {
    (lead, (ash, _)) = (signed_in("admin"), invited("ash", :assistant))
    (words, faces) = (opened_study(lead), opened_study(lead, "Faces"))
    skip_days(9)
    _ = enrolled(lead, words, "new")
    book(lead, came_on(lead, words, "later", [7]), 11)
    book(lead, came_on(lead, faces, "booked", [7]), 10)
    _ = came_on(lead, words, "urgent", [6])
    _ = came_on(lead, words, "missed", [5])
    _ = came_on(lead, faces, "early", [10])
    book(lead, enrolled(lead, faces, "distant"), 18)

    tab = ash.open_tab("/")
    expect tab.address() == "/today"
    expect tab.texts(css(".stats dd")) == ["5", "1", "1", "1"]
    expect tab.texts(css("tbody a")) == ["urgent", "booked", "later", "distant", "new"]
    expect tab.texts(css("tbody .badge"))
      == ["Last day", "Booked today", "In window", "Can start", "Can start"]
    expect tab.texts(css(".upcoming a")) == ["later", "early"]
    expect tab.texts(css(".when > *")) == ["Thu, Mar 11", "Booked", "Sat, Mar 13", "Window opens"]

    tab.click("Check in urgent")
    tab.click("Record visit")
    expect tab.texts(css(".stats dd")) == ["4", "1", "0", "2"]
    expect tab.texts(css(".arrived .two-lines > *")) == ["early", "Learning", "urgent", "Recall"]
    expect tab.texts(css(".upcoming a")) == ["later", "early", "urgent"]
  })
}

test "Today has each limited study's count, and those who have begun and are waiting" {
  play(() => {
    lead = signed_in("admin")
    (words, faces) = (limited_study(lead), limited_study(lead, 4, "Faces"))
    _ = came_on(lead, opened_study(lead, "Tones"), "free", [1])
    skip_days(22)
    _ = came_on(lead, words, "holds", [19])
    _ = came_on(lead, words, "next", [19, 22])
    _ = came_on(lead, words, "waits", [19, 22])
    expect status_of(lead, enrolled(lead, words, "new")) is :waiting
    _ = came_on(lead, faces, "came", [23])
    book(lead, enrolled(lead, faces, "booked"), 23)
    _ = came_on(lead, faces, "due", [19])

    tab = lead.open_tab("/today")
    expect tab.texts(css(".counts a, .counts span"))
      == ["Faces", "3 of 4", "Word pairs", "1 of 1", "Full"]
    expect tab.texts(css(".waiting a")) == ["waits"]
  })
}

test "a day with nobody says so" {
  play(() => {
    tab = signed_in("admin").open_tab("/today")
    expect tab.is_visible("Nobody's window includes today.")
      and tab.is_visible("Nobody has come yet.")
  })
}
