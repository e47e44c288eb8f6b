import test_tabs { css }
import server/scenarios
import ./account { signed_in }
import ./helpers { came_on, march, opened_study, skip_days }
import ./main { play }
import ./people { invited }
import ./records

with scenarios, test_tabs

test "an assistant starts at today's list, with the most pressing first, and checks someone in" {
  play(() => {
    (lead, (ash, _)) = (signed_in("admin"), invited("ash", :assistant))
    (words, faces) = (opened_study(lead), opened_study(lead, "Faces"))
    skip_days(9)
    _ = came_on(lead, words, "new", [])
    lead.send(Server.records.book(came_on(lead, words, "later", [7]), 1, march(11)))
    lead.send(Server.records.book(came_on(lead, faces, "booked", [7]), 1, march(10)))
    _ = came_on(lead, words, "urgent", [6])
    _ = came_on(lead, words, "missed", [5])
    _ = came_on(lead, faces, "early", [10])
    lead.send(Server.records.book(came_on(lead, faces, "distant", []), 0, march(18)))

    tab = ash.open_tab("/")
    expect tab.address() == "/today"
    expect tab.texts(css(".stats dd")) == ["5", "1", "1", "1"]
    expect tab.texts(css("tbody a")) == ["urgent", "booked", "later", "distant", "new"]
    expect tab.texts(css("tbody .badge"))
      == ["Last day", "Booked today", "In window", "Can start", "Can start"]
    expect tab.texts(css(".upcoming a")) == ["later", "early"]
    expect tab.texts(css(".when > *")) == ["Thu, Mar 11", "Booked", "Sat, Mar 13", "Window opens"]

    tab.click("Check in urgent")
    tab.click("Record visit")
    expect tab.texts(css(".stats dd")) == ["4", "1", "0", "2"]
    expect tab.texts(css(".arrived .two-lines > *")) == ["early", "Learning", "urgent", "Recall"]
    expect tab.texts(css(".upcoming a")) == ["later", "early", "urgent"]
  })
}

test "a day with nobody says so" {
  play(() => {
    tab = signed_in("admin").open_tab("/today")
    expect tab.is_visible("Nobody's window includes today.")
      and tab.is_visible("Nobody has come yet.")
  })
}
