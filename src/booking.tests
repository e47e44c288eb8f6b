import test_tabs { css }
import server/scenarios { becomes_true }
import ./account { joined, signed_in }
import ./helpers { attend, book, booked, came_on, march, opened_study, refusal, skip_days, undoing }
import ./main { play }
import ./mine
import ./records

with scenarios, test_tabs

test "a participant books a day, sees what it leaves for later, and changes their mind" {
  play(() => {
    (lead, pat) = (signed_in("admin"), joined("pat"))
    id = came_on(lead, opened_study(lead), "pat", [1], "pat@example.com")
    tab = pat.open_tab("/")
    tab.click("Book Thursday, March 4, 2027")
    expect tab.is_visible("You're booked for Recall on Thu, Mar 4.")
    expect tab.texts(css(".runs li")) == ["Thu, Mar 4 – Fri, Mar 5", "Tue, Mar 9"]
    expect tab.is_visible("If Recall is on Thu, Mar 4.") and tab.texts(css(".day.later")) == ["9"]

    tab.click("Book Friday, March 5, 2027")
    expect tab.texts(css(".day.later")) == ["9", "10"]
      and tab.texts(css("[aria-pressed=true]")) == ["5"]
    expect booked(lead, id) == 5
    tab.click("Cancel the booking")
    expect tab.is_visible("Your first day for Recall is Thu, Mar 4.")
  })
}

test "a booking that's missed lapses, and a check-in uses one up" {
  play(() => {
    (lead, pat) = (signed_in("admin"), joined("pat"))
    id = came_on(lead, opened_study(lead), "pat", [1], "pat@example.com")
    lead.open_tab("/participants/{id}").click("Book Thursday, March 4, 2027")
    skip_days(4)
    tab = pat.open_tab("/")
    expect tab.is_visible("Today is your last day for Recall.")
    expect tab.is_visible("The booking for Thu, Mar 4 no longer holds. Choose another day.")
    attend(lead, id, 1, 5)
    expect becomes_true(5s, () => tab.is_visible("Your first day for Retest is Tue, Mar 9."))
    expect tab.count(css(".alert")) == 0
  })
}

test "only an offered day of one's own next session can be booked" {
  play(() => {
    (lead, pat, quinn) = (signed_in("admin"), joined("pat"), joined("quinn"))
    id = came_on(lead, opened_study(lead), "pat", [1], "pat@example.com")
    skip_days(4)
    for day in [3, 4, 6] {
      expect refusal(pat, Server.mine.book(id, 1, march(day)))
        == "That day isn't on offer. Choose one of the marked days."
    }

    expect refusal(pat, Server.mine.book(id, 0, march(5))) == "That's no longer the next session."
    expect quinn.send(Server.mine.book(id, 1, march(5))) fails e and e.kind is :not_found
    expect quinn.send(Server.records.book(id, 1, march(5))) fails e and e.kind is :forbidden
    pat.send(Server.mine.book(id, 1, march(5)))
  })
}

test "undoing a check-in drops the booking for the session after it" {
  play(() => {
    lead = signed_in("admin")
    id = came_on(lead, opened_study(lead), "pat", [1])
    book(lead, id, 4)
    lead.send(undoing(lead, id, 0, march(1)))
    expect booked(lead, id) is none
  })
}

test "the roster marks a booked day" {
  play(() => {
    lead = signed_in("admin")
    study = opened_study(lead)
    book(lead, came_on(lead, study, "pat", [1]), 4)
    tab = lead.open_tab("/studies/{study}")
    expect tab.attribute(css("tbody .booked"), "data-tip") == "Thu, Mar 4"
    expect tab.is_visible("Booked for Thu, Mar 4")
  })
}
