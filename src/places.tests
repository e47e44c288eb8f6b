// Full days, and the places that are held. Each study has one place a day, unless a test says not.
import tasks
import test_tabs { css }
import server/scenarios { TestClient }
import ./account { joined, signed_in }
import ./helpers {
  attend, book, came_on, days, enrolled, erase, error_from, held, limited_study, march, offered,
  opened_study, places_on, refusal, seen_protocol, set_withdrawn, setting_limit, skip_days,
  status_of, undoing,
}
import ./attendance
import ./main { play }
import ./mine
import ./spreadsheet
import ./studies

with scenarios, test_tabs

const not_on_offer = "That day isn't on offer. Choose one of the marked days."

test "a booking holds a day for every session, which nobody else is offered until it's canceled" {
  play(() => {
    (lead, pat, quinn) = (signed_in("admin"), joined("pat"), joined("quinn"))
    study = limited_study(lead)
    pats = enrolled(lead, study, "Pat", "pat@example.com")
    quinns = enrolled(lead, study, "Quinn", "quinn@example.com")
    tab = pat.open_tab("/")
    tab.click("Book Friday, March 5, 2027")
    for shown in [tab, lead.open_tab("/participants/{pats}")] {
      expect shown.has_text(css(".next"), "Booked for Fri, Mar 5.")
      expect shown.texts(css(".hold"))
        == ["A place is held on Tue, Mar 9.", "A place is held on Sun, Mar 14."]
      expect shown.texts(css(".day.held")) == ["5", "9", "14"]
    }

    expect offered(lead, pats, 0) == days(1, 23)
    expect offered(lead, quinns, 0) == days(2, 23).filter(day => not [5, 9, 14].has(day))
    expect refusal(quinn, Server.mine.book(quinns, 0, march(1))) == not_on_offer
    tab.click("Cancel the booking")
    expect held(lead, pats).is_empty() and tab.count(css(".held")) == 0
    expect offered(lead, quinns, 0) == days(1, 23)
  })
}

test "someone who has begun keeps a way to finish, whatever others book" {
  play(() => {
    lead = signed_in("admin")
    study = limited_study(lead)
    (pat, quinn) = (came_on(lead, study, "Pat", [1]), enrolled(lead, study, "Quinn"))
    expect held(lead, pat) == [5, 10] and offered(lead, pat, 1) == [4, 5]
    book(lead, quinn, 4)
    for _ in 0..2 {
      expect held(lead, quinn) == [4, 8, 13]
      expect offered(lead, pat, 1) == [5] and offered(lead, pat, 2) == [9, 10]
      scenarios.kill()
      scenarios.start([])
    }

    skip_days(3)
    attend(lead, quinn, 0, 4)
    skip_days(1)
    attend(lead, pat, 1, 5)
    expect held(lead, pat) == [10]
    lead.send(undoing(lead, pat, 1, march(5)))
    expect held(lead, pat) == [5, 10]
  })
}

test "if three people ask for two places at once, two get them" {
  play(() => {
    lead = signed_in("admin")
    study = limited_study(lead, 2)
    names: List<Text> = ["pat", "quinn", "rae"]
    clients = names.map(name => joined(name))
    ids = names.map(name => enrolled(lead, study, name, "{name}@example.com"))
    (first, second, third) = tasks.all(
      () => error_from(clients[0], Server.mine.book(ids[0], 0, march(2))),
      () => error_from(clients[1], Server.mine.book(ids[1], 0, march(2))),
      () => error_from(clients[2], Server.mine.book(ids[2], 0, march(2))),
    )

    answers = [first, second, third].map(error => error?.message else "")
    expect answers.sorted() == ["", "", not_on_offer]
    for i, id in ids {
      expect held(lead, id) == if answers[i].is_empty() { [2, 6, 11] } else { List<Int>() }
    }

    [one, other] =
      names.filter(name => answers[names.find(name) else 0].is_empty()) else panic("two")
    tab = lead.open_tab("/studies/{study}/places")
    expect places_on(tab, 2) == ["2 of 2", "Full", one, "Booked", other, "Booked"]
    for day in [6, 11] {
      expect places_on(tab, day) == ["2 of 2", "Full", one, "Held", other, "Held"]
    }

    expect tab.texts(css(".is-full > span")) == ["2", "6", "11"]
    expect tab.texts(css(".key > span")) == ["Some places taken", "Full", "Overfull"]
  })
}

test "a visit, a booking and a hold each take a place, and Today leaves out whoever has none" {
  play(() => {
    lead = signed_in("admin")
    study = limited_study(lead, 3)
    skip_days(4)
    _ = came_on(lead, study, "Rae", [1])
    book(lead, enrolled(lead, study, "Quinn"), 5)
    _ = came_on(lead, study, "Pat", [5])
    sam = enrolled(lead, study, "Sam")
    tab = lead.open_tab("/studies/{study}/places")
    expect places_on(tab, 5)
      == ["3 of 3", "Full", "Pat", "Attended", "Quinn", "Booked", "Rae", "Held"]
    tab.visit("/today")
    expect tab.texts(css("tbody a, tbody .badge")) == ["Rae", "Last day", "Quinn", "Booked today"]
    expect tab.has_text(css("tbody tr", showing: "Rae"), "Not booked")
    expect not tab.screen().contains("Sam") and offered(lead, sam, 0) == days(6, 23)
  })
}

test "held days lapse once the first has passed, and others can then take them" {
  play(() => {
    lead = signed_in("admin")
    study = limited_study(lead)
    (pat, quinn) = (came_on(lead, study, "Pat", [1]), enrolled(lead, study, "Quinn"))
    book(lead, pat, 4)
    skip_days(3)
    expect held(lead, pat) == [4, 9]
    expect lead.open_tab("/studies/{study}").count(css(".next-session", text: "Holds no places"))
      == 0
    skip_days(1)
    expect held(lead, pat).is_empty() and offered(lead, pat, 1) == [5]
    expect lead.open_tab("/studies/{study}").texts(css(".next-session > *"))
      == ["Recall", "Last day is today", "Holds no places", "Learning", "By Tue, Mar 23"]
    book(lead, quinn, 5)
    expect status_of(lead, pat) is :waiting
    skip_days(1)
    expect status_of(lead, pat) is :cannot_finish
  })
}

// It has two sessions with no gap.
fn gapless_study(lead: TestClient) -> Text {
  study = lead.send(Server.studies.create("Faces", march(1), march(31), "UTC"))
  _ = lead.send(setting_limit(lead, study, 1))
  lead.send(Server.studies.open(study, seen_protocol(lead, study)))
  study
}

test "two sessions on one day take one place" {
  play(() => {
    lead = signed_in("admin")
    study = gapless_study(lead)
    pat = enrolled(lead, study, "Pat")
    book(lead, pat, 1)
    expect held(lead, pat) == [1, 31]
    attend(lead, pat, 0, 1)
    attend(lead, pat, 1, 1)
    tab = lead.open_tab("/studies/{study}/places")
    expect places_on(tab, 1) == ["1 of 1", "Full", "Pat", "Attended"]
    expect places_on(tab, 31) == ["0 of 1"] and tab.is_visible("Nobody has a place on this day.")
  })
}

test "a held place is left unsaid only under the session that's booked" {
  play(() => {
    lead = signed_in("admin")
    pat = enrolled(lead, gapless_study(lead), "Pat")
    book(lead, pat, 31)
    tab = lead.open_tab("/participants/{pat}")
    expect tab.count(css(".next .hold")) == 0
    expect tab.texts(css(".hold")) == ["A place is held on Wed, Mar 31."]
    attend(lead, pat, 0, 1)
    tab.reload()
    expect tab.texts(css(".next .hold")) == ["A place is held on Wed, Mar 31."]
  })
}

test "withdrawing or erasing someone frees their held days, and only in their study" {
  play(() => {
    lead = signed_in("admin")
    (study, other) = (limited_study(lead), limited_study(lead, title: "Faces"))
    (pat, quinn) = (enrolled(lead, study, "Pat"), enrolled(lead, study, "Quinn"))
    book(lead, pat, 5)
    expect offered(lead, enrolled(lead, other, "Rae"), 0) == days(1, 23)
    if each(true, false) { set_withdrawn(lead, pat, true) } else { erase(lead, pat) }

    expect offered(lead, quinn, 0) == days(1, 23)
  })
}

test "nothing is held in a study with no limit" {
  play(() => {
    lead = signed_in("admin")
    study = opened_study(lead)
    pat = came_on(lead, study, "Pat", [1])
    book(lead, pat, 4)
    expect held(lead, pat).is_empty()
    tab = lead.open_tab("/studies/{study}")
    tab.click("Places")
    expect places_on(tab, 4) == ["1", "Pat", "Booked"] and places_on(tab, 9) == ["0"]
    expect tab.texts(css(".key > span")) == ["Attended or booked"]
  })
}

test "someone whose only day is full is waiting, which isn't outside the rules" {
  play(() => {
    (lead, pat) = (signed_in("admin"), joined("pat"))
    study = limited_study(lead)
    pats = came_on(lead, study, "Pat", [1], "pat@example.com")
    book(lead, pats, 4)
    skip_days(4)
    attend(lead, enrolled(lead, study, "Quinn"), 0, 5)
    expect offered(lead, pats, 1).is_empty() and offered(lead, pats, 2).is_empty()
    expect pat.open_tab("/")
      .is_visible("You're waiting for a place. Days will be offered here if room appears.")
    expect refusal(pat, Server.mine.book(pats, 1, march(5))) == not_on_offer
    expect lead.send(Server.spreadsheet.of_study(study)).contains("Pat,waiting,Recall")
    tab = lead.open_tab("/studies/{study}")
    expect tab.texts(css("tbody .badge")) == ["On track", "Waiting for a place"]
    expect tab.texts(css(".next-session > span")) == ["Recall", "Recall"]
    expect tab.texts(css(".stats dd")) == ["2", "1", "1", "0", "0"]
    tab.visit("/studies")
    expect tab.texts(css(".study-card .badge")) == ["1 on track", "1 waiting for a place"]
  })
}

// ## Check-ins

fn walk_in(staff: TestClient, id: Str) {
  expect staff.send(Server.attendance.check_in(id, 0, march(1), "Came a long way")).is_new
}

test "a visit on a full day displaces nobody" {
  play(() => {
    lead = signed_in("admin")
    study = limited_study(lead)
    [pat, quinn, rae] =
      ["Pat", "Quinn", "Rae"].map(name => enrolled(lead, study, name)) else panic("three")
    book(lead, pat, 1)
    walk_in(lead, quinn)
    expect held(lead, quinn) == [4, 9]

    walk_in(lead, rae)
    expect status_of(lead, rae) is :waiting and held(lead, rae).is_empty()
    tab = lead.open_tab("/today")
    expect tab.texts(css(".waiting a")) == ["Rae"]
    attend(lead, pat, 0, 1)
    expect held(lead, pat) == [5, 10]
    tab.visit("/studies/{study}/places")
    expect places_on(tab, 1)
      == ["3 of 1", "Overfull", "Pat", "Attended", "Quinn", "Attended", "Rae", "Attended"]
    expect tab.texts(css(".is-overfull > span")) == ["1"]
    sheet = lead.send(Server.spreadsheet.of_study(study))
    expect sheet.contains("Pat,on_track,Learning,2027-03-01,0,yes")
      and sheet.contains("Quinn,on_track,Learning,2027-03-01,0,no")

    set_withdrawn(lead, quinn, true)
    expect status_of(lead, rae) is :on_track and offered(lead, rae, 1) == [4]
    expect held(lead, rae).is_empty()
    book(lead, rae, 4)
    expect held(lead, rae) == [4, 9]
    set_withdrawn(lead, quinn, false)
    expect status_of(lead, quinn) is :waiting and held(lead, quinn).is_empty()
  })
}

test "undoing a visit that overfilled a day leaves no hold on it" {
  play(() => {
    lead = signed_in("admin")
    study = limited_study(lead)
    skip_days(4)
    attend(lead, enrolled(lead, study, "Quinn"), 0, 5)
    pat = came_on(lead, study, "Pat", [1, 5])
    expect held(lead, pat) == [10]
    lead.send(undoing(lead, pat, 1, march(5)))
    expect status_of(lead, pat) is :waiting and held(lead, pat).is_empty()
  })
}
