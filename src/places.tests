// Full days, and the places that are held. Each study has one place a day, unless a test says not.
import test_tabs { css }
import server/scenarios { TestClient }
import ./account { joined, signed_in }
import ./helpers { attend, came_on, enrolled, limited_study, march, refusal, skip_days }
import ./main { play }
import ./mine
import ./records
import ./spreadsheet

with scenarios, test_tabs

fn offered(staff: TestClient, id: Str, session: Int) -> List<Int> {
  staff.send(Server.records.get(id)).outlook.sessions[session].offered.map(day => Int(day.day))
}

test "someone whose only day is full is waiting, which isn't outside the rules" {
  play(() => {
    (lead, pat) = (signed_in("admin"), joined("pat"))
    study = limited_study(lead)
    skip_days(4)
    (pats, quinns) =
      (came_on(lead, study, "Pat", [1], "pat@example.com"), enrolled(lead, study, "Quinn"))
    attend(lead, quinns, 0, 5)
    expect offered(lead, pats, 1).is_empty() and offered(lead, pats, 2).is_empty()
    expect pat.open_tab("/")
      .is_visible("You're waiting for a place. Days will be offered here if room appears.")
    expect refusal(pat, Server.mine.book(pats, 1, march(5)))
      == "That day isn't on offer. Choose one of the marked days."
    expect lead.send(Server.spreadsheet.of_study(study)).contains("Pat,waiting,Recall")
    tab = lead.open_tab("/studies/{study}")
    expect tab.texts(css("tbody .badge")) == ["On track", "Waiting for a place"]
    expect tab.texts(css(".stats dd")) == ["2", "1", "1", "0", "0"]
    tab.visit("/studies")
    expect tab.texts(css(".study-card .badge")) == ["1 on track", "1 waiting for a place"]
  })
}
