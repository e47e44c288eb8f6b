// Setting a study's limit, and what a change of rules does to the places that are held.
import calls { Edit }
import test_tabs { css }
import server/scenarios
import ./account { signed_in }
import ./helpers { limited_study, opened_study, refusal, setting_limit }
import ./main { play }
import ./people { invited }
import ./studies

with scenarios, test_tabs

test "a lead sets, raises and removes a limit, and each adds a line to the history" {
  play(() => {
    lead = signed_in("admin")
    study = opened_study(lead)
    tab = lead.open_tab("/studies/{study}/settings")
    for typed in ["1", "500", "500", ""] {
      tab.type("Places a day", typed)
      tab.click("Save limit")
      test_tabs.wait(1s)
      expect lead.send(Server.studies.get(study)).limit == typed.to_int()
    }

    tab.click("History")
    expect tab.texts(css(".change")) == [
      "The limit was 500 places a day, and was removed.",
      "The limit was 1 place a day, and became 500 places a day.",
      "The limit was not set, and became 1 place a day.",
    ]
  })
}

test "limits of 0 and 501 are refused, and so is any from an assistant or an old screen" {
  play(() => {
    (lead, (ash, _)) = (signed_in("admin"), invited("ash", :assistant))
    study = limited_study(lead, 2)
    tab = lead.open_tab("/studies/{study}/settings")
    for (limit, status) in [(2, 200), (0, 400), (501, 400)] {
      body = `{"id": "` + study + `", "change": {"was": 2, "now": ` + "{limit}" + `}}`
      expect lead.post("/_calls/studies/set_limit", body).status() == status
    }

    for typed in ["0", "501"] {
      tab.type("Places a day", typed)
      tab.click("Save limit")
      expect tab.is_visible("Enter a number from 1 to 500, or leave this blank.")
    }

    expect refusal(ash, setting_limit(ash, study, 3)) == "Only a lead researcher can do that."
    expect ash.open_tab("/studies/{study}/settings").is_disabled("Places a day")
    expect lead.send(Server.studies.set_limit(study, Edit.of(none, 3))) fails _
    expect lead.send(Server.studies.get(study)).limit == 2
  })
}
