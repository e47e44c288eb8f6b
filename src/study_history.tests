import test_tabs { css }
import server/scenarios
import ./account { joined, signed_in }
import ./helpers { came_on, close_days, opened_study, refusal, setting_gap, skip_days }
import ./main { play }
import ./people { invited }
import ./records

with scenarios, test_tabs

test "a gap that's widened leaves a line, which staff can read and a participant can't" {
  play(() => {
    (lead, (ash, _), pat) = (signed_in("admin"), invited("ash", :assistant), joined("pat"))
    study = opened_study(lead)
    skip_days(9)
    id = came_on(lead, study, "P001", [1, 4, 10], "pat@example.com")
    expect lead.send(Server.records.get(id)).outlook.status is :finished_outside
    tab = ash.open_tab("/studies/{study}")
    tab.click("History")
    expect tab.is_visible("No change of rules has been recorded.")

    for _ in 0..2 { lead.send(setting_gap(lead, study, 1, 2, 3, 6)) }
    expect lead.send(Server.records.get(id)).outlook.status is :finished
    expect refusal(lead, setting_gap(lead, study, 0, 2, 20, 25)).starts_with("That contradicts")
    widened = "The gap from Recall to Retest was 3 to 5 days, and became 3 to 6 days."
    test_tabs.wait(2s)
    expect tab.texts(css(".history p")) == ["Lead researcher (admin@example.com)", widened]
    expect tab.has_text(css(".history li"), "Mar 10, 2027, 9:00")

    close_days(lead, study, [20])
    test_tabs.wait(2s)
    expect tab.texts(css(".history .change")) == ["Closed Mar 20, 2027.", widened]
    outsider = pat.open_tab("/studies/{study}/history")
    expect outsider.count(css(".history")) == 0 and not outsider.received_text().contains("admin@")
  })
}
