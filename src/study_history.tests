import calls { Edit, Seen }
import tasks
import test_tabs { css }
import server/scenarios
import ../share/study { Calendar, Details }
import ./account { joined, signed_in }
import ./helpers {
  came_on, close_days, enrolled, erase, march, opened_study, refusal, seen_protocol,
  setting_calendar, setting_gap, skip_days, status_of,
}
import ./main { play }
import ./people { invited }
import ./protocols
import ./studies

with scenarios, test_tabs

test "a gap that's widened leaves a line, which staff can read and a participant can't" {
  play(() => {
    (lead, (ash, _), pat) = (signed_in("admin"), invited("ash", :assistant), joined("pat"))
    study = opened_study(lead)
    skip_days(9)
    id = came_on(lead, study, "P001", [1, 4, 10], "pat@example.com")
    expect status_of(lead, id) is :finished_outside
    tab = ash.open_tab("/studies/{study}")
    tab.click("History")
    expect tab.is_visible("No change of rules has been recorded.")

    for _ in 0..2 { lead.send(setting_gap(lead, study, 1, 2, 3, 6)) }
    expect status_of(lead, id) is :finished
    expect refusal(lead, setting_gap(lead, study, 0, 2, 20, 25)).starts_with("That contradicts")
    widened = "The gap from Recall to Retest was 3 to 5 days, and became 3 to 6 days."
    test_tabs.wait(2s)
    expect tab.texts(css(".history p")) == ["Lead researcher (admin@example.com)", widened]
    expect tab.has_text(css(".history li"), "Mar 10, 2027, 9:00")

    close_days(lead, study, [20])
    test_tabs.wait(2s)
    expect tab.texts(css(".history .change")) == ["Closed Mar 20, 2027.", widened]
    outsider = pat.open_tab("/studies/{study}/history")
    expect outsider.count(css(".history")) == 0 and not outsider.received_text().contains("admin@")
  })
}

test "each kind of change says what it was and what it became, in its own study's history" {
  play(() => {
    (lead, (lee, _)) = (signed_in("admin"), invited("lee", :lead))
    (study, other) = (opened_study(lead), opened_study(lead, "Faces"))
    lead.send(Server.protocols.remove_gap(study, seen_protocol(lead, study), 0, 1))
    lead.send(setting_gap(lead, study, 0, 1, 1, none))
    lead.send(Server.protocols.rename_session(study, seen_protocol(lead, study), 1, "Quiz"))
    close_days(lead, study, [20, 19])
    was = lee.send(Server.studies.get(study)).calendar
    _ = lee.send(setting_calendar(study, was, Calendar {
      first_day: march(2),
      last_day: march(30),
      zone: "Asia/Tokyo",
      weekdays: [:friday, :monday],
      closed: [march(19), march(22)],
    }))

    _ = lee.send(Server.account.set_name(Edit.of("lee", "Lead researcher")))
    scenarios.kill()
    scenarios.start([])
    expect lead.open_tab("/studies/{study}/history").texts(css(".history p")) == [
      "Lead researcher (lee@example.com)",
      "The first day was Mar 1, 2027, and became Mar 2, 2027.",
      "The last day was Mar 31, 2027, and became Mar 30, 2027.",
      "The time zone was UTC, and became Asia/Tokyo.",
      "The lab's week was Mon, Tue, Wed, Thu, Fri, Sat, Sun, and became Mon, Fri.",
      "Closed Mar 22, 2027.",
      "Reopened Mar 20, 2027.",
      "Lead researcher (admin@example.com)",
      "Closed Mar 19, 2027; Mar 20, 2027.",
      "Lead researcher (admin@example.com)",
      "A session's name was “Recall”, and became “Quiz”.",
      "Lead researcher (admin@example.com)",
      "The gap from Learning to Recall was not set, and became at least 1 day.",
      "Lead researcher (admin@example.com)",
      "The gap from Learning to Recall was 2 to 4 days, and was removed.",
    ]

    expect lead.send(Server.study_history.lines(other)).is_empty()
  })
}

test "a save that changes no rule adds no line, and nor does one that's only warned of" {
  play(() => {
    lead = signed_in("admin")
    study = opened_study(lead)
    _ = came_on(lead, study, "P1", [1])
    close_days(lead, study, [19, 20])

    close_days(lead, study, [20, 19, 20])
    studies.ShownStudy { calendar, details, .. } = lead.send(Server.studies.get(study))
    reordered = Calendar { ..calendar, weekdays: calendar.weekdays.reversed() }
    _ = lead.send(setting_calendar(study, calendar, reordered))
    _ = lead.send(Server.studies.set_details(study, Edit.of(details, Details { title: "Faces" })))
    lead.send(Server.protocols.rename_session(study, seen_protocol(lead, study), 1, "Recall"))
    lead.send(Server.protocols.remove_gap(study, seen_protocol(lead, study), 2, 3))
    expect refusal(lead, setting_gap(lead, study, 0, 1, 40, 40)).starts_with("That contradicts")
    expect close_days(lead, study, [4, 5]) fails _
    expect lead.send(Server.study_history.lines(study)).size == 1
  })
}

test "two leads who change the rules at once each get a line" {
  play(() => {
    (lead, (lee, _)) = (signed_in("admin"), invited("lee", :lead))
    study = opened_study(lead)
    widening = setting_gap(lead, study, 1, 2, 3, 6)
    _ = tasks.all(() => lead.send(widening), () => close_days(lee, study, [20]))
    lines = lead.send(Server.study_history.lines(study))
    expect lines.map(line => (copy line.by.email, line.changes == [:closed([march(20)])])).sorted()
      == [("admin@example.com", false), ("lee@example.com", true)]
  })
}

test "a study that returns to being a draft keeps its lines, adds none, and can be deleted" {
  play(() => {
    lead = signed_in("admin")
    study = opened_study(lead)
    id = enrolled(lead, study, "P1")
    close_days(lead, study, [20])
    erase(lead, id)
    lead.send(Server.studies.return_to_draft(study))
    close_days(lead, study, [21])
    expect lead.send(Server.study_history.lines(study)).size == 1

    studies.ShownStudy { details, calendar, protocol, .. } = lead.send(Server.studies.get(study))
    lead.send(Server.studies.delete(study, Seen.of(studies.Design { details, calendar, protocol })))
    expect lead.send(Server.study_history.lines(study)) fails e and e.kind is :not_found
  })
}
