import tasks
import server/scenarios { kill, start }
import ./account { joined, signed_in }
import ./helpers { attend, enrolled, march, opened_study, refusal, skip_days, undoing }
import ./main { play }
import ./people { invited }

with scenarios

test "if two assistants check someone in for the same session at once, it's recorded once" {
  play(() => {
    (lead, (ash, _), (bea, _)) =
      (signed_in("admin"), invited("ash", :assistant), invited("bea", :assistant))
    pat = enrolled(lead, opened_study(lead), "pat")
    skip_days(1)
    (by_ash, by_bea) = tasks.all(
      () => ash.send(Server.attendance.check_in(pat, 0, march(1), "", is_day_chosen: true)),
      () => bea.send(Server.attendance.check_in(pat, 0, march(2), "")),
    )

    expect by_ash.is_new != by_bea.is_new
    expect (by_ash.day, by_ash.by) == (by_bea.day, by_bea.by)
    expect refusal(ash, Server.attendance.check_in(pat, 2, march(2), "Early"))
      == "They have to be checked in for Recall first."
  })
}

test "a check-in outlasts a crash, and isn't recorded again afterwards" {
  play(() => {
    lead = signed_in("admin")
    pat = enrolled(lead, opened_study(lead), "pat")
    attend(lead, pat, 0, 1)
    kill()
    start([])
    expect lead.send(Server.attendance.check_in(pat, 0, march(1), ""))
      == CheckedIn { is_new: false, day: march(1), by: "Lead researcher" }
  })
}

test "a visit can be recorded late, but not ahead of time or before the previous one" {
  play(() => {
    lead = signed_in("admin")
    pat = enrolled(lead, opened_study(lead), "pat")
    skip_days(9)
    attend(lead, pat, 0, 2)
    expect refusal(
      lead,
      Server.attendance.check_in(pat, 1, march(11), "Why not", is_day_chosen: true),
    ) == "That day hasn't come yet."
    expect refusal(
      lead,
      Server.attendance.check_in(pat, 1, march(1), "Why not", is_day_chosen: true),
    ) == "That's before they came for Learning."
    attend(lead, pat, 1, 5)
    attend(lead, pat, 2, 10)
    expect refusal(lead, Server.attendance.check_in(pat, 3, march(10), "More", is_day_chosen: true))
      == "There's no such session."
  })
}

test "a day that nobody chose is only recorded if it's the lab's today" {
  play(() => {
    lead = signed_in("admin")
    pat = enrolled(lead, opened_study(lead), "pat")
    skip_days(1)

    // A form can also be ahead, if the study has been moved to a zone that's further west.
    for day in [1, 3] {
      expect refusal(lead, Server.attendance.check_in(pat, 0, march(day), "A reason"))
        == "The day has changed at the lab, so nothing was saved. Check the date."
    }

    expect lead.send(Server.attendance.check_in(pat, 0, march(2), "")).is_new

    // A second assistant is told who got there first, whatever their form's date.
    expect lead.send(Server.attendance.check_in(pat, 0, march(1), ""))
      == CheckedIn { is_new: false, day: march(2), by: "Lead researcher" }
  })
}

test "a day outside the window is only recorded with a reason" {
  play(() => {
    lead = signed_in("admin")
    pat = enrolled(lead, opened_study(lead), "pat")
    attend(lead, pat, 0, 1)
    skip_days(2)

    // Two days keeps Recall's own gap, but leaves no day for Retest.
    expect refusal(lead, Server.attendance.check_in(pat, 1, march(3), " "))
      == "That day is outside their window. Say why, to record it anyway."
    expect lead.send(Server.attendance.check_in(pat, 1, march(3), "Leaving town")).is_new
  })
}

test "two people who undo the same check-in remove only that one" {
  play(() => {
    lead = signed_in("admin")
    pat = enrolled(lead, opened_study(lead), "pat")
    skip_days(4)
    attend(lead, pat, 0, 1)
    attend(lead, pat, 1, 4)
    expect refusal(lead, undoing(lead, pat, 0, march(1)))
      == "They've been checked in for a later session. Undo that one first."
    lead.send(undoing(lead, pat, 1, march(4)))
    expect refusal(lead, undoing(lead, pat, 1, march(4)))
      == "That check-in has already been undone."
    attend(lead, pat, 1, 5)
    expect refusal(lead, undoing(lead, pat, 1, march(4)))
      == "That check-in has already been undone."
  })
}

test "a participant can't check themselves in, or undo a visit" {
  play(() => {
    (lead, participant) = (signed_in("admin"), joined("pat"))
    pat = enrolled(lead, opened_study(lead), "pat", "pat@example.com")
    expect participant.send(Server.attendance.check_in(pat, 0, march(1), "")) fails e
      and e.kind is :forbidden
    attend(lead, pat, 0, 1)
    expect participant.send(undoing(lead, pat, 0, march(1))) fails e and e.kind is :forbidden
  })
}
