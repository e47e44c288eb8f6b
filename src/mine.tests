import random
import test_tabs { BrowserTab, css }
import time { Date }
import server/scenarios { anonymous, becomes_true }
import ./account { joined, signed_in }
import ./helpers {
  attend, came_on, close_days, days, enrolled, march, opened_study, seen_protocol, set_withdrawn,
  setting_calendar, setting_gap, skip_days,
}
import ./main { play }
import ./studies
import ../share/study { Calendar }

with scenarios, test_tabs

test "a participant's windows narrow as they're checked in, and as days go by" {
  play(() => {
    lead = signed_in("admin")
    tab = joined("pat").open_tab("/")
    expect tab.has_text(css(".empty"), "You aren't in a study yet.")
    pat = came_on(lead, opened_study(lead), "pat", [1], "pat@example.com")
    expect becomes_true(5s, () => tab.is_visible("Your first day for Recall is Thu, Mar 4."))
    expect tab.texts(css(".runs li")) == ["Thu, Mar 4 – Fri, Mar 5", "Tue, Mar 9 – Wed, Mar 10"]
    expect tab.texts(css(".day.attended")) == ["1"]
    expect tab.texts(css(".day.offered")) == ["4", "5"]
    expect tab.texts(css(".day.later")) == ["9", "10"]

    skip_days(3)
    expect becomes_true(5s, () => tab.is_visible("You can come for Recall today."))
    attend(lead, pat, 1, 4)
    expect becomes_true(5s, () => tab.texts(css(".runs li")) == ["Tue, Mar 9"])
    skip_days(5)
    expect becomes_true(5s, () => tab.is_visible("Today is your last day for Retest."))
    skip_days(1)
    expect becomes_true(5s, () => tab.has_text(css("article h2"), "There's no day left"))
    expect tab.count(css(".day.offered")) == 0

    // They had come after all, and an assistant records it a day late.
    attend(lead, pat, 2, 9)
    expect becomes_true(5s, () => tab.is_visible("You've finished every session. Thank you!"))
  })
}

test "a window with holes is written without the days that wouldn't work" {
  play(() => {
    (lead, participant) = (signed_in("admin"), joined("pat"))
    study = opened_study(lead)
    calendar = lead.send(Server.studies.get(study)).calendar
    weekdays = Calendar {
      ..calendar,
      weekdays: [:monday, :tuesday, :wednesday, :thursday, :friday],
    }

    _ = lead.send(setting_calendar(study, calendar, weekdays))
    _ = enrolled(lead, study, "pat", "pat@example.com")
    tab = participant.open_tab("/")
    expect tab.texts(css(".next .runs li"))
      == ["Mon, Mar 1 – Tue, Mar 2", "Thu, Mar 4", "Mon, Mar 8 – Tue, Mar 9"]
    expect tab.texts(css(".next small"))
      == ["And 6 days after that, of which the last is Tue, Mar 23."]
    expect tab.texts(css(".day.offered"))
      == ["1", "2", "4", "8", "9", "11", "15", "16", "18", "22", "23"]
  })
}

test "a later window's fourth stretch of days can be read without a mouse" {
  play(() => {
    (lead, participant) = (signed_in("admin"), joined("pat"))
    study = opened_study(lead)
    close_days(lead, study, [10, 12, 14, 16])
    _ = enrolled(lead, study, "pat", "pat@example.com")
    expect listed_runs(participant.open_tab("/"), 2).has("Mon, Mar 15")
  })
}

test "every day of every window can be read without a mouse" (seed: u32) {
  set_time_limit(2m)
  play(() => {
    (lead, participant) = (signed_in("admin"), joined("pat"))
    study = opened_study(lead)
    var rng = random.new(seed)
    close_days(lead, study, days(1, 31).filter(_ => rng.below(4) == 0))
    _ = enrolled(lead, study, "pat", "pat@example.com")
    tab = participant.open_tab("/")
    for i, session in participant.send(Server.mine.outlooks())[0].sessions {
      expect listed_runs(tab, i).flat_map(run => days_in(run)) == session.offered
    }
  })
}

// Reads "Thu, Mar 4" or "Thu, Mar 4 – Fri, Mar 5".
fn days_in(run: Str) -> List<Date> {
  ends = run.words().list().filter_map(word => word.to_int())
  march(ends[0]).through(march(ends[ends.size - 1]))
}

// What's written out for a session, once any button that shows more has been pressed by its key.
fn listed_runs(tab: BrowserTab, session: Int) -> List<Text> {
  step: Text = ".steps > li:nth-child({session + 1})"
  if tab.count(css("{step} [aria-expanded=false]")) > 0 {
    tab.press_in(css("{step} [aria-expanded=false]"), "enter")
  }

  tab.texts(css("{step} .runs li"))
}

test "a participant sees only their own dates" {
  play(() => {
    (lead, pat, quinn) = (signed_in("admin"), joined("pat"), joined("quinn"))
    study = opened_study(lead)
    skip_days(1)
    _ = came_on(lead, study, "pat", [1], "pat@example.com")
    _ = came_on(lead, study, "quinn", [2], "quinn@example.com")
    _ = came_on(lead, study, "rae", [2])
    expect pat.send(Server.mine.outlooks()).map(it => it.sessions[0].attended) == [march(1)]
    expect quinn.send(Server.mine.outlooks()).map(it => it.sessions[0].attended) == [march(2)]
    expect anonymous().send(Server.mine.outlooks()) fails e and e.kind is :signed_out
    expect not pat.open_tab("/studies/{study}").screen().contains("quinn")
  })
}

test "a participant's studies are oldest first, until they leave one" {
  play(() => {
    (lead, pat) = (signed_in("admin"), joined("pat"))
    (words, faces) = (opened_study(lead), opened_study(lead, "Faces"))
    in_words = came_on(lead, words, "Pat", [1], "pat@example.com")
    _ = came_on(lead, faces, "Pat", [1], "pat@example.com")
    expect pat.open_tab("/").texts(css(".lede p")) == ["Word pairs", "Faces"]
    set_withdrawn(lead, in_words, true)
    expect pat.open_tab("/").texts(css(".lede > *")) == [
      "Faces",
      "Your first day for Recall is Thu, Mar 4.",
      "Word pairs",
      "You've left this study.",
    ]
  })
}

test "a window in another year says so, and the calendar opens there with each day under its weekday" {
  play(() => {
    (lead, pat) = (signed_in("admin"), joined("pat"))
    study = lead.send(
      Server.studies.create("A year on", march(1), Date { year: 2028, month: 6, day: 30 }, "UTC")
    )
    lead.send(setting_gap(lead, study, 0, 1, 365, 365))
    lead.send(Server.studies.open(study, seen_protocol(lead, study)))
    _ = came_on(lead, study, "pat", [1], "pat@example.com")
    tab = pat.open_tab("/")
    expect tab.texts(css(".runs li")) == ["Tue, Feb 29, 2028"]
    expect tab.texts(css(".month h3")) == ["February 2028", "March 2028"]
    tuesdays = tab.bounding_boxes(css(".weekday", text: "Tue"))[0]
    expect (tab.bounding_box(css(".day.offered")).x - tuesdays.x).abs() < 1.0
  })
}
