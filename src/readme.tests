// README.md's example, press by press. Keep the two in step.
import test_tabs { css }
import time
import server/scenarios
import ./account { signed_in }
import ./helpers { skip_days }
import ./main { play }

with scenarios, test_tabs

// The later starts cross a new year and a leap day.
test "the example gives the windows that README.md says, on any date" {
  (days_later, windows): (Int, List<Text>) = each(
    (0, ["Thu, Mar 4 – Fri, Mar 5", "Tue, Mar 9 – Wed, Mar 10"]),
    (302, ["Fri, Dec 31 – Sat, Jan 1, 2028", "Wed, Jan 5, 2028 – Thu, Jan 6, 2028"]),
    (362, ["Tue, Feb 29 – Wed, Mar 1", "Sun, Mar 5 – Mon, Mar 6"]),
  )

  play(() => {
    skip_days(days_later)
    tab = signed_in("admin").open_tab("/")
    for step in ["Studies", "New study"] { tab.click(step) }
    tab.type("Title", "Word pairs")
    tab.type("First day", "{time.date(Clock.now())}")
    tab.type("Last day", "{time.date(Clock.now() + 24h * 30)}")
    tab.click("Create study")

    for (was, name) in [("Session 1", "Learning"), ("Session 2", "Recall")] {
      tab.click("Rename {was}")
      tab.type("Name", name)
      tab.click("Rename")
    }

    tab.type("New session", "Retest")
    tab.click("Add")
    for (from, to, least, most) in [
      ("Learning", "Recall", 2, 4), ("Recall", "Retest", 3, 5), ("Learning", "Retest", 8, 10),
    ] {
      tab.click("Add a gap")
      tab.type("From", from)
      tab.type("To", to)
      tab.type("Smallest gap", "{least}")
      tab.type("Largest gap", "{most}")
      tab.click("Save gap")
    }

    for step in ["Open for enrollment", "Open", "Participants", "Enroll someone"] {
      tab.click(step)
    }

    tab.type("Name", "Pat")
    for step in ["Enroll", "Pat", "Check in for Learning", "Record visit"] { tab.click(step) }
    expect tab.texts(css(".runs li")) == windows
  })
}
