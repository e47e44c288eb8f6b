import test_tabs { css }
import server/scenarios
import ./account { joined, signed_in }
import ./helpers { march, refusal }
import ./main { play }
import ./people { invited }

with scenarios

test "a lead researcher creates a study, and it's listed" with test_tabs {
  play(() => {
    tab = signed_in("admin").open_tab("/studies")
    expect tab.has_text(css(".empty"), "There are no studies yet")
    tab.click("New study")
    tab.type("Title", "Word pairs")
    tab.type("First day", "2027-03-08")
    tab.type("Last day", "2027-03-07")
    tab.click("Create study")
    expect tab.is_visible("The last day can't be before the first.")
    tab.type("Last day", "2027-06-30")
    tab.type("Time zone", "America/New York")
    tab.click("Create study")
    tab.visit("/studies")
    expect tab.texts(css(".study-card h2")) == ["Word pairs"]
    expect tab.is_visible("Mar 8, 2027 – Jun 30, 2027")
  })
}

test "only a lead researcher can create a study" with test_tabs {
  play(() => {
    (assistant, _) = invited("ash", :assistant)
    creating = Server.studies.create("Faces", march(1), march(31), "UTC")
    expect not assistant.open_tab("/studies").is_visible("New study")
    expect refusal(assistant, creating) == "Only a lead researcher can do that."
    expect joined("pat").send(creating) fails e and e.kind is :forbidden
  })
}

test "a study needs a real time zone, and can't run for over five years" {
  play(() => {
    lead = signed_in("admin")
    expect refusal(lead, Server.studies.create("Faces", march(1), march(31), "Mars/Olympus"))
      == "Choose a time zone from the list."
    too_late = Date { year: 2032, month: 3, day: 2 }
    expect refusal(lead, Server.studies.create("Faces", march(1), too_late, "UTC"))
      == "A study can run for up to five years."
  })
}
