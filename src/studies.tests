import test_tabs { css }
import server/scenarios
import ./account { joined, signed_in }
import ./helpers {
  drafted_study, enrolled, march, opened_study, refusal, seen_protocol, setting_calendar,
  setting_gap, skip_days,
}
import ./main { play }
import ./people { invited }
import ./protocols

with scenarios

test "a lead researcher creates a study, and it's listed" with test_tabs {
  play(() => {
    tab = signed_in("admin").open_tab("/studies")
    expect tab.has_text(css(".empty"), "There are no studies yet")
    tab.click("New study")
    tab.type("Title", "Word pairs")
    tab.type("First day", "2027-03-08")
    tab.type("Last day", "2027-03-07")
    tab.click("Create study")
    expect tab.is_visible("The last day can't be before the first.")
    tab.type("Last day", "2027-06-30")
    tab.type("Time zone", "America/New_York")
    tab.click("Create study")
    tab.visit("/studies")
    expect tab.texts(css(".study-card h2")) == ["Word pairs"]
    expect tab.is_visible("2 sessions · Mar 8, 2027 – Jun 30, 2027")
  })
}

test "only a lead researcher can create a study" with test_tabs {
  play(() => {
    (assistant, _) = invited("ash", :assistant)
    creating = Server.studies.create("Faces", march(1), march(31), "UTC")
    expect not assistant.open_tab("/studies").is_visible("New study")
    expect refusal(assistant, creating, :forbidden) == "Only a lead researcher can do that."
    expect joined("pat").send(creating) fails e and e.kind is :forbidden
  })
}

test "a study needs a real time zone, and can't run for over five years" {
  play(() => {
    lead = signed_in("admin")
    expect refusal(lead, Server.studies.create("Faces", march(1), march(31), "Mars/Olympus"))
      == "Choose a time zone from the list."
    too_late = Date { year: 2032, month: 3, day: 2 }
    expect refusal(lead, Server.studies.create("Faces", march(1), too_late, "UTC"))
      == "A study can run for up to five years."
  })
}

test "a lead researcher closes the lab on weekends and on a holiday" with test_tabs {
  play(() => {
    lead = signed_in("admin")
    id = drafted_study(lead)
    tab = lead.open_tab("/studies/{id}/settings")
    tab.click("Sat")
    tab.click("Sun")
    tab.click("Closed on Wednesday, March 17, 2027")
    tab.click("Save calendar")
    tab.type("Directions for participants", "Room 12")
    tab.click("Save details")

    saved = lead.send(Server.studies.get(id))
    open_days = march(12).through(march(19)).filter(day => saved.calendar.is_open_on(day))
    expect open_days == [march(12), march(15), march(16), march(18), march(19)]
    expect saved.details.directions == "Room 12"
  })
}

test "an assistant sees a study's settings, but can't change them" with test_tabs {
  play(() => {
    (id, (assistant, _)) = (drafted_study(signed_in("admin")), invited("ash", :assistant))
    tab = assistant.open_tab("/studies/{id}/settings")
    expect tab.is_disabled("Sat") and not tab.is_visible("Save calendar")
    ShownStudy { details, calendar, .. } = assistant.send(Server.studies.get(id))
    expect refusal(assistant, Server.studies.set_details(id, Edit.of(details, details)), :forbidden)
      == "Only a lead researcher can do that."
    expect refusal(assistant, setting_calendar(id, calendar, calendar), :forbidden)
      == "Only a lead researcher can do that."
  })
}

test "a study's day is the one at its lab" {
  play(() => {
    lead = signed_in("admin")
    id = drafted_study(lead, zone: "Pacific/Honolulu")
    expect lead.send(Server.studies.get(id)).today == Date { year: 2027, month: 2, day: 28 }
    scenarios.wait(1h)
    expect lead.send(Server.studies.get(id)).today == march(1)
  })
}

test "opening a study fixes its sessions, until it's returned to draft" with test_tabs {
  play(() => {
    lead = signed_in("admin")
    id = drafted_study(lead)
    tab = lead.open_tab("/studies/{id}/protocol")
    expect tab.has_text(css("hgroup"), "Last day to start is Mar 23")
    tab.click("Open for enrollment")
    tab.click("Open")
    expect not tab.is_visible("New session") and not tab.is_visible("Remove Recall")
    seen = seen_protocol(lead, id)
    for call in [
      Server.protocols.add_session(id, "Debrief"),
      Server.protocols.move_session(id, seen, 0, 0),
      Server.protocols.remove_session(id, seen, 2),
    ] {
      expect refusal(lead, call) == "This study is open, so its sessions are fixed."
    }

    tab.click("More about this study")
    tab.click("Return to draft")
    tab.click("More about this study")
    tab.click("Delete this draft")
    tab.click("Delete")
    expect tab.address() == "/studies" and lead.send(Server.studies.list()).is_empty()
  })
}

test "a study that nobody could finish isn't opened, and an open one isn't deleted" {
  play(() => {
    lead = signed_in("admin")
    id = lead.send(Server.studies.create("Faces", march(1), march(31), "UTC"))
    lead.send(setting_gap(lead, id, 0, 1, 31, 40))
    expect refusal(lead, Server.studies.open(id, seen_protocol(lead, id)))
      == "Nobody could finish this study on the days that its calendar has left."
    open_id = opened_study(lead)
    ShownStudy { details, calendar, protocol, .. } = lead.send(Server.studies.get(open_id))
    expect refusal(lead, Server.studies.delete(open_id, Seen.of(Design {
      details,
      calendar,
      protocol,
    }))) == "This study is open. Only a draft can be deleted."
  })
}

test "the last day to start says which year it's in" with test_tabs {
  play(() => {
    lead = signed_in("admin")
    last_day = Date { year: 2029, month: 3, day: 2 }
    id = lead.send(Server.studies.create("Faces", march(1), last_day, "UTC"))
    lead.send(setting_gap(lead, id, 0, 1, 365, 365))
    expect lead.open_tab("/studies/{id}")
      .has_text(css("hgroup"), "Last day to start is Mar 2, 2028")
  })
}

test "once the last day to start has gone, the study says so, and a newcomer can't finish"
    with test_tabs {
  play(() => {
    lead = signed_in("admin")
    study = opened_study(lead)
    too_late = "A new participant couldn't fit every session into the days that are left."
    skip_days(22)
    tab = lead.open_tab("/studies/{study}")
    expect tab.has_text(css("hgroup"), "Last day to start is Mar 23, 2027")
    expect not tab.is_visible(too_late)
    skip_days(1)
    test_tabs.wait(5s)
    expect not tab.screen().contains("Last day to start") and tab.is_visible(too_late)
    tab.visit("/participants/{enrolled(lead, study, "Pat")}")
    expect tab.is_visible("Can't finish")
    expect tab.is_visible("The last day for Learning was Tue, Mar 23.")
  })
}

test "on a phone, a study's tabs stay on one row" with test_tabs {
  play(() => {
    lead = signed_in("admin")
    tab = lead.open_tab("/studies/{opened_study(lead)}")
    for width in [430, 390, 360, 320] {
      tab.resize(width, 800)
      (row, boxes) =
        (tab.bounding_box(css("[role=tablist]")), tab.bounding_boxes(css("[role=tab]")))
      expect boxes.size == 5
        and boxes.all(box => box.y == boxes[0].y and box.height == boxes[0].height)
      expect row.x + row.width <= F64(width)

      // Only the narrowest phones have to scroll the row.
      expect width < 390 or boxes[4].x + boxes[4].width <= F64(width)
    }

    tab.click("History")
    expect tab.address().ends_with("/history")
  })
}
