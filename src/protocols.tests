import test_tabs { BrowserTab, css }
import server/scenarios
import ./account { signed_in }
import ./helpers { drafted_study, march, opened_study, refusal, seen_protocol, setting_gap }
import ./main { play }
import ./people { invited }
import ./studies

with scenarios

test "a gap that contradicts the others is refused, and one that just fits is accepted" {
  play(() => {
    lead = signed_in("admin")
    id = drafted_study(lead)
    before = seen_protocol(lead, id).value
    expect refusal(lead, setting_gap(lead, id, 0, 2, 10, none))
      == "That contradicts the other gaps, which put Retest 5 to 9 days after Learning."
    expect refusal(lead, setting_gap(lead, id, 0, 1, 0, 2))
      == "That contradicts the other gaps, which put Recall 3 to 7 days after Learning."
    expect seen_protocol(lead, id).value == before

    lead.send(setting_gap(lead, id, 0, 2, 9, none))
    expect lead.send(Server.protocols.combined(id)).map(it => (it.least, it.most))
      == [(4, 4), (9, 9), (5, 5)]
  })
}

test "a gap has to run forwards, between sessions that exist" {
  play(() => {
    lead = signed_in("admin")
    id = drafted_study(lead)
    for (from, to) in [(1, 0), (1, 1), (0, 3)] {
      expect refusal(lead, setting_gap(lead, id, from, to, 1, 2))
        == "Choose a session that comes after the first one."
    }

    expect refusal(lead, setting_gap(lead, id, 0, 1, 4, 3))
      == "The largest gap can't be less than the smallest."
  })
}

test "a gap that was set from an out-of-date screen is refused" {
  play(() => {
    (lead, (other_lead, _)) = (signed_in("admin"), invited("lee", :lead))
    id = drafted_study(lead)
    late_call = setting_gap(other_lead, id, 0, 1, 3, 3)
    lead.send(setting_gap(lead, id, 0, 1, 4, 4))
    expect refusal(other_lead, late_call).contains("changed since you saw it")
  })
}

test "sessions have different names, and there's a limit to how many" {
  play(() => {
    lead = signed_in("admin")
    id = drafted_study(lead)
    expect refusal(lead, Server.protocols.add_session(id, "recall "))
      == "Another session has that name."
    for number in 4..=20 {
      lead.send(Server.protocols.add_session(id, "Follow-up {number}"))
    }

    expect refusal(lead, Server.protocols.add_session(id, "One more"))
      == "A study can have up to 20 sessions."
  })
}

test "a session can't be moved to where the gaps couldn't be kept" {
  play(() => {
    lead = signed_in("admin")
    id = drafted_study(lead)
    lead.send(Server.protocols.add_session(id, "Debrief"))
    lead.send(setting_gap(lead, id, 0, 3, 30, 40))
    seen = seen_protocol(lead, id)
    expect refusal(lead, Server.protocols.move_session(id, seen, 2, 1))
      == "A gap puts Retest after Recall. Remove that gap first."
    expect refusal(lead, Server.protocols.move_session(id, seen, 3, 2))
      == "The gaps can't all be kept in that order."
    expect refusal(lead, Server.protocols.move_session(id, seen, 3, 4))
      == "There's no such session."
  })
}

test "an assistant can't change a protocol" {
  play(() => {
    (id, (assistant, _)) = (drafted_study(signed_in("admin")), invited("ash", :assistant))
    seen = seen_protocol(assistant, id)
    for call in [
      Server.protocols.add_session(id, "Debrief"),
      Server.protocols.rename_session(id, seen, 0, "Study"),
      Server.protocols.move_session(id, seen, 0, 1),
      Server.protocols.remove_session(id, seen, 0),
      Server.protocols.set_gap(id, seen, 0, 1, 3, 3),
      Server.protocols.remove_gap(id, seen, 0, 1),
    ] {
      expect refusal(assistant, call, :forbidden) == "Only a lead researcher can do that."
    }
  })
}

// ## Through the page

test "the page shows each gap, and what they come to together" with test_tabs {
  play(() => {
    lead = signed_in("admin")
    tab = lead.open_tab("/studies/{drafted_study(lead)}/protocol")
    expect tab.texts(css(".gaps p")) == [
      "Recall is 2 to 4 days after Learning",
      "Retest is 8 to 10 days after Learning",
      "Retest is 3 to 5 days after Recall",
    ]
    expect tab.texts(css(".gaps small"))[0] == "The other gaps narrow this to 3 to 4 days."
    expect tab.texts(css(".chart small")) == ["3 to 4 days", "8 to 9 days"]

    // The chart runs from day 0 to day 11, so Recall's two days begin a quarter of the way along.
    track = tab.bounding_boxes(css(".track"))[0]
    bar = tab.bounding_boxes(css(".bar"))[0]
    expect (bar.x - track.x - track.width / 4.0).abs() < 1.0
    expect (bar.width - track.width / 6.0).abs() < 1.0

    tab.type("Days after", "Recall")
    expect tab.texts(css(".chart small")) == ["4 to 5 days"]
  })
}

test "a lead researcher edits, removes and adds gaps" with test_tabs {
  play(() => {
    lead = signed_in("admin")
    tab = lead.open_tab("/studies/{drafted_study(lead)}/protocol")
    tab.click("Edit Learning to Retest")
    tab.type("Smallest gap", "10")
    tab.click("Save gap")
    expect tab.is_visible(
      "That contradicts the other gaps, which put Retest 5 to 9 days after Learning."
    )
    tab.click("Cancel")
    tab.click("Remove Recall to Retest")
    tab.click("Remove gap")
    expect tab.texts(css(".chart small")) == ["2 to 4 days", "8 to 10 days"]

    tab.click("Add a gap")
    tab.type("Smallest gap", "7")
    tab.click("Save gap")
    expect tab.texts(css(".gaps p"))[2] == "Retest is at least 7 days after Recall"
    expect tab.texts(css(".chart small")) == ["2 to 3 days", "9 to 10 days"]
  })
}

test "adding a gap to a pair that has one says so, and replaces it" with test_tabs {
  play(() => {
    lead = signed_in("admin")
    tab = lead.open_tab("/studies/{opened_study(lead)}/protocol")
    tab.click("Add a gap")
    expect tab.texts(css("dialog option:checked")) == ["Recall", "Retest"]
    expect tab.is_visible("This replaces their gap of 3 to 5 days.")
    tab.type("Smallest gap", "3")
    tab.type("Largest gap", "4")
    tab.click("Save gap")
    expect tab.texts(css(".gaps p")) == [
      "Recall is 2 to 4 days after Learning",
      "Retest is 8 to 10 days after Learning",
      "Retest is 3 to 4 days after Recall",
    ]
  })
}

test "gaps follow their sessions as those are added, moved, renamed and removed" with test_tabs {
  play(() => {
    lead = signed_in("admin")
    tab = lead.open_tab("/studies/{drafted_study(lead)}/protocol")
    tab.type("New session", "Consent")
    tab.click("Add")
    tab.drag(css(".session-name", text: "Consent"), css(".session-name", text: "Learning"))
    tab.click("Rename Retest")
    tab.type("Name", "Final test")
    tab.click("Rename")
    tab.click("Remove Recall")
    tab.click("Remove session")
    expect tab.texts(css(".session-name")) == ["Consent", "Learning", "Final test"]
    expect tab.texts(css(".gaps p")) == ["Final test is 8 to 10 days after Learning"]
    expect tab.texts(css(".chart small")) == ["any number of days", "at least 8 days"]
  })
}

test "a gap that's being edited isn't saved onto other sessions, when one before it is removed"
    with test_tabs {
  play(() => {
    (lead, (lee, _)) = (signed_in("admin"), invited("lee", :lead))
    id = drafted_study(lead)
    lead.send(Server.protocols.add_session(id, "Debrief"))
    tab = lead.open_tab("/studies/{id}/protocol")
    tab.click("Edit Recall to Retest")
    tab.type("Largest gap", "6")
    lee.send(Server.protocols.remove_session(id, seen_protocol(lee, id), 0))
    press_until_done(tab, "Save gap")
    expect not tab.texts(css(".gaps p")).any(text => text.contains("Debrief"))
    expect tab.has_text(css("dialog"), "Someone has changed the sessions since you opened this.")
  })
}

type Edited = old_gap | new_gap | removed_gap | renamed_session | removed_session
type Reshuffle = first_removed | last_moved_first

// The names of each gap's two sessions.
fn pairs_in(protocol: Protocol) -> List<(Text, Text)> {
  protocol.gaps.map(gap => (Text(protocol.sessions[gap.from]), Text(protocol.sessions[gap.to])))
}

test "a form only changes the sessions that it was opened for, wherever they have moved to"
    with test_tabs {
  set_time_limit(2m)
  edited = each(
    Edited.old_gap, Edited.new_gap, Edited.removed_gap, Edited.renamed_session,
    Edited.removed_session,
  )
  reshuffle = each(Reshuffle.first_removed, Reshuffle.last_moved_first)
  play(() => {
    (lead, (lee, _)) = (signed_in("admin"), invited("lee", :lead))
    id = lead.send(Server.studies.create("Letters", march(1), march(31), "UTC"))
    for name in ["C", "D", "E"] { lead.send(Server.protocols.add_session(id, name)) }
    lead.send(setting_gap(lead, id, 2, 3, 1, 1))
    tab = lead.open_tab("/studies/{id}/protocol")
    (opener, button) = match edited {
      :old_gap => ("Edit C to D", "Save gap")
      :new_gap => ("Add a gap", "Save gap")
      :removed_gap => ("Remove C to D", "Remove gap")
      :renamed_session => ("Rename C", "Rename")
      :removed_session => ("Remove C", "Remove session")
    }

    tab.click(opener)
    if edited is :new_gap { tab.type("From", "C") }
    if edited is :old_gap | :new_gap { tab.type("Smallest gap", "0") }
    if edited is :renamed_session { tab.type("Name", "See") }
    lee.send(match reshuffle {
      :first_removed => Server.protocols.remove_session(id, seen_protocol(lee, id), 0)
      :last_moved_first => Server.protocols.move_session(id, seen_protocol(lee, id), 4, 0)
    })

    before = seen_protocol(lee, id).value
    press_until_done(tab, button)
    after = seen_protocol(lee, id).value
    expect after.sessions.filter(it => it != "C" and it != "See")
      == before.sessions.filter(it => it != "C")
    expect pairs_in(after).all(pair => pair == ("C", "D") or pair == ("See", "D"))
  })
}

// Someone who is told to check and try again may just press again.
fn press_until_done(tab: BrowserTab, button: Str) {
  for _ in 0..3 {
    test_tabs.wait(2s)
    if tab.is_visible(button) and not tab.is_disabled(button) { tab.click(button) }
  }
}
