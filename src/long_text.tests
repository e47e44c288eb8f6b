// Long text can be read to its end, on a phone and at a desk. These tests run in Chromium.
import calls { Edit }
import test_tabs { BrowserTab, css }
import server/scenarios
import ./account { joined, signed_in }
import ./attendance
import ./helpers {
  came_on, enrolled, limited_study, march, opened_study, seen_protocol, set_withdrawn,
}
import ./enrollment { Contact }
import ./main { play }
import ./protocols
import ./participants

with scenarios, test_tabs

test "all of a note can be read on a record, with or without spaces" {
  play(() => {
    lead = signed_in("admin")
    pat = enrolled(lead, opened_study(lead), "Pat")
    (words, letters) = ("Their bus was very late. ".repeat(20), "W".repeat(500))
    _ = lead.send(Server.attendance.check_in(pat, 0, march(1), words))
    set_withdrawn(lead, pat, true, letters)
    tab = lead.open_tab("/participants/{pat}")
    expect tab.texts(css(".history small")) == ["“{letters}”", "“{words}”"]
    for width in [360, 1_280] {
      tab.resize(width, 800)
      expect not tab.overflows_horizontally(css(".history small"))
      expect not tab.overflows_horizontally(css("html"))

      // Each takes several lines, which are all inside its own row.
      rows = tab.bounding_boxes(css(".history li"))
      for i, note in tab.bounding_boxes(css(".history small")) {
        expect note.height > 40.0 and note.y + note.height <= rows[i].y + rows[i].height
      }
    }
  })
}

test "on a phone, the list of gaps says in full what a gap is narrowed to" {
  play(() => {
    lead = signed_in("admin")
    tab = lead.open_tab("/studies/{opened_study(lead)}/protocol")
    tab.resize(360, 800)
    expect tab.is_visible("The other gaps narrow this to 3 to 4 days.")
    expect not tab.overflows_horizontally(css(".gaps small"))
  })
}

test "on Today, a study's title leaves room for the name of someone who is waiting" {
  play(() => {
    lead = signed_in("admin")
    study = limited_study(lead, 1, "Word pairs and faces, spring term of 2027, B")
    for name in ["Pat", "Quinn", "Montgomery"] { _ = came_on(lead, study, name, [1]) }
    tab = lead.open_tab("/today")
    tab.resize(1_280, 800)
    expect tab.bounding_box(css(".waiting a")).height < 30.0
  })
}

// What holds text, apart from a table, which scrolls, and what's only for a screen reader.
const holders = ":is(html, header, h1, h2, h3, p, small, li, a, button, dialog, .card, .toast):not(table *, .sr-only)"

fn expect_text_to_fit(tab: BrowserTab) {
  for width in [360, 700, 1_000, 1_280] {
    tab.resize(width, 800)
    expect not tab.overflows_horizontally(css(holders))
  }
}

test "no screen cuts off the longest text that it can be given, or lets it spill out" {
  set_time_limit(5m)
  filler = each("Delayed recall in the scanner ".repeat(20), "W".repeat(500))
  play(() => {
    (lead, pat) = (signed_in("admin"), joined("pat"))
    _ = lead.send(Server.account.set_name(Edit.of("Lead researcher", filler.first_bytes(100))))
    study = limited_study(lead, 1, filler.first_bytes(100))
    for session in 0..3 {
      name = "{session}{filler.first_bytes(59)}"
      lead.send(Server.protocols.rename_session(study, seen_protocol(lead, study), session, name))
    }

    // Two are on track, and the third is waiting, so that each of Today's lists has someone.
    emails: List<Text> = ["pat@example.com", "{"w".repeat(64)}@example.com", ""]
    var ids = List<Text>()
    for i, email in emails {
      (code, name) = ("{i}{filler.first_bytes(19)}", filler.first_bytes(100))
      id = lead.send(Server.participants.enroll(study, Contact { code, name, email }))
      _ = lead.send(Server.attendance.check_in(id, 0, march(1), filler.first_bytes(500)))
      ids.push(id)
    }

    expect_text_to_fit(pat.open_tab("/"))
    tab = lead.open_tab("/today")
    expect_text_to_fit(tab)
    for path in ["/studies", "/people", "/account"] {
      tab.visit(path)
      expect_text_to_fit(tab)
    }

    for part in ["", "/places", "/protocol", "/settings", "/history"] {
      tab.visit("/studies/{study}{part}")
      expect_text_to_fit(tab)
    }

    // A record with its form open, and then with the notice that shows an unsaved note back.
    tab.visit("/participants/{ids[1]}")
    tab.click(css("button", showing: "Check in for"))
    tab.type("Note", filler.first_bytes(500))
    expect_text_to_fit(tab)
    _ = lead.send(Server.attendance.check_in(ids[1], 1, march(1), "Too soon"))
    test_tabs.wait(3s)
    tab.click("Record visit")
    expect tab.has_text(css(".toast"), "Your note was")
    expect_text_to_fit(tab)
  })
}
