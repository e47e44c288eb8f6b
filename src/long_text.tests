// Long text can be read to its end, on a phone and at a desk. These tests run in Chromium.
import test_tabs { css }
import server/scenarios
import ./account { signed_in }
import ./attendance
import ./helpers { enrolled, march, opened_study, set_withdrawn }
import ./main { play }

with scenarios, test_tabs

test "all of a note can be read on a record, with or without spaces" {
  play(() => {
    lead = signed_in("admin")
    pat = enrolled(lead, opened_study(lead), "Pat")
    (words, letters) = ("Their bus was very late. ".repeat(20), "W".repeat(500))
    _ = lead.send(Server.attendance.check_in(pat, 0, march(1), words))
    set_withdrawn(lead, pat, true, letters)
    tab = lead.open_tab("/participants/{pat}")
    expect tab.texts(css(".history small")) == ["“{letters}”", "“{words}”"]
    for width in [360, 1_280] {
      tab.resize(width, 800)
      expect not tab.overflows_horizontally(css(".history small"))
      expect not tab.overflows_horizontally(css("html"))

      // Each takes several lines, which are all inside its own row.
      rows = tab.bounding_boxes(css(".history li"))
      for i, note in tab.bounding_boxes(css(".history small")) {
        expect note.height > 40.0 and note.y + note.height <= rows[i].y + rows[i].height
      }
    }
  })
}

test "on a phone, the list of gaps says in full what a gap is narrowed to" {
  play(() => {
    lead = signed_in("admin")
    tab = lead.open_tab("/studies/{opened_study(lead)}/protocol")
    tab.resize(360, 800)
    expect tab.is_visible("The other gaps narrow this to 3 to 4 days.")
    expect not tab.overflows_horizontally(css(".gaps small"))
  })
}
