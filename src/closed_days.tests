// Closing and reopening days in Settings, by one lead and by two at the same time.
import test_tabs { BrowserTab, css, wait }
import zone
import server/scenarios { TestClient }
import ../share/study { Weekday }
import ./account { signed_in }
import ./helpers { came_on, close_days, days, march, offered, opened_study, status_of }
import ./main { play }
import ./people { invited }
import ./studies

with scenarios, test_tabs

fn box(day: Int) -> Text {
  "Closed on {zone.format("%A, %B %-d, %Y", march(day).start_of_day())}"
}

fn drawn_closed(tab: BrowserTab) -> List<Int> {
  days(1, 31).filter(day => tab.is_checked(box(day)))
}

fn saved_closed(lead: TestClient, study: Str) -> List<Int> {
  lead.send(Server.studies.get(study)).calendar.closed.map(day => Int(day.day)).sorted()
}

// It waits for the other lead's page to hear of it.
fn save(tab: BrowserTab, button: Str = "Save calendar") {
  tab.click(button)
  wait(3s)
}

// ## One lead

// What each line of the study's history says was changed, newest first.
fn history_of(lead: TestClient, study: Str) -> List<Text> {
  lead.open_tab("/studies/{study}/history").texts(css(".history .change"))
}

test "taking a click back clears the warning, and one press then saves the other day" {
  play(() => {
    lead = signed_in("admin")
    study = opened_study(lead)
    pat = came_on(lead, study, "Pat", [1])
    tab = lead.open_tab("/studies/{study}/settings")
    for day in [4, 5] { tab.click(box(day)) }
    save(tab)
    expect tab.texts(css(".alert")) == ["This would put Pat outside the rules."]
    expect tab.is_visible("Save anyway") and not tab.is_visible("Save calendar")
    tab.click(box(5))
    expect tab.count(css(".alert")) == 0 and not tab.is_visible("Save anyway")
    save(tab)
    expect saved_closed(lead, study) == [4]
    expect offered(lead, pat, 1) == [5] and offered(lead, pat, 2) == [9, 10]
  })
}

test "a closed day stays closed while its weekday is cleared and ticked again" {
  play(() => {
    lead = signed_in("admin")
    study = opened_study(lead)
    tab = lead.open_tab("/studies/{study}/settings")
    for clicked in [box(13), "Sat", "Sat"] {
      tab.click(clicked)
      save(tab)
    }

    expect saved_closed(lead, study) == [13] and drawn_closed(tab) == [13]
    expect history_of(lead, study) == [
      "The lab's week was Mon, Tue, Wed, Thu, Fri, Sun, and became Mon, Tue, Wed, Thu, Fri, Sat, Sun.",
      "The lab's week was Mon, Tue, Wed, Thu, Fri, Sat, Sun, and became Mon, Tue, Wed, Thu, Fri, Sun.",
      "Closed Mar 13, 2027.",
    ]
  })
}

test "a click outlasts a save that's refused for having no weekdays" {
  play(() => {
    lead = signed_in("admin")
    study = opened_study(lead)
    tab = lead.open_tab("/studies/{study}/settings")
    tab.click(box(17))
    for weekday in Weekday.all { tab.click(weekday.label) }
    save(tab)
    expect tab.is_visible("Choose at least one day of the week.")
    expect saved_closed(lead, study).is_empty() and history_of(lead, study).is_empty()
    for weekday in Weekday.all { tab.click(weekday.label) }
    save(tab)
    expect saved_closed(lead, study) == [17]
    expect history_of(lead, study) == ["Closed Mar 17, 2027."]
  })
}

// ## Two leads

fn settings_tabs(lead: TestClient, study: Str) -> (BrowserTab, BrowserTab) {
  (lee, _) = invited("lee", :lead)
  (lead.open_tab("/studies/{study}/settings"), lee.open_tab("/studies/{study}/settings"))
}

test "a save closes and reopens just the days that its lead changed, with no question" {
  play(() => {
    lead = signed_in("admin")
    study = opened_study(lead)
    (first, second) = settings_tabs(lead, study)
    first.click(box(17))
    second.click(box(24))
    save(second)
    save(first)
    expect not first.is_visible("Keep mine")
    expect saved_closed(lead, study) == [17, 24]
    expect drawn_closed(first) == [17, 24] and drawn_closed(second) == [17, 24]

    first.click(box(17))
    second.click(box(25))
    save(second)
    save(first)
    expect saved_closed(lead, study) == [24, 25]
    expect history_of(lead, study) == [
      "Reopened Mar 17, 2027.",
      "Closed Mar 25, 2027.",
      "Closed Mar 17, 2027.",
      "Closed Mar 24, 2027.",
    ]
  })
}

test "a warning goes by the calendar that would result" {
  play(() => {
    lead = signed_in("admin")
    study = opened_study(lead)
    pat = came_on(lead, study, "Pat", [1])
    (first, second) = settings_tabs(lead, study)
    first.click(box(4))
    second.click(box(5))
    save(second)
    expect saved_closed(lead, study) == [5]
    save(first)
    expect first.is_visible("This would put Pat outside the rules.")
    expect saved_closed(lead, study) == [5]
    save(first, "Save anyway")
    expect saved_closed(lead, study) == [4, 5] and status_of(lead, pat) is :cannot_finish
  })
}

test "two leads who change the last day are still asked, and either answer keeps both holidays" {
  (answer, last_day) = each(("Keep mine", 29), ("Use theirs", 30))
  play(() => {
    lead = signed_in("admin")
    study = opened_study(lead)
    (first, second) = settings_tabs(lead, study)
    first.click(box(17))
    first.type("Last day", "2027-03-29")
    second.click(box(24))
    second.type("Last day", "2027-03-30")
    save(second)
    save(first)
    expect saved_closed(lead, study) == [24]
    first.click(answer)
    save(first)
    expect saved_closed(lead, study) == [17, 24]
    expect lead.send(Server.studies.get(study)).calendar.last_day == march(last_day)
  })
}

test "days that were clicked and not saved are back after a reload" {
  play(() => {
    lead = signed_in("admin")
    study = opened_study(lead)
    close_days(lead, study, [10, 11])
    tab = lead.open_tab("/studies/{study}/settings")
    for day in [10, 17] { tab.click(box(day)) }
    tab.reload()
    expect drawn_closed(tab) == [11, 17]
    save(tab)
    expect saved_closed(lead, study) == [11, 17]
  })
}

test "a reload doesn't take back a day that another lead closed while the page was offline" {
  play(() => {
    lead = signed_in("admin")
    study = opened_study(lead)
    (first, second) = settings_tabs(lead, study)
    first.set_network(:offline)
    first.click(box(17))
    second.click(box(24))
    save(second)
    first.hide()
    first.set_network(:ok)
    first.reload()
    first.show()
    save(first)
    expect saved_closed(lead, study) == [17, 24]
  })
}

test "a page that hasn't heard of another lead's days leaves them alone, and adds no line for them" {
  play(() => {
    lead = signed_in("admin")
    study = opened_study(lead)
    close_days(lead, study, [10])
    (first, second) = settings_tabs(lead, study)
    first.set_network(:offline)
    for day in [10, 17, 24] { second.click(box(day)) }
    second.click("Save calendar")

    // The 24th is clicked and put back, and both close the 17th.
    for day in [24, 24, 17, 18] { first.click(box(day)) }
    expect drawn_closed(first) == [10, 17, 18]
    first.click("Save calendar")
    first.set_network(:ok)
    wait(10s)
    expect saved_closed(lead, study) == [17, 18, 24] and drawn_closed(first) == [17, 18, 24]
    expect history_of(lead, study)[0] == "Closed Mar 18, 2027."
  })
}

test "a click counts until it's saved or taken back, whatever another lead does to that day" {
  is_taken_back = each(false, true)
  play(() => {
    lead = signed_in("admin")
    study = opened_study(lead)
    (first, second) = settings_tabs(lead, study)
    first.click(box(17))
    second.click(box(17))
    save(second)
    if is_taken_back {
      first.click(box(17))
    } else {
      second.click(box(17))
      save(second)
    }

    expect drawn_closed(first) == [17]
    save(first)
    expect saved_closed(lead, study) == [17]
  })
}

type Who = Int where 0 <= it <= 1
type Day = Int where 10 <= it <= 12

// An `overtaken` save is on its way while the other lead saves.
type Step = click(Who, Day) | save(Who) | overtaken(Who) | reload(Who)

// `changes` has the days that they've changed and not saved, with whether each is to be closed. A
// second click takes the first back.
data Editor { tab: BrowserTab, changes: Map<Int, Bool> = Map() }

fn Editor.over(self, closed: [Int]) -> List<Int> {
  days(10, 12).filter(day => @changes.get(day) else closed.has(day))
}

test "however two leads' clicks and saves fall, a save changes only the days that its lead did" (
  steps: [Step; 12],
) {
  set_time_limit(2m)
  play(() => {
    lead = signed_in("admin")
    study = opened_study(lead)
    close_days(lead, study, [10])
    (first, second) = settings_tabs(lead, study)
    var editors = [Editor { tab: first }, Editor { tab: second }]
    var closed: List<Int> = [10]
    for step in steps {
      var savers = List<Int>()
      match step {
        :click(who, day) => {
          edit editor = editors[who]
          editor.tab.click(box(day))
          if editor.changes.swap_remove(day) is none { editor.changes[day] = not closed.has(day) }
        }
        :reload(who) => {
          // A page can't always put back what was clicked, but it mustn't make anything up.
          edit editor = editors[who]
          tab = copy editor.tab
          tab.reload()
          editor.changes.retain((day, is_closed) => {
            tab.is_checked(box(day)) == is_closed and closed.has(day) != is_closed
          })
        }
        :save(who) => savers = [who]
        :overtaken(who) => {
          editors[who].tab.set_network(:late_request(1s))
          savers = [1 - who, who]
        }
      }

      for who in reverse savers { editors[who].tab.click("Save calendar") }

      // A page asks for changes every 2 seconds.
      if not savers.is_empty() { wait(4s) }
      for who in savers {
        closed = editors[who].over(closed)
        editors[who].changes.clear()
      }

      expect saved_closed(lead, study) == closed
      for editor in editors {
        expect days(10, 12).filter(day => editor.tab.is_checked(box(day))) == editor.over(closed)
      }
    }
  })
}
