// Which day the check-in form shows and saves, as the lab's midnight goes by.
import test_tabs { BrowserTab, css, wait }
import time { Date }
import server/scenarios
import ./account { signed_in }
import ./helpers {
  came_on, days_attended, enrolled, march, offered, opened_study, skip_days, status_of,
}
import ./main { play }
import ./people { invited }
import ./records

with scenarios, test_tabs

// The lab's zone is UTC.
fn skip_to_last_second_of(day: Int) {
  scenarios.move_clock(march(day + 1).start_of_day() - 1s - Clock.now())
}

test "a form that's left open past midnight moves on, so a late visit is outside the rules" {
  screen = each("today", "record")
  play(() => {
    (lead, (ash, _)) = (signed_in("admin"), invited("ash", :assistant))
    pat = came_on(lead, opened_study(lead), "Pat", [1])
    skip_days(4)
    tab = ash.open_tab(if screen == "today" { "/today" } else { "/participants/{pat}" })
    tab.click(if screen == "today" { "Check in Pat" } else { "Check in for Recall" })
    skip_to_last_second_of(5)
    wait(5s)
    expect tab.value("Day they came") == "2027-03-06"
    expect tab.has_text(css("dialog .alert"), "they won't finish within the rules")
    tab.type("Note", "Missed the bus")
    tab.click("Record visit")
    expect days_attended(lead, pat) == [1, 6] and status_of(lead, pat) is :cannot_finish
  })
}

test "a day that the assistant typed stays past midnight, even if it was today" {
  day = each(4, 5)
  play(() => {
    (lead, (ash, _)) = (signed_in("admin"), invited("ash", :assistant))
    pat = came_on(lead, opened_study(lead), "Pat", [1])
    skip_days(4)
    tab = ash.open_tab("/participants/{pat}")
    tab.click("Check in for Recall")
    tab.type("Day they came", "{march(day)}")
    skip_to_last_second_of(5)
    wait(5s)
    expect tab.value("Day they came") == "{march(day)}"
    tab.click("Record visit")
    expect days_attended(lead, pat) == [1, day]
  })
}

test "a form that's opened from a list that was offline overnight accepts the new day" {
  is_typed = each(false, true)
  play(() => {
    lead = signed_in("admin")
    pat = came_on(lead, opened_study(lead), "Pat", [1])
    skip_days(4)
    tab = lead.open_tab("/today")
    tab.set_network(:offline)
    skip_days(1)
    tab.click("Check in Pat")
    tab.set_network(:ok)
    wait(2m)
    if is_typed { tab.type("Day they came", "2027-03-06") }
    tab.type("Note", "Missed the bus")
    tab.click("Record visit")
    expect days_attended(lead, pat) == [1, 6]
  })
}

test "a press that arrives after midnight saves nothing, and asks them to check the date" {
  play(() => {
    (lead, (ash, _)) = (signed_in("admin"), invited("ash", :assistant))
    pat = came_on(lead, opened_study(lead), "Pat", [1])
    skip_days(4)
    tab = ash.open_tab("/participants/{pat}")
    tab.click("Check in for Recall")
    tab.type("Note", "Came at closing time")
    skip_to_last_second_of(5)
    tab.set_network(:late_request(5s))
    tab.click("Record visit")
    wait(10s)
    expect days_attended(lead, pat) == [1]
    expect tab.value("Day they came") == "2027-03-06"
    expect tab.is_visible("The day has changed at the lab, so nothing was saved. Check the date.")
    expect tab.value("Note") == "Came at closing time"

    tab.type("Day they came", "2027-03-05")
    tab.click("Record visit")
    expect days_attended(lead, pat) == [1, 5] and status_of(lead, pat) is :on_track
    expect offered(lead, pat, 2) == [9, 10]
  })
}

// A `slow_press` leaves just before midnight, and arrives after it.
type Step = next_day | go_offline | come_back | type_today | type_yesterday | press | slow_press

test "whatever happens at the desk, a visit is saved for the lab's today or a day that was typed" (
  before_opening: [Step; 2],
  after_opening: [Step; 6],
) {
  set_time_limit(2m)
  play(() => {
    lead = signed_in("admin")
    pat = enrolled(lead, opened_study(lead), "Pat")
    var desk = Desk { tab: lead.open_tab("/today") }
    for step in before_opening { desk.take_step(step) }
    desk.tab.click("Check in Pat")
    desk.tab.type("Note", "A reason")
    for step in after_opening { desk.take_step(step) }

    // If nothing has been saved, the form catches up, and one more press saves what it shows.
    desk.take_step(:come_back)
    if desk.tab.is_visible("Record visit") {
      expect desk.tab.value("Day they came") == "{desk.typed else lab_today()}"
      desk.take_step(:press)
    }

    line = lead.send(Server.records.get(pat)).history[1]
    expect line.event == :checked_in(0, desk.typed else time.date(line.at))
  })
}

data Desk { tab: BrowserTab, is_online: Bool = true, typed: Date? = none }

fn lab_today() -> Date { time.date(Clock.now()) }

fn Desk.take_step(edit self, step: Step) {
  match step {
    :next_day => skip_days(1)
    :go_offline | :come_back => {
      @is_online = step is :come_back
      @tab.set_network(if @is_online { :ok } else { :offline })
      wait(1m)
    }
    _ if not @tab.is_visible("Record visit") => {}
    :type_today | :type_yesterday => {
      day = if step is :type_today { lab_today() } else { time.date(Clock.now() - 24h) }
      @tab.type("Day they came", "{day}")
      @typed = day
    }
    :press | :slow_press => {
      if step is :slow_press and @is_online {
        skip_to_last_second_of(lab_today().day)
        @tab.set_network(:late_request(5s))
      }

      @tab.click("Record visit")
      wait(1m)
      if @is_online and @typed is not none { expect not @tab.is_visible("Record visit") }
    }
  }
}
