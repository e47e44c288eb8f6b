// The heading and the tabs that a study's screens share.
import calls
import icons { Icon }
import locale
import router
import widgets/dialog
import widgets/menus
import widgets/tabs
import ../../src/account
import ../../src/studies { Design, ShownStudy }
import ./shell { Shell }

table Tab      | label: Str {
  participants | "Participants"
  places       | "Places"
  protocol     | "Sessions and gaps"
  settings     | "Settings"
  history      | "History"
}

pub view StudyFrame(id: Text, children: view()) at "/studies/{id}" in Shell {
  live study = await Server.studies.get(id)
  live me = await Server.account.me()
  live tab = Tab.from_name(router.segments().last() else "") else :participants

  <title>{@study.details.title}</title>
  <header>
    <hgroup>
      <h1>{@study.details.title}</h1>
      <p>
        if not @study.is_open { <span class="badge warning">"Draft"</span> " " }
        "{locale.date(@study.calendar.first_day)} – {locale.date(@study.calendar.last_day)}"
        if @study.last_start is some(day) { " · Last day to start is {locale.date(day)}" }
      </p>
    </hgroup>
    if @me.is_lead { <StudyActions study={@study}/> }
  </header>
  if @study.last_start is none and @study.today <= @study.calendar.last_day {
    <p class="alert warning">
      "A new participant couldn't fit every session into the days that are left."
    </p>
  }
  <tabs.Tabs
    id="study"
    aria-label="This study"
    items={Tab.all}
    selected={@tab}
    on.select={router.push(
      if value is :participants { "/studies/{id}" } else { "/studies/{id}/{value.name}" }
    )}
  >
    view label(each_tab) { {each_tab.label} }
  </tabs.Tabs>
  <tabs.Panel id="study" class="stack tab-panel">children()</tabs.Panel>
}

view StudyActions(study: ShownStudy) {
  live opening = calls.deciding_on(study.protocol)
  live deleting = calls.deciding_on(Design {
    details: study.details,
    calendar: study.calendar,
    protocol: study.protocol,
    limit: study.limit,
  })

  action open() {
    skip if running

    detail = "Assistants can then enroll people. You can still change the gaps, the calendar and the limit, but not add or remove sessions."
    if await dialog.confirm("Open this study?", detail, accept: "Open") {
      await Server.studies.open(study.id, @opening.seen)
    }
  }

  action delete() {
    skip if running

    if await dialog.confirm(
      "Delete {study.details.title}?",
      accept: "Delete",
      is_destructive: true,
    ) {
      await Server.studies.delete(study.id, @deleting.seen)
      router.push("/studies")
    }
  }

  <div class="row">
    if not study.is_open {
      <button class="primary" on.click={open()}>"Open for enrollment"</button>
    }
    <menus.Menu class="icon" aria-label="More about this study">
      view label() { <Icon name={icons.ellipsis}/> }
      if study.is_open {
        <menus.MenuItem on.click={Server.studies.return_to_draft(study.id)}>
          "Return to draft"
        </menus.MenuItem>
      } else {
        <menus.MenuItem on.click={delete()}>"Delete this draft"</menus.MenuItem>
      }
    </menus.Menu>
  </div>
}
