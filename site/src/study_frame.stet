// The heading and the tabs that a study's screens share.
import locale
import router
import widgets/tabs
import ../../src/studies
import ./shell { Shell }

table Tab  | label: Str {
  protocol | "Sessions and gaps"
  settings | "Calendar and details"
}

pub view StudyFrame(id: Text, children: view()) at "/studies/{id}" in Shell {
  live study = await Server.studies.get(id)
  live tab = Tab.from_name(router.segments().last() else "") else :protocol

  <title>{@study.details.title}</title>
  <header>
    <hgroup>
      <h1>{@study.details.title}</h1>
      <p>"{locale.date(@study.calendar.first_day)} – {locale.date(@study.calendar.last_day)}"</p>
    </hgroup>
  </header>
  <tabs.Tabs
    id="study"
    aria-label="This study"
    items={Tab.all}
    selected={@tab}
    on.select={router.push("/studies/{id}/{value.name}")}
  >
    view label(each_tab) { {each_tab.label} }
  </tabs.Tabs>
  <tabs.Panel id="study" class="stack tab-panel">children()</tabs.Panel>
}
