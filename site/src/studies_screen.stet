// The staff's list of studies, and the form that creates one.
import icons { Icon }
import locale
import router
import widgets/dialog
import ../../src/account
import ../../src/studies { ListedStudy }
import ./layout { Field }
import ./shell { Shell }
import ./zone_field { ZoneField }

view StudiesScreen() at "/studies" in Shell {
  live all = await Server.studies.list()
  live me = await Server.account.me()
  var is_creating = false

  <title>"Studies"</title>
  <header>
    <h1>"Studies"</h1>
    if @me.is_lead {
      <button class="primary" on.click={@is_creating = true}>
        <Icon name={icons.plus}/>"New study"
      </button>
    }
  </header>
  if @all.is_empty() {
    <div class="empty">
      <Icon name={icons.flask_conical}/>
      <p>
        "There are no studies yet. A lead researcher creates one, lists its sessions, and sets the gaps between them."
      </p>
    </div>
  }
  <ul class="study-cards">
    for study in @all { <StudyCard study={study}/> }
  </ul>
  if @is_creating { <NewStudyDialog on.close={@is_creating = false}/> }
}

view StudyCard(study: ListedStudy) {
  <li class="card study-card">
    <h2>
      <a href={if study.is_open { "/studies/{study.id}" } else { "/studies/{study.id}/protocol" }}>
        {study.title}
      </a>
    </h2>
    <p class="muted">
      "{study.session_count} sessions · {locale.date(study.first_day)} – {locale.date(study.last_day)}"
    </p>
    <div class="progress" aria-hidden="true">
      for tally in study.tallies {
        <span class="share-{tally.status.name}" style.flex-grow={tally.count}></span>
      }
    </div>
    <p class="tallies">
      if not study.is_open {
        <span class="badge warning">"Draft"</span>
      } else if study.tallies.is_empty() {
        <span class="muted">"Nobody is enrolled yet."</span>
      }
      for tally in study.tallies {
        <span class="badge {tally.status.tone}">
          "{tally.count} {tally.status.label.lower_ascii()}"
        </span>
      }
    </p>
  </li>
}

view NewStudyDialog(on.close) {
  var zone = locale.zone_name() else "UTC"

  <dialog.Dialog aria-label="New study" on.close={on.close()}>
    <h2>"New study"</h2>
    // allow(unchecked-edit): This only adds a study, and the zone that it suggests is the browser's.
    <form
      on.submit={
        id = await Server.studies.create(form)
        router.push("/studies/{id}/protocol")
      }
    >
      <Field label="Title" name="title" required autofocus autocomplete="off"/>
      <div class="field-pair">
        <Field label="First day" name="first_day" type="date" required/>
        <Field label="Last day" name="last_day" type="date" required/>
      </div>
      <ZoneField name="zone" zone={@zone} on.set={@zone = value}/>
      <footer>
        <button type="button" on.click={on.close()}>"Cancel"</button>
        <button class="primary">"Create study"</button>
      </footer>
    </form>
  </dialog.Dialog>
}
