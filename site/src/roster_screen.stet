// Everyone in a study, and whether each can still finish within the rules.
import browser
import icons { Icon }
import extra/data_table { Column, FilterOption }
import ../../share/status { Status }
import ../../src/roster { Roster, RosterRow }
import ../../src/spreadsheet
import ../../src/studies { ShownStudy }
import ./contact_forms { EnrollDialog }
import ./day_strip { DayStrip, StripHeading, StripKey }
import ./study_frame { StudyFrame }
import ./wording { day_text, problem_text }

view RosterScreen(id: Text) at "/studies/{id}" in StudyFrame {
  live study = await Server.studies.get(id)
  live everyone = await Server.roster.of_study(id)

  if @study.is_open {
    <Totals rows={@everyone.rows} is_limited={@study.limit is not none}/>
    <RosterTable study={@study} everyone={@everyone}/>
  } else {
    <p class="empty">"People can be enrolled once a lead researcher has opened this study."</p>
  }
}

view Totals(rows: [RosterRow], is_limited: Bool) {
  live outside = rows.count(row => row.status is :cannot_finish | :finished_outside)

  <dl class="stats">
    <div><dt>"Enrolled"</dt><dd>{rows.size}</dd></div>
    <div><dt>"Can still finish"</dt><dd>{rows.count(row => row.status.is_active())}</dd></div>
    if is_limited {
      <div><dt>"Waiting for a place"</dt><dd>{rows.count(row => row.status is :waiting)}</dd></div>
    }
    <div><dt>"Finished"</dt><dd>{rows.count(row => row.status is :finished)}</dd></div>
    <div><dt>"Outside the rules"</dt><dd class.danger={@outside > 0}>{@outside}</dd></div>
  </dl>
}

fn roster_columns() -> List<Column> {
  statuses = Status.all.map(status => FilterOption { value: status.name, label: status.label })
  [
    data_table.column("code", "ID"),
    data_table.column("name", "Name"),
    data_table.column("status", "Status", options: statuses),
    data_table.column("last_day", "Next session", cell_class: "wrap", also_shows: ["next"]),
    data_table.column("days", "Days", cell_class: "wide-only", has_data: false),
  ]
}

view RosterTable(study: ShownStudy, everyone: Roster) {
  live columns = roster_columns()
  live table =
    data_table.table(everyone.rows, row => row.id, @columns, default_sort: "status,last_day")
  var is_enrolling = false

  action download() {
    skip if running

    text = await Server.spreadsheet.of_study(study.id)
    Files.download(File([text], "{study.details.title}.csv"))
  }

  <div class="row">
    <data_table.Search table={@table}/>
    <data_table.Filter table={@table} field="status"/>
    <button class="ghost end" on.click={download()}>
      <Icon name={icons.download}/>"Download CSV"
    </button>
    <button class="primary" on.click={@is_enrolling = true}>
      <Icon name={icons.user_plus}/>"Enroll someone"
    </button>
  </div>
  <data_table.Table table={@table} label="Participants" empty="Nobody is enrolled yet.">
    view header(index, column) {
      if column.field == "days" {
        <th scope="col" class="wide-only"><StripHeading today={study.today}/></th>
      } else {
        <data_table.Header table={@table} index={index} column={column}/>
      }
    }
    view cell(row, field) {
      match field {
        "name" => <a class="row-link" href="/participants/{row.id}">{row.name}</a>
        "status" => <span class="badge {row.status.tone}">{row.status.label}</span>
        "last_day" => <NextSession row={row} study={study}/>
        "days" => <DayStrip row={row} calendar={study.calendar} today={study.today}/>
        else => "{@table.cell_text(row, field)}"
      }
    }
  </data_table.Table>
  <data_table.Footer table={@table}/>
  if not everyone.rows.is_empty() { <div class="wide-only"><StripKey/></div> }
  if @is_enrolling {
    <EnrollDialog
      study_id={study.id}
      next_code={everyone.next_code}
      on.close={@is_enrolling = false}
    />
  }
}

view NextSession(row: RosterRow, study: ShownStudy) {
  <div class="next-session">
    if row.problem is some(problem) {
      <small>{problem_text(problem, study.today)}</small>
    } else if row.status is :waiting {
      <span>{row.next}</span>
    } else if row.last_day is some(last_day) {
      <span>{row.next}</span>
      if last_day == study.today {
        <small class="warning">"Last day is today"</small>
      } else if row.booked is some(day) {
        <small>"Booked for {day_text(day, study.today)}"</small>
      } else if row.first_day == last_day {
        <small>"Only on {day_text(last_day, study.today)}"</small>
      } else if row.first_day is some(day) and day > study.today {
        <small>"Between {day_text(day, study.today)} and {day_text(last_day, study.today)}"</small>
      } else {
        <small>"By {day_text(last_day, study.today)}"</small>
      }
      if row.lacks_holds { <small class="warning">"Holds no places"</small> }
    }
  </div>
}
