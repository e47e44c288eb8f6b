// Everyone in a study.
import icons { Icon }
import extra/data_table { DataTable }
import ../../src/roster
import ../../src/studies
import ./contact_forms { EnrollDialog }
import ./study_frame { StudyFrame }

view RosterScreen(id: Text) at "/studies/{id}" in StudyFrame {
  live study = await Server.studies.get(id)
  live everyone = await Server.roster.of_study(id)
  live columns = [data_table.column("code", "ID"), data_table.column("name", "Name")]
  live table = data_table.table(@everyone.rows, row => row.id, @columns, default_sort: "code")
  var is_enrolling = false

  if @study.is_open {
    <DataTable table={@table} label="Participants" empty="Nobody is enrolled yet.">
      view buttons() {
        <button class="primary" on.click={@is_enrolling = true}>
          <Icon name={icons.user_plus}/>"Enroll someone"
        </button>
      }
    </DataTable>
  } else {
    <p class="empty">"People can be enrolled once a lead researcher has opened this study."</p>
  }
  if @is_enrolling {
    <EnrollDialog study_id={id} next_code={@everyone.next_code} on.close={@is_enrolling = false}/>
  }
}
