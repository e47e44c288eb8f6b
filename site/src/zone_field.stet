// A form's field for the lab's time zone.
import widgets/combobox { Option }
import ../../src/studies

pub view ZoneField(zone: Str) {
  var search = ""
  live names = Server.studies.time_zones(@search)

  <div>
    <label>
      "Time zone"
      <combobox.SearchableSelect
        name="zone"
        options={@names.map(all => all.map(name => zone_option(name)))}
        initial={zone_option(zone)}
        on.search={@search = value}
      />
    </label>
  </div>
}

fn zone_option(name: Str) -> Option { Option { value: name, label: name.replace("_", " ") } }
