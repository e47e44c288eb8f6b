// A field for the lab's time zone, which suggests zones as the person types.
import widgets/combobox { Combobox }
import ../../src/studies

pub view ZoneField(zone: Str, on.set: Text, name: HtmlName? = none) {
  live matches = Server.studies.time_zones(zone)

  <div>
    <label>
      "Time zone"
      <Combobox
        name={name}
        text={zone}
        options={@matches else []}
        on.input={on.set(value)}
        on.pick={on.set(value)}
        required
      >
        view row(found) { {found} }
      </Combobox>
    </label>
  </div>
}
