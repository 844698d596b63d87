// Where a keeper names the hall, and sets its hours and time zone.
import editing { Draft }
import text_search
import widgets/combobox
import widgets/toasts
import ../../share/clock { midnight }
import ../../src/hall
import ./layout { Field, Shell }
import ./time_options { TimeOptions }

view SettingsScreen() at "/settings" in Shell {
  live settings = await Server.hall.settings()
  live zones = await Server.hall.time_zones()
  var draft = Draft.of(@settings)

  <title>"Hall settings"</title>
  <h1>"Hall settings"</h1>
  <form
    class="card short-form"
    edits={edit @draft}
    key={1}
    on.submit={
      await Server.hall.change_settings(form)
      toasts.show("The settings are saved.", kind: :success)
    }
  >
    <Field label="The hall's name" value={edit @draft.name} required/>
    <div class="pair">
      <label>
        "Opens" <select value={edit @draft.opens}><TimeOptions first={0} last={midnight}/></select>
      </label>
      <label>
        "Closes"
        <select value={edit @draft.closes}><TimeOptions first={0} last={midnight}/></select>
      </label>
    </div>
    <ZoneField zones={@zones} zone={edit @draft.time_zone}/>
    <footer><button class="primary">"Save"</button></footer>
  </form>
}

view ZoneField(zones: [Text], edit zone: Draft<Text>) {
  live typed = @zone.text().replace(" ", "_")

  <label>
    "Time zone"
    <combobox.Combobox
      aria-label="Time zone"
      text={@zone.text()}
      options={zones.filter(name => text_search.contains(name, @typed))}
      mode={:auto_highlight}
      on.input={@zone.set(value)}
      on.pick={@zone.set(value)}
    >
      view row(name) { {name} }
    </combobox.Combobox>
    <small>"Type a large city near you. This tells the calendar which times have passed."</small>
  </label>
}
