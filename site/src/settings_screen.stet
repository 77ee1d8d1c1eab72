// The company's settings, for administrators.
import editing { Draft }
import widgets/combobox { Option }
import widgets/toasts
import ../../share/days
import ../../src/company
import ./layout { Shell }

view SettingsScreen() at "/settings" in Shell {
  live settings = await Server.company.settings()
  var draft = Draft<Text?>.of(@settings.time_zone)
  var typed = ""
  live found = Server.company.find_time_zones(@typed)

  <title>"Settings"</title>
  <h1>"Settings"</h1>
  <form
    class="card short-form"
    edits={edit @draft}
    key="time zone"
    on.submit={
      await Server.company.set_time_zone(form)
      toasts.show("The time zone is saved.", kind: :success)
    }
  >
    <div class="picker">
      <label for="time-zone">"Time zone"</label>
      <combobox.SelectField
        id="time-zone"
        value={edit @draft}
        options={@found.map(names => names.map(name => option(name)))}
        saved={option(@settings.time_zone)}
        on.search={@typed = value}
      />
    </div>
    <p class="muted">"Owners can speak for a day once it has ended in this time zone."</p>
    <p class="today">"It's {days.day_text(@settings.today)} in {@settings.time_zone}."</p>
    <footer><button class="primary">"Save"</button></footer>
  </form>
}

fn option(name: Str) -> Option { Option { value: name, label: name } }
