// Where a musician sets her time zone, her practice days and the time allowed for proofreading.
import editing { Draft }
import text_search
import widgets/combobox
import widgets/toasts
import ../../share/calendar { Weekday }
import ../../src/calendars
import ./layout { Field, Shell }

view CalendarScreen() at "/calendar" in Shell {
  live choices = await Server.calendars.mine()
  var draft = Draft.of(@choices.calendar)

  <title>"Your calendar"</title>
  <hgroup>
    <h1>"Your calendar"</h1>
    <p>"The dates on your board are worked out from this, and from your place and pace."</p>
  </hgroup>
  <form
    class="card form-card"
    edits={edit @draft}
    key={1}
    on.submit={
      await Server.calendars.update(form)
      toasts.show("Your calendar has been saved.")
    }
  >
    <ZoneField zone={edit @draft.zone} zones={@choices.zones}/>
    <fieldset>
      <legend>"Practice days"</legend>
      for day in Weekday.all {
        <label>
          <input type="checkbox" value={day.name} checked={edit @draft.practice_days}/>
          {day.title}
        </label>
      }
    </fieldset>
    <Field
      label="Calendar days allowed for proofreading"
      inputmode="numeric"
      value={edit @draft.allowance}
      required
    />
    <footer><button class="primary">"Save"</button></footer>
  </form>
}

view ZoneField(edit zone: Draft<Text>, zones: List<Text>) {
  // A zone's name has an underscore for each space, as in America/New_York.
  live typed = @zone.text().replace(" ", "_")

  <div>
    <label>
      "Time zone"
      <combobox.Combobox
        text={@zone.text()}
        options={zones.filter(name => text_search.contains(name, @typed))}
        no_options="No zone has that name. Try a large city near you."
        aria-describedby="zone-hint"
        form-part={edit @zone}
        on.input={@zone.set(value)}
        on.pick={@zone.set(value)}
      >
        view row(name) { {name} }
      </combobox.Combobox>
    </label>
    <small id="zone-hint" class="muted">
      "Type a large city near you, and choose from the list."
    </small>
  </div>
}
