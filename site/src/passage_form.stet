// Where a musician divides a piece into passages.
import widgets/toasts
import ../../share/bars { Span }
import ../../src/passages
import ./layout { Field }

pub view PassageForm(piece_id: Text, suggested: Span) {
  // allow(unchecked-edit): It only adds, and its defaults are just a suggestion.
  <form
    class="card form-card"
    on.submit={
      added = await Server.passages.add(piece_id, form)
      form.reset()
      toasts.show("Added {added.size.with_noun("passage", "passages")}.")
    }
  >
    <div class="fields">
      <Field label="First bar" name="first" inputmode="numeric" value={suggested.first} required/>
      <Field label="Last bar" name="last" inputmode="numeric" value={suggested.last} required/>
      <Field
        label="Bars in each passage"
        name="size"
        inputmode="numeric"
        aria-describedby="size-hint"
      />
    </div>
    <small id="size-hint" class="muted">
      "Leave “Bars in each passage” blank to add these bars as one passage."
    </small>
    <footer><button class="primary">"Add passages"</button></footer>
  </form>
}
