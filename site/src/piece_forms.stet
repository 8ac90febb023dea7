// The screens where a musician adds a piece and edits one.
import calls
import editing { Draft }
import router
import widgets/dialog
import widgets/toasts
import ../../src/boards
import ../../src/pieces { Details }
import ./layout { Field, Shell }

view NewPiece() at "/new-piece" in Shell {
  var draft = Draft<Details>.blank()

  <title>"Add a piece"</title>
  <h1>"Add a piece"</h1>
  <form
    class="card form-card"
    edits={edit @draft}
    key={1}
    on.submit={
      id = await Server.pieces.add(form)
      form.reset()
      router.push("/pieces/{id}")
    }
  >
    <DetailsFields details={edit @draft}>
      <Field label="Learned through bar" name="place" inputmode="numeric" value="0" required/>
    </DetailsFields>
    <footer><button class="primary">"Add the piece"</button></footer>
  </form>
}

view EditPiece(id: Text) at "/pieces/{id}/edit" in Shell {
  live details = await Server.pieces.to_edit(id)
  live contents = await Server.pieces.contents(id)
  live decision = calls.deciding_on(@details)
  var draft = Draft.of(@details)

  fn remove() {
    title = @details.title

    // allow(unchecked-edit): Only changes after her press count, so it's taken before she's asked.
    contents_at_press = calls.Seen.of(@contents)
    detail = "Its passages and their history go with it. This can't be undone."
    if await dialog.confirm("Remove {title}?", detail, accept: "Remove", is_destructive: true) {
      await Server.pieces.remove(id, @decision.seen, contents_at_press)
      router.push("/")
      toasts.show("{title} has been removed.")
    }
  }

  <title>"Edit {@details.title}"</title>
  <h1>"Edit {@details.title}"</h1>
  <form
    class="card form-card"
    edits={edit @draft}
    key={id}
    on.submit={
      await Server.pieces.update(id, form)
      router.push("/pieces/{id}")
    }
  >
    <DetailsFields details={edit @draft}/>
    <footer>
      <button class="primary">"Save"</button>
      <button type="button" on.click={router.push("/pieces/{id}")}>"Cancel"</button>
      <button type="button" class="ghost end" on.click={await remove()}>"Remove this piece"</button>
    </footer>
  </form>
}

// The children are more fields for the row of numbers.
view DetailsFields(edit details: Draft<Details>, children: view()) {
  <div class="fields">
    <Field label="Title" value={edit @details.title} required/>
    <Field label="Composer" value={edit @details.composer}/>
  </div>
  <div class="fields">
    <Field label="Length in bars" inputmode="numeric" value={edit @details.bar_count} required/>
    <Field label="Pace in bars a day" inputmode="numeric" value={edit @details.pace} required/>
    children()
  </div>
  <div>
    <label>
      "Instructions for volunteers"
      <textarea
        rows="3"
        aria-describedby="instructions-hint"
        value={edit @details.instructions}
      ></textarea>
    </label>
    <small id="instructions-hint" class="muted">
      "Say which edition to use, how you like it laid out, and where to send the braille."
    </small>
  </div>
  <label>
    <input type="checkbox" checked={edit @details.is_for_later}/>
    "I'm keeping this piece for later"
  </label>
}
