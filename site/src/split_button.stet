// Where a musician splits a passage in two.
import calls { Seen }
import router
import widgets/dialog
import widgets/toasts
import ../../src/boards { PassageStory }
import ../../src/passages
import ./layout { Field }

pub view SplitButton(story: PassageStory) {
  live bars = story.passage.bars
  live heading = "Split {@bars.full_name(story.details.title)}"

  // The passage's revision when she opened the form. The form stays open if the passage is claimed
  // meanwhile, so that she hears why it's refused.
  var opened_at: Int? = none

  fn split(revision: Int, bar: Int) {
    piece_id = story.piece_id

    // allow(unchecked-edit): Only changes after she opened the form count, and they all do.
    (first, second) = await Server.passages.split(story.passage.id, Seen.of(revision), bar)
    router.push("/pieces/{piece_id}")
    toasts.show("Split into {first.words()} and {second.words()}.")
  }

  if story.may_split {
    <button on.click={@opened_at = story.passage.revision}>"Split this passage"</button>
  }
  if @opened_at is some(revision) {
    <dialog.AlertDialog class="move-dialog" aria-label={@heading} on.close={@opened_at = none}>
      <form on.submit={await split(revision, form)}>
        <h2>{@heading}</h2>
        <p id="split-hint">
          "Each part can then be claimed by itself. "
          "The second can start at any bar from {@bars.first + 1} to {@bars.last}."
        </p>
        <Field
          label="The second part starts at bar"
          name="bar"
          inputmode="numeric"
          aria-describedby="split-hint"
          required
          autofocus
        />
        <footer>
          <button type="button" on.click={@opened_at = none}>"Cancel"</button>
          <button class="primary">"Split"</button>
        </footer>
      </form>
    </dialog.AlertDialog>
  }
}
