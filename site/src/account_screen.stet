// A user's own account.
import router
import ../../src/account
import ../../src/boards
import ../../src/notices
import ./layout { Field, Shell }

view AccountScreen() at "/account" in Shell {
  live is_staff = await Server.account.is_staff()
  live involvement = await Server.boards.my_parts()
  live wants_mail = await Server.notices.are_wanted()
  var is_changed = false

  <title>"Your account"</title>
  <header>
    <h1>"Your account"</h1>
    if @is_staff { <a class="button" href="/people">"People"</a> }
  </header>
  <label>
    <input
      type="checkbox"
      role="switch"
      checked={Server.notices.set_wanted.pending.last()?.args.is_wanted else @wants_mail}
      on.change={Server.notices.set_wanted(checked)}
    />
    "Email me when something needs my attention"
  </label>
  <form
    class="card form-card"
    on.submit={
      @is_changed = false
      await Server.account.change_password(form)
      form.reset()
      @is_changed = true
    }
  >
    <Field
      label="Current password"
      name="old_password"
      type="password"
      required
      autocomplete="current-password"
    />
    <Field
      label="New password"
      name="new_password"
      type="password"
      required
      autocomplete="new-password"
    />
    <button class="primary">"Change password"</button>
    <p role="status">
      if @is_changed { "Your password has been changed." }
    </p>
  </form>
  if not @involvement.is_musician {
    <section>
      <h2>"Do you learn music from braille?"</h2>
      <p>
        <button
          on.click={
            await Server.boards.start()
            router.push("/")
          }
        >
          "Start my own board"
        </button>
      </p>
    </section>
  }
}
