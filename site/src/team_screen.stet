// Where a musician invites volunteers, lets them in and removes them.
import browser { window }
import widgets/dialog
import widgets/toasts
import ../../src/team { Helper }
import ./layout { Field, Shell }

view TeamScreen() at "/volunteers" in Shell {
  live people = await Server.team.mine()

  <title>"Your volunteers"</title>
  <h1>"Your volunteers"</h1>
  if not @people.asking.is_empty() {
    <section>
      <h2>"Asking to help"</h2>
      <ul class="list">
        for person in @people.asking { <Request person={person}/> }
      </ul>
    </section>
  }
  <section tabindex="-1">
    <h2>"On your board"</h2>
    if @people.volunteers.size - @people.disabled_ids.size < 2 {
      <p>"You need at least two volunteers, since nobody proofreads their own transcription."</p>
    }
    if not @people.volunteers.is_empty() {
      <ul class="list">
        for person in @people.volunteers {
          <Volunteer person={person} is_disabled={@people.disabled_ids.has(person.id)}/>
        }
      </ul>
    }
  </section>
  <InvitationLink code={@people.invitation_code}/>
}

view Request(person: Helper) {
  <li>
    <About person={person}/>
    <span class="row">
      <button
        class="primary"
        on.click={
          await Server.team.let_in(person.id)
          toasts.show("{person.name} is now one of your volunteers.")
        }
      >
        "Let {person.name} in"
      </button>
      <button aria-label="Decline {person.name}" on.click={await Server.team.decline(person.id)}>
        "Decline"
      </button>
    </span>
  </li>
}

view Volunteer(person: Helper, is_disabled: Bool) {
  <li>
    <About person={person} is_disabled={is_disabled}/>
    <button
      class="ghost"
      aria-label="Remove {person.name}"
      on.click={
        detail = "Any passages that they hold will be free for others to claim."
        if await dialog.confirm(
          "Remove {person.name}?",
          detail,
          accept: "Yes, remove",
          is_destructive: true,
        ) {
          await Server.team.dismiss(person.id)
        }
      }
    >
      "Remove"
    </button>
  </li>
}

view About(person: Helper, is_disabled: Bool = false) {
  <div>
    <strong>{person.name}</strong>
    if is_disabled { " " <span class="badge danger">"Can't sign in"</span> }
    <small>{person.email}</small>
    if not person.message.is_blank() { <p class="note">{person.message}</p> }
  </div>
}

view InvitationLink(code: Str) {
  // The server draws this screen first, and doesn't know the address that she reached it by.
  var origin = ""
  task find_origin { @origin = window.location.origin }

  live link = "{@origin}/join/{code}"

  <section>
    <h2>"Your invitation link"</h2>
    <p>
      "Send this to transcribers and proofreaders. They see only your name until you let them in."
    </p>
    <Field label="Link" readonly value={@link}/>
    <div class="row">
      <button
        on.click={
          is_copied = await Clipboard.write(@link)
          toasts.show(
            if is_copied { "The link is copied." } else { "Please copy it from the field." }
          )
        }
      >
        "Copy the link"
      </button>
      <button
        class="ghost"
        on.click={
          detail = "The old one will stop working. Your volunteers will stay."
          if await dialog.confirm("Replace your link?", detail, accept: "Yes, replace") {
            await Server.team.replace_link()
          }
        }
      >
        "Replace the link"
      </button>
    </div>
  </section>
}
