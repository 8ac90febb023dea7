// What a musician's invitation link opens.
import ../../src/team
import ./layout { Shell }

view JoinScreen(code: Text) at "/join/{code}" in Shell {
  live invitation = await Server.team.invitation(code)
  live musician = @invitation.musician

  <title>"Volunteer for {@musician}"</title>
  <h1>"Volunteer for {@musician}"</h1>
  <p role="status">
    match @invitation.standing {
      :stranger => "{@musician} will see your name, your email address and what you write here."
      :asking => "You've asked to help. You'll see the work once {@musician} lets you in."
      :volunteer => "You're one of {@musician}'s volunteers."
      :musician => "This is your own invitation link. Send it to people who might help you."
    }
  </p>
  if @invitation.standing == :stranger {
    <form class="card form-card" on.submit={await Server.team.ask(code, form)}>
      <label>"A few words about yourself" <textarea name="message" rows="3"></textarea></label>
      <footer><button class="primary">"Ask to help"</button></footer>
    </form>
  } else if @invitation.standing == :volunteer {
    <p><a class="button primary" href="/work">"See the work"</a></p>
  }
}
