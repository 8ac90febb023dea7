// What the screens share.
import icons { Icon }
import router
import widgets/dialog
import widgets/toasts
import ../../src/account
import ../../src/boards
import ./sign_in { SignInAgain }

// Goes around every screen.
pub view Layout(children: view()) {
  <title>"Bars Ahead of the Player"</title>
  if Server.session_ended { <SignInAgain/> }

  // An invisible screen keeps its typing and its scroll position.
  <div class.signed-out={Server.session_ended}>children()</div>
  <dialog.ConfirmDialog/>
  <toasts.ToastList/>

  // The last title wins, and the screen's may be private.
  if Server.session_ended { <title>"Sign in again"</title> }
}

// Goes around the screens that need no account.
pub view VisitorLayout(children: view()) in Layout { <main class="flow narrow">children()</main> }

// Goes around the screens that need an account.
pub view Shell(children: view()) in Layout {
  live name = await Server.account.my_name()
  live involvement = await Server.boards.my_parts()

  task live { await Server.follow_changes() }

  <button class="skip" on.click={Window.focus("content")}>"Skip to content"</button>
  <div class="shell">
    <header>
      // This icon has the six dots of a braille cell.
      <a class="brand" href="/"><Icon name={icons.grip_vertical}/>"Bars Ahead"</a>
      <nav aria-label="Main">
        if @involvement.is_musician {
          <NavLink to="/"><Icon name={icons.music}/>"My board"</NavLink>
          <NavLink to="/volunteers"><Icon name={icons.users}/>"Volunteers"</NavLink>
          <NavLink to="/calendar"><Icon name={icons.calendar}/>"Calendar"</NavLink>
        }
        if @involvement.is_volunteer {
          <NavLink to="/work" is_home={not @involvement.is_musician}>
            <Icon name={icons.list_checks}/>"Work"
          </NavLink>
        }
        <NavLink to="/account"><Icon name={icons.circle_user}/>"Account"</NavLink>
      </nav>
      <div class="row">
        <span class="muted wide-only">{@name}</span>
        <button class="ghost" on.click={Server.sign_out("/")}>"Sign out"</button>
      </div>
    </header>
    <main id="content" class="flow" tabindex="-1">children()</main>
  </div>
}

// `is_home` says that the home page shows this section too.
view NavLink(to: Href, is_home: Bool = false, children: view()) {
  live shown = router.segments().first() else ""
  live is_current = to.text() == "/{@shown}" or (is_home and @shown == "")

  <a href={to} aria-current={if @is_current { "page" }}>
    children()
  </a>
}

// An input and its label. If what's typed is refused, Stet puts the reason after the label, inside
// the div.
pub view Field(label: Str, ...input) {<div><label>{label} <input .../></label></div>}
