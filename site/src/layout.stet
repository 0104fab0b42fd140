// What the screens share.
import avatar { Avatar }
import icons { Icon }
import router
import widgets/dialog
import widgets/toasts
import widgets/tooltips
import ../../src/account
import ./sign_in { SignInAgain }

// Goes around every screen.
pub view Layout(children: view()) {
  <title>"Wood Treatment Calendar"</title>
  if Server.session_ended { <SignInAgain/> }

  // An invisible screen keeps its typing and its scroll position.
  <div class.signed-out={Server.session_ended}>children()</div>

  // The last title wins, and the screen's may be private.
  if Server.session_ended { <title>"Sign in again"</title> }
}

// Goes around the screens that a visitor may open.
pub view Doorway(children: view()) in Layout { <main class="flow narrow">children()</main> }

// Goes around the screens that need an account.
pub view Shell(children: view()) in Layout {
  live me = await Server.account.me()

  task live { await Server.follow_changes() }

  <div class="shell">
    <header>
      <a class="brand" href="/"><Icon name={icons.waves}/>"Wood Treatment Calendar"</a>
      <nav>
        <NavLink section="tanks" href="/"><Icon name={icons.cylinder}/>"Tanks"</NavLink>
        <NavLink section="calendar" href="/calendar">
          <Icon name={icons.calendar_days}/>"Calendar"
        </NavLink>
        <NavLink section="objects" href="/objects"><Icon name={icons.boxes}/>"Objects"</NavLink>
        <NavLink section="weigh" href="/weigh"><Icon name={icons.scale}/>"Weigh"</NavLink>
        if @me.is_conservator {
          <NavLink section="people" href="/people"><Icon name={icons.users}/>"People"</NavLink>
        }
      </nav>
      <a class="row me" href="/account" aria-label="Your account">
        <Avatar name={@me.name}/>
        <span class="wide-only">{@me.name}</span>
      </a>
    </header>
    <main class="flow">children()</main>
  </div>
  <div class="question"><dialog.ConfirmDialog/></div>
  <toasts.ToastList/>
  <tooltips.Tooltips/>
}

// `section` is the first part of the addresses that this link stands for.
view NavLink(section: Str, children: view(), ...a) {
  live current = router.segments().first() else "tanks"

  <a aria-current={if @current == section { "page" }} ...>
    children()
  </a>
}

// An input and its label. If what's typed is refused, Stet puts the reason after the label, inside
// the div.
pub view Field(label: Str, hint: Str = "", ...input) {
  <div>
    <label>{label} <input .../></label>
    if not hint.is_empty() { <small class="muted">{hint}</small> }
  </div>
}

// The buttons at the end of a dialog's form.
pub view FormButtons(label: Str, on.cancel) {
  <footer>
    <button class="primary">{label}</button>
    <button type="button" on.click={on.cancel()}>"Cancel"</button>
  </footer>
}
