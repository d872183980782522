// The frames that go around the screens.
import avatar { Avatar }
import drafts
import icons { Icon }
import router
import widgets/dialog
import widgets/toasts
import ../../src/account
import ../../src/reports
import ./sign_in { SignInAgain }

// Goes around every screen.
pub view Layout(children: view()) {
  <title>"First Weeks"</title>
  if Server.session_ended { <SignInAgain/> }

  // An invisible screen keeps its typing and its scroll position.
  <div class.signed-out={Server.session_ended}>children()</div>

  // The last title wins, and the screen's may be private.
  if Server.session_ended { <title>"Sign in again"</title> }
}

// Goes around the screens that a visitor can reach.
pub view Doorway(children: view()) in Layout { <Centered>children()</Centered> }

pub view Centered(children: view()) {
  <main class="flow narrow doorway">
    <hgroup>
      <Brand/>
      <p>"Everything a new hire needs to know, a few minutes at a time."</p>
    </hgroup>
    children()
  </main>
}

// Goes around the screens that need an account.
pub view Shell(children: view()) in Layout {
  live me = await Server.account.me()

  task live { await Server.follow_changes() }

  <div class="shell">
    <header>
      <Brand/>
      <nav>
        if @me.role is :coordinator {
          <NavLink to="hires"><Icon name={icons.sprout}/>"Hires"</NavLink>
          <LateLink/>
        }
        if @me.role is :hire {
          <NavLink to="today"><Icon name={icons.sun}/>"Today"</NavLink>
          <NavLink to="plan"><Icon name={icons.calendar_days}/>"My plan"</NavLink>
        } else {
          <NavLink to="posts"><Icon name={icons.newspaper}/>"Posts"</NavLink>
        }
        if @me.role is :coordinator {
          <NavLink to="teams"><Icon name={icons.group}/>"Teams"</NavLink>
          <NavLink to="people"><Icon name={icons.users}/>"People"</NavLink>
        }
      </nav>
      <div class="row">
        <a class="account-link" href="/account" aria-label="Your account">
          <Avatar name={@me.name}/>
          <span class="wide-only">{@me.name}</span>
        </a>
        <button class="ghost small" on.click={Server.sign_out("/")}>"Sign out"</button>
      </div>
    </header>
    <main class="flow">
      children()
      <drafts.UnsavedDrafts/>
    </main>
  </div>
  <dialog.ConfirmDialog/>
  <toasts.ToastList/>
}

view Brand() {
  <a class="brand" href="/"><Icon name={icons.droplets}/>"First Weeks"</a>
}

view NavLink(to: Str, children: view()) {
  <a href="/{to}" aria-current={if router.segments().first() == to { "page" }}>
    children()
  </a>
}

view LateLink() {
  live count = Server.reports.late_post_count()

  <NavLink to="late">
    <Icon name={icons.clock_alert}/>
    "Late posts"
    if @count is some(late) and late > 0 { <span class="badge warning">"{late}"</span> }
  </NavLink>
}

// An input and its label. If what's typed is refused, Stet puts the reason after the label, inside
// the div.
pub view Field(label: Str, ...input) {<div><label>{label} <input .../></label></div>}

pub view FormButtons(accept: Str, on.cancel) {
  <footer>
    <button type="button" on.click={on.cancel()}>"Cancel"</button>
    <button class="primary">{accept}</button>
  </footer>
}
