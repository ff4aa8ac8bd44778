// What the screens share.
import avatar { Avatar }
import icons { Icon }
import router
import widgets/dialog
import widgets/menus
import widgets/toasts
import ../../src/account { Me }
import ../../src/pulse
import ./connection { Listen, LostNotice }
import ./sign_in { SignInAgain }

// Goes around every screen, including the sign-in form.
pub view Layout(children: view()) {
  <title>"Cover While I'm Away"</title>
  if Server.session_ended { <SignInAgain/> }

  // An invisible screen keeps its typing and its scroll position.
  <div class.signed-out={Server.session_ended}>children()</div>

  // The last title wins, and the screen's may be private.
  if Server.session_ended { <title>"Sign in again"</title> }
}

// Goes around the screens that need an account.
pub view Shell(children: view()) in Layout {
  live me = await Server.account.me()
  live beat = await Server.pulse.beat()

  task live { await Server.follow_changes() }

  <div class="shell">
    <header>
      <a class="brand" href="/"><Icon name={icons.umbrella}/>"Cover"</a>
      if @me.is_on_team { <Sections me={@me}/> }
      <div class="row end"><AccountMenu me={@me}/></div>
    </header>
    <div class="screen">
      <Listen beat={@beat}/>
      <LostNotice/>
      children()
    </div>
  </div>
  <dialog.ConfirmDialog/>
  <toasts.ToastList/>
}

view Sections(me: Me) {
  live current = router.segments().first() else "conversations"

  <nav>
    <a href="/" aria-current={if @current == "conversations" { "page" }}>
      <Icon name={icons.inbox}/>"Conversations"
    </a>
    <a href="/absences/{me.id}" aria-current={if @current == "absences" { "page" }}>
      <Icon name={icons.plane}/>"Absences"
    </a>
    <a href="/team" aria-current={if @current == "team" { "page" }}>
      <Icon name={icons.calendar_range}/>"Team"
    </a>
    if me.is_admin {
      <a href="/people" aria-current={if @current == "people" { "page" }}>
        <Icon name={icons.users}/>"People"
      </a>
    }
  </nav>
}

view AccountMenu(me: Me) {
  <menus.Menu class="ghost" aria-label="Account menu">
    view label() {
      <Avatar name={me.name}/>
      <span class="wide-only">{me.name}</span>
    }
    <menus.MenuLink href="/account">"Your account"</menus.MenuLink>
    <menus.MenuItem on.click={Server.sign_out("/")}>"Sign out"</menus.MenuItem>
  </menus.Menu>
}

// An input and its label. If what's typed is refused, Stet puts the reason after the label, inside
// the div.
pub view Field(label: Str, ...input) {<div><label>{label} <input .../></label></div>}
