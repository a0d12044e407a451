// What the screens share.
import avatar { Avatar }
import icons { Icon }
import locale
import router
import widgets/dialog
import widgets/menus
import widgets/toasts
import ../../src/account
import ./isolated { Isolated }
import ./sign_in { SignInAgain }

// Goes around every screen.
view Layout(children: view()) {
  <title>"Check-ins"</title>
  if Server.session_ended { <SignInAgain/> }

  // An invisible screen keeps its typing and its scroll position.
  <div class.signed-out={Server.session_ended}>children()</div>

  // The last title wins, and the screen's may be private.
  if Server.session_ended { <title>"Sign in again"</title> }
}

// Goes around the screens that a visitor may see.
pub view Porch(children: view()) in Layout {
  <main class="flow narrow porch">children()</main>
}

// Goes around the screens that need an account.
pub view Shell(children: view()) in Layout {
  live me = await Server.account.me()

  task live { await Server.follow_changes() }

  // A newcomer's days follow their device, until they choose otherwise.
  task adopt_zone {
    run while @me.zone is none

    await Server.account.set_zone(locale.zone_name() else "UTC")
  }

  <div class="shell">
    <header>
      <a class="brand" href="/"><Icon name={icons.sunrise}/>"Check-ins"</a>
      <nav>
        <a href="/" aria-current={current("")}><Icon name={icons.list_checks}/>"Today"</a>
        <a href="/team" aria-current={current("team")}><Icon name={icons.users}/>"Team"</a>
        <a href="/journal" aria-current={current("journal")}>
          <Icon name={icons.calendar_days}/>"Journal"
        </a>
        if @me.is_lead {
          <a href="/waits" aria-current={current("waits")}><Icon name={icons.workflow}/>"Waits"</a>
          <a href="/people" aria-current={current("people")}>
            <Icon name={icons.user_cog}/>"People"
          </a>
        }
      </nav>
      <div class="row"><AccountMenu name={@me.name}/></div>
    </header>
    <main class="flow">children()</main>
  </div>
  <dialog.ConfirmDialog/>
  <toasts.ToastList/>
}

fn current(section: Str) -> Literal? {
  if (router.segments().first() else "") == section { "page" } else { none }
}

view AccountMenu(name: Str) {
  <menus.Menu aria-label="Your account" class="ghost">
    view label() {
      <Avatar name={name}/> <span class="wide-only"><Isolated text={name}/></span>
    }
    <menus.MenuLink href="/account">"Settings"</menus.MenuLink>
    <menus.MenuItem on.click={Server.sign_out("/")}>"Sign out"</menus.MenuItem>
  </menus.Menu>
}

// An input and its label. If what's typed is refused, Stet puts the reason after the label, inside
// the div.
pub view Field(label: Str, ...input) {<div><label>{label} <input .../></label></div>}
