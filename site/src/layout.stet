// What the screens share.
import avatar { Avatar }
import icons { Icon }
import router
import widgets/dialog
import widgets/menus
import widgets/toasts
import widgets/tooltips
import ../../src/account { Me }
import ./sign_in { SignInAgain }

// Goes around every screen, including those that need no account.
pub view Layout(children: view()) {
  <title>"If Necessary"</title>
  if Server.session_ended { <SignInAgain/> }

  // An invisible screen keeps its typing and its scroll position.
  <div class.signed-out={Server.session_ended}>
    children()
    <dialog.ConfirmDialog/>
    <toasts.ToastList/>
    <tooltips.Tooltips/>
  </div>

  // The last title wins, and the screen's may be private.
  if Server.session_ended { <title>"Sign in again"</title> }
}

// Goes around the screens that aren't about one series.
pub view Office(children: view()) in Layout {
  live me = await Server.account.me()
  live section = router.segments().first() else ""

  <Frame me={@me}>
    view links() {
      <NavLink href="/" is_current={@section == ""}>
        <Icon name={icons.trophy}/>
        "Series"
      </NavLink>
      if @me.may.has(:produce) {
        <NavLink href="/people" is_current={@section == "people"}>
          <Icon name={icons.users}/>
          "People"
        </NavLink>
      }
    }
    children()
  </Frame>
}

// The bar along the top, and the screen under it.
pub view Frame(me: Me, links: view(), children: view()) {
  // Shows what the rest of the crew has done meanwhile.
  task live { await Server.follow_changes() }

  <div class="shell">
    <header>
      <a class="brand" href="/"><Icon name={icons.radio}/>"If Necessary"</a>
      <nav>links()</nav>
      <div class="row"><AccountMenu me={me}/></div>
    </header>
    <main class="flow">children()</main>
  </div>
}

pub view NavLink(is_current: Bool, children: view(), ...a) {
  <a aria-current={if is_current { "page" }} ...>
    children()
  </a>
}

view AccountMenu(me: Me) {
  <menus.Menu aria-label="Your menu" class="ghost">
    view label() {
      <Avatar name={me.name}/>
      <span class="name">{me.name}</span>
      <span class="badge role">{me.role.title}</span>
    }
    <menus.MenuLink href="/">"All series"</menus.MenuLink>
    if me.may.has(:produce) { <menus.MenuLink href="/people">"People"</menus.MenuLink> }
    <menus.MenuLink href="/account">"Your account"</menus.MenuLink>
    <menus.MenuItem on.click={Server.sign_out("/")}>"Sign out"</menus.MenuItem>
  </menus.Menu>
}

// An input and its label. If what's typed is refused, Stet puts the reason after the label, inside
// the div.
pub view Field(label: Str, ...input) {<div><label>{label} <input .../></label></div>}

// A dialog whose heading is also its name for screen readers. Closing it discards what's been typed
// in it, so it's the kind that a click outside doesn't close.
pub view Modal(title: Str, on.close, children: view()) {
  <dialog.AlertDialog aria-label={title} on.close={on.close()}>
    <div class="stack">
      <h2>{title}</h2>
      children()
    </div>
  </dialog.AlertDialog>
}

pub view FormButtons(submit: Str, on.cancel) {
  <footer>
    <button type="button" on.click={on.cancel()}>"Cancel"</button>
    <button class="primary">{submit}</button>
  </footer>
}
