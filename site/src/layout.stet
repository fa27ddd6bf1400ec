// What the screens share.
import avatar { Avatar }
import icons { Icon }
import router
import widgets/dialog
import widgets/menus
import widgets/toasts
import ../../src/account
import ./sign_in { SignInAgain }

// Goes around every screen.
pub view Layout(children: view()) {
  <title>"Camera Club"</title>
  if Server.session_ended { <SignInAgain/> }

  // An invisible screen keeps its typing and its scroll position.
  <div class.signed-out={Server.session_ended}>children()</div>
  <dialog.ConfirmDialog/>
  <toasts.ToastList/>

  // The last title wins, and the screen's may be private.
  if Server.session_ended { <title>"Sign in again"</title> }
}

// Goes around the screens that need no account.
pub view Lobby(children: view()) in Layout { <main class="flow narrow">children()</main> }

// Goes around the screens that need one.
pub view Shell(children: view()) in Layout {
  live me = await Server.account.me()

  task live { await Server.follow_changes() }

  <div class="shell">
    <header>
      <a class="brand" href="/"><Icon name={icons.aperture}/>"Camera Club"</a>
      if @me.role is :member | :secretary { <Navigation me={@me}/> }
      <AccountMenu me={@me}/>
    </header>
    <main class="flow">children()</main>
  </div>
}

// A judge has none, since their home lists all that they can open.
view Navigation(me: account.Me) {
  <nav>
    <NavLink to="/"><Icon name={icons.house}/> "Home"</NavLink>
    <NavLink to="/meetings"><Icon name={icons.calendar_days}/> "Meetings"</NavLink>
    <NavLink to="/standings"><Icon name={icons.trophy}/> "Standings"</NavLink>
    <NavLink to="/members/{me.id}"><Icon name={icons.images}/> "My prints"</NavLink>
    <NavLink to="/grades"><Icon name={icons.film}/> "Grades"</NavLink>
    if me.role is :secretary {
      // A phone has room for this only in the account menu.
      <NavLink to="/people" class="wide-only"><Icon name={icons.users}/> "People"</NavLink>
    }
  </nav>
}

view NavLink(to: Href, children: view(), ...a) {
  live path = "/{router.segments().join("/")}"
  live is_here = @path == "{to}" or @path.starts_with("{to}/")

  <a href={to} aria-current={if @is_here { "page" }} ...>
    children()
  </a>
}

view AccountMenu(me: account.Me) {
  <menus.Menu class="ghost end" aria-label="Account menu">
    view label() {
      <Avatar name={me.name}/>
      <span class="wide-only">{me.name}</span>
    }
    if me.role is :secretary { <menus.MenuLink href="/people">"People"</menus.MenuLink> }
    <menus.MenuLink href="/account">"Your account"</menus.MenuLink>
    // This waits for unfinished saves itself, and holds even if the tab is closed meanwhile.
    <menus.MenuItem on.click={Server.sign_out("/")}>"Sign out"</menus.MenuItem>
  </menus.Menu>
}

// An input and its label. If what's typed is refused, Stet puts the reason after the label, inside
// the div.
pub view Field(label: Str, ...input) {<div><label>{label} <input .../></label></div>}
