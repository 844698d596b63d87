// What the screens share.
import avatar { Avatar }
import icons { Icon }
import router
import widgets/dialog
import widgets/menus
import widgets/toasts
import widgets/tooltips
import ../../src/account
import ../../src/hall
import ./cancel_views { CancellationNotices }
import ./sign_in { SignInAgain }

// Goes around every screen, including the sign-in form.
pub view Layout(children: view()) {
  <title>"Hall calendar"</title>
  if Server.session_ended { <SignInAgain/> }

  // An invisible screen keeps its typing and its scroll position.
  <div class.signed-out={Server.session_ended}>children()</div>

  // The last title wins, and the screen's may be private.
  if Server.session_ended { <title>"Sign in again"</title> }
}

// Goes around the screens that a visitor can see.
pub view Porch(children: view()) in Layout { <main class="flow narrow">children()</main> }

// Goes around the screens that need an account.
pub view Shell(children: view()) in Layout {
  live settings = await Server.hall.settings()
  live name = await Server.account.my_name()
  live is_keeper = await Server.account.is_keeper()

  task live { await Server.follow_changes() }

  <div class="shell">
    <header>
      <a class="brand" href="/"><Icon name={icons.map}/><span>{@settings.name}</span></a>
      <nav>
        <NavLink href="/" screens={[""]}><Icon name={icons.clock}/>"Day"</NavLink>
        <NavLink href="/week" screens={["week"]}><Icon name={icons.calendar_days}/>"Week"</NavLink>
        <NavLink href="/find" screens={["find"]}><Icon name={icons.search}/>"Find a room"</NavLink>
        <NavLink href="/bookings" screens={["bookings"]}>
          <Icon name={icons.list}/>"Bookings"
        </NavLink>
        <NavLink href="/plan" screens={["plan"]}>
          <Icon name={icons.pencil_ruler}/>"Floor plan"
        </NavLink>
      </nav>
      <AccountMenu name={@name} is_keeper={@is_keeper}/>
    </header>
    <main class="flow"><CancellationNotices/> children()</main>
  </div>
  <dialog.ConfirmDialog/>
  <toasts.ToastList/>
  <tooltips.Tooltips/>
}

// `screens` has the first segment of each path at which this link is the current one.
view NavLink(screens: [Str], children: view(), ...a) {
  live is_current = screens.has(router.segments().first() else "")

  <a aria-current={if @is_current { "page" }} ...>
    children()
  </a>
}

view AccountMenu(name: Str, is_keeper: Bool) {
  <div class="row">
    <menus.Menu aria-label="Menu" class="ghost">
      view label() {
        <Avatar name={name}/>
        <span class="account-name">{name}</span>
        <Icon name={icons.chevron_down}/>
      }
      if is_keeper {
        <menus.MenuLink href="/settings">"Hall settings"</menus.MenuLink>
        <menus.MenuLink href="/people">"People"</menus.MenuLink>
      }
      <menus.MenuLink href="/account">"Your account"</menus.MenuLink>
      <menus.MenuItem on.click={Server.sign_out("/")}>"Sign out"</menus.MenuItem>
    </menus.Menu>
  </div>
}

// An input and its label. If what's typed is refused, Stet puts the reason after the label, inside
// the div.
pub view Field(label: Str, ...input) {<div><label>{label} <input .../></label></div>}
