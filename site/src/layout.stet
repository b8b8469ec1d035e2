// What the screens share.
import avatar { Avatar }
import icons { Icon }
import router
import widgets/dialog
import widgets/toasts
import ../../src/account
import ./sign_in { SignInAgain }

// Goes around every screen, including the sign-in form.
pub view Layout(children: view()) {
  <title>"Are the Worms Hungry?"</title>
  if Server.session_ended { <SignInAgain/> }

  // An invisible screen keeps its typing and its scroll position.
  <div class.signed-out={Server.session_ended}>children()</div>
  <toasts.ToastList/>
  <dialog.ConfirmDialog/>

  // The last title wins, and the screen's may be private.
  if Server.session_ended { <title>"Sign in again"</title> }
}

// Goes around the screens that need an account.
pub view Shell(children: view()) in Layout {
  live profile = await Server.account.profile()

  // Shows what the rest of the house has done meanwhile.
  task live { await Server.follow_changes() }

  <div class="shell">
    <header>
      <a class="brand" href="/"><Icon name={icons.worm}/>"Are the Worms Hungry?"</a>
      <nav>
        <NavLink to="/" section="" icon={icons.layout_grid} label="Board"/>
        <NavLink to="/check" section="check" icon={icons.eye} label="Lid check"/>
        <NavLink to="/history" section="history" icon={icons.chart_column} label="History"/>
        if @profile.is_keeper {
          <NavLink to="/keeper" section="keeper" icon={icons.shovel} label="Keeper"/>
          <NavLink to="/people" section="people" icon={icons.users} label="People"/>
        }
      </nav>
      <a class="row account-link" href="/account" aria-label="Your account">
        <Avatar name={@profile.name}/>
        <span class="wide-only">{@profile.name}</span>
      </a>
    </header>
    children()
  </div>
}

view NavLink(to: Href, section: Str, icon: icons.Drawing, label: Str) {
  live is_current = (router.segments().first() else "") == section

  <a href={to} aria-current={if @is_current { "page" }}>
    <Icon name={icon}/>{label}
  </a>
}

// An input and its label. If what's typed is refused, Stet puts the reason after the label, inside
// the div.
pub view Field(label: Str, ...input) {<div><label>{label} <input .../></label></div>}

// Goes around a form that edits something saved. A page puts unsaved typing back by itself, where
// it would pass for what's saved. `data-never-store` stops that after a reload, and a new key stops
// it after another screen.
pub view ShowsSaved(children: view()) {
  var opened_at = Clock.now()

  <div class="shows-saved" key={@opened_at} data-never-store="">children()</div>
}
