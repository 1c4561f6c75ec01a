// What the screens share.
import avatar { Avatar }
import drafts
import icons { Icon }
import router
import widgets/dialog
import widgets/toasts
import widgets/tooltips
import ../../src/account
import ./out_of_date { OutOfDate }
import ./sign_in { SignInAgain }

// Goes around every screen, including the sign-in form.
pub view Layout(children: view()) {
  <title>"A Pass and a Spare"</title>
  if Server.session_ended { <SignInAgain/> }

  // An invisible screen keeps its typing and its scroll position.
  <div class.signed-out={Server.session_ended}>children()</div>
  <dialog.ConfirmDialog/>
  <toasts.ToastList/>
  <tooltips.Tooltips/>

  // The last title wins, and the screen's may be private.
  if Server.session_ended { <title>"Sign in again"</title> }
}

// Goes around the screens that need no account.
pub view Lobby(children: view()) in Layout { <Masthead>children()</Masthead> }

// A narrow column under the app's name.
pub view Masthead(children: view()) {
  <main class="flow narrow lobby">
    <hgroup>
      <Icon name={icons.satellite_dish}/>
      <p class="lobby-name">"A Pass and a Spare"</p>
      <p>"A main contact and a backup for every avoidance command."</p>
    </hgroup>
    children()
  </main>
}

// Goes around the screens that need one.
pub view Shell(children: view()) in Layout {
  live me = await Server.account.me()
  live section = Text(router.segments().first() else "")

  task live { await Server.follow_changes() }

  <div class="shell">
    <header>
      <a class="brand" href="/"><Icon name={icons.satellite_dish}/>"A Pass and a Spare"</a>
      <nav>
        <a href="/" aria-current={if @section is "" | "new" | "commands" { "page" }}>
          <Icon name={icons.satellite}/>"Book"
        </a>
        <a href="/stations" aria-current={if @section == "stations" { "page" }}>
          <Icon name={icons.radio_tower}/>"Stations"
        </a>
        if @me.is_coordinator {
          <a href="/people" aria-current={if @section == "people" { "page" }}>
            <Icon name={icons.users}/>"People"
          </a>
        }
      </nav>
      <div class="row">
        <a href="/account" aria-label="Your account" data-tip={@me.name}>
          <Avatar name={@me.name}/>
        </a>
        <button class="ghost small" on.click={Server.sign_out("/")}>"Sign out"</button>
      </div>
    </header>
    <OutOfDate/>
    <div class="unsaved"><drafts.UnsavedDrafts/></div>
    children()
  </div>
}

// An input and its label. If what's typed is refused, Stet puts the reason after the label, inside
// the div.
pub view Field(label: Str, ...input) {<div><label>{label} <input .../></label></div>}
