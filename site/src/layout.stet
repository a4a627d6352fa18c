// What the screens share.
import avatar { Avatar }
import drafts
import icons { Icon }
import widgets/dialog
import widgets/menus
import widgets/toasts
import ../../src/account
import ./sign_in { SignInAgain }

const app_name = "Where the Reading Stumbles"

// Goes around every screen.
pub view Layout(children: view()) {
  <title>{app_name}</title>
  if Server.session_ended { <SignInAgain/> }

  // An invisible screen keeps its typing and its scroll position.
  <div class.signed-out={Server.session_ended}>children()</div>
  <dialog.ConfirmDialog/>
  <toasts.ToastList/>

  // The last title wins, and the screen's may be private.
  if Server.session_ended { <title>"Sign in again"</title> }
}

// Goes around the screens that a visitor can see.
pub view VisitorLayout(children: view()) in Layout { <Doorway>children()</Doorway> }

pub view Doorway(children: view()) {
  <main class="flow narrow doorway">
    <div class="doorway-title">
      <Icon name={icons.scroll_text}/>
      <strong>{app_name}</strong>
      <p class="muted">
        "Everyone who hears her practice marks the words she missed, and she learns which verses are most worth repeating."
      </p>
      <div class="words" dir="rtl" aria-hidden="true">
        <span class="word cleared">"בְּרֵאשִׁית"</span>
        <span class="word">"בָּרָא"</span>
        <span class="word shade-2" data-slips="2">"אֱלֹהִים"</span>
      </div>
    </div>
    children()
  </main>
}

// Goes around the screens that need an account.
pub view Shell(children: view()) in Layout {
  live name = await Server.account.my_name()

  task live { await Server.follow_changes() }

  <div class="shell">
    <header>
      <a class="brand" href="/"><Icon name={icons.scroll_text}/>{app_name}</a>
      <div class="row end">
        <menus.Menu class="ghost" aria-label="Your account">
          view label() {
            <Avatar name={@name}/><span class="wide-only">{@name}</span>
          }
          <menus.MenuLink href="/">"Your readings"</menus.MenuLink>
          <menus.MenuLink href="/account">"Change your password"</menus.MenuLink>
          <menus.MenuItem on.click={Server.sign_out("/")}>"Sign out"</menus.MenuItem>
        </menus.Menu>
      </div>
    </header>
    <main class="flow">
      <drafts.UnsavedDrafts/>
      children()
    </main>
  </div>
}

// An input and its label. If what's typed is refused, Stet puts the reason after the label, inside
// the div.
pub view Field(label: Str, ...input) {<div><label>{label} <input .../></label></div>}
