// What the screens share.
import icons { Icon }
import ../../src/account
import ./sign_in { SignInAgain }

// Goes around every screen.
pub view Layout(children: view()) {
  <title>"If Enough of Us Go"</title>
  if Server.session_ended { <SignInAgain/> }

  // An invisible screen keeps its typing and its scroll position.
  <div class.signed-out={Server.session_ended}>children()</div>

  // The last title wins, and the screen's may be private.
  if Server.session_ended { <title>"Sign in again"</title> }
}

// Goes around the screens that need an account.
pub view Shell(children: view()) in Layout {
  live me = await Server.account.me()

  task live { await Server.follow_changes() }

  <div class="shell">
    <header>
      <a class="brand" href="/"><Icon name={icons.aperture}/>"If Enough of Us Go"</a>
      <nav>
        <a href="/">"Outings"</a>
        if @me.role is :admin { <a href="/people">"People"</a> }
        <a href="/account">"Account"</a>
      </nav>
      <button on.click={Server.sign_out("/")}>"Sign out"</button>
    </header>
    <main class="flow">children()</main>
  </div>
}

// Goes around the screens that need no account.
pub view Doorway(children: view()) in Layout { <main class="flow narrow">children()</main> }

// An input and its label. If what's typed is refused, Stet puts the reason after the label, inside
// the div.
pub view Field(label: Str, ...input) {<div><label>{label} <input .../></label></div>}
