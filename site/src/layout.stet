// What every screen shares, whether or not someone is signed in.
import icons { Icon }
import ./sign_in { SignInAgain }

pub view Layout(children: view()) {
  <title>"Session Windows"</title>
  if Server.session_ended { <SignInAgain/> }

  // An invisible screen keeps its typing and its scroll position.
  <div class.signed-out={Server.session_ended}>children()</div>

  // The last title wins, and the screen's may be private.
  if Server.session_ended { <title>"Sign in again"</title> }
}

// The frame for what a visitor can reach, such as the sign-in form.
pub view Lobby(children: view()) {
  <main class="lobby">
    <header>
      <p class="lobby-name"><Icon name={icons.calendar_range}/>"Session Windows"</p>
      <p class="muted">"The days when you can come back for your study's next session."</p>
    </header>
    children()
  </main>
}

// An input and its label. If what's typed is refused, Stet puts the reason after the label, inside
// the div.
pub view Field(label: Str, hint: Str = "", ...input) {
  <div>
    <label>
      {label}
      <input aria-label={label} aria-description={if not hint.is_empty() { hint }} .../>
      if not hint.is_empty() { <small>{hint}</small> }
    </label>
  </div>
}
