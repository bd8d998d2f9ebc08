// What the screens share.
import icons { Icon }
import ./sign_in { SignInAgain }

// Goes around every screen.
pub view Layout(children: view()) {
  <title>"Still Switched Off"</title>
  if Server.session_ended { <SignInAgain/> }

  // An invisible screen keeps its typing and its scroll position.
  <div class.signed-out={Server.session_ended}>children()</div>

  // The last title wins, and the screen's may be private.
  if Server.session_ended { <title>"Sign in again"</title> }
}

// Goes around the screens that someone may see before they've signed in.
pub view Entrance(children: view()) {
  <main class="flow entrance">
    <hgroup>
      <Icon name={icons.toggle_left}/>
      <p class="entrance-name">"Still Switched Off"</p>
      <p>"The checkout team's workarounds, and which have outlived their reasons."</p>
    </hgroup>
    children()
  </main>
}

// An input and its label. If what's typed is refused, Stet puts the reason after the label, inside
// the div.
pub view Field(label: Str, ...input) {<div><label>{label} <input .../></label></div>}
