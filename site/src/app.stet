// The page. Each screen is a view with an address. To add one, write it in a file of its own and
// import that file here.
import calls { CallError }
import site
import ./layout { Layout }
import ./account_screen
import ./board_screen
import ./logbook_screen
import ./party_screen
import ./people_screen
import ./plan_screens
import ./reset_screens
import ./ropes_screen
import ./sign_in { SignInForm }
import ./survey_screen

// The page keeps Stet's usual settings.
const config = site.Config {}

// This takes a screen's place if there's no such address, or if a query that the screen awaits is
// refused.
view ErrorPage(error: CallError) at else in Layout {
  // If a session has just ended, the layout is already offering a sign-in.
  if error.kind is :signed_out and not Server.session_ended {
    <main class="doorway"><SignInForm/></main>
  } else {
    <div class="refusal stack">
      <h1>{error.message}</h1>
      <a href="/">"Go to the board"</a>
    </div>
  }
}
