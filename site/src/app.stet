// The page. Each screen is a view with an address. To add one, write it in a file of its own and
// import that file here.
import calls { CallError }
import site
import ./layout { Entrance, Layout }
import ./account_screen
import ./answers_screen
import ./example_screen
import ./kiosk_screen
import ./people_screen
import ./preview_screen
import ./reset_screens
import ./setup_screen
import ./shorter_screen
import ./sign_in { SignInForm }
import ./surveys_screen
import ./visits_screen
import ./walk_aways_screen

const config = site.Config {}

// This takes a screen's place if there's no such address, or if a query that the screen awaits is
// refused.
view ErrorPage(error: CallError) at else in Layout {
  // If a session has just ended, the layout is already offering a sign-in.
  if error.kind is :signed_out and not Server.session_ended {
    <Entrance><SignInForm/></Entrance>
  } else {
    <div class="empty">
      <h1>{error.message}</h1>
      <a href="/">"Go to the surveys"</a>
    </div>
  }
}
