// The page. Each screen is a view with an address. To add one, write it in a file of its own and
// import that file here.
import calls { CallError }
import site
import ./layout { Plain }
import ./account_screen
import ./enrollment_screen
import ./new_period_screen
import ./people_screen
import ./period_screen
import ./periods_screen
import ./reset_screens
import ./roster_screen
import ./sign_in { Welcome }

// The page's settings, which an ordinary app leaves as they are.
const config = site.Config {}

// This takes a screen's place if there's no such address, or if a query that the screen awaits is
// refused.
view ErrorPage(error: CallError) at else in Plain {
  // If a session has just ended, the layout is already offering a sign-in.
  if error.kind is :signed_out and not Server.session_ended {
    <Welcome/>
  } else {
    <div class="stack problem">
      <h1>{error.message}</h1>
      <a href="/">"Go to your enrollment"</a>
    </div>
  }
}
