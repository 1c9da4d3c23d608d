// The page. Each screen is a view with an address. To add one, write it in a file of its own and
// import that file here.
import calls { CallError }
import site
import ./layout { Layout }
import ./account_screen
import ./batch_screens
import ./blend_screen
import ./blends_screen
import ./buyers_screen
import ./deliveries_screen
import ./farms_screen
import ./home_screen
import ./lot_screen
import ./lots_screen
import ./my_farm_screen
import ./new_blend_screen
import ./people_screen
import ./reset_screens
import ./statement_screens
import ./welcome { Welcome }

// The page's settings, which an ordinary app leaves as they are.
const config = site.Config {}

// This takes a screen's place if there's no such address, or if a query that the screen awaits is
// refused.
view ErrorPage(error: CallError) at else in Layout {
  // If a session has just ended, the layout is already offering a sign-in.
  if error.kind is :signed_out and not Server.session_ended {
    <Welcome/>
  } else {
    <div class="problem">
      <h1>{error.message}</h1>
      <a href="/">"Go to the start"</a>
    </div>
  }
}
