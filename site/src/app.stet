// The page. Each screen is a view with an address. To add one, write it in a file of its own and
// import that file here.
import calls { CallError }
import site
import ./layout { Layout }
import ./account_screen
import ./booking_screen
import ./day_screen
import ./find_screen
import ./move_screen
import ./plan_screen
import ./people_screen
import ./reset_screens
import ./settings_screen
import ./upcoming_screen
import ./week_screen
import ./welcome { Welcome }

// Stet reads the page's settings from this. The hall needs only the defaults.
const config = site.Config {}

// This takes a screen's place if there's no such address, or if a query that the screen awaits is
// refused.
view ErrorPage(error: CallError) at else in Layout {
  <main class="flow">
    // If a session has just ended, the layout is already offering a sign-in.
    if error.kind is :signed_out and not Server.session_ended {
      <Welcome/>
    } else {
      <div class="empty">
        <h1>{error.message}</h1>
        <a class="button" href="/">"Go to the calendar"</a>
      </div>
    }
  </main>
}
