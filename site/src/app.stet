// The page. Each screen is a view with an address. To add one, write it in a file of its own and
// import that file here.
import calls { CallError }
import ../../src/airings
import ./booth_screen
import ./layout { Layout }
import ./account_screen
import ./home_screen
import ./log_screen
import ./logging
import ./people_screen
import ./plan_screen
import ./promise_screen
import ./promises_screen
import ./reset_screens
import ./setup_screen
import ./sign_in { Welcome }
import ./tonight_screen

// Any other way to log an airing would leave an earlier press's Undo on the screen.
claim never uses airings.log except [logging.log_one]
claim never uses airings.log_rest except [logging.log_rest]

// This takes a screen's place if there's no such address, or if a query that the screen awaits is
// refused.
view ErrorPage(error: CallError) at else in Layout {
  // If a session has just ended, the layout is already offering a sign-in.
  if error.kind is :signed_out and not Server.session_ended {
    <Welcome/>
  } else {
    <main class="flow narrow">
      <h1>{error.message}</h1>
      <p><a href="/">"See all series"</a></p>
    </main>
  }
}
