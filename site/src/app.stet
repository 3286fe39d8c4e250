// The page. Each screen is a view with an address, in one of the files that's imported here.
import calls { CallError }
import ./layout { Layout, PlainFrame }
import ./account_screen
import ./check_screen
import ./closure_screen
import ./closures_screen
import ./crossings_screen
import ./home_screen
import ./people_screen
import ./reset_screens
import ./site_editor
import ./site_screen
import ./sites_screen
import ./statement_screen
import ./statements_screen
import ./welcome { Welcome }

// This takes a screen's place if there's no such address, or if a query that the screen awaits is
// refused.
view ErrorPage(error: CallError) at else in Layout {
  <PlainFrame>
    // If a session has just ended, the layout is already offering a sign-in.
    if error.kind is :signed_out and not Server.session_ended {
      <Welcome/>
    } else {
      <h1>{error.message}</h1>
      <a href="/">"Go to the first page"</a>
    }
  </PlainFrame>
}
