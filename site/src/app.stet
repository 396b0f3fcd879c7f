// The page. Each screen is a view with an address. To add one, write it in a file of its own and
// import that file here.
import calls { CallError }
import site
import widgets/dialog
import ../../src/requests
import ./layout { Layout }
import ./account_screen
import ./cross_screens
import ./patch_screen
import ./people_screen
import ./pumpkin_screen
import ./record_screens
import ./registry_screen
import ./requests_screen
import ./reset_screens
import ./seeds_screen
import ./welcome { Welcome }

// An answer to a request is final, and a row can move under a finger. So no press on any screen
// gives one without a yes.
claim before Server.requests.grant(_, _) { dialog.confirm returned true }
claim before Server.requests.grant_all(_) { dialog.confirm returned true }
claim before Server.requests.decline(_) { dialog.confirm returned true }
claim before Server.requests.mark_mailed(_) { dialog.confirm returned true }

// The page's settings, which an ordinary app leaves as they are.
const config = site.Config {}

// This takes a screen's place if there's no such address, or if a query that the screen awaits is
// refused.
view ErrorPage(error: CallError) at else in Layout {
  // If a session has just ended, the layout is already offering a sign-in.
  if error.kind is :signed_out and not Server.session_ended {
    <main class="flow"><Welcome/></main>
  } else {
    <main class="flow narrow">
      <h1>{error.message}</h1>
      <a href="/">"Back to the exchange"</a>
    </main>
  }
}
