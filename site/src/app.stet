// The page. Each screen is a view with an address, in one of the files that's imported here.
import calls { CallError }
import site
import ./layout { Layout }
import ./account_screen
import ./archive_screen
import ./docket_screen
import ./minutes_screen
import ./people_screen
import ./register_screen
import ./request_forms
import ./request_screen
import ./reset_screens
import ./sign_in { Welcome }
import ./specimen_screen
import ./together_screen

const config = site.Config {}

// This takes a screen's place if there's no such address, or if a query that the screen awaits is
// refused.
view ErrorPage(error: CallError) at else in Layout {
  // If a session has just ended, the layout is already offering a sign-in.
  if error.kind is :signed_out and not Server.session_ended {
    <main class="lobby"><Welcome/></main>
  } else {
    <div class="lobby">
      <h1>{error.message}</h1>
      <a href="/">"Back to the requests"</a>
    </div>
  }
}
