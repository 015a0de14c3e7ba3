// The app in the browser. Importing a screen is what gives it its address.
import calls { CallError }
import site
import ./layout { Layout }
import ./account_screen
import ./archive_screen
import ./changes_screen
import ./correct_screen
import ./library_screen
import ./my_doubts_screen
import ./new_page_screen
import ./page_screen
import ./people_screen
import ./queue_screen
import ./reset_screens
import ./settings_screen
import ./sign_in { SignInForm }
import ./topics_screen
import ./weeks_screen

const config = site.Config {}

// This takes a screen's place if there's no such address, or if a query that the screen awaits is
// refused.
view ErrorPage(error: CallError) at else in Layout {
  <main class="flow narrow">
    // If a session has just ended, the layout is already offering a sign-in.
    if error.kind is :signed_out and not Server.session_ended {
      <SignInForm/>
    } else {
      <h1>{error.message}</h1>
      <a href="/">"Go to the pages"</a>
    }
  </main>
}
