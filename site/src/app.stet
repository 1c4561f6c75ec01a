// The page. Each screen is a view with an address. To add one, write it in a file of its own and
// import that file here.
import calls { CallError }
import site
import ./layout { Layout, Masthead }
import ./account_screen
import ./board_screen
import ./command_forms
import ./command_screen
import ./people_screen
import ./reset_screens
import ./sign_in { SignInForm }
import ./station_screen
import ./stations_screen

// A half-filled command has private notes, and the next person may use the same browser.
const config = site.Config { erase_unsent_at_sign_out: true }

// This takes a screen's place if there's no such address, or if a query that the screen awaits is
// refused.
view ErrorPage(error: CallError) at else in Layout {
  // If a session has just ended, the layout is already offering a sign-in.
  if error.kind is :signed_out and not Server.session_ended {
    <Masthead><SignInForm/></Masthead>
  } else {
    <main class="flow narrow">
      <h1>{error.message}</h1>
      <a href="/">"Go to the book"</a>
    </main>
  }
}
