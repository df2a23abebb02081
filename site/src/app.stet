// The page. Each screen is a view with an address. To add one, write it in a file of its own and
// import that file here.
import calls { CallError }
import site
import ./layout { Layout }
import ./account_screen
import ./desk_screen
import ./home_screen
import ./outing_screen
import ./passengers_screen
import ./people_screen
import ./planning_screens
import ./reset_screens
import ./sign_in { SignInForm }

// The page's settings are all Stet's defaults.
const config = site.Config {}

// This takes a screen's place if there's no such address, or if a query that the screen awaits is
// refused. It's drawn inside whichever of that screen's layouts could be loaded.
view ErrorPage(error: CallError) at else in Layout {
  // If a session has just ended, the layout is already offering a sign-in.
  if error.kind is :signed_out and not Server.session_ended {
    <main class="visitor"><SignInForm/></main>
  } else {
    <div class="visitor dead-end">
      <h1>{error.message}</h1>
      <a class="button" href="/">"Go to the outings"</a>
    </div>
  }
}
