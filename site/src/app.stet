// The page. Each screen is a view with an address. To add one, write it in a file of its own and
// import that file here.
import calls { CallError }
import site
import ./layout { Layout }
import ./account_screen
import ./designer_screen
import ./desk_screen
import ./home_screen
import ./order_screens
import ./patterns_screen
import ./people_screen
import ./reset_screens
import ./sweater_screen
import ./welcome { Welcome }

// No screen puts anything of its own on the device, such as a draft or a copy of a sweater. This
// doesn't cover the typing that Stet keeps by itself, which `data-never-store` turns off.
claim never uses Storage

// The page's settings, which an ordinary app leaves as they are.
const config = site.Config {}

// This takes a screen's place if there's no such address, or if a query that the screen awaits is
// refused.
view ErrorPage(error: CallError) at else in Layout {
  // If a session has just ended, the layout is already offering a sign-in.
  if error.kind is :signed_out and not Server.session_ended {
    <Welcome/>
  } else {
    <main class="refusal card stack">
      <h1>{error.message}</h1>
      <a class="button primary" href="/">"Go to your sweaters"</a>
    </main>
  }
}
