// The page. Each screen is a view with an address, in one of the files that are imported here.
import calls { CallError }
import site
import ./layout { Layout }
import ./account_screen
import ./board_screen
import ./correction_screen
import ./library_screen
import ./new_passage_screen
import ./pair_screen
import ./passage_screen
import ./people_screen
import ./propose_screen
import ./reset_screens
import ./rivals_screen
import ./welcome { Welcome }

const config = site.Config {}

// This takes a screen's place if there's no such address, or if a query that the screen awaits is
// refused.
view ErrorPage(error: CallError) at else in Layout {
  // It may replace a screen that was scrolled, as when a correction is removed while it's being
  // read.
  task show_message { Window.scroll("html", 0, 0) }

  // If a session has just ended, the layout is already offering a sign-in.
  if error.kind is :signed_out and not Server.session_ended {
    <Welcome/>
  } else {
    <main class="flow narrow">
      <h1>{error.message}</h1>
      <a href="/">"Go to the open votes"</a>
    </main>
  }
}
