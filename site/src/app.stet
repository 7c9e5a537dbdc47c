// The page. Each screen is a view with an address, in one of the files that's imported here.
import calls { CallError }
import icons { Icon }
import ./layout { Layout }
import ./account_screen
import ./application_screens
import ./apprentice_screen
import ./home_screen
import ./hours_screen
import ./logbook_screen
import ./match_screen
import ./matches_screen
import ./people_screen
import ./plan_screens
import ./posting_forms
import ./posting_screen
import ./postings_screen
import ./programs_screen
import ./record_screen
import ./reset_screens
import ./roster_screen
import ./sign_in { SignInForm }

// This takes a screen's place if there's no such address, or if a query that the screen awaits is
// refused.
view ErrorPage(error: CallError) at else in Layout {
  // If a session has just ended, the layout is already offering a sign-in.
  if error.kind is :signed_out and not Server.session_ended {
    <Welcome/>
  } else {
    <main class="flow narrow">
      <h1>{error.message}</h1>
      <a href="/">"Back to the start"</a>
    </main>
  }
}

view Welcome() {
  <main class="welcome">
    <div class="stack">
      <Icon name={icons.hard_hat} class="mark"/>
      <h1>"The Hours I Still Need"</h1>
      <p class="pitch">
        "Few employers offer every kind of work that an apprenticeship asks for. See which placement gives you the most hours that count, and the week when it's time to move on."
      </p>
    </div>
    <SignInForm/>
  </main>
}
