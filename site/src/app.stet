// The page. Each screen is a view with an address. To add one, write it in a file of its own and
// import that file here.
import calls { CallError }
import site
import ./account_screen
import ./appeal_form
import ./appeal_screen
import ./donor_import_screen
import ./donor_screen
import ./donors_screen
import ./gift_import_screen
import ./gift_screen
import ./gifts_screen
import ./home_screen
import ./layout { Brand, Layout }
import ./people_screen
import ./pledge_forms
import ./pledge_screen
import ./pledges_screen
import ./reset_screens
import ./sign_in { SignInForm }

// The page's settings, which an ordinary app leaves as they are.
const config = site.Config {}

// This takes a screen's place if there's no such address, or if a query that the screen awaits is
// refused.
view ErrorPage(error: CallError) at else in Layout {
  // If a session has just ended, the layout is already offering a sign-in.
  if error.kind is :signed_out and not Server.session_ended {
    <Welcome/>
  } else {
    <main class="flow narrow">
      <Brand/>
      <h1>{error.message}</h1>
      <a href="/">"Go to the first page"</a>
    </main>
  }
}

view Welcome() {
  <main class="welcome">
    <div class="stack">
      <Brand/>
      <p class="tagline">"Know what a gift will unlock, before you say so."</p>
      <p class="muted">
        "Staff check gifts against sponsors' pledges, and record them. Sponsors see what they owe. For an account, ask the fundraising manager."
      </p>
    </div>
    <SignInForm/>
  </main>
}
