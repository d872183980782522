// The page. Each screen is a view with an address. To add one, write it in a file of its own and
// import that file here.
import calls { CallError }
import router
import site
import ../../src/account
import ./layout { Centered, Layout, Shell }
import ./account_screen
import ./hire_screen
import ./hires_screen
import ./late_screen
import ./people_screen
import ./plan_screen
import ./post_editor
import ./post_screen
import ./posts_screen
import ./read_screen
import ./reset_screens
import ./sign_in { SignInForm }
import ./teams_screen
import ./today_screen

// The page's settings, which an ordinary app leaves as they are.
const config = site.Config {}

// Each role begins on a screen of its own.
view Home() at "/" in Shell {
  live me = await Server.account.me()

  task go_on {
    match @me.role {
      :hire => router.replace("/today")
      :author => router.replace("/posts")
      :coordinator => router.replace("/hires")
    }
  }
}

// This takes a screen's place if there's no such address, or if a query that the screen awaits is
// refused.
view ErrorPage(error: CallError) at else in Layout {
  // If a session has just ended, the layout is already offering a sign-in.
  if error.kind is :signed_out and not Server.session_ended {
    <Centered><SignInForm/></Centered>
  } else {
    <div class="card stack refusal">
      <h1>{error.message}</h1>
      <a href="/">"Back to the start"</a>
    </div>
  }
}
