// The page. Each screen is a view with an address. To add one, write it in a file of its own and
// import that file here.
import calls { CallError }
import icons { Icon }
import site
import ./layout { Layout }
import ./account_screen
import ./bells_screen
import ./home_screen
import ./people_screen
import ./reset_screens
import ./sound { Speaker, WebAudio }
import ./tune_form
import ./tune_screen
import ./welcome { Welcome }

with Speaker = WebAudio {}

const config = site.Config {}

// This takes a screen's place if there's no such address, or if a query that the screen awaits is
// refused.
view ErrorPage(error: CallError) at else in Layout {
  // If a session has just ended, the layout is already offering a sign-in.
  if error.kind is :signed_out and not Server.session_ended {
    <Welcome/>
  } else {
    <div class="empty">
      <Icon name={icons.bell_off}/>
      <h1>{error.message}</h1>
      <a class="button" href="/">"Back to the tunes"</a>
    </div>
  }
}
