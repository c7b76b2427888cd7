// The page. Each screen is a view with an address, in one of the files that are imported here.
import calls { CallError }
import router
import site
import ../../src/account
import ./layout { Brand, Layout, Shell }
import ./account_screen
import ./desk_inquiry_screen
import ./desk_screen
import ./inquiry_screen
import ./kind_screens
import ./lists_screen
import ./people_screen
import ./referral_screen
import ./referrals_screen
import ./reset_screens
import ./rulebook_screen
import ./type_screens
import ./welcome { Welcome }

const config = site.Config {}

// Takes each person to where their work is.
view Home() at "/" in Shell {
  live me = await Server.account.me()

  task go_to_work {
    match @me.role {
      _ if @me.should_set_up => router.replace("/rulebook")
      :customer => router.replace("/inquiry")
      :specialist => router.replace("/referrals")
      :clerk | :admin => router.replace("/desk")
    }
  }
}

// This takes a screen's place if there's no such address, or if a query that the screen awaits is
// refused.
view ErrorPage(error: CallError) at else in Layout {
  // If a session has just ended, the layout is already offering a sign-in.
  if error.kind is :signed_out and not Server.session_ended {
    <Welcome/>
  } else {
    <main class="flow narrow">
      <Brand/>
      <h1>{error.message}</h1>
      <p><a class="button" href="/">"Go to the start"</a></p>
    </main>
  }
}
