// The frames that go around the screens.
import avatar { Avatar }
import icons { Icon }
import router
import widgets/dialog
import widgets/toasts
import ../../src/account
import ./sign_in { SignInAgain }

// Goes around every screen.
pub view Layout(children: view()) {
  <title>"What Papers Will Do"</title>
  if Server.session_ended { <SignInAgain/> }

  // An invisible screen keeps its typing and its scroll position.
  <div class.signed-out={Server.session_ended}>children()</div>
  <dialog.ConfirmDialog/>
  <toasts.ToastList/>

  // The last title wins, and the screen's may be private.
  if Server.session_ended { <title>"Sign in again"</title> }
}

// Goes around the screens that need no account.
pub view Lobby(children: view()) in Layout {
  <main class="flow narrow"><Brand/> children()</main>
}

// Goes around the screens that need an account.
pub view Shell(children: view()) in Layout {
  live me = await Server.account.me()

  task live { await Server.follow_changes() }

  <div class="shell">
    <header>
      <Brand/>
      <nav aria-label="Main">
        if @me.allowed.has(:inquire) {
          <a href="/inquiry" aria-current={current("inquiry")}>
            <Icon name={icons.files}/>"Your papers"
          </a>
          <a href="/lists" aria-current={current("lists")}><Icon name={icons.mail}/>"Your list"</a>
        }
        if @me.allowed.has(:work_desk) {
          <a href="/desk" aria-current={current("desk")}><Icon name={icons.inbox}/>"Desk"</a>
        }
        if @me.allowed.has(:rule) {
          <a href="/referrals" aria-current={current("referrals")}>
            <Icon name={icons.file_search}/>"Unfamiliar"
          </a>
        }
        if @me.allowed.has(:read_rulebook) {
          <a href="/rulebook" aria-current={current("rulebook")}>
            <Icon name={icons.book_open}/>"Rulebook"
          </a>
        }
        if @me.allowed.has(:manage_people) {
          <a href="/people" aria-current={current("people")}><Icon name={icons.users}/>"People"</a>
        }
      </nav>
      <div class="row">
        <a class="row me" href="/account" aria-label="Your account">
          <Avatar name={@me.name}/>
          <span class="wide-only">{@me.name}</span>
        </a>
        <button class="ghost small" on.click={Server.sign_out("/")}>"Sign out"</button>
      </div>
    </header>
    <main class="flow">children()</main>
  </div>
}

fn current(section: Str) -> Literal? {
  if router.segments().first() == section { "page" } else { none }
}

pub view Brand() {
  <a class="brand" href="/"><Icon name={icons.stamp}/>"What Papers Will Do"</a>
}

pub view BackLink(children: view(), ...a) {
  <p class="back"><a ...><Icon name={icons.arrow_left}/>children()</a></p>
}

// An input and its label. If what's typed is refused, Stet puts the reason after the label, inside
// the div.
pub view Field(label: Str, ...input) {<div><label>{label} <input .../></label></div>}
