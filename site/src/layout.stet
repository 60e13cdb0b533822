// The frames that go around the screens.
import avatar { Avatar }
import icons { Icon }
import router
import widgets/dialog
import widgets/toasts
import ../../src/account
import ./sign_in { SignInAgain }

// Goes around every screen.
pub view Layout(children: view()) {
  <title>"Vendor Checks"</title>
  if Server.session_ended { <SignInAgain/> }

  // An invisible screen keeps its typing and its scroll position.
  <div class.signed-out={Server.session_ended}>children()</div>

  // The last title wins, and the screen's may be private.
  if Server.session_ended { <title>"Sign in again"</title> }
}

// Goes around the screens that a visitor can see.
pub view Entrance(children: view()) in Layout {
  <main class="flow narrow entrance">children()</main>
}

// Goes around the screens that need an account.
pub view Shell(children: view()) in Layout {
  live me = await Server.account.me()

  task live { await Server.follow_changes() }

  <div class="shell side">
    <header>
      <a class="brand" href="/"><Icon name={icons.shield_check}/>"Vendor Checks"</a>
      <nav>
        <a href="/" aria-current={current("")}><Icon name={icons.inbox}/>"Queue"</a>
        <a href="/requests" aria-current={current("requests")}>
          <Icon name={icons.mail}/>"Requests"
        </a>
        <a href="/suppliers" aria-current={current("suppliers")}>
          <Icon name={icons.factory}/>"Suppliers"
        </a>
        if @me.may.has(:read_runs) {
          <a href="/runs" aria-current={current("runs")}>
            <Icon name={icons.banknote}/>"Payment runs"
          </a>
        }
        <a href="/activity" aria-current={current("activity")}>
          <Icon name={icons.history}/>"Activity"
        </a>
        if @me.role is :admin {
          <a href="/people" aria-current={current("people")}><Icon name={icons.users}/>"People"</a>
        }
      </nav>
      <div class="row signed-in-as">
        <Avatar name={@me.name}/>
        <a href="/account" aria-label="Your account">
          {@me.name} <small class="muted">{@me.role.title}</small>
        </a>
        <button
          class="ghost icon"
          aria-label="Sign out"
          title="Sign out"
          on.click={Server.sign_out("/")}
        >
          <Icon name={icons.log_out}/>
        </button>
      </div>
    </header>
    <main class="flow">children()</main>
  </div>
  <dialog.ConfirmDialog/>
  <toasts.ToastList/>
}

fn current(section: Str) -> Literal? {
  if (router.segments().first() else "") == section { "page" } else { none }
}

// An input and its label. If what's typed is refused, Stet puts the reason after the label, inside
// the div.
pub view Field(label: Str, ...input) {<div><label>{label} <input .../></label></div>}
