// What the screens share.
import avatar { Avatar }
import icons { Icon }
import router
import widgets/dialog
import widgets/toasts
import ../../src/account
import ../../src/team
import ./sign_in { SignInAgain }

// Goes around every screen, including the sign-in form.
pub view Layout(children: view()) {
  <title>"Leave Not Yet Earned"</title>
  if Server.session_ended { <SignInAgain/> }

  // An invisible screen keeps its typing and its scroll position.
  <div class.signed-out={Server.session_ended}>children()</div>
  <dialog.ConfirmDialog/>
  <toasts.ToastList/>

  // The last title wins, and the screen's may be private.
  if Server.session_ended { <title>"Sign in again"</title> }
}

// Goes around a form that a visitor may use.
pub view Doorway(children: view()) in Layout { <main class="flow narrow">children()</main> }

// Goes around the screens that need an account.
pub view Shell(children: view()) in Layout {
  live me = await Server.account.me()
  live waiting = await Server.team.waiting_count()

  task live { await Server.follow_changes() }

  <div class="shell">
    <header>
      <a class="brand" href="/"><Icon name={icons.sunrise}/>"Leave Not Yet Earned"</a>
      <nav>
        <a href="/" aria-current={current("")}><Icon name={icons.tree_palm}/>"My leave"</a>
        if @me.is_supervisor {
          <a href="/requests" aria-current={current("requests")}>
            <Icon name={icons.inbox}/>"Requests"
            if @waiting > 0 { <span class="badge primary">"{@waiting}"</span> }
          </a>
          <a href="/team" aria-current={current("team")}><Icon name={icons.users}/>"Team"</a>
        }
        if @me.is_admin {
          <a href="/people" aria-current={current("people")}>
            <Icon name={icons.contact}/>"People"
          </a>
          <a href="/workplace" aria-current={current("workplace")}>
            <Icon name={icons.building}/>"Workplace"
          </a>
        }
      </nav>
      <div class="row">
        <a class="person" href="/account" aria-label="Your account">
          <Avatar name={@me.name}/>
          <span class="wide-only">{@me.name}</span>
        </a>
        <button
          class="ghost icon"
          aria-label="Sign out"
          title="Sign out"
          on.click={Server.sign_out("/")}
        >
          <Icon name={icons.log_out}/>
        </button>
      </div>
    </header>
    <main class="flow">children()</main>
  </div>
}

fn current(section: Str) -> Literal? {
  if (router.segments().first() else "") == section { "page" } else { none }
}

// An input and its label. If what's typed is refused, Stet puts the reason after the label, inside
// the div.
pub view Field(label: Str, ...input) {<div><label>{label} <input .../></label></div>}
