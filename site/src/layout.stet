// The frame around the screens, and the parts that their forms share.
import avatar { Avatar }
import icons { Icon }
import router
import widgets/dialog
import widgets/toasts
import ../../src/account
import ./sign_in { SignInAgain }

// Goes around every screen, including those for signing in.
pub view Layout(children: view()) {
  <title>"The Last of the Specimen"</title>
  if Server.session_ended { <SignInAgain/> }

  // An invisible screen keeps its typing and its scroll position.
  <div class.signed-out={Server.session_ended}>children()</div>
  <dialog.ConfirmDialog/>
  <toasts.ToastList/>

  // The last title wins, and the screen's may be private.
  if Server.session_ended { <title>"Sign in again"</title> }
}

// Goes around the screens for choosing a password.
pub view Lobby(children: view()) in Layout { <main class="lobby">children()</main> }

// Goes around the screens that need an account.
pub view Shell(children: view()) in Layout {
  live me = await Server.account.me()
  live section = router.segments().first() else ""

  // Shows each vote and decision as it's made.
  task live { await Server.follow_changes() }

  <div class="shell side">
    <header>
      <a class="brand" href="/"><Icon name={icons.shell}/>"The Last of the Specimen"</a>
      <nav>
        <a href="/" aria-current={if @section is "" | "requests" | "new-request" { "page" }}>
          <Icon name={icons.vote}/>"Requests"
        </a>
        <a href="/specimens" aria-current={if @section == "specimens" { "page" }}>
          <Icon name={icons.bone}/>"Specimens"
        </a>
        <a href="/decisions" aria-current={if @section == "decisions" { "page" }}>
          <Icon name={icons.stamp}/>"Decisions"
        </a>
        <a href="/minutes" aria-current={if @section == "minutes" { "page" }}>
          <Icon name={icons.scroll_text}/>"Minutes"
        </a>
        if @me.may_manage {
          <a href="/people" aria-current={if @section == "people" { "page" }}>
            <Icon name={icons.users}/>"People"
          </a>
        }
      </nav>
      <div class="row whoami">
        <a href="/account" aria-label="{@me.name}, your account">
          <Avatar name={@me.name}/><span class="name">{@me.name}</span>
        </a>
        <button class="ghost icon" aria-label="Sign out" on.click={Server.sign_out("/")}>
          <Icon name={icons.log_out}/>
        </button>
      </div>
    </header>
    <main class="flow">children()</main>
  </div>
}

// An input and its label. If what's typed is refused, Stet puts the reason after the label, inside
// the div.
pub view Field(label: Str, ...input) {<div><label>{label} <input .../></label></div>}

pub view LongField(label: Str, ...textarea) {
  <div><label>{label} <textarea rows="3" ...></textarea></label></div>
}

// Ends a form that can be canceled. `verb` is on the button that sends it.
pub view FormFooter(verb: Str, is_destructive: Bool = false, on.cancel) {
  <footer>
    <button type="button" on.click={on.cancel()}>"Cancel"</button>
    <button class={if is_destructive { "danger" } else { "primary" }}>
      {verb}
    </button>
  </footer>
}
