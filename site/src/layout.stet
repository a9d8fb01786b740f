// The frames around the screens.
import avatar { Avatar }
import icons { Icon }
import router
import widgets/dialog
import widgets/toasts
import ../../src/account
import ./sign_in { SignInAgain }

// Goes around every screen.
pub view Layout(children: view()) {
  <title>"Is My Gift Matched"</title>
  if Server.session_ended { <SignInAgain/> }

  // An invisible screen keeps its typing and its scroll position.
  <div class.signed-out={Server.session_ended}>children()</div>

  // The last title wins, and the screen's may be private.
  if Server.session_ended { <title>"Sign in again"</title> }
}

// Goes around the screens that need no account.
pub view Entrance(children: view()) in Layout {
  <main class="flow narrow"><Brand/> children()</main>
}

// Goes around the screens that need an account.
pub view Shell(children: view()) in Layout {
  live me = await Server.account.me()

  // Keeps every figure up to date as other people record gifts.
  task live { await Server.follow_changes() }

  <div class="shell side">
    <header>
      <Brand/>
      <nav>
        if @me.is_staff {
          <a href="/" aria-current={current("")}><Icon name={icons.gift}/>"Gift desk"</a>
          <a href="/pledges" aria-current={current("pledges")}>
            <Icon name={icons.handshake}/>"Pledges"
          </a>
          <a href="/gifts" aria-current={current("gifts")}><Icon name={icons.book_open}/>"Gifts"</a>
          <a href="/donors" aria-current={current("donors")}><Icon name={icons.users}/>"Donors"</a>
          <a href="/appeal" aria-current={current("appeal")}>
            <Icon name={icons.chart_column}/>"Appeal"
          </a>
        } else {
          <a href="/" aria-current={current("")}><Icon name={icons.handshake}/>"Your pledges"</a>
        }
        if @me.is_manager {
          <a href="/people" class="wide-only" aria-current={current("people")}>
            <Icon name={icons.key_round}/>"People"
          </a>
        }
      </nav>
      <div class="row who">
        <a href="/account" aria-label="Your account">
          <Avatar name={@me.name}/><span class="wide-only">{@me.name}</span>
        </a>
        <button
          class="ghost icon end"
          aria-label="Sign out"
          title="Sign out"
          on.click={Server.sign_out("/")}
        >
          <Icon name={icons.log_out}/>
        </button>
      </div>
    </header>
    <main class="flow">children()</main>
  </div>
  <dialog.ConfirmDialog/>
  <toasts.ToastList/>
}

// The `aria-current` for a link to the screens whose path begins with `section`.
fn current(section: Str) -> Literal? {
  if (router.segments().first() else "") == section { "page" } else { none }
}

pub view Brand() {
  <a class="brand" href="/"><Icon name={icons.heart_handshake}/>"Is My Gift Matched"</a>
}

// An input and its label. If what's typed is refused, Stet puts the reason after the label, inside
// the div.
pub view Field(label: Str, hint: Str = "", ...input) {
  <div class="field">
    <label>{label} <input .../></label>
    if not hint.is_empty() { <small class="muted">{hint}</small> }
  </div>
}

// The style sheet draws the dollar sign, so that it isn't read as part of the label.
pub view MoneyField(label: Str, hint: Str = "", ...input) {
  <div class="field">
    <label>
      {label} <span class="input money"><input inputmode="decimal" autocomplete="off" .../></span>
    </label>
    if not hint.is_empty() { <small class="muted">{hint}</small> }
  </div>
}
