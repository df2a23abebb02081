// What the screens share.
import icons { Icon }
import router
import widgets/dialog
import widgets/toasts
import ../../src/account
import ./sign_in { SignInAgain }

// Goes around every screen, including the sign-in form.
pub view Layout(children: view()) {
  <title>"Club Outings"</title>
  if Server.session_ended { <SignInAgain/> }

  // An invisible screen keeps its typing and its scroll position.
  <div class.signed-out={Server.session_ended}>
    children()
    <dialog.ConfirmDialog/>
    <toasts.ToastList/>
  </div>

  // The last title wins, and the screen's may be private.
  if Server.session_ended { <title>"Sign in again"</title> }
}

// Goes around the screens that a visitor may open.
pub view VisitorLayout(children: view()) in Layout {
  <main class="flow narrow visitor">children()</main>
}

// Goes around the screens that need an account.
pub view MemberLayout(children: view()) in Layout {
  live name = await Server.account.my_name()
  live is_secretary = await Server.account.is_staff()
  live section = router.segments().first() else "outings"

  task live { await Server.follow_changes() }

  <div class="shell">
    <header>
      <a class="brand" href="/"><Icon name={icons.bus}/>"Club Outings"</a>
      <nav>
        <a href="/" aria-current={if @section == "outings" { "page" }}>
          <Icon name={icons.calendar_days}/>"Outings"
        </a>
        <a href="/past" aria-current={if @section == "past" { "page" }}>
          <Icon name={icons.archive}/>"Past"
        </a>
        if @is_secretary {
          <a href="/people" aria-current={if @section == "people" { "page" }}>
            <Icon name={icons.users}/>"Members"
          </a>
        }
        <a href="/account" aria-current={if @section == "account" { "page" }}>
          <Icon name={icons.circle_user}/>"Your account"
        </a>
      </nav>
      <div class="row">
        <span class="muted wide-only">{@name}</span>
        <button class="ghost" on.click={Server.sign_out("/")}>"Sign out"</button>
      </div>
    </header>
    <main class="flow">children()</main>
  </div>
}

// An input and its label. If what's typed is refused, Stet puts the reason after the label, inside
// the div.
pub view Field(label: Str, ...input) {<div><label>{label} <input .../></label></div>}

// The same for an amount of money.
pub view MoneyField(label: Str, hint: Str = "", ...input) {
  <div>
    <label>
      {label}
      <span class="input"><span>"$"</span><input aria-label={label} inputmode="decimal" .../></span>
      if not hint.is_empty() { <small>{hint}</small> }
    </label>
  </div>
}
