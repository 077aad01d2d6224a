// What the screens share.
import avatar { Avatar }
import drafts
import icons { Icon }
import router
import widgets/dialog
import widgets/menus
import widgets/toasts
import widgets/tooltips
import ../../src/account
import ./sign_in { SignInAgain }

// Goes around every screen.
pub view Layout(children: view()) {
  <title>"Outage Desk"</title>
  if Server.session_ended { <SignInAgain/> }

  // An invisible screen keeps its typing and its scroll position.
  <div class.signed-out={Server.session_ended}>children()</div>
  <dialog.ConfirmDialog/>
  <toasts.ToastList/>
  <tooltips.Tooltips/>

  // The last title wins, and the screen's may be private.
  if Server.session_ended { <title>"Sign in again"</title> }
}

// Goes around the forms that need no account.
pub view Narrow(children: view()) in Layout {
  <main class="flow narrow">children()</main>
}

// Goes around the screens that need an account.
pub view Shell(children: view()) in Layout {
  live me = await Server.account.me()
  live section = router.segments().first() else "cases"

  task live { await Server.follow_changes() }

  <div class="shell">
    <header>
      <a class="brand" href="/"><Icon name={icons.scale}/>"Outage Desk"</a>
      <nav>
        <a href="/" aria-current={if @section == "cases" { "page" }}>
          <Icon name={icons.folder_open}/>"Cases"
        </a>
        if @me.is_officer {
          <a href="/providers" aria-current={if @section == "providers" { "page" }}>
            <Icon name={icons.radio_tower}/>"Providers"
          </a>
          <a href="/people" aria-current={if @section == "people" { "page" }}>
            <Icon name={icons.users}/>"People"
          </a>
        }
      </nav>
      <div class="row"><UserMenu name={@me.name}/></div>
    </header>
    <main class="flow">
      children()
      <div class="screen-only"><drafts.UnsavedDrafts/></div>
    </main>
  </div>
}

view UserMenu(name: Str) {
  <menus.Menu class="ghost" aria-label="Signed in as {name}">
    view label() {
      <Avatar name={name}/><span class="wide-only">{name}</span>
    }
    <menus.MenuLink href="/account">"Your password"</menus.MenuLink>
    <menus.MenuItem on.click={Server.sign_out("/")}>"Sign out"</menus.MenuItem>
  </menus.Menu>
}

// An input and its label. If what's typed is refused, Stet puts the reason after the label, inside
// the div.
pub view Field(label: Str, hint: Str = "", ...input) {
  <div class="field">
    <label>{label} <input .../></label>
    if not hint.is_empty() { <small class="muted">{hint}</small> }
  </div>
}

// A dialog with a heading, for a form.
pub view FormDialog(title: Str, on.close, children: view()) {
  <dialog.Dialog class="form-dialog" aria-label={title} on.close={on.close()}>
    <h2>{title}</h2>
    children()
  </dialog.Dialog>
}

// Cancel resets the form, which also throws away a draft that was being kept.
pub view FormButtons(label: Str, on.cancel) {
  <footer>
    <button class="primary">{label}</button>
    <button
      type="button"
      on.click={
        form.reset()
        on.cancel()
      }
    >
      "Cancel"
    </button>
  </footer>
}
