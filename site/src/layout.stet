// What the screens share.
import avatar { Avatar }
import drafts
import icons { Icon }
import router
import widgets/dialog
import widgets/toasts
import ../../src/account
import ./sign_in { SignInAgain }
import ./typed_text { contained }

// Goes around every screen.
pub view Layout(children: view()) {
  <title>"Tell Us Before You Read"</title>
  if Server.session_ended { <SignInAgain/> }

  // An invisible screen keeps its typing and its scroll position.
  <div class.signed-out={Server.session_ended}>
    children()
    <dialog.ConfirmDialog/>
    <toasts.ToastList/>
  </div>

  // The last title wins, and the screen's may be private.
  if Server.session_ended { <title>"Sign in again"</title> }
}

// Goes around the screens that a visitor may use.
pub view Plain(children: view()) in Layout { <main class="flow narrow">children()</main> }

// Goes around the screens that are only for members.
pub view Shell(children: view()) in Layout {
  live name = await Server.account.my_name()
  live is_coordinator = await Server.account.is_coordinator()
  live section = router.segments().first() else "meteors"

  task live { await Server.follow_changes() }

  <div id="top" class="shell">
    <header>
      <a class="brand" href="/"><Icon name={icons.moon_star}/>"Tell Us Before You Read"</a>
      <nav>
        <a href="/" aria-current={if @section == "meteors" { "page" }}>
          <Icon name={icons.telescope}/>
          "Meteors"
        </a>
        if @is_coordinator {
          <a href="/people" aria-current={if @section == "people" { "page" }}>
            <Icon name={icons.users}/>
            "People"
          </a>
        }
        <a href="/account" aria-current={if @section == "account" { "page" }}>
          <Icon name={icons.settings}/>
          "Settings"
        </a>
      </nav>
      <div class="row">
        <span class="row wide-only">
          <Avatar name={@name}/><span class="my-name shortened">{contained(@name)}</span>
        </span>
        <button class="ghost small" on.click={Server.sign_out("/")}>"Sign out"</button>
      </div>
    </header>
    <main class="flow">
      children()
      <drafts.UnsavedDrafts/>
    </main>
  </div>
}

// An input and its label. If what's typed is refused, Stet puts the reason after the label, inside
// the div.
pub view Field(label: Str, hint: Str = "", ...input) {
  <div>
    <label>
      {label}
      <input .../>
      if not hint.is_empty() { <small>{hint}</small> }
    </label>
  </div>
}
