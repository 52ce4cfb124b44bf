// What the screens share.
import avatar { Avatar }
import drafts
import icons { Icon }
import router
import widgets/dialog
import widgets/toasts
import ../../src/account
import ./sign_in { SignInAgain }

// Goes around every screen.
pub view Layout(children: view()) {
  <title>"Ruling Birds Out"</title>
  if Server.session_ended { <SignInAgain/> }

  // An invisible screen keeps its typing and its scroll position.
  <div class.signed-out={Server.session_ended}>
    children()
    <div class="unsent"><drafts.UnsavedDrafts/></div>
  </div>
  <dialog.ConfirmDialog/>
  <toasts.ToastList/>

  // The last title wins, and the screen's may be private.
  if Server.session_ended { <title>"Sign in again"</title> }
}

// The frame of the screens that need no account.
pub view Doorway(children: view()) {
  <main class="doorway">
    <div class="pitch">
      <p class="brand"><Icon name={icons.bird}/>"Ruling Birds Out"</p>
      <p>
        "Post the bird that puzzled you. Each reply rules something out, and the answer is whatever is left."
      </p>
      <ul aria-hidden="true">
        <li><s>"Willow Flycatcher"</s><small>"Wing too short"</small></li>
        <li><s>"Yellow-bellied Flycatcher"</s><small>"Throat is white"</small></li>
        <li><strong>"Least Flycatcher"</strong><small>"Remains"</small></li>
      </ul>
    </div>
    <div class="stack">children()</div>
  </main>
}

// Goes around the screens that need an account.
pub view Shell(children: view()) in Layout {
  live me = await Server.account.me()
  live section = Text(router.segments().first() else "threads")

  task live { await Server.follow_changes() }

  <div class="shell">
    <header>
      <a class="brand" href="/"><Icon name={icons.bird}/>"Ruling Birds Out"</a>
      <nav>
        <a href="/" aria-current={if @section == "threads" { "page" }}>
          <Icon name={icons.messages_square}/>"Threads"
        </a>
        <a href="/notes" aria-current={if @section == "notes" { "page" }}>
          <Icon name={icons.book_open}/>"Field notes"
        </a>
        if @me.role is :head_bander {
          <a href="/people" aria-current={if @section == "people" { "page" }}>
            <Icon name={icons.users}/>"People"
          </a>
        }
      </nav>
      <a class="row me" href="/account" aria-label="Your account">
        <Avatar name={@me.name}/>
        <span class="wide-only">{@me.name}</span>
      </a>
    </header>
    children()
  </div>
}

// An input and its label. If what's typed is refused, Stet puts the reason after the label, inside
// the div.
pub view Field(label: Str, ...input) {<div><label>{label} <input .../></label></div>}
