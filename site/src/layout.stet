// What goes around the screens.
import avatar { Avatar }
import icons { Icon }
import router
import widgets/dialog
import widgets/toasts
import ../../src/account { Me }
import ./sign_in { SignInAgain }

pub view Layout(children: view()) {
  live me = await Server.account.me()

  // Shows what other people have done meanwhile.
  task live { await Server.follow_changes() }

  <title>"Keep My Box Open"</title>
  if Server.session_ended { <SignInAgain/> }

  // An invisible screen keeps its typing and its scroll position.
  <div class="shell" class.signed-out={Server.session_ended}>
    <TopBar me={@me}/>
    children()
  </div>
  <dialog.ConfirmDialog/>
  <toasts.ToastList/>

  // The last title wins, and the screen's may be private.
  if Server.session_ended { <title>"Sign in again"</title> }
}

pub view Wide(children: view()) in Layout { <main class="flow">children()</main> }
pub view Narrow(children: view()) in Layout { <main class="flow narrow">children()</main> }

view TopBar(me: Me?) {
  live section = router.segments().first() else ""

  <header>
    <a class="brand" href="/"><Icon name={icons.sprout}/>"Keep My Box Open"</a>
    <nav>
      <a href="/" aria-current={if @section == "" { "page" }}>
        <Icon name={icons.leaf}/>"Sale"
      </a>
    </nav>
    if me is some(member) {
      <a class="row" href="/account" aria-label="Your account"><Avatar name={member.name}/></a>
    } else if @section == "" {
      <a class="button" href="/sign-in">"Sign in"</a>
    }
  </header>
}

// An input and its label. If what's typed is refused, Stet puts the reason after the label, inside
// the div.
pub view Field(label: Str, ...input) {<div><label>{label} <input .../></label></div>}
