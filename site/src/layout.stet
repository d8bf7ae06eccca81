// What goes around the screens.
import avatar { Avatar }
import icons { Icon }
import locale
import router
import widgets/dialog
import widgets/toasts
import widgets/tooltips
import ../../src/account { Me }
import ../../src/shop { Shop }
import ./sign_in { SignInAgain }

pub view Layout(children: view()) {
  live me = await Server.account.me()
  live shop = await Server.shop.front()

  // Shows what other people have done meanwhile.
  task live { await Server.follow_changes() }

  // Nothing is saved at midnight, so a page that's left open has to ask for the new day.
  task follow_days {
    loop {
      await sleep(1m)
      if locale.local_date(Clock.now(), zone: @shop.time_zone) != @shop.today { Server.refresh() }
    }
  }

  <title>{@shop.name}</title>
  if Server.session_ended { <SignInAgain/> }

  // An invisible screen keeps its typing and its scroll position.
  <div class="shell" class.signed-out={Server.session_ended}>
    <TopBar shop_name={@shop.name} me={@me}/>
    children()
  </div>
  <dialog.ConfirmDialog/>
  <toasts.ToastList/>
  <tooltips.Tooltips/>

  // The last title wins, and the screen's may be private.
  if Server.session_ended { <title>"Sign in again"</title> }
}

pub view Wide(children: view()) in Layout { <main class="flow">children()</main> }
pub view Narrow(children: view()) in Layout { <main class="flow narrow">children()</main> }

view TopBar(shop_name: Str, me: Me?) {
  <header>
    <a class="brand" href="/"><Icon name={icons.sprout}/> <span>{shop_name}</span></a>
    <nav>
      <NavLink href="/"><Icon name={icons.leaf}/> "Sale"</NavLink>
      if me is not none {
        <NavLink href="/boxes"><Icon name={icons.package_open}/> "My boxes"</NavLink>
      }
      if me?.is_staff == true {
        <NavLink href="/shipping"><Icon name={icons.truck}/> "To ship"</NavLink>
        <NavLink href="/payments"><Icon name={icons.wallet}/> "Payments"</NavLink>
        <NavLink href="/cuttings"><Icon name={icons.scissors}/> "Cuttings"</NavLink>
      }
      if me?.is_admin == true {
        <NavLink href="/settings"><Icon name={icons.settings}/> "Settings"</NavLink>
      }
    </nav>
    <div>
      if me is some(member) {
        <a class="account-link screen-only" href="/account" aria-label="Your account">
          <Avatar name={member.name}/>
        </a>
      } else if router.segments().is_empty() {
        <a class="button" href="/sign-in">"Sign in"</a>
      }
    </div>
  </header>
}

view NavLink(href: Href, children: view()) {
  live section = "/{router.segments().first() else ""}"

  <a href={href} aria-current={if @section == "{href}" { "page" }}>
    children()
  </a>
}

// An input and its label. If what's typed is refused, Stet puts the reason after the label, inside
// the div.
pub view Field(label: Str, ...input) {<div><label>{label} <input .../></label></div>}
