// The frames that go around the screens.
import avatar { Avatar }
import drafts
import icons { Icon }
import router
import widgets/dialog
import widgets/toasts
import ../../src/account
import ./sign_in { SignInAgain }

// Goes around every screen.
pub view Layout(children: view()) {
  <title>"Cocoa Origin Views"</title>
  if Server.session_ended { <SignInAgain/> }

  // An invisible screen keeps its typing and its scroll position.
  <div class.signed-out={Server.session_ended}>children()</div>
  <dialog.ConfirmDialog/>
  <toasts.ToastList/>

  // The last title wins, and the screen's may be private.
  if Server.session_ended { <title>"Sign in again"</title> }
}

// Goes around the forms that a visitor can use.
pub view Narrow(children: view()) in Layout { <main class="flow narrow">children()</main> }

// Goes around the screens that need an account.
pub view Shell(children: view()) in Layout {
  live me = await Server.account.me()

  task live { await Server.follow_changes() }

  <div class="shell">
    <header>
      <a class="brand" href="/"><Icon name={icons.bean}/>"Cocoa Origin"</a>
      if @me.kind is :staff | :admin { <StaffNav/> }
      if @me.kind is :buyer { <BuyerNav/> }
      <div class="row end screen-only">
        <a class="account" href="/account" aria-label="Your account">
          <Avatar name={@me.name}/>
          <span class="wide-only">{@me.name}</span>
        </a>
        <button class="ghost small" on.click={Server.sign_out("/")}>"Sign out"</button>
      </div>
    </header>
    <main class="flow">children() <drafts.UnsavedDrafts/></main>
  </div>
}

view StaffNav() {
  <nav>
    <NavLink section="blends"><Icon name={icons.blend}/>"Blends"</NavLink>
    <NavLink section="deliveries"><Icon name={icons.truck}/>"Deliveries"</NavLink>
    <NavLink section="lots"><Icon name={icons.package}/>"Lots"</NavLink>
    <NavLink section="farms"><Icon name={icons.sprout}/>"Farms"</NavLink>
    <NavLink section="buyers"><Icon name={icons.store}/>"Buyers"</NavLink>
    <NavLink section="people"><Icon name={icons.users}/>"People"</NavLink>
  </nav>
}

view BuyerNav() {
  <nav>
    <NavLink section="batches"><Icon name={icons.blend}/>"Batches"</NavLink>
    <NavLink section="statement"><Icon name={icons.file_text}/>"Statement"</NavLink>
  </nav>
}

view NavLink(section: Str, children: view()) {
  <a href="/{section}" aria-current={if router.segments().first() == section { "page" }}>
    children()
  </a>
}
