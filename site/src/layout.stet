// What the screens share.
import avatar { Avatar }
import drafts
import icons { Icon }
import router
import widgets/dialog
import ../../src/account
import ./sign_in { SignInAgain }

// Goes around every screen.
pub view Layout(children: view()) {
  <title>"Every Measure"</title>
  if Server.session_ended { <SignInAgain/> }

  // An invisible screen keeps its typing and its scroll position.
  <div class.signed-out={Server.session_ended}>children()</div>
  <dialog.ConfirmDialog/>
  <drafts.UnsavedDrafts/>

  // The last title wins, and the screen's may be private.
  if Server.session_ended { <title>"Sign in again"</title> }
}

// Goes around the screens that a visitor may see.
pub view Plain(children: view()) in Layout { <main class="flow narrow">children()</main> }

// Goes around the screens that need an account.
pub view Shell(children: view()) in Layout {
  live name = await Server.account.my_name()
  live role = await Server.account.my_role()

  task live { await Server.follow_changes() }

  <div class="shell">
    <header>
      <a class="brand" href="/"><Icon name={icons.scale}/>"Every Measure"</a>
      <nav>
        <a href="/" aria-current={current_in("", or_in: "recipes")}>
          <Icon name={icons.book_open}/>"Cookbook"
        </a>
        if @role is not :reader {
          <a href="/desk" aria-current={current_in("desk")}>
            <Icon name={icons.notebook_pen}/>"Desk"
          </a>
          <a href="/kitchen" aria-current={current_in("kitchen")}>
            <Icon name={icons.cooking_pot}/>"Kitchen"
          </a>
        }
        if @role is :author | :admin {
          <a href="/people" aria-current={current_in("people")}>
            <Icon name={icons.users}/>"People"
          </a>
        }
      </nav>
      <div class="row">
        <a class="account" href="/account" aria-label="Your account">
          <Avatar name={@name}/>
          <span class="wide-only">{@name}</span>
        </a>
        <button class="ghost small" on.click={Server.sign_out("/")}>"Sign out"</button>
      </div>
    </header>
    <main class="flow">children()</main>
  </div>
}

fn current_in(section: Str, or_in: Str? = none) -> Literal? {
  here = router.segments().first() else ""
  if here == section or or_in == here { "page" } else { none }
}

// An input and its label. If what's typed is refused, Stet puts the reason after the label, inside
// the div.
pub view Field(label: Str, ...input) {<div><label>{label} <input .../></label></div>}
