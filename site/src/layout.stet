// What the staff's screens share.
import avatar { Avatar }
import icons { Icon }
import router
import widgets/dialog
import widgets/toasts
import ../../src/account
import ./sign_in { SignInAgain }

// Goes around every screen but the gallery's.
pub view Layout(children: view()) {
  <title>"Where Visitors Walk Away"</title>
  if Server.session_ended { <SignInAgain/> }

  // An invisible screen keeps its typing and its scroll position.
  <div class.signed-out={Server.session_ended}>children()</div>
  <dialog.ConfirmDialog/>
  <toasts.ToastList/>

  // The last title wins, and the screen's may be private.
  if Server.session_ended { <title>"Sign in again"</title> }
}

// Goes around the screens that need no account.
pub view Foyer(children: view()) in Layout { <Entrance>children()</Entrance> }

pub view Entrance(children: view()) {
  <div class="foyer">
    <aside>
      <Icon name={icons.footprints}/>
      <p class="foyer-name">"Where Visitors Walk Away"</p>
      <p>
        "A gallery survey that finds out whether people quit at one question, or because there are too many."
      </p>
    </aside>
    <main class="stack">children()</main>
  </div>
}

// Goes around the screens that need an account.
pub view Shell(children: view()) in Layout {
  live name = await Server.account.my_name()
  live is_evaluator = await Server.account.is_evaluator()
  live section = router.segments().first() else "surveys"

  task live { await Server.follow_changes() }

  <div class="shell">
    <header>
      <a class="brand" href="/"><Icon name={icons.footprints}/>"Where Visitors Walk Away"</a>
      <nav>
        <a href="/" aria-current={if @section == "surveys" { "page" }}>
          <Icon name={icons.clipboard_list}/>
          "Surveys"
        </a>
        <a href="/example" aria-current={if @section == "example" { "page" }}>
          <Icon name={icons.lightbulb}/>
          "Example"
        </a>
        if @is_evaluator {
          <a href="/people" aria-current={if @section == "people" { "page" }}>
            <Icon name={icons.users}/>
            "People"
          </a>
        }
      </nav>
      <div class="row">
        <a class="account-link" href="/account" aria-label="Your account"><Avatar name={@name}/></a>
        <button class="ghost" on.click={Server.sign_out("/")}>"Sign out"</button>
      </div>
    </header>
    <main class="flow">children()</main>
  </div>
}

// An input and its label. If what's typed is refused, Stet puts the reason after the label, inside
// the div.
pub view Field(label: Str, ...input) {<div><label>{label} <input .../></label></div>}
