// What the screens share.
import avatar { Avatar }
import icons { Icon }
import router
import widgets/dialog
import widgets/menus
import widgets/toasts
import widgets/tooltips
import ../../src/account { Me }
import ./sign_in { SignInAgain }

// Goes around every screen.
pub view Layout(children: view()) {
  <title>"Ready for the Shared Library"</title>
  if Server.session_ended { <SignInAgain/> }

  // An invisible screen keeps its typing and its scroll position.
  <div class.signed-out={Server.session_ended}>children()</div>
  <dialog.ConfirmDialog/>
  <toasts.ToastList/>
  <tooltips.Tooltips/>

  // The last title wins, and the screen's may be private.
  if Server.session_ended { <title>"Sign in again"</title> }
}

// Goes around the screens that visitors can open.
pub view Lobby(children: view()) in Layout { <main class="flow narrow">children()</main> }

// Goes around the screens that need an account.
pub view Shell(children: view()) in Layout {
  live me = await Server.account.me()

  // Shows what the rest of the studio has done meanwhile.
  task live { await Server.follow_changes() }

  <div class="shell">
    <header>
      <a class="brand" href="/"><Icon name={icons.component}/>"Shared Library"</a>
      <Navigation me={@me}/>
      <menus.Menu class="ghost" aria-label="Account menu">
        view label() {
          <Avatar name={@me.name}/> <span class="wide-only">{@me.name}</span>
        }
        <menus.MenuLink href="/account">"Your account"</menus.MenuLink>
        if @me.is_keeper { <menus.MenuLink href="/people">"People"</menus.MenuLink> }
        <menus.MenuItem on.click={Server.sign_out("/")}>"Sign out"</menus.MenuItem>
      </menus.Menu>
    </header>
    <main class="flow">children()</main>
  </div>
}

view Navigation(me: Me) {
  live path = router.segments()
  live section = @path.first() else ""
  live is_own_team = @section == "teams" and @path.size > 1 and @path[1] == me.team?.id

  <nav>
    <a href="/" aria-current={if @section is "" | "kinds" { "page" }}>
      <Icon name={icons.library}/>"Library"
    </a>
    <a href="/components" aria-current={if @section is "components" | "register" { "page" }}>
      <Icon name={icons.blocks}/>"Components"
    </a>
    if me.team is some(team) {
      <a href="/teams/{team.id}" aria-current={if @is_own_team { "page" }}>
        <Icon name={icons.flag}/>"My team"
        if team.applicant_count > 0 {
          <span class="badge count" data-tip="Waiting to join">{team.applicant_count}</span>
        }
      </a>
    }
    <a href="/teams" aria-current={if @section == "teams" and not @is_own_team { "page" }}>
      <Icon name={icons.users}/>"Teams"
    </a>
    <a href="/abilities" aria-current={if @section == "abilities" { "page" }}>
      <Icon name={icons.list_checks}/>"Abilities"
      if me.proposals_to_answer > 0 {
        <span class="badge count" data-tip="Proposals to answer">{me.proposals_to_answer}</span>
      }
    </a>
  </nav>
}

// An input and its label. If what's typed is refused, Stet puts the reason after the label, inside
// the div.
pub view Field(label: Str, ...input) {<div><label>{label} <input .../></label></div>}
