// One team: who is in it, and the kinds that it takes part in.
import icons { Icon }
import widgets/dialog
import ../../share/naming
import ../../src/account
import ../../src/membership
import ../../src/overview { Holding }
import ../../src/removals
import ../../src/teams { ListedTeam }
import ./layout { Shell }
import ./parts { ComponentLinks }
import ./removal_list { RemovalList }
import ./sketches { KindSketch }
import ./team_forms { ProfileDialog }
import ./team_members { Members }
import ./verdicts { VerdictBadge }

view TeamScreen(id: Text) at "/teams/{id}" in Shell {
  live me = await Server.account.me()
  live team = await Server.teams.get(id)
  live applicants = await Server.membership.applicants(id)
  live lead = await Server.membership.lead(id)
  live holdings = await Server.overview.of_team(id)
  live removed = await Server.removals.list(id)
  var is_editing = false

  <title>{@team.profile.name}</title>
  <header>
    <hgroup><h1>{naming.shown(@team.profile.name)}</h1><p>{@team.profile.project}</p></hgroup>
    if @me.is_keeper { <ArchiveButton team={@team}/> }
    if @team.may_act {
      <button class="ghost" on.click={@is_editing = true}>
        <Icon name={icons.pencil}/>"Edit details"
      </button>
      <a class="button primary" href="/register"><Icon name={icons.plus}/>"Register a component"</a>
    }
  </header>
  if @is_editing {
    <ProfileDialog team_id={id} profile={@team.profile} on.close={@is_editing = false}/>
  }
  if @team.roster.is_archived {
    <p class="alert warning">"This team is archived, so its needs aren't counted."</p>
  }
  <div class="with-aside">
    <div class="stack">
      if @holdings.is_empty() {
        <p class="empty">"This team has no components."</p>
      }
      for holding in @holdings key holding.kind.id { <HoldingRow holding={holding}/> }
      if not @removed.is_empty() {
        <RemovalList team_id={id} removals={@removed} may_act={@team.may_act}/>
      }
    </div>
    <Members team={@team} lead={@lead} applicants={@applicants} me={@me}/>
  </div>
}

view HoldingRow(holding: Holding) {
  <article class="card titled linked holding">
    <KindSketch sketch={holding.kind.sketch}/>
    <hgroup>
      <h2><a href="/kinds/{holding.kind.id}">{holding.kind.name}</a></h2>
      <p>
        if holding.components.is_empty() {
          "No component of its own"
        } else {
          <ComponentLinks components={holding.components}/>
        }
      </p>
    </hgroup>
    <div class="outcome">
      <VerdictBadge verdict={holding.verdict}/>
      if holding.verdict is :blocked { <p class="muted">{holding.missing.join(", ")}</p> }
      if holding.verdict is :staying(_) { <p class="muted">"For {holding.missing.join(", ")}"</p> }
    </div>
  </article>
}

view ArchiveButton(team: ListedTeam) {
  if not team.roster.is_archived {
    <button
      class="ghost"
      on.click={
        detail = "Its needs will stop counting toward suggestions, until you restore it."
        if await dialog.confirm("Archive {team.profile.name}?", detail, accept: "Archive") {
          await Server.teams.set_archived(team.roster.id, true)
        }
      }
    >
      <Icon name={icons.archive}/>"Archive team"
    </button>
  } else if not team.roster.members.is_empty() {
    <button on.click={await Server.teams.set_archived(team.roster.id, false)}>
      <Icon name={icons.archive_restore}/>"Restore team"
    </button>
  }
}
