// One team: who is in it, and what it has built.
import icons { Icon }
import widgets/dialog
import ../../src/account
import ../../src/membership
import ../../src/teams { ListedTeam }
import ./layout { Shell }
import ./team_forms { ProfileDialog }
import ./team_members { Members }

view TeamScreen(id: Text) at "/teams/{id}" in Shell {
  live me = await Server.account.me()
  live team = await Server.teams.get(id)
  live applicants = await Server.membership.applicants(id)
  var is_editing = false

  <title>{@team.profile.name}</title>
  <header>
    <hgroup><h1>{@team.profile.name}</h1><p>{@team.profile.project}</p></hgroup>
    if @me.is_keeper { <ArchiveButton team={@team}/> }
    if @team.may_act {
      <button class="ghost" on.click={@is_editing = true}>
        <Icon name={icons.pencil}/>"Edit details"
      </button>
    }
  </header>
  if @is_editing {
    <ProfileDialog team_id={id} profile={@team.profile} on.close={@is_editing = false}/>
  }
  if @team.roster.is_archived {
    <p class="alert warning">"This team is archived, so its needs aren't counted."</p>
  }
  <div class="with-aside">
    <div class="stack"></div>
    <Members team={@team} applicants={@applicants} me={@me}/>
  </div>
}

view ArchiveButton(team: ListedTeam) {
  if not team.roster.is_archived {
    <button
      class="ghost"
      on.click={
        detail = "Its needs will stop counting toward suggestions, until you restore it."
        if await dialog.confirm("Archive {team.profile.name}?", detail, accept: "Archive") {
          await Server.teams.set_archived(team.roster.id, true)
        }
      }
    >
      <Icon name={icons.archive}/>"Archive team"
    </button>
  } else if not team.roster.members.is_empty() {
    <button on.click={await Server.teams.set_archived(team.roster.id, false)}>
      <Icon name={icons.archive_restore}/>"Restore team"
    </button>
  }
}
