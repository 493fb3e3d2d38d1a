// The studio's teams, where a newcomer finds theirs or starts one.
import avatar { Avatar }
import icons { Icon }
import ../../share/naming
import ../../src/account { Me }
import ../../src/teams { ListedTeam }
import ./layout { Shell }
import ./team_forms { StartTeamDialog }
import ./team_members { AskButton }

view TeamsScreen() at "/teams" in Shell {
  live me = await Server.account.me()
  live everyone = await Server.teams.list()
  live by_name = @everyone.sorted_by(team => (not team.is_mine, team.profile.name.lower_ascii()))
  live active = @by_name.filter(team => not team.roster.is_archived)
  live archived = @by_name.filter(team => team.roster.is_archived)
  var is_starting = false

  <title>"Teams"</title>
  <header>
    <hgroup>
      <h1>"Teams"</h1>
      <p>"Each team speaks for itself, and counts once toward an ability."</p>
    </hgroup>
    if @me.team is none {
      <button class="primary" on.click={@is_starting = true}>
        <Icon name={icons.plus}/>"Start a team"
      </button>
    }
  </header>
  if @is_starting { <StartTeamDialog on.close={@is_starting = false}/> }
  if @active.is_empty() {
    <p class="empty">"No teams yet. Yours could be the first."</p>
  }
  <div class="tiles">
    for team in @active key team.roster.id { <TeamCard team={team} me={@me}/> }
  </div>
  if not @archived.is_empty() {
    <section>
      <hgroup><h2>"Archived"</h2><p>"These teams no longer count toward a suggestion."</p></hgroup>
      <div class="tiles">
        for team in @archived key team.roster.id { <TeamCard team={team} me={@me}/> }
      </div>
    </section>
  }
}

view TeamCard(team: ListedTeam, me: Me) {
  <article class="card stack linked">
    <header class="titled">
      <hgroup>
        <h3><a href="/teams/{team.roster.id}">{naming.shown(team.profile.name)}</a></h3>
        <p>{team.profile.project}</p>
      </hgroup>
      if team.is_mine { <span class="badge primary">"Your team"</span> }
    </header>
    <footer class="row">
      <span class="faces">
        for member in team.roster.members.first_items(6) { <Avatar name={member.name}/> }
      </span>
      <small class="muted">{team.roster.members.size.with_noun("member", "members")}</small>
      if me.team is none and not team.roster.is_archived {
        <span class="end"><AskButton team_id={team.roster.id} me={me}/></span>
      }
    </footer>
  </article>
}
