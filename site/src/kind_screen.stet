// One kind of component: what the teams need from it, and its shared version.
import icons { Icon }
import ../../src/account
import ../../src/survey
import ./comparison { Comparison }
import ./layout { Shell }
import ./needs_table { NeedsTable }
import ./own_needs { need_setter, OwnNeeds }
import ./parts { KindHeading }
import ./standing_panel { NewcomerPanel, StandingPanel }
import ./standings_table { StandingsTable }
import ./surveys { team_of }
import ./version_panel { History, VersionPanel }

view KindScreen(id: Text) at "/kinds/{id}" in Shell {
  live me = await Server.account.me()
  live found = await Server.survey.get(id)
  live built =
    @found.stakes.sum(it => it.builds.size).with_noun("homemade component", "homemade components")

  live builder_count = @found.stakes.count(it => not it.builds.is_empty())
  live setter = need_setter(@found)

  <title>{@found.kind.name}</title>
  <KindHeading
    kind={@found.kind}
    title={@found.kind.name}
    subtitle="{@built} from {@builder_count.with_noun("team", "teams")}"
  >
    if @me.team?.is_archived == false {
      <a class="button" href="/register/{id}"><Icon name={icons.plus}/>"Register yours"</a>
    }
  </KindHeading>
  <div class="panels">
    <VersionPanel survey={@found} is_keeper={@me.is_keeper}/>
    if team_of(@found, @me.team?.id) is some(team) {
      <StandingPanel survey={@found} team={team}>
        <Comparison survey={@found} team={team} setter={@setter}/>
      </StandingPanel>
    } else if @me.team is some(team) and not team.is_archived and not @found.versions.is_empty() {
      <NewcomerPanel survey={@found} team_id={team.id}/>
    }
  </div>
  if @me.team is some(team) and not team.is_archived and not @found.abilities.is_empty() {
    <section>
      <hgroup>
        <h2>"What your team needs"</h2>
        <p>"You needn't have built it. A need that you state lasts until you end it here."</p>
      </hgroup>
      <OwnNeeds survey={@found} team_id={team.id} setter={@setter}/>
    </section>
  }
  <section>
    <h2>"Who needs what"</h2>
    <NeedsTable survey={@found} own_team_id={@me.team?.id}/>
  </section>
  if not @found.teams.is_empty() {
    <section>
      <h2>
        if @found.versions.is_empty() { "Who takes part" } else { "Who can switch" }
      </h2>
      <StandingsTable survey={@found}/>
    </section>
  }
  if @found.versions.size > 1 {
    <section><h2>"History"</h2><History survey={@found} is_keeper={@me.is_keeper}/></section>
  }
}
