// Tells a team whether it can switch.
import ../../src/survey { Survey, SurveyedTeam }
import ./parts { Chips }
import ./surveys { latest_number, names_of, published_ids, suggested_ids }
import ./switch_controls { DeclaredSwitch, SwitchButton }
import ./verdicts { tone, VerdictBadge }

// `children` is the team's Comparison, which is left out while there's nothing to compare with.
pub view StandingPanel(survey: Survey, team: SurveyedTeam, children: view()) {
  live verdict = team.standing.verdict
  live number = latest_number(survey)
  live suggested = suggested_ids(survey)

  <article class="card stack standing {tone(@verdict).name}">
    <header class="row">
      <h2>"Your team"</h2> <span class="end"><VerdictBadge verdict={@verdict}/></span>
    </header>
    <p class="headline">
      match @verdict {
        :waiting
          if @suggested.is_empty() => "Your needs are counted. There's nothing to switch to yet."
        :waiting => "Nothing is published yet. This is how the suggestion would suit you."
        :blocked => "Version {@number} lacks {team.standing.fit.missing().size.with_noun("ability", "abilities")} that you need."
        :staying(used) => "Version {used} has all that you need, and version {@number} doesn't."
        :ready => "Version {@number} has everything that you need."
        :switched => "You use version {@number}, which has everything that you need."
      }
    </p>
    if @verdict is not :waiting or not @suggested.is_empty() { children() }
    <footer class="stack">
      <SwitchButton survey={survey} team_id={team.id}/>
      if team.standing.switch is some(switch) {
        <DeclaredSwitch
          survey={survey}
          team_id={team.id}
          switch={switch}
          has_built={not team.components.is_empty()}
        />
      }
    </footer>
  </article>
}

// A team that doesn't take part has no standing, but needs nothing, so it can start on the latest.
pub view NewcomerPanel(survey: Survey, team_id: Text) {
  live number = latest_number(survey)

  <article class="card stack standing waiting">
    <h2>"Your team"</h2>
    <p class="headline">
      "You don't have to build your own. Use version {@number}, or say below what you need."
    </p>
    <Chips label="You gain" names={names_of(survey, published_ids(survey))} tone="success"/>
    <footer class="stack"><SwitchButton survey={survey} team_id={team_id}/></footer>
  </article>
}
