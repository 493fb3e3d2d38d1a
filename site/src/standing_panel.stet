// Tells a team whether it can switch, and exactly what it would lose.
import ../../share/fit
import ../../share/fit { Fit }
import ../../src/survey { Survey, SurveyedTeam }
import ./own_needs { set_need }
import ./parts { Chips }
import ./rewordings { rewording_stop }
import ./surveys { latest_number, names_of, published_ids, stake_of, suggested_ids }
import ./switch_controls { DeclaredSwitch, SwitchButton }
import ./verdicts { tone, VerdictBadge }

pub view StandingPanel(survey: Survey, team: SurveyedTeam, stop: rewording_stop) {
  live verdict = team.standing.verdict
  live number = latest_number(survey)
  live suggested = suggested_ids(survey)

  <article class="card stack standing {tone(@verdict).name}">
    <header class="row">
      <h2>"Your team"</h2> <span class="end"><VerdictBadge verdict={@verdict}/></span>
    </header>
    <p class="headline">
      match @verdict {
        :waiting
          if @suggested.is_empty() => "Your needs are counted. There's nothing to switch to yet."
        :waiting => "Nothing is published yet. This is how the suggestion would suit you."
        :blocked => "Version {@number} lacks {team.standing.fit.missing().size.with_noun("ability", "abilities")} that you need."
        :staying(used) => "Version {used} has all that you need, and version {@number} doesn't."
        :ready => "Version {@number} has everything that you need."
        :switched => "You use version {@number}, which has everything that you need."
      }
    </p>
    if @verdict is not :waiting {
      <Comparison survey={survey} team={team} compared={team.standing.fit} stop={stop}/>
    } else if not @suggested.is_empty() {
      <Comparison
        survey={survey}
        team={team}
        compared={fit.compare(stake_of(survey, team.id), @suggested)}
        stop={stop}
      />
    }
    <footer class="stack">
      <SwitchButton survey={survey} team_id={team.id}/>
      if team.standing.switch is some(switch) {
        <DeclaredSwitch
          survey={survey}
          team_id={team.id}
          switch={switch}
          has_built={not team.components.is_empty()}
        />
      }
    </footer>
  </article>
}

view Comparison(survey: Survey, team: SurveyedTeam, compared: Fit, stop: rewording_stop) {
  live uses_latest = team.standing.switch?.number == latest_number(survey)
  live lose = if @uses_latest { "You've lost" } else { "You'd lose" }

  if not compared.lost.is_empty() {
    <div class="losses needed">
      <h3>"{@lose}, and need"</h3>
      <Choices survey={survey} team_id={team.id} ids={compared.lost} is_needed={true} stop={stop}/>
    </div>
  }
  if not compared.given_up.is_empty() {
    <div class="losses">
      <h3>"{@lose}, and haven't said you need"</h3>
      <Choices
        survey={survey}
        team_id={team.id}
        ids={compared.given_up}
        is_needed={false}
        stop={stop}
      />
    </div>
  }

  // What a team gave up with an older version isn't known once it has left that.
  if (compared.lost + compared.given_up).is_empty() and not @uses_latest {
    <p class="muted">"You'd lose nothing."</p>
  }
  if not compared.not_had.is_empty() {
    <div class="not-had">
      <h3>"You need, and haven't had yet"</h3>
      <Choices
        survey={survey}
        team_id={team.id}
        ids={compared.not_had}
        is_needed={true}
        stop={stop}
      />
    </div>
  }
  <Chips label="You keep" names={names_of(survey, compared.kept)}/>
  <Chips label="You gain" names={names_of(survey, compared.gained)} tone="success"/>
}

// Each has a button with which the team changes its mind.
view Choices(
  survey: Survey,
  team_id: Text,
  ids: List<Text>,
  is_needed: Bool,
  stop: rewording_stop,
) {
  live choice = if is_needed { "We can do without" } else { "We need" }

  <ul class="choices">
    for ability in survey.abilities if ids.has(ability.id) {
      <li>
        <span>{ability.name}</span>
        <button
          class="small"
          aria-label="{@choice} {ability.name}"
          on.click={await set_need(stop, team_id, survey.kind.id, ability.id, not is_needed)}
        >
          "{@choice} it"
        </button>
      </li>
    }
  </ul>
}

// A team that doesn't take part has no standing, but needs nothing, so it can start on the latest.
pub view NewcomerPanel(survey: Survey, team_id: Text) {
  live number = latest_number(survey)

  <article class="card stack standing waiting">
    <h2>"Your team"</h2>
    <p class="headline">
      "You don't have to build your own. Use version {@number}, or say below what you need."
    </p>
    <Chips label="You gain" names={names_of(survey, published_ids(survey))} tone="success"/>
    <footer class="stack"><SwitchButton survey={survey} team_id={team_id}/></footer>
  </article>
}
