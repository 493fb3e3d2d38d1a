// Tells a team whether it can switch, and exactly what it would lose.
import ../../share/fit
import ../../share/fit { Fit }
import ../../src/survey { Survey, SurveyedTeam }
import ./parts { Chips }
import ./surveys { latest_number, names_of, suggested_ids }
import ./verdicts { VerdictBadge }

pub view StandingPanel(survey: Survey, team: SurveyedTeam) {
  live verdict = team.standing.verdict
  live number = latest_number(survey)
  live suggested = suggested_ids(survey)

  <article class="card stack standing {@verdict.name}">
    <header class="row"><h2>"Your team"</h2> <span class="end"><VerdictBadge verdict={@verdict}/></span></header>
    <p class="headline">
      match @verdict {
        :waiting if @suggested.is_empty() => "Your needs are counted. There's nothing to switch to yet."
        :waiting => "Nothing is published yet. This is how the suggestion would suit you."
        :blocked => "Version {@number} lacks {team.standing.fit.missing.size.with_noun("ability", "abilities")} that you need."
        :ready => "Version {@number} has everything that you need."
        :switched => "You use version {@number}, which has everything that you need."
      }
    </p>
    if @verdict is not :waiting {
      <Comparison survey={survey} compared={team.standing.fit}/>
    } else if not @suggested.is_empty() {
      <Comparison survey={survey} compared={fit.compare(survey.builds, team.id, @suggested)}/>
    }
  </article>
}

view Comparison(survey: Survey, compared: Fit) {
  <Losses survey={survey} ids={compared.missing} is_needed={true}/>
  <Losses survey={survey} ids={compared.given_up} is_needed={false}/>
  if compared.missing.is_empty() and compared.given_up.is_empty() { <p class="muted">"You lose nothing."</p> }
  <Chips label="You keep" names={names_of(survey, compared.kept)}/>
  <Chips label="You gain" names={names_of(survey, compared.gained)} tone="success"/>
}

view Losses(survey: Survey, ids: List<Text>, is_needed: Bool) {
  if not ids.is_empty() {
    <div class="losses" class.needed={is_needed}>
      <h3>if is_needed { "You'd lose, and need" } else { "You'd lose, but can do without" }</h3>
      <ul>
        for ability in survey.abilities if ids.has(ability.id) {
          <li><span>{ability.name}</span></li>
        }
      </ul>
    </div>
  }
}
