// Exactly what a team would lose, keep and gain with the latest version, or with the suggestion
// until there is one.
import ../../share/fit
import ../../share/fit { Fit }
import ../../src/survey { Survey, SurveyedTeam }
import ./own_needs { need_setter }
import ./parts { Chips }
import ./surveys { latest_number, names_of, stake_of, suggested_ids }

// Some abilities that the version lacks. `is_needed` says which way the team can change its mind.
data Lack { key class: Literal, heading: Text, ids: List<Text>, is_needed: Bool }

fn lacks_in(compared: Fit, uses_latest: Bool) -> List<Lack> {
  lose = if uses_latest { "You've lost" } else { "You'd lose" }
  [
    Lack {
      class: "losses needed",
      heading: "{lose}, and need",
      ids: compared.lost,
      is_needed: true,
    },
    Lack {
      class: "losses",
      heading: "{lose}, and haven't said you need",
      ids: compared.given_up,
      is_needed: false,
    },
    Lack {
      class: "not-had",
      heading: "You need, and haven't had yet",
      ids: compared.not_had,
      is_needed: true,
    },
  ]
}

pub view Comparison(survey: Survey, team: SurveyedTeam, setter: need_setter) {
  live uses_latest = team.standing.switch?.number == latest_number(survey)
  live compared = if team.standing.verdict is :waiting {
    fit.compare(stake_of(survey, team.id), suggested_ids(survey))
  } else {
    team.standing.fit
  }

  // What a team gave up with an older version isn't known once it has left that.
  if @compared.lost.is_empty() and @compared.given_up.is_empty() and not @uses_latest {
    <p class="muted">"You'd lose nothing."</p>
  }
  for lack in lacks_in(@compared, @uses_latest) if not lack.ids.is_empty() {
    choice = if lack.is_needed { "We can do without" } else { "We need" }
    <div class={lack.class}>
      <h3>{lack.heading}</h3>
      <ul class="choices">
        for ability in survey.abilities if lack.ids.has(ability.id) {
          <li>
            <span>{ability.name}</span>
            <button
              class="small"
              aria-label="{choice} {ability.name}"
              on.click={await setter.set(team.id, ability.id, not lack.is_needed)}
            >
              "{choice} it"
            </button>
          </li>
        }
      </ul>
    </div>
  }
  <Chips label="You keep" names={names_of(survey, @compared.kept)}/>
  <Chips label="You gain" names={names_of(survey, @compared.gained)} tone="success"/>
}
