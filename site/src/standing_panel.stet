// Tells a team whether it can switch, and exactly what it would lose.
import widgets/dialog
import widgets/relative_time { RelativeTime }
import ../../share/fit
import ../../share/fit { Fit }
import ../../src/survey { Survey, SurveyedTeam }
import ../../src/switching { Offer }
import ./decisions { deciding_on }
import ./own_needs { set_need }
import ./parts { Chips }
import ./rewordings { rewording_stop }
import ./surveys { latest_number, names_of, published_ids, stake_of, suggested_ids }
import ./verdicts { tone, VerdictBadge }

pub view StandingPanel(survey: Survey, team: SurveyedTeam, stop: rewording_stop) {
  live verdict = team.standing.verdict
  live number = latest_number(survey)
  live suggested = suggested_ids(survey)

  <article class="card stack standing {tone(@verdict).name}">
    <header class="row">
      <h2>"Your team"</h2> <span class="end"><VerdictBadge verdict={@verdict}/></span>
    </header>
    <p class="headline">
      match @verdict {
        :waiting
          if @suggested.is_empty() => "Your needs are counted. There's nothing to switch to yet."
        :waiting => "Nothing is published yet. This is how the suggestion would suit you."
        :blocked => "Version {@number} lacks {team.standing.fit.missing().size.with_noun("ability", "abilities")} that you need."
        :staying(used) => "Version {used} has all that you need, and version {@number} doesn't."
        :ready => "Version {@number} has everything that you need."
        :switched => "You use version {@number}, which has everything that you need."
      }
    </p>
    if @verdict is not :waiting {
      <Comparison survey={survey} team={team} compared={team.standing.fit} stop={stop}/>
    } else if not @suggested.is_empty() {
      <Comparison
        survey={survey}
        team={team}
        compared={fit.compare(stake_of(survey, team.id), @suggested)}
        stop={stop}
      />
    }
    <SwitchControls
      kind_id={survey.kind.id}
      number={@number}
      team={team}
      losses={names_of(survey, team.standing.fit.given_up)}
    />
  </article>
}

view Comparison(survey: Survey, team: SurveyedTeam, compared: Fit, stop: rewording_stop) {
  live uses_latest = team.standing.switch?.number == latest_number(survey)
  live lose = if @uses_latest { "You've lost" } else { "You'd lose" }

  if not compared.lost.is_empty() {
    <div class="losses needed">
      <h3>"{@lose}, and need"</h3>
      <Choices survey={survey} team_id={team.id} ids={compared.lost} is_needed={true} stop={stop}/>
    </div>
  }
  if not compared.given_up.is_empty() {
    <div class="losses">
      <h3>"{@lose}, and haven't said you need"</h3>
      <Choices
        survey={survey}
        team_id={team.id}
        ids={compared.given_up}
        is_needed={false}
        stop={stop}
      />
    </div>
  }

  // What a team gave up with an older version isn't known once it has left that.
  if (compared.lost + compared.given_up).is_empty() and not @uses_latest {
    <p class="muted">"You'd lose nothing."</p>
  }
  if not compared.not_had.is_empty() {
    <div class="not-had">
      <h3>"You need, and haven't had yet"</h3>
      <Choices
        survey={survey}
        team_id={team.id}
        ids={compared.not_had}
        is_needed={true}
        stop={stop}
      />
    </div>
  }
  <Chips label="You keep" names={names_of(survey, compared.kept)}/>
  <Chips label="You gain" names={names_of(survey, compared.gained)} tone="success"/>
}

// Each has a button with which the team changes its mind.
view Choices(
  survey: Survey,
  team_id: Text,
  ids: List<Text>,
  is_needed: Bool,
  stop: rewording_stop,
) {
  live choice = if is_needed { "We can do without" } else { "We need" }

  <ul class="choices">
    for ability in survey.abilities if ids.has(ability.id) {
      <li>
        <span>{ability.name}</span>
        <button
          class="small"
          aria-label="{@choice} {ability.name}"
          on.click={await set_need(stop, team_id, survey.kind.id, ability.id, not is_needed)}
        >
          "{@choice} it"
        </button>
      </li>
    }
  </ul>
}

// `losses` names all that the team would lose, if it's ready.
view SwitchControls(kind_id: Text, number: Int, team: SurveyedTeam, losses: List<Text>) {
  live decision =
    deciding_on(Offer { team_id: team.id, kind_id, number, given_up: team.standing.fit.given_up })

  live has_built = not team.components.is_empty()

  <footer class="stack">
    if team.standing.verdict is :ready {
      <button
        class="primary"
        on.click={
          if team.standing.switch is some(switch) and not losses.is_empty() {
            names = losses.map(name => "“{name}”").join(", ")
            if not await dialog.confirm(
              "Switch to version {number}?",
              "You'd lose {names}. There's no way back to version {switch.number}, since a team can only start using the latest version.",
              accept: "Switch",
              is_destructive: true,
            ) {
              return
            }
          }

          await @decision.send(seen => await Server.switching.declare(seen))
        }
      >
        if @has_built or team.standing.switch is not none {
          "We've switched to version {number}"
        } else {
          "Start using version {number}"
        }
      </button>
    }
    if team.standing.switch is some(switch) {
      <small class="muted">
        "{switch.declarer} declared the switch to version {switch.number} "
        <RelativeTime at={switch.declared_at} is_past={true}/>
        ". "
        <button
          class="link"
          on.click={
            (used, is_older) = (switch.number, switch.number < number)
            detail = if is_older {
              "There's no way back to it, since a team can only start using the latest version. Your needs will stay."
            } else {
              "Your needs will stay."
            }

            accept = if @has_built { "Go back" } else { "Stop using it" }
            if await dialog.confirm(
              "Stop using version {used}?",
              detail,
              accept: accept,
              is_destructive: is_older,
            ) {
              await Server.switching.take_back(team.id, kind_id, used, is_older)
            }
          }
        >
          if @has_built { "Go back to our own" } else { "Stop using version {switch.number}" }
        </button>
      </small>
    }
  </footer>
}

// A team that doesn't take part has no standing, but needs nothing, so it can start on the latest.
pub view NewcomerPanel(survey: Survey, team_id: Text) {
  live number = latest_number(survey)
  live decision =
    deciding_on(Offer { team_id, kind_id: survey.kind.id, number: @number, given_up: [] })

  <article class="card stack standing waiting">
    <h2>"Your team"</h2>
    <p class="headline">
      "You don't have to build your own. Use version {@number}, or say below what you need."
    </p>
    <Chips label="You gain" names={names_of(survey, published_ids(survey))} tone="success"/>
    <footer class="stack">
      <button
        class="primary"
        on.click={await @decision.send(seen => await Server.switching.declare(seen))}
      >
        "Start using version {@number}"
      </button>
    </footer>
  </article>
}
