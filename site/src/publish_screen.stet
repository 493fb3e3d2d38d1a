// Where a keeper adjusts the suggestion and publishes it.
import editing { Draft }
import router
import widgets/toasts
import ../../share/fit
import ../../share/fit { Verdict }
import ../../share/needs { Shared }
import ../../src/account
import ../../src/survey { Survey }
import ../../src/versions { Basis, Release }
import ./decisions { deciding_on }
import ./layout { Shell }
import ./needs_table { Tally }
import ./parts { KindHeading, RemovedTicks }
import ./rewordings { rewording_stop }
import ./surveys {
  labels_of, latest_number, names_of, published_ids, stake_of, suggested_ids, unpublished_ids,
}
import ./verdicts { tone }
import ./version_panel { AnnouncementFields }

view PublishScreen(id: Text) at "/kinds/{id}/publish" in Shell {
  live me = await Server.account.me()
  live found = await Server.survey.get(id)

  <title>"Publish a version"</title>
  <KindHeading
    kind={@found.kind}
    title="Shape version {latest_number(@found) + 1}"
    subtitle={@found.kind.name}
  />
  if @me.is_keeper {
    <PublishForm survey={@found}/>
  } else {
    <p class="alert">"Only the library's keeper can publish a version."</p>
  }
}

view PublishForm(survey: Survey) {
  live kind_id = survey.kind.id
  live latest = latest_number(survey)
  live decision =
    deciding_on(Basis { kind_id: @kind_id, latest_number: @latest, stakes: survey.stakes })

  live stop = rewording_stop(labels_of(survey))

  // Teams may rely on what's already published, so only the keeper takes any of that away.
  var draft = Draft<Release>.blank().preset((edit new) => {
    new.abilities.set(published_ids(survey) + unpublished_ids(survey))
  })

  fn publish(release: Release) {
    await @stop.send(release.abilities, shown => {
      await @decision.send(seen => await Server.versions.publish(seen, release, shown))
    })

    toasts.show("It's published. Each team can now see where it stands.", kind: :success)
    router.push("/kinds/{@kind_id}")
  }

  <form class="full-width" edits={edit @draft} key={@kind_id} on.submit={await publish(form)}>
    <div class="with-aside">
      <AbilityBoxes ticks={edit @draft.abilities} survey={survey}/>
      <div class="stack sticky">
        <Forecast survey={survey} offered={@draft.abilities.value() else []}/>
        <AnnouncementFields announcement={edit @draft.announcement}/>
        <div class="row">
          <button class="primary">"Publish version {@latest + 1}"</button>
          <button type="button" on.click={router.push("/kinds/{@kind_id}")}>"Cancel"</button>
        </div>
        <small class="muted">"A version's abilities can't be changed once it's published."</small>
      </div>
    </div>
  </form>
}

view AbilityBoxes(edit ticks: Draft<List<Text>>, survey: Survey) {
  live suggested = suggested_ids(survey)

  <fieldset name="abilities" class="card checklist">
    <legend>"What goes in?"</legend>
    <p class="muted">
      "Add or leave out whatever you judge best. "
      if not @suggested.is_empty() {
        <button type="button" class="link" on.click={@ticks.set(@suggested)}>
          "Tick just the suggestion"
        </button>
      }
    </p>
    for ability in survey.abilities {
      <div class="check-row">
        <label>
          <input
            type="checkbox"
            aria-label={ability.name}
            value={ability.id}
            checked={edit @ticks}
          />
          <span>{ability.name} <small>{ability.description}</small></span>
        </label>
        if published_ids(survey).has(ability.id) {
          <span class="badge">"In version {latest_number(survey)}"</span>
        }
        if ability.is_suggested { <span class="badge primary">"Suggested"</span> }
        <Tally count={ability.team_count}/>
      </div>
    }
    <RemovedTicks ticks={edit @ticks} listed={survey.abilities.map(it => it.id)}/>
  </fieldset>
}

// `missing` has abilities' names.
data Outcome { key team_id: Text, team_name: Text, verdict: Verdict, missing: List<Text> }

// What the ticks so far would mean for each team.
view Forecast(survey: Survey, offered: List<Text>) {
  live next = Shared { number: latest_number(survey) + 1, abilities: offered }
  live outcomes = survey.teams.map(team => {
    stake = stake_of(survey, team.id)
    Outcome {
      team_id: team.id,
      team_name: team.name,
      verdict: fit.verdict(stake, @next),
      missing: names_of(survey, fit.compare(stake, offered).missing()),
    }
  })

  live ready_count = @outcomes.count(it => it.verdict is :ready)
  live staying = @outcomes.filter(it => it.verdict is :staying(_))
  live others = @outcomes.filter(it => it.verdict is not :staying(_))

  <div class="card stack forecast">
    <h2 role="status">
      "{@ready_count} of {survey.teams.size.with_noun("team", "teams")} could switch"
    </h2>
    if not @others.is_empty() { <Outcomes outcomes={@others}/> }
    if not @staying.is_empty() {
      <div class="left-staying">
        <h3>"Left staying on an older version"</h3>
        <Outcomes outcomes={@staying}/>
      </div>
    }
  </div>
}

view Outcomes(outcomes: List<Outcome>) {
  <ul>
    for outcome in outcomes {
      missing = outcome.missing.join(", ")
      <li>
        <span class="verdict {tone(outcome.verdict).name}">{outcome.team_name}</span>
        <small class="muted">
          match outcome.verdict {
            :ready => " is covered"
            :staying(number) => " stays on version {number}, for {missing}"
            else => " needs {missing}"
          }
        </small>
      </li>
    }
  </ul>
}
