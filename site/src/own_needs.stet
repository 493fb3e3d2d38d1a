// Where a team says what it needs from a kind, whether or not it has built one.
import ../../share/needs { Use }
import ../../src/survey { Survey }
import ../../src/switching
import ./rewordings { rewording_stop }
import ./surveys { labels_of, stake_of }

// What "We need it" and "We can do without it" do. All those buttons on a screen share one of
// these, so that a rewording stops just one press among them.
pub helper need_setter(survey: Survey) {
  live stop = rewording_stop(labels_of(survey))

  pub fn set(team_id: Text, ability_id: Text, is_needed: Bool) {
    await @stop.send(if is_needed { [ability_id] } else { [] }, shown => {
      await Server.switching.set_need(team_id, survey.kind.id, ability_id, is_needed, shown)
    })
  }
}

pub view OwnNeeds(survey: Survey, team_id: Text, setter: need_setter) {
  live stake = stake_of(survey, team_id)

  <ul class="choices own-needs">
    // They go by name, since a press would move one that was sorted by its count.
    for ability in survey.abilities.sorted_by(it => it.name.lower_ascii()) {
      usage = @stake.use_of(ability.id)
      is_needed = @stake.needs(ability.id)
      choice = if is_needed { "We can do without it" } else { "We need it" }
      <li>
        <i class="mark {usage.name}"></i>
        <div>
          <span data-tip={if not ability.description.is_blank() { ability.description }}>
            {ability.name}
          </span>
          <small class="muted">{describe(usage)}</small>
        </div>
        <button
          class="small"
          aria-label="{ability.name}: {choice}"
          on.click={await setter.set(team_id, ability.id, not is_needed)}
        >
          {choice}
        </button>
      </li>
    }
  </ul>
}

table describe(usage: Use) -> Str {
  :needed => "Needed by a component"
  :stated => "A stated need"
  :spare  => "Built, but not needed"
  :absent => "Not needed"
}
