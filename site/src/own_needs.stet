// Where a team says what it needs from a kind, whether or not it has built one.
import ../../share/needs { Use }
import ../../src/survey { Survey }
import ../../src/switching
import ./rewordings { rewording_stop }
import ./surveys { stake_of }

// What "We need it" and "We can do without it" do, wherever they are on the screen.
pub fn set_need(
  stop: rewording_stop,
  team_id: Text,
  kind_id: Text,
  ability_id: Text,
  is_needed: Bool,
) {
  await stop.send(if is_needed { [ability_id] } else { [] }, shown => {
    await Server.switching.set_need(team_id, kind_id, ability_id, is_needed, shown)
  })
}

pub view OwnNeeds(survey: Survey, team_id: Text, stop: rewording_stop) {
  live stake = stake_of(survey, team_id)

  <ul class="choices own-needs">
    // They go by name, since a press would move one that was sorted by its count.
    for ability in survey.abilities.sorted_by(it => it.name.lower_ascii()) {
      usage = @stake.use_of(ability.id)
      is_needed = @stake.needs(ability.id)
      choice = if is_needed { "We can do without it" } else { "We need it" }
      <li>
        <i class="mark {usage.name}"></i>
        <div>
          <span data-tip={if not ability.description.is_blank() { ability.description }}>
            {ability.name}
          </span>
          <small class="muted">{describe(usage)}</small>
        </div>
        <button
          class="small"
          aria-label="{ability.name}: {choice}"
          on.click={await set_need(stop, team_id, survey.kind.id, ability.id, not is_needed)}
        >
          {choice}
        </button>
      </li>
    }
  </ul>
}

table describe(usage: Use) -> Str {
  :needed => "Needed by a component"
  :stated => "A stated need"
  :spare  => "Built, but not needed"
  :absent => "Not needed"
}
