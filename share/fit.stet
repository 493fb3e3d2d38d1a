// How well a shared version suits a team.
import ./needs { Shared, Stake }

// What the team would lose is `lost`, which it needs, and `given_up`, which it doesn't.
// `not_had` is what it needs and isn't offered, but can't lose, since it doesn't have that today.
pub data Fit {
  kept: List<Text>,
  gained: List<Text>,
  lost: List<Text>,
  given_up: List<Text>,
  not_had: List<Text>,
}

// All that the team needs and isn't offered.
pub fn Fit.missing(self) -> List<Text> { @lost + @not_had }

// Compares what a team has and needs today with the abilities that are `offered`.
pub fn compare(stake: Stake, offered: [Text]) -> Fit {
  claim every id: Text {
    (is_had, is_needed, is_offered) = (has_today(stake, id), stake.needs(id), offered.has(id))
    result.kept.has(id) == (is_had and is_offered)
      and result.gained.has(id) == (not is_had and is_offered)
      and result.lost.has(id) == (is_had and is_needed and not is_offered)
      and result.given_up.has(id) == (is_had and not is_needed and not is_offered)
      and result.not_had.has(id) == (not is_had and is_needed and not is_offered)
  }

  // A screen says how many are missing.
  claim result.lost.all_distinct(id => id) and result.not_had.all_distinct(id => id)

  (today, needed) = (abilities_today(stake), stake.all_needs())
  lacking = today.filter(id => not offered.has(id))
  prove lacking.all_distinct(id => id)
  Fit {
    kept: today.filter(id => offered.has(id)),
    gained: offered.filter(id => not today.has(id)),
    lost: lacking.filter(id => needed.has(id)),
    given_up: lacking.filter(id => not needed.has(id)),
    not_had: needed.filter(id => not today.has(id) and not offered.has(id)),
  }
}

// Each ability comes once, however many ways the team has it.
fn abilities_today(stake: Stake) -> List<Text> {
  claim every id: Text { result.has(id) == has_today(stake, id) }
  claim result.all_distinct(id => id)

  Set.of(stake.builds.flat_map(build => build.abilities) + (stake.used?.abilities else [])).keys()
}

spec fn has_today(stake: Stake, id: Str) -> Bool {
  (any build in stake.builds { build.abilities.has(id) })
    or (stake.used is some(version) and version.abilities.has(id))
}

// Where a team stands with the latest version. It's `waiting` until there is one, and `staying` has
// the number of the older version that the team uses.
pub type Verdict = waiting | blocked | staying(Int) | ready | switched

// A team that has switched is blocked again if it comes to need something that's missing.
pub fn verdict(stake: Stake, latest_version: Shared?) -> Verdict {
  latest = latest_version else return :waiting
  if stake.is_covered_by(latest.abilities) {
    return if stake.used?.number == latest.number { :switched } else { :ready }
  }

  used = stake.used else return :blocked
  if stake.is_covered_by(used.abilities) { :staying(used.number) } else { :blocked }
}
