// How well a shared version suits a team.
import ./needs
import ./needs { Build }

// What the team would lose is `missing`, which it needs, and `given_up`, which it can do without.
pub data Fit { kept: List<Text>, missing: List<Text>, given_up: List<Text>, gained: List<Text> }

// Compares all of a team's components with the abilities that are `offered`.
pub fn compare(builds: [Build], team_id: Str, offered: [Text]) -> Fit {
  claim every id: Text {
    result.missing.has(id) == (is_needed(builds, team_id, id) and not offered.has(id))
  }

  claim every id: Text {
    result.given_up.has(id)
      == (is_built(builds, team_id, id)
        and not is_needed(builds, team_id, id)
        and not offered.has(id))
  }

  claim every id: Text {
    result.kept.has(id) == (is_built(builds, team_id, id) and offered.has(id))
  }

  claim every id: Text {
    result.gained.has(id) == (not is_built(builds, team_id, id) and offered.has(id))
  }

  // Nothing that the team has built disappears without its being told.
  claim every build in builds {
    if build.team_id == team_id {
      every id in build.abilities {
        offered.has(id) or result.missing.has(id) or result.given_up.has(id)
      }
    }
  }

  // A screen says how many are missing.
  claim result.missing.all_distinct(id => id)

  built = built_by(builds, team_id)
  lost = built.filter(id => not offered.has(id))
  prove lost.all_distinct(id => id)
  Fit {
    kept: built.filter(id => offered.has(id)),
    missing: lost.filter(id => needs.use_by(builds, team_id, id) is :needed),
    given_up: lost.filter(id => needs.use_by(builds, team_id, id) is :spare),
    gained: offered.filter(id => not built.has(id)),
  }
}

// Each ability comes once, however many of the team's components have it.
fn built_by(builds: [Build], team_id: Str) -> List<Text> {
  claim every id: Text { result.has(id) == is_built(builds, team_id, id) }
  claim result.all_distinct(id => id)

  Set.of(builds.filter(build => build.team_id == team_id).flat_map(build => build.abilities)).keys()
}

spec fn is_built(builds: [Build], team_id: Str, id: Str) -> Bool {
  any build in builds { build.team_id == team_id and build.abilities.has(id) }
}

spec fn is_needed(builds: [Build], team_id: Str, id: Str) -> Bool {
  any build in builds { build.team_id == team_id and build.needs(id) }
}

// Where a team stands with the latest version. It's `waiting` until there is one.
pub type Verdict = waiting | blocked | ready | switched

// A team that has switched is blocked again if it comes to need something that's missing.
pub table verdict(is_published: Bool, is_covered: Bool, uses_latest: Bool) -> Verdict {
  false | _     | _     => :waiting
  true  | false | _     => :blocked
  true  | true  | false => :ready
  true  | true  | true  => :switched
}
