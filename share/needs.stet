// What teams need from one kind of component, and which abilities deserve a shared version.

// How many teams have to need an ability for it to be suggested.
pub const quorum = 3

// One component. Its team needs each of its `abilities`, apart from those in `spare`.
pub data Build { team_id: Text, abilities: List<Text>, spare: List<Text> = [] }

pub fn Build.needs(self, ability: Str) -> Bool {
  // The claims below rest on this function, so only this one would notice a mistake in it.
  claim result
    == ((any id in @abilities { id == ability }) and every id in @spare { id != ability })

  @abilities.has(ability) and not @spare.has(ability)
}

// It's a set, so a team is in it once, however many of its components need the ability.
pub fn teams_needing(builds: [Build], ability: Str) -> Set<Text> {
  claim every team_id: Text {
    result.has(team_id) == any build in builds { build.team_id == team_id and build.needs(ability) }
  }

  var teams = Set<Text>()
  for build in builds {
    if build.needs(ability) { teams.add(build.team_id) }
  }

  teams
}

pub fn is_suggested(builds: [Build], ability: Str) -> Bool {
  claim result == three_teams_need(builds, ability)

  teams = teams_needing(builds, ability)
  prove every build in builds {
    if build.needs(ability) { teams.has(build.team_id) }
  }

  proof count_reaches_three(teams)
  teams.size >= quorum
}

// A set's size is at least three exactly when it has three different members.
proof fn count_reaches_three(teams: Set<Text>) {
  claim (teams.size >= 3) == any a in teams {
    any b in teams {
      any c in teams { a != b and a != c and b != c }
    }
  }

  if teams.size >= 3 {
    (a, b, c) = (teams.key_at(0), teams.key_at(1), teams.key_at(2))
    prove teams.has(a) and teams.has(b) and teams.has(c) and a != b and a != c and b != c
  }
}

// The brief's rule, with no counting in it.
spec fn three_teams_need(builds: [Build], ability: Str) -> Bool {
  any a in builds {
    any b in builds {
      any c in builds {
        a.needs(ability)
          and b.needs(ability)
          and c.needs(ability)
          and a.team_id != b.team_id
          and a.team_id != c.team_id
          and b.team_id != c.team_id
      }
    }
  }
}

// No two teams can get their way by registering more components.
pub proof fn two_teams_are_never_enough(builds: [Build], ability: Str, one: Text, other: Text) {
  require every build in builds {
    if build.needs(ability) { build.team_id == one or build.team_id == other }
  }

  claim not is_suggested(builds, ability)
}

pub type Use = absent | spare | needed

// An ability is needed if any of the team's components needs it, even if another could do without.
pub fn use_by(builds: [Build], team_id: Str, ability: Str) -> Use {
  claim (result is :needed)
    == any build in builds { build.team_id == team_id and build.needs(ability) }
  claim (result is not :absent)
    == any build in builds { build.team_id == team_id and build.abilities.has(ability) }

  if builds.any(build => build.team_id == team_id and build.needs(ability)) { return :needed }
  if builds.any(build => build.team_id == team_id and build.abilities.has(ability)) {
    :spare
  } else {
    :absent
  }
}
