// What teams need from one kind of component, and which abilities deserve a shared version.

// How many teams have to need an ability for it to be suggested.
pub const quorum = 3

// One component. Its team needs each of its `abilities`, apart from those in `spare`.
pub data Build { abilities: List<Text>, spare: List<Text> = [] }

// A version in the shared library.
pub data Shared { number: Int, abilities: List<Text> }

// All that one team has in one kind: its components, its stated needs and the version that it uses.
pub data Stake {
  team_id: Text,
  builds: List<Build> = [],
  stated: List<Text> = [],
  used: Shared? = none,
}

pub fn Build.needs(self, ability: Str) -> Bool {
  // The claims below rest on this function, so only this one would notice a mistake in it.
  claim result
    == ((any id in @abilities { id == ability }) and every id in @spare { id != ability })

  @abilities.has(ability) and not @spare.has(ability)
}

// It's needed if the team has said so, or any of its components needs it, even if another doesn't.
pub fn Stake.needs(self, ability: Str) -> Bool {
  @stated.has(ability) or @builds.any(build => build.needs(ability))
}

pub fn Stake.has_built(self, ability: Str) -> Bool {
  @builds.any(build => build.abilities.has(ability))
}

// Each comes once.
pub fn Stake.all_needs(self) -> List<Text> {
  claim every id: Text { result.has(id) == @needs(id) }
  claim result.all_distinct(id => id)

  Set.of(@stated + @builds.flat_map(build => build.abilities.filter(id => not build.spare.has(id))))
    .keys()
}

pub fn Stake.is_covered_by(self, offered: [Text]) -> Bool {
  claim result == every id: Text {
    if @needs(id) { offered.has(id) }
  }

  @stated.all(id => offered.has(id))
    and @builds.all(build => build.abilities.all(id => offered.has(id) or build.spare.has(id)))
}

pub fn Stake.takes_part(self) -> Bool {
  not @builds.is_empty() or not @stated.is_empty() or @used is not none
}

// It's a set, so a team is in it once, however it needs the ability.
pub fn teams_needing(stakes: [Stake], ability: Str) -> Set<Text> {
  claim every team_id: Text {
    result.has(team_id) == any stake in stakes { stake.team_id == team_id and stake.needs(ability) }
  }

  var teams = Set<Text>()
  for stake in stakes {
    if stake.needs(ability) { teams.add(stake.team_id) }
  }

  teams
}

pub fn is_suggested(stakes: [Stake], ability: Str) -> Bool {
  claim result == three_teams_need(stakes, ability)

  teams = teams_needing(stakes, ability)
  prove every stake in stakes {
    if stake.needs(ability) { teams.has(stake.team_id) }
  }

  proof count_reaches_three(teams)
  teams.size >= quorum
}

// A set's size is at least three exactly when it has three different members.
proof fn count_reaches_three(teams: Set<Text>) {
  claim (teams.size >= 3) == any a in teams {
    any b in teams {
      any c in teams { a != b and a != c and b != c }
    }
  }

  if teams.size >= 3 {
    (a, b, c) = (teams.key_at(0), teams.key_at(1), teams.key_at(2))

    // Its first three members will do.
    prove teams.has(a) and teams.has(b) and teams.has(c) and a != b and a != c and b != c
  }
}

// The brief's rule, with no counting in it.
spec fn three_teams_need(stakes: [Stake], ability: Str) -> Bool {
  any a in stakes {
    any b in stakes {
      any c in stakes {
        a.needs(ability)
          and b.needs(ability)
          and c.needs(ability)
          and a.team_id != b.team_id
          and a.team_id != c.team_id
          and b.team_id != c.team_id
      }
    }
  }
}

// No two teams can get their way by registering more components.
pub proof fn two_teams_are_never_enough(stakes: [Stake], ability: Str, one: Text, other: Text) {
  require every stake in stakes {
    if stake.needs(ability) { stake.team_id == one or stake.team_id == other }
  }

  claim not is_suggested(stakes, ability)
}

// A need is `stated` if none of the team's components needs it.
pub type Use = absent | spare | stated | needed

pub fn Stake.use_of(self, ability: Str) -> Use {
  claim (result is :needed) == any build in @builds { build.needs(ability) }
  claim (result is :needed | :stated) == @needs(ability)
  claim (result is :spare) == (@has_built(ability) and not @needs(ability))

  if @builds.any(build => build.needs(ability)) { return :needed }
  if @stated.has(ability) { return :stated }
  if @has_built(ability) { :spare } else { :absent }
}
