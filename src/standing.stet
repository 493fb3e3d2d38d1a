// Where a team stands with a kind's shared version, worked out from the saved rows. It isn't saved
// itself, so it can't fall behind a change of needs or a new version.
part of state

// `switch` may be to an earlier version than the one that `verdict` and `fit` are about.
pub data Standing { verdict: Verdict, fit: Fit, switch: Declaration? }

pub data Declaration { number: Int, declarer: Text, declared_at: Moment }

pub fn State.standing(self, team_id: Str, kind_id: Str) -> Standing {
  claim @is_true_verdict(result.verdict, team_id, kind_id)
  claim @is_true_fit(result.fit, team_id, kind_id)
  claim result.switch?.number == @switches.row((kind_id, team_id))?.number

  (stake, number) = (@stake(team_id, kind_id), @latest_number(kind_id))
  latest = @versions.get((kind_id, number)).map(it => Shared { number, abilities: it.abilities })
  Standing {
    verdict: fit.verdict(stake, latest),
    fit: fit.compare(stake, latest?.abilities else []),
    switch: @switches.get((kind_id, team_id)).map(it => Declaration {
      number: it.number,
      declarer: @names.get(it.declarer_id) else "",
      declared_at: it.declared_at,
    }),
  }
}

pub fn State.stake(self, team_id: Str, kind_id: Str) -> Stake {
  claim result.team_id == team_id and @is_true_stake(result, kind_id)

  used = @switches.get((kind_id, team_id)).map(switch => Shared {
    number: switch.number,
    abilities: @versions.get((kind_id, switch.number))?.abilities else [],
  })

  Stake {
    team_id,
    builds: @builds_by(team_id, kind_id),
    stated: @stated_by(team_id, kind_id),
    used,
  }
}

pub fn State.stated_by(self, team_id: Str, kind_id: Str) -> List<Text> {
  claim every id: Text { result.has(id) == @has_stated(team_id, kind_id, id) }

  if @stated_needs.get((kind_id, team_id)) is some(ids) { ids } else { [] }
}

pub fn State.set_stated(edit self, team_id: Str, kind_id: Str, ability_ids: List<Text>) {
  claim every id: Text { @has_stated(team_id, kind_id, id) == ability_ids.has(id) }
  claim if (old self).is_valid() and every id in ability_ids { @is_listed_for(kind_id, id) } {
    @is_valid()
  }

  if StatedNeeds.of(ability_ids) is some(ids) {
    @stated_needs.put((kind_id, team_id), ids)
  } else {
    @stated_needs.remove((kind_id, team_id))
  }
}

fn State.builds_by(self, team_id: Str, kind_id: Str) -> List<Build> {
  claim every _, saved in @components.contents() {
    if saved.team_id == team_id and saved.kind_id == kind_id { result.has(saved.build()) }
  }

  claim every build in result {
    any _, saved in @components.contents() {
      saved.team_id == team_id and saved.kind_id == kind_id and saved.build() == build
    }
  }

  of_team = @components.all_with_key(it => it.team, team_id).values()
  prove every saved in of_team { saved.team_id == team_id }
  of_team.filter(saved => saved.kind_id == kind_id).map(saved => saved.build())
}

// The stakes that count for a kind, which are those of the active teams that take part in it.
pub fn State.stakes(self, kind_id: Str) -> List<Stake> {
  claim @are_true_stakes(result, kind_id)

  // Going team by team means that an archived team's rows are never read.
  active_ids = @teams.all().keys().filter(id => @is_active(id))
  prove every id: Text { active_ids.has(id) == @is_active(id) }
  active_ids.map(id => @stake(id, kind_id)).filter(stake => stake.takes_part())
}

// It's 0 until a version has been published.
pub fn State.latest_number(self, kind_id: Str) -> Int {
  // The rules and the code both call this, so only this claim would notice a mistake in it.
  claim result == @highest_number(kind_id)

  newest = @versions.all().under(kind_id).reversed().limit(1).keys()
  (_, number) = newest.first() else return 0
  number
}

// ## What a stake has to say

// It has just its team's components and stated needs, and its methods agree with meaning.stet.
pub spec fn State.is_true_stake(self, stake: Stake, kind_id: Str) -> Bool {
  team_id = stake.team_id
  stake.takes_part() == @takes_part(team_id, kind_id)
    and @are_its_builds(stake.builds, team_id, kind_id)
    and stake.used?.number == @switches.row((kind_id, team_id))?.number
    and every id: Text {
      stake.needs(id) == @has_need(team_id, kind_id, id)
        and stake.stated.has(id) == @has_stated(team_id, kind_id, id)
        and stake.has_built(id) == @has_built(team_id, kind_id, id)
        and (stake.used is some(used) and used.abilities.has(id)) == @used_has(team_id, kind_id, id)
    }
}

spec fn State.are_its_builds(self, builds: [Build], team_id: Str, kind_id: Str) -> Bool {
  opaque
  every build: Build {
    builds.has(build) == any _, saved in @components.contents() {
      saved.team_id == team_id and saved.kind_id == kind_id and saved.build() == build
    }
  }
}

// There's a true stake for each active team that takes part in the kind, and for no other.
pub spec fn State.are_true_stakes(self, stakes: [Stake], kind_id: Str) -> Bool {
  (every stake in stakes { @is_true_stake(stake, kind_id) }) and every id: Text {
    (any stake in stakes { stake.team_id == id }) == (@is_active(id) and @takes_part(id, kind_id))
  }
}
