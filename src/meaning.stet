// What the brief's words mean, in terms of the saved rows. Claims are written with these, and
// nothing here runs. They share nothing with the code that they judge.
part of state

// Whether the common list has the ability, for this kind or for every kind.
pub spec fn State.is_listed_for(self, kind_id: Str, ability_id: Str) -> Bool {
  @abilities.row(ability_id) is some(ability)
    and (ability.kind_id is none or ability.kind_id == kind_id)
}

// Every saved tick and stated need is on the common list for its kind. rules.stet proves that it
// stays so.
pub spec fn State.is_valid(self) -> Bool {
  (every _, saved in @components.contents() {
    every id in saved.details.abilities { @is_listed_for(saved.kind_id, id) }
  })
    and (every key, ids in @stated_needs.contents() {
      every id in ids { @is_listed_for(key.0, id) }
    })
    and every key, version in @versions.contents() {
      every id in version.abilities { @is_listed_for(key.0, id) }
    }
}

pub proof fn new_state_is_valid() { claim State {}.is_valid() }

// Whether a component, a stated need or a version is of this kind, or has this ability.
pub spec fn State.refers_to(self, entry_id: Str) -> Bool {
  (any _, saved in @components.contents() {
    saved.kind_id == entry_id or saved.details.abilities.has(entry_id)
  })
    or (any key, ids in @stated_needs.contents() { key.0 == entry_id or ids.has(entry_id) })
    or any key, version in @versions.contents() {
      key.0 == entry_id or version.abilities.has(entry_id)
    }
}

// Whether the team has a component, a stated need or a switch in this kind.
pub spec fn State.takes_part(self, team_id: Str, kind_id: Str) -> Bool {
  (any _, saved in @components.contents() { saved.team_id == team_id and saved.kind_id == kind_id })
    or @stated_needs.row((kind_id, team_id)) is not none
    or @switches.row((kind_id, team_id)) is not none
}

pub spec fn State.has_stated(self, team_id: Str, kind_id: Str, ability_id: Str) -> Bool {
  @stated_needs.row((kind_id, team_id)) is some(ids) and ids.has(ability_id)
}

pub spec fn State.has_built(self, team_id: Str, kind_id: Str, ability_id: Str) -> Bool {
  any _, saved in @components.contents() {
    saved.team_id == team_id
      and saved.kind_id == kind_id
      and saved.details.abilities.has(ability_id)
  }
}

pub spec fn State.has_need(self, team_id: Str, kind_id: Str, ability_id: Str) -> Bool {
  @has_stated(team_id, kind_id, ability_id) or any _, saved in @components.contents() {
    saved.team_id == team_id
      and saved.kind_id == kind_id
      and saved.details.abilities.has(ability_id)
      and not saved.details.spare.has(ability_id)
  }
}

// Whether the team counts toward the ability.
pub spec fn State.counts(self, team_id: Str, kind_id: Str, ability_id: Str) -> Bool {
  @teams.row(team_id)?.is_archived == false and @has_need(team_id, kind_id, ability_id)
}

// The number of the kind's latest version, or 0 if it has none.
pub spec fn State.highest_number(self, kind_id: Str) -> Int {
  opaque

  claim Int.min_value() <= result <= Int.max_value()
  claim every number: Int {
    if @versions.row((kind_id, number)) is not none { number <= result }
  }

  claim @versions.row((kind_id, result)) is not none
    or (result == 0 and every number: Int { @versions.row((kind_id, number)) is none })

  own = @versions.entries().filter(((key, _)) => key.0 == kind_id)
  if own.size == 0 { 0 } else { own[own.size - 1].0.1 }
}

pub spec fn State.latest_has(self, kind_id: Str, ability_id: Str) -> Bool {
  @versions.row((kind_id, @highest_number(kind_id))) is some(latest)
    and latest.abilities.has(ability_id)
}

// Whether the team uses a version that has the ability.
pub spec fn State.used_has(self, team_id: Str, kind_id: Str, ability_id: Str) -> Bool {
  @switches.row((kind_id, team_id)) is some(switch)
    and @versions.row((kind_id, switch.number)) is some(used)
    and used.abilities.has(ability_id)
}

// Whether nothing that the team needs is missing from the version.
spec fn State.covers(self, version: Version, team_id: Str, kind_id: Str) -> Bool {
  every id: Text {
    if @has_need(team_id, kind_id, id) { version.abilities.has(id) }
  }
}

// A team is ready or has switched exactly when nothing that it needs is missing, and it has
// switched only on its own word. Otherwise it's staying if an older version that it uses covers it.
pub spec fn State.is_true_verdict(self, verdict: Verdict, team_id: Str, kind_id: Str) -> Bool {
  number = @highest_number(kind_id)
  latest = @versions.row((kind_id, number)) else return verdict is :waiting
  used_number = @switches.row((kind_id, team_id))?.number
  if @covers(latest, team_id, kind_id) {
    return if used_number == number { verdict is :switched } else { verdict is :ready }
  }

  older = used_number else return verdict is :blocked
  if older < number
      and @versions.row((kind_id, older)) is some(used)
      and @covers(used, team_id, kind_id) {
    verdict == Verdict.staying(older)
  } else {
    verdict is :blocked
  }
}

// It has exactly what the team would lose, keep, gain and still lack with the latest version.
pub spec fn State.is_true_fit(self, told: Fit, team_id: Str, kind_id: Str) -> Bool {
  told.lost.all_distinct(id => id) and told.not_had.all_distinct(id => id) and every id: Text {
    is_had = @has_today(team_id, kind_id, id)
    is_needed = @has_need(team_id, kind_id, id)
    is_offered = @latest_has(kind_id, id)
    told.lost.has(id) == (is_had and is_needed and not is_offered)
      and told.not_had.has(id) == (not is_had and is_needed and not is_offered)
      and told.given_up.has(id) == (is_had and not is_needed and not is_offered)
      and told.kept.has(id) == (is_had and is_offered)
      and told.gained.has(id) == (not is_had and is_offered)
  }
}

// Whether the team has the ability today, in a component of its own or in the version that it uses.
pub spec fn State.has_today(self, team_id: Str, kind_id: Str, ability_id: Str) -> Bool {
  @has_built(team_id, kind_id, ability_id) or @used_has(team_id, kind_id, ability_id)
}

// So a team is told of all that it has today and the latest version lacks, and of no other loss.
pub proof fn true_fit_tells_every_loss(db: State, told: Fit, team_id: Str, kind_id: Str) {
  require db.is_true_fit(told, team_id, kind_id)

  claim every id: Text {
    (told.lost.has(id) or told.given_up.has(id))
      == (db.has_today(team_id, kind_id, id) and not db.latest_has(kind_id, id))
  }
}

// The row on the team's list of removed components, which has to be private to that team.
pub spec fn State.listed_removal(self, team_id: Str, id: Str) -> Removal? {
  stored = @removals.row((team_id, id)) else return none
  stored.read(private_rows.read_as(team_id))
}

// Whether the common list still has its kind, and each of its abilities in the same words.
pub spec fn State.means_the_same(self, removal: Removal) -> Bool {
  ids = removal.details.abilities
  @kinds.row(removal.kind_id) is not none and every i in 0..ids.size {
    @is_listed_for(removal.kind_id, ids[i])
      and @abilities.row(ids[i])?.wording == removal.wordings[i]
  }
}

// Whether the ability, if it's on the list, was shown in the words that it has now and in no
// others.
pub spec fn State.reads_as_shown(self, ability_id: Str, shown: [Label]) -> Bool {
  wording = @abilities.row(ability_id)?.wording else return true
  (any label in shown { label.ability_id == ability_id }) and every label in shown {
    if label.ability_id == ability_id {
      label.name == wording.name and label.description == wording.description
    }
  }
}

// Whether the person is in the team, and their account isn't disabled.
pub spec fn State.may_lead(self, accounts: members.Members, team_id: Str, person_id: Str) -> Bool {
  @memberships.row(person_id)?.team_id == team_id and accounts.get(person_id)?.disabled != true
}

// Whether the first has been in their team longer than the second, as far as is known.
pub spec fn State.is_senior(self, first_id: Str, second_id: Str) -> Bool {
  first = @memberships.row(first_id) else return false
  second = @memberships.row(second_id) else return false
  is_founder = @teams.row(first.team_id)?.founder_id == first_id and first_id != second_id
  first.arrival < second.arrival or (first.arrival == second.arrival and is_founder)
}
