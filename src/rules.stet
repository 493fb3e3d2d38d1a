// The rules that every change has to follow, whichever mutation made it. If one is broken, nothing
// is saved. Each `proved require` has `stet prove` show that no mutation can break its rule.
part of state

pub State is saved_state.Stored {
  keeps_members = true
  keeps_jobs = true
  staff_role = Role.keeper.rank()  // The lowest rank for an export that takes `Staff`.

  fn rules(before: State, after: State, edit tx: saved_state.Tx) {
    user_id = tx.user_id
    is_keeper = tx.role >= Role.keeper.rank()

    only_own_name = after.names.all_changes(before.names, (id, _, _) => id == user_id)
    tx.guard_rule("only a keeper can set someone else's name", only_own_name or is_keeper)

    kept_list = tx.keeps_rule(
      "only a keeper changes the common list",
      is_keeper or leaves_list_alone(before, after),
    )
    proved require kept_list

    kept_proposals = tx.keeps_rule(
      "a proposal is its author's, until a keeper answers it",
      proposals_change_by_right(before, after, user_id, is_keeper),
    )
    proved require kept_proposals

    kept_teams = tx.keeps_rule(
      "only a team describes itself, and only a keeper restores one",
      teams_change_by_right(before, after, user_id, is_keeper),
    )
    proved require kept_teams

    kept_members =
      tx.keeps_rule("a team decides who is in it", members_change_by_right(before, after, user_id))
    proved require kept_members

    kept_requests = tx.keeps_rule(
      "a request to join is its asker's, until the team answers it",
      requests_are_own(before, after, user_id),
    )
    proved require kept_requests

    kept_needs = tx.keeps_rule(
      "only a team can change its components and its needs",
      components_are_own(before, after, user_id),
    )
    proved require kept_needs

    kept_stated = tx.keeps_rule(
      "only a team can change its stated needs",
      stated_needs_are_own(before, after, user_id),
    )
    proved require kept_stated

    kept_removals = tx.keeps_rule(
      "only a team can change its list of removed components",
      removals_are_own(before, after, user_id),
    )
    proved require kept_removals

    kept_as_it_was = tx.keeps_rule(
      "a component is listed as it was removed, and comes back as it was listed",
      removals_are_faithful(before, after, user_id),
    )
    proved require kept_as_it_was

    // A proof doesn't know that a newly registered component's id has never been used.
    tx.guard_rule("a component that comes back leaves the list", comes_back_once(before, after))

    kept_kinds =
      tx.keeps_rule("a component or an ability keeps its kind", kinds_are_fixed(before, after))
    proved require kept_kinds

    kept_wording = tx.keeps_rule(
      "an ability that's in use keeps its wording",
      used_wording_is_fixed(before, after),
    )
    proved require kept_wording

    kept_versions = tx.keeps_rule(
      "only a keeper publishes, and a published version keeps its abilities",
      versions_change_by_right(before, after, is_keeper),
    )
    proved require kept_versions

    kept_switches = tx.keeps_rule(
      "only a team can declare that it has switched",
      switches_are_own(before, after, user_id),
    )
    proved require kept_switches

    kept_ready =
      tx.keeps_rule("a team switches only when it's ready", switches_when_ready(before, after))
    proved require kept_ready

    kept_served = tx.keeps_rule(
      "removing a component changes neither the version that a team uses nor, then, its needs",
      removal_keeps_switch_and_needs(before, after),
    )
    proved require kept_served

    kept_bounds =
      tx.keeps_rule("one account can't fill the register", stays_in_bounds(before, after, user_id))
    proved require kept_bounds

    kept_lead = tx.keeps_rule(
      "only a team's lead takes someone else out, or removes a component",
      only_lead_removes(before, after, tx.members, user_id),
    )
    proved require kept_lead

    kept_order = tx.keeps_rule("nobody gets ahead of a teammate", seniority_is_kept(before, after))
    proved require kept_order

    kept_names = tx.keeps_rule(
      "a team takes no name that looks like another's",
      team_names_differ(before, after),
    )
    proved require kept_names

    tx.guard_rule("a new name has something visible in it", new_names_are_visible(before, after))

    // Each rule looks only at the rows that changed, and this is about all of them.
    if not tx.skips_proof {
      proved require if before.is_valid() { after.is_valid() }
    }
  }

  // These are also tested on all the rows when a new release starts.
  fn invariants(before: State, after: State, edit checks: saved_state.Checks) {
    kept_staffed = checks.keeps_rule(
      "a team that everyone has left is archived",
      active_teams_have_members(before, after),
    )
    proved require kept_staffed

    kept_listed = checks.keeps_rule(
      "whatever is ticked is on the common list for its kind",
      ticks_are_listed(before, after),
    )
    proved require kept_listed

    // A removed component's needs are listed only because it was, so the proof is `is_valid`'s.
    checks.guard_rule(
      "a stated need is on the common list for its kind",
      stated_needs_are_listed(before, after),
    )

    kept_ticked = checks.keeps_rule(
      "a component or a version has at least one ability",
      something_is_ticked(before, after),
    )
    proved require kept_ticked

    kept_used = checks.keeps_rule(
      "nothing that's in use leaves the common list",
      keeps_used_entries(before, after),
    )
    proved require kept_used

    kept_grounded = checks.keeps_rule(
      "a switch is to a published version",
      switches_are_to_versions(before, after),
    )
    proved require kept_grounded
  }
}

// ## The common list

// The first start fills in the list, before there's a keeper.
fn leaves_list_alone(before: State, after: State) -> Bool {
  if after.has_starter_list != before.has_starter_list { return after.has_starter_list }
  after.kinds.all_changes(before.kinds, (_, _, _) => false)
    and after.abilities.all_changes(before.abilities, (_, _, _) => false)
}

// A keeper accepts a proposal by its id alone, so it mustn't change once they've read it. Nor
// may its author, who is sent the reason if it's declined.
fn proposals_change_by_right(before: State, after: State, user_id: Str, is_keeper: Bool) -> Bool {
  after.proposals.all_old_rows(before.proposals, it => is_keeper or it.author_id == user_id)
    and after.proposals.all_new_values(before.proposals, it => it.author_id, id => id == user_id)
    and after.proposals.all_changes(before.proposals, (_, was, now) => {
      Proposal { author_id, place, wording, refusal } = now else return true
      (was is none
          or (was?.author_id == author_id and was?.place == place and was?.wording == wording))
        and (is_keeper or was?.refusal == refusal)
    })
}

fn kinds_are_fixed(before: State, after: State) -> Bool {
  after.components.all_changes(before.components, (_, was, now) => {
    was is none or now is none or now?.kind_id == was?.kind_id
  })
    and after.abilities.all_changes(before.abilities, (_, was, now) => {
      was is none or now is none or now?.kind_id == was?.kind_id
    })
}

// Rewording one would change what teams need, and what a published version promises.
fn used_wording_is_fixed(before: State, after: State) -> Bool {
  after.abilities.all_changes(before.abilities, (id, was, now) => {
    was is none
      or now is none
      or now?.wording == was?.wording
      or not (before.is_in_use(id) or after.is_in_use(id))
  })
}

// A kind's screen names only what's listed for it, so a team wouldn't be told of any other loss.
fn ticks_are_listed(before: State, after: State) -> Bool {
  after.components.all_new_values(before.components, it => it.kind_id, id => after.kinds.has(id))
    and after.components.all_new_values(
      before.components,
      it => (it.kind_id, it.details.abilities),
      ((kind_id, ids)) => after.lists(kind_id, ids),
    )
    and after.versions.all_changes(before.versions, (key, was, now) => {
      ids = now?.abilities else return true
      was?.abilities == ids or (after.kinds.has(key.0) and after.lists(key.0, ids))
    })
}

fn stated_needs_are_listed(before: State, after: State) -> Bool {
  after.stated_needs.all_changes(before.stated_needs, (key, _, now) => {
    ids = now else return true
    after.kinds.has(key.0) and after.lists(key.0, ids)
  })
}

pub fn State.lists(self, kind_id: Str, ability_ids: [Text]) -> Bool {
  claim result == every id in ability_ids { @is_listed_for(kind_id, id) }

  ability_ids.all(id => {
    @abilities.get(id) is some(ability) and (ability.kind_id is none or ability.kind_id == kind_id)
  })
}

fn something_is_ticked(before: State, after: State) -> Bool {
  after.components.all_new_values(
    before.components,
    it => it.details.abilities.size,
    size => size > 0,
  ) and after.versions.all_new_values(before.versions, it => it.abilities.size, size => size > 0)
}

fn keeps_used_entries(before: State, after: State) -> Bool {
  after.kinds.all_changes(
    before.kinds,
    (id, _, kind) => kind is not none or not after.is_in_use(id),
  )
    and after.abilities.all_changes(
      before.abilities,
      (id, _, ability) => ability is not none or not after.is_in_use(id),
    )
}

// ## Teams

fn teams_change_by_right(before: State, after: State, user_id: Str, is_keeper: Bool) -> Bool {
  after.teams.all_changes(before.teams, (id, old_team, new_team) => {
    was = old_team else return after.memberships.get(user_id)?.team_id == id
    is_member = before.memberships.get(user_id)?.team_id == id
    is_last_out = is_member and after.member_count(id) == 0
    now = new_team
      else return is_last_out and not after.has_stakes(id) and not before.has_stakes(id)
    (now.profile == was.profile or (is_member and not was.is_archived))
      and (now.is_archived == was.is_archived or is_keeper or (is_last_out and now.is_archived))
  })
}

fn members_change_by_right(before: State, after: State, user_id: Str) -> Bool {
  after.memberships.all_changes(before.memberships, (person_id, was, now) => {
    team_id =
      now?.team_id else return person_id == user_id or acts_for(before, user_id, was?.team_id)
    is_founder = person_id == user_id and not before.teams.has(team_id) and after.teams.has(team_id)
    is_let_in = acts_for(before, user_id, team_id) and before.asked_team_id(person_id) == team_id
    was is none and (is_founder or is_let_in)
  })
}

fn only_lead_removes(before: State, after: State, accounts: members.Members, user_id: Str) -> Bool {
  after.memberships.all_changes(before.memberships, (person_id, was, now) => {
    team_id = was?.team_id else return true
    now?.team_id == team_id or person_id == user_id or before.lead_id(accounts, team_id) == user_id
  })
    and after.components.all_changes(before.components, (_, was, now) => {
      team_id = was?.team_id else return true
      now?.team_id == team_id or before.lead_id(accounts, team_id) == user_id
    })
}

// Whoever joins comes after all who were there. The founder is what settles a tie.
fn seniority_is_kept(before: State, after: State) -> Bool {
  after.memberships.all_changes(before.memberships, (_, was, now) => {
    Membership { team_id, arrival } = now else return true
    teammates = before.memberships.all_with_key(it => it.team, team_id).values()
    was is none and teammates.all(it => it.arrival < arrival)
  })
    and after.teams.all_changes(before.teams, (_, was, now) => {
      was is none or now is none or now?.founder_id == was?.founder_id
    })
}

// A team's requests also end when it's archived or deleted.
fn requests_are_own(before: State, after: State, user_id: Str) -> Bool {
  after.requests.all_changes(before.requests, (id, was, now) => {
    if id == user_id { return true }
    team_id = was?.owner else return false
    now is none and (acts_for(before, user_id, team_id) or not after.is_active(team_id))
  })
}

// This could be broken by starting or restoring a team, or by taking someone out of one.
fn active_teams_have_members(before: State, after: State) -> Bool {
  after.teams.all_changes(before.teams, (id, _, _) => {
    before.is_active(id) or not after.is_active(id) or after.member_count(id) > 0
  })
    and after.memberships.all_old_rows(before.memberships, it => {
      not after.is_active(it.team_id) or after.member_count(it.team_id) > 0
    })
}

// ## Needs, versions and switches

// `team_id` is none for a row that isn't there yet, or isn't any longer.
fn acts_for(db: State, user_id: Str, team_id: Text?) -> Bool {
  id = team_id else return true
  db.memberships.get(user_id)?.team_id == id and db.is_active(id)
}

fn components_are_own(before: State, after: State, user_id: Str) -> Bool {
  after.components.all_changes(before.components, (_, was, now) => {
    acts_for(before, user_id, was?.team_id) and acts_for(before, user_id, now?.team_id)
  })
}

fn stated_needs_are_own(before: State, after: State, user_id: Str) -> Bool {
  after.stated_needs.all_changes(
    before.stated_needs,
    (key, _, _) => acts_for(before, user_id, key.1),
  )
}

// main.stet lets only the rules call this, since it opens any team's removal.
fn opened(stored: Private<Removal>) -> Removal {
  stored.read(private_rows.read_as(stored.owner)) else panic("its owner can read it")
}

fn removed_by(db: State, team_id: Str) -> List<Removal> {
  db.removals.all().under(team_id).values().map(opened)
}

// A list also goes when its team's last member does, even if the team was archived.
fn removals_are_own(before: State, after: State, user_id: Str) -> Bool {
  after.removals.all_changes(before.removals, (key, _, now) => {
    is_own = acts_for(before, user_id, key.0)
    owner = now?.owner else return is_own or after.member_count(key.0) == 0
    is_own and owner == key.0
  })
}

fn removals_are_faithful(before: State, after: State, user_id: Str) -> Bool {
  after.removals.all_changes(before.removals, (key, was, now) => {
    if now is some(stored) {
      added = opened(stored)
      return was is none
        and added.remover_id == user_id
        and is_registered_as(before, key.0, added)
        and not after.components.has(added.component_id)
    }

    taken_off = opened(was else return true)
    id = taken_off.component_id
    is_back = after.components.has(id) and not before.components.has(id)
    not is_back
      or (is_registered_as(after, key.0, taken_off)
        and after.components.get(id)?.editor_id == user_id)
  })
}

// Whether the team has just this component in the register, and its abilities are worded the same.
fn is_registered_as(db: State, team_id: Str, removal: Removal) -> Bool {
  claim result
    == (db.components.row(removal.component_id) is some(found)
      and found.team_id == team_id
      and found.kind_id == removal.kind_id
      and found.details == removal.details
      and every i in 0..removal.wordings.size {
        db.abilities.row(removal.details.abilities[i])?.wording == removal.wordings[i]
      })

  saved = db.components.get(removal.component_id) else return false
  ids = removal.details.abilities
  saved.team_id == team_id
    and saved.kind_id == removal.kind_id
    and saved.details == removal.details
    and ids.map(id => db.abilities.get(id)?.wording) == removal.wordings.map(it => some(copy it))
}

fn comes_back_once(before: State, after: State) -> Bool {
  after.components.all_changes(before.components, (id, was, now) => {
    team_id = now?.team_id else return true
    was is not none or not removed_by(after, team_id).any(it => it.component_id == id)
  })
}

// A new version takes the next number, so the one with the highest is the last that was published.
fn versions_change_by_right(before: State, after: State, is_keeper: Bool) -> Bool {
  after.versions.all_changes(before.versions, (key, old_version, new_version) => {
    (kind_id, number) = key
    was = old_version else return is_keeper and number == before.latest_number(kind_id) + 1
    is_keeper and new_version?.abilities == was.abilities
  })
}

fn switches_are_own(before: State, after: State, user_id: Str) -> Bool {
  after.switches.all_changes(before.switches, (key, _, switch) => {
    acts_for(before, user_id, key.1) and (switch is none or switch?.declarer_id == user_id)
  })
}

// The last test stops one change from both switching and adding a need.
fn switches_when_ready(before: State, after: State) -> Bool {
  after.switches.all_changes(before.switches, (key, _, switch) => {
    (kind_id, team_id) = key
    number = switch?.number else return true
    number == before.latest_number(kind_id)
      and before.standing(team_id, kind_id).verdict is :ready
      and after.standing(team_id, kind_id).verdict is :switched
  })
}

fn switches_are_to_versions(before: State, after: State) -> Bool {
  after.switches.all_changes(before.switches, (key, _, switch) => {
    number = switch?.number else return true
    after.versions.has((key.0, number))
  })
}

fn removal_keeps_switch_and_needs(before: State, after: State) -> Bool {
  after.components.all_changes(before.components, (_, was, now) => {
    Component { team_id, kind_id, .. } = was else return true
    if now is not none { return true }
    switch = before.switches.get((kind_id, team_id))
    if after.switches.get((kind_id, team_id)) != switch { return false }
    switch is none or has_same_needs(before, after, team_id, kind_id)
  })
}

fn has_same_needs(before: State, after: State, team_id: Str, kind_id: Str) -> Bool {
  claim result == every id: Text {
    after.has_need(team_id, kind_id, id) == before.has_need(team_id, kind_id, id)
  }

  (earlier, later) = (before.stake(team_id, kind_id), after.stake(team_id, kind_id))
  earlier.is_covered_by(later.all_needs()) and later.is_covered_by(earlier.all_needs())
}

// ## Names

// Saved names may clash or be blank, so these two rules test a name only as it's taken. A component
// that comes back keeps the one that it had.

fn team_names_differ(before: State, after: State) -> Bool {
  after.teams.all_changes(before.teams, (id, was, new_team) => {
    now = new_team else return true
    now.is_archived
      or (was?.is_archived == false and was?.profile.name == now.profile.name)
      or not after.has_namesake(id, now.profile.name)
  })
}

fn new_names_are_visible(before: State, after: State) -> Bool {
  after.names.all_new_values(before.names, name => name, naming.is_visible)
    and after.kinds.all_new_values(before.kinds, it => it.wording.name, naming.is_visible)
    and after.abilities.all_new_values(before.abilities, it => it.wording.name, naming.is_visible)
    and after.proposals.all_new_values(before.proposals, it => it.wording.name, naming.is_visible)
    and after.teams.all_new_values(before.teams, it => it.profile.name, naming.is_visible)
    and after.components.all_changes(before.components, (id, was, now) => {
      Component { team_id, details, .. } = now else return true
      was?.details.name == details.name
        or naming.is_visible(details.name)
        or removed_by(before, team_id)
          .any(it => it.component_id == id and it.details.name == details.name)
    })
}

// ## Size

// These are the tables to which a student can add more than a row for each account, or for each
// team and kind. Only new rows are tested, so a team that's over its limit can still edit and
// remove.
fn stays_in_bounds(before: State, after: State, user_id: Str) -> Bool {
  after.components.all_new_values(
    before.components,
    it => it.team_id,
    id => after.components.count_by(it => it.team, id) <= max_components_per_team,
  )
    and after.removals.all_changes(before.removals, (key, _, now) => {
      now is none
        or after.removals.count_under(key.0)
          <= max(max_removals_per_team, before.removals.count_under(key.0))
    })
    and after.teams.all_new_values(
      before.teams,
      it => it.founder_id,
      id => id == user_id and after.teams.count_by(it => it.founder, id) <= max_teams_per_founder,
    )
    and after.proposals.all_new_values(
      before.proposals,
      it => it.author_id,
      id => after.proposals.count_by(it => it.author, id) <= max_proposals_per_author,
    )
}
