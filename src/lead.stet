// Who leads a team. That isn't saved, so it can't fall behind someone's leaving or being disabled.
part of state

// It's none if everyone in the team has left or is disabled.
pub fn State.lead_id(self, accounts: members.Members, team_id: Str) -> Text? {
  claim if result is some(id) {
    @may_lead(accounts, team_id, id) and every other_id: Text {
      not (@may_lead(accounts, team_id, other_id) and @is_senior(other_id, id))
    }
  } else {
    every id: Text { not @may_lead(accounts, team_id, id) }
  }

  founder_id = @teams.get(team_id)?.founder_id

  // These come in the order of their ids, and `min_by` takes the first of a tie.
  teammates = @memberships.all_with_key(it => it.team, team_id).to_list()
  enabled = teammates.filter(((id, _)) => accounts.get(id)?.disabled != true)
  enabled.min_by(((id, it)) => (it.arrival, id != founder_id))?.0
}

pub fn State.add_member(edit self, team_id: Str, person_id: Str) {
  teammates = @memberships.all_with_key(it => it.team, team_id).values()
  last = teammates.map(it => it.arrival).max() else 0
  @memberships.insert(person_id, Membership { team_id, arrival: last + 1 })
}
