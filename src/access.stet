// Who may do what. Queries and mutations ask these functions, and don't test the user themselves.
// Everyone who is signed in may read the register, and a keeper's exports take `Staff`.
import calls
import server/backend { User }
import server/members
import server/private_rows { Private }
import ../share/naming
import ./account
import ./roles { Role }
import ./state { Component, JoinRequest, max_components_per_team, Proposal, Removal, State, Team }

pub fn is_keeper(user: User) -> Bool { user.role >= Role.keeper.rank() }
pub fn is_admin(user: User) -> Bool { user.role >= Role.admin.rank() }

pub fn own_team_id(db: State, user: User) -> Text? { db.memberships.get(user.id)?.team_id }

pub fn is_member(db: State, user: User, team_id: Str) -> Bool { own_team_id(db, user) == team_id }

pub fn team(db: State, id: Str) -> Team {
  db.teams.get(id) else fail calls.not_found("There's no such team.")
}

// Refuses unless the user may act for the team. Being a keeper or an admin makes no difference.
pub fn own_team(db: State, user: User, team_id: Str) -> ignorable Team {
  claim succeeds
    == (db.memberships.row(user.id)?.team_id == team_id
      and db.teams.row(team_id) is some(saved)
      and not saved.is_archived)

  found = team(db, team_id)
  if not is_member(db, user, team_id) {
    fail calls.forbidden("Only a member of that team can do that.")
  }

  if found.is_archived {
    fail calls.forbidden("Your team is archived. Ask a keeper to restore it.")
  }

  found
}

pub fn may_act_for(db: State, user: User, team_id: Str) -> Bool {
  is_member(db, user, team_id) and db.is_active(team_id)
}

// Call `own_team` first, which gives an outsider their own answer.
pub fn check_leads(db: State, accounts: members.Members, user: User, team_id: Str) {
  lead_id = db.lead_id(accounts, team_id)
  if lead_id == user.id { return }
  lead = naming.shown(account.name_of(db, lead_id else ""))
  fail calls.forbidden("Only your team's lead can do that. Ask {lead}.")
}

pub fn check_has_room(db: State, team_id: Str) {
  if db.components.count_by(it => it.team, team_id) >= max_components_per_team {
    fail calls.invalid(
      "A team can register up to {max_components_per_team} components. Remove one first."
    )
  }
}

pub fn component(db: State, id: Str) -> Component {
  db.components.get(id) else fail calls.not_found("That component has been removed.")
}

pub fn own_component(db: State, user: User, id: Str) -> Component {
  found = component(db, id)
  own_team(db, user, found.team_id)
  found
}

// Returns none unless it was the user's own team that removed the component.
pub fn removal(db: State, user: User, stored: Private<Removal>) -> Removal? {
  claim (result is not none) == (db.memberships.row(user.id)?.team_id == stored.owner)

  stored.read(private_rows.read_as(try own_team_id(db, user)))
}

pub fn own_removal(db: State, user: User, team_id: Str, id: Str) -> Removal {
  own_team(db, user, team_id)
  if db.removals.get((team_id, id)) is some(stored) and removal(db, user, stored) is some(found) {
    return found
  }

  fail calls.not_found("That has already been brought back, or pushed off the list.")
}

// Returns none unless the request is to the user's own team.
pub fn join_request(db: State, user: User, stored: Private<JoinRequest>) -> JoinRequest? {
  claim (result is not none) == (db.memberships.row(user.id)?.team_id == stored.owner)

  stored.read(private_rows.read_as(try own_team_id(db, user)))
}

pub fn is_author(user: User, proposal: Proposal) -> Bool { proposal.author_id == user.id }

// Everyone sees what's waiting, so that it isn't proposed twice.
pub fn may_see_proposal(user: User, proposal: Proposal) -> Bool {
  proposal.refusal is none or is_author(user, proposal)
}

pub fn own_proposal(db: State, user: User, id: Str) -> Proposal {
  if db.proposals.get(id) is some(proposal) and is_author(user, proposal) { return proposal }
  fail calls.not_found("That proposal isn't yours, or has already been accepted.")
}
