// Asking to join a team, the team's answer, and who leads it.
import calls
import server/backend { Request, Tx, User }
import server/private_rows { Private }
import ./access
import ./account
import ./state { database, JoinRequest, State }

// Anyone can pick any name, so the team also sees the address that the person has confirmed.
pub data Applicant { key id: Text, name: Text, email: Text }

// It's empty for everyone outside the team.
export query applicants(user: User, db: State, team_id: Text) -> List<Applicant> {
  claim if succeeds {
    result.is_empty() or db.memberships.row(user.id)?.team_id == team_id
  }

  db.requests.all_with_key(it => it.team, team_id).keys().filter_map(id => {
    request = try access.join_request(db, user, try db.requests.get(id))
    Applicant { id, name: account.name_of(db, id), email: request.email }
  })
}

pub data Lead { id: Text, name: Text }

// A query that took `db` couldn't see which accounts are disabled.
export query lead(_user: User, request: Request, team_id: Text) -> Lead? {
  accounts = database.members()
  database.read(request, db => db.lead_id(accounts, team_id)
    .map(id => Lead { id, name: account.name_of(db, id) }))
}

// This takes the place of any request to another team.
export mutation ask(user: User, edit db: State, edit tx: Tx, team_id: Text) {
  if access.team(db, team_id).is_archived { fail calls.invalid("That team has been archived.") }
  if access.own_team_id(db, user) is not none {
    fail calls.invalid("You're already in a team. Leave it before you ask to join another.")
  }

  email = tx.members.get(user.id)?.name else panic("whoever is signed in has an account")
  db.requests.put(user.id, Private(team_id, JoinRequest { email }))
}

export mutation withdraw(user: User, edit db: State, team_id: Text) {
  if db.asked_team_id(user.id) == team_id { db.requests.remove(user.id) }
}

export mutation let_in(user: User, edit db: State, team_id: Text, person_id: Text) {
  close_request(edit db, user, team_id, person_id)
  db.add_member(team_id, person_id)
}

export mutation turn_down(user: User, edit db: State, team_id: Text, person_id: Text) {
  close_request(edit db, user, team_id, person_id)
}

export mutation remove_teammate(
  user: User,
  edit db: State,
  edit tx: Tx,
  team_id: Text,
  person_id: Text,
) {
  access.own_team(db, user, team_id)
  if person_id == user.id {
    fail calls.invalid("To take yourself out, choose “Leave team”.")
  }

  access.check_leads(db, tx.members, user, team_id)
  if db.memberships.get(person_id)?.team_id != team_id {
    fail calls.not_found("They've already left.")
  }

  db.memberships.remove(person_id)
}

fn close_request(edit db: State, user: User, team_id: Str, person_id: Str) {
  access.own_team(db, user, team_id)
  if db.asked_team_id(person_id) != team_id or db.memberships.has(person_id) {
    fail calls.not_found("That request has already been answered or withdrawn.")
  }

  db.requests.remove(person_id)
}
