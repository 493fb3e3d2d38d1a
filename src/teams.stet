// Starting a team, describing it, leaving it and archiving it.
import calls { Edit, Seen }
import unicode
import server/backend { Staff, Tx, User }
import ../share/naming
import ./access
import ./account
import ./state { max_teams_per_founder, Profile, State, Team }

pub data Member { key id: Text, name: Text }

// Who is in a team. Leaving is stopped once if this has changed since the person looked.
pub data Roster { key id: Text, members: List<Member>, is_archived: Bool }

pub data ListedTeam { profile: Profile, roster: Roster, is_mine: Bool, may_act: Bool }

export query list(user: User, db: State) -> List<ListedTeam> {
  db.teams.all().keys().map(id => listed(db, user, id))
}

export query get(user: User, db: State, id: Text) -> ListedTeam { listed(db, user, id) }

export mutation start(user: User, edit db: State, edit tx: Tx, profile: Profile) -> Text {
  if access.own_team_id(db, user) is not none {
    fail calls.invalid("You're already in a team. Leave it before you start another.")
  }

  if db.teams.count_by(it => it.founder, user.id) >= max_teams_per_founder {
    fail calls.invalid(
      "You've started {max_teams_per_founder} teams. Ask a teammate to start this one."
    )
  }

  id = tx.new_id()
  db.teams.insert(id, Team {
    profile: checked(db, id, profile, saved_name: none),
    founder_id: user.id,
  })

  db.add_member(id, user.id)
  db.requests.remove(user.id)
  id
}

export mutation describe(user: User, edit db: State, id: Text, change: Edit<Profile>) -> Profile {
  team = access.own_team(db, user, id)
  profile = checked(db, id, change.over(team.profile), saved_name: team.profile.name)
  db.teams.put(id, Team { ..team, profile })
  profile
}

// The last one out closes the team. Otherwise one person could start team after team, and be
// counted for each. One that takes part in nothing was probably a mistake, so it isn't kept.
export mutation leave(user: User, edit db: State, seen: Seen<Roster>) {
  // Nobody could ever see its removed components again, so those aren't kept.
  claim if succeeds and db.member_count(seen.value.id) == 0 {
    every removal_id: Text { db.removals.row((seen.value.id, removal_id)) is none }
  }

  id = seen.value.id
  if not access.is_member(db, user, id) { fail calls.forbidden("You aren't in that team.") }
  seen.check_unchanged(roster(db, id))
  db.memberships.remove(user.id)
  if db.member_count(id) > 0 { return }
  archive(edit db, id)
  _ = db.removals.remove_range(:under(id))
  if not db.has_stakes(id) { db.teams.remove(id) }
}

export mutation set_archived(_: Staff, edit db: State, id: Text, is_archived: Bool) {
  team = access.team(db, id)
  if is_archived { return archive(edit db, id) }
  if db.member_count(id) == 0 {
    fail calls.invalid("Everyone has left this team, so it can't be restored.")
  }

  if team.is_archived and db.has_namesake(id, team.profile.name) {
    fail calls.invalid("Another team now has this name. It has to choose a new one first.")
  }

  db.teams.put(id, Team { ..team, is_archived: false })
}

fn archive(edit db: State, id: Str) {
  db.teams.put(id, Team { ..access.team(db, id), is_archived: true })
  for person_id in db.requests.all_with_key(it => it.team, id).keys() {
    db.requests.remove(person_id)
  }
}

fn listed(db: State, user: User, id: Str) -> ListedTeam {
  ListedTeam {
    profile: access.team(db, id).profile,
    roster: roster(db, id),
    is_mine: access.is_member(db, user, id),
    may_act: access.may_act_for(db, user, id),
  }
}

fn roster(db: State, id: Str) -> Roster {
  member_ids = db.memberships.all_with_key(it => it.team, id).keys()
  members =
    member_ids.map(member_id => Member { id: member_id, name: account.name_of(db, member_id) })
  Roster {
    id,
    members: members.sorted_by(member => unicode.name_key(member.name)),
    is_archived: access.team(db, id).is_archived,
  }
}

// A team may keep the name that it has, even if that's blank or looks like another's.
fn checked(db: State, id: Str, typed: Profile, saved_name: Str?) -> Profile {
  name = state.trimmed_name(typed.name)
  if name != saved_name {
    naming.check_visible(name)
    if db.has_namesake(id, name) {
      fail calls.invalid("Another team has that name.", field: "name")
    }
  }

  Profile { ..typed, name }
}
