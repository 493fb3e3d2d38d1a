// A team's own decisions about a shared version: what it can do without, and whether it switches.
import calls { Seen }
import server/backend { Tx, User }
import ./access
import ./state { State, Switch }

// What a student had in front of them when they declared the switch.
pub data Offer { team_id: Text, kind_id: Text, number: Int, given_up: List<Text> }

export mutation declare(user: User, edit db: State, edit tx: Tx, seen: Seen<Offer>) {
  Offer { team_id, kind_id, .. } = seen.value
  access.own_team(db, user, team_id)
  if not db.has_component_of(team_id, kind_id) {
    fail calls.invalid("Your team has no component of this kind to switch from.")
  }

  (standing, number) = (db.standing(team_id, kind_id), db.latest_number(kind_id))
  match standing.verdict {
    :waiting => fail calls.invalid("There's no shared version to switch to yet.")
    :blocked => fail calls.invalid("Version {number} is missing something that your team needs.")
    :ready | :switched =>
      seen.check_unchanged(Offer { team_id, kind_id, number, given_up: standing.fit.given_up })
  }

  if standing.verdict is :ready {
    db.switches.put((kind_id, team_id), Switch {
      number,
      declarer_id: user.id,
      declared_at: tx.now,
    })
  }
}

// `number` is the version that the team is going back from, so that a late press can't undo a
// teammate's switch to a newer one.
export mutation take_back(user: User, edit db: State, team_id: Text, kind_id: Text, number: Int) {
  access.own_team(db, user, team_id)
  saved = db.switches.get((kind_id, team_id)) else return
  if saved.number != number {
    fail calls.invalid("Your team has since moved to version {saved.number}.")
  }

  db.switches.remove((kind_id, team_id))
}

// Marks an ability as needed or spare, in each of the team's components of this kind that has it.
export mutation set_need(
  user: User,
  edit db: State,
  edit tx: Tx,
  team_id: Text,
  kind_id: Text,
  ability_id: Text,
  is_needed: Bool,
) {
  access.own_team(db, user, team_id)
  if not db.builds_by(team_id, kind_id).any(build => build.abilities.has(ability_id)) {
    fail calls.invalid("None of your team's components has that ability any longer.")
  }

  for id in db.components.all_with_key(it => it.team, team_id).keys() {
    invariant every other_id: Text {
      (start, now) = ((old db).components.row(other_id), db.components.row(other_id))
      now?.team_id == start?.team_id
        and now?.kind_id == start?.kind_id
        and now?.details.abilities == start?.details.abilities
    }

    var saved = access.own_component(db, user, id)
    was = copy saved.details.spare
    spare = saved.details.abilities.filter(it => if it == ability_id {
      not is_needed
    } else {
      was.has(it)
    })

    if saved.kind_id != kind_id or spare == was { continue }
    saved.details.spare = spare
    db.components.put(id, state.Component { ..saved, editor_id: user.id, edited_at: tx.now })
  }
}
