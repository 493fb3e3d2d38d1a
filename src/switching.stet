// A team's own decisions about a shared version: what it needs, and whether it switches.
import calls { Seen }
import server/backend { Tx, User }
import ../share/labels { Label }
import ./access
import ./catalog
import ./state { Component, State, Switch }

// What a student had in front of them when they declared the switch.
pub data Offer { team_id: Text, kind_id: Text, number: Int, given_up: List<Text> }

export mutation declare(user: User, edit db: State, edit tx: Tx, seen: Seen<Offer>) {
  Offer { team_id, kind_id, .. } = seen.value
  access.own_team(db, user, team_id)
  (standing, number) = (db.standing(team_id, kind_id), db.latest_number(kind_id))
  match standing.verdict {
    :waiting => fail calls.invalid("There's no shared version to switch to yet.")
    :blocked | :staying(_) =>
      fail calls.invalid("Version {number} is missing something that your team needs.")
    :ready | :switched =>
      seen.check_unchanged(Offer { team_id, kind_id, number, given_up: standing.fit.given_up })
  }

  if standing.verdict is :ready {
    db.switches.put((kind_id, team_id), Switch {
      number,
      declarer_id: user.id,
      declared_at: tx.now,
    })
  }
}

// `number` is the version that the team is giving up, so that a late press can't undo a teammate's
// switch to a newer one. `is_warned` says that they were told that there's no way back to it.
export mutation take_back(
  user: User,
  edit db: State,
  team_id: Text,
  kind_id: Text,
  number: Int,
  is_warned: Bool,
) {
  access.own_team(db, user, team_id)
  saved = db.switches.get((kind_id, team_id)) else return
  if saved.number != number {
    fail calls.invalid("Your team has since moved to version {saved.number}.")
  }

  if number < db.latest_number(kind_id) and not is_warned {
    fail calls.invalid(
      "A newer version has been published, so there's now no way back to version {number}. Look again."
    )
  }

  db.switches.remove((kind_id, team_id))
}

// States a need or ends it, and marks the ability to match in each of the team's components of this
// kind that has it.
export mutation set_need(
  user: User,
  edit db: State,
  edit tx: Tx,
  team_id: Text,
  kind_id: Text,
  ability_id: Text,
  is_needed: Bool,
  shown: List<Label>,
) {
  // Dropping any other need could show the team as ready when it isn't.
  claim if succeeds {
    every id: Text {
      was = (old db).components.row(id)
      is_chosen = was?.team_id == team_id and was?.kind_id == kind_id
      marks_only(was, db.components.row(id), is_chosen, ability_id, is_needed)
        and (is_chosen or db.components.row(id) == was)
    }
  }

  // The need is stated, so it doesn't depend on any component. No other is stated or ended.
  claim if succeeds {
    db.stated_needs.differs_only_at((old db).stated_needs, (kind_id, team_id)) and every id: Text {
      db.has_stated(team_id, kind_id, id)
        == if id == ability_id { is_needed } else { (old db).has_stated(team_id, kind_id, id) }
    }
  }

  // However the team came to need it, one press is enough.
  claim if succeeds { db.has_need(team_id, kind_id, ability_id) == is_needed }

  claim if succeeds and is_needed { db.reads_as_shown(ability_id, shown) }

  // The proofs of the rules rest on these.
  claim if succeeds {
    db.memberships.row(user.id)?.team_id == team_id and db.is_active(team_id)
  }

  claim if succeeds and (old db).is_valid() { db.is_valid() }

  access.own_team(db, user, team_id)
  _ = catalog.kind(db, kind_id)
  if not db.lists(kind_id, [ability_id]) {
    fail calls.invalid("That ability isn't on the list for this kind of component.")
  }

  if is_needed { catalog.check_as_shown(db, [ability_id], shown) }
  stated = db.stated_by(team_id, kind_id)
  prove if db.is_valid() {
    every id in stated { db.is_listed_for(kind_id, id) }
  }

  if not is_needed {
    db.set_stated(team_id, kind_id, stated.filter(id => id != ability_id))
  } else if not stated.has(ability_id) {
    db.set_stated(team_id, kind_id, stated + [ability_id])
  }

  ids = db.components.all_with_key(it => it.team, team_id).keys()
  prove every id: Text { ids.has(id) == (db.components.row(id)?.team_id == team_id) }
  prove if (old db).is_valid() { db.is_valid() }
  for done, id in ids {
    invariant if (old db).is_valid() { db.is_valid() }
    invariant every other_id: Text {
      start = (old db).components.row(other_id)
      is_done = ids[..done].has(other_id) and start?.kind_id == kind_id
      marks_only(start, db.components.row(other_id), is_done, ability_id, is_needed)
        and (is_done or db.components.row(other_id) == start)
    }

    var saved = access.own_component(db, user, id)
    was = copy saved.details.spare
    spare = saved.details.abilities.filter(it => if it == ability_id {
      not is_needed
    } else {
      was.has(it)
    })

    if saved.kind_id != kind_id or spare == was { continue }
    saved.details.spare = spare
    db.components.put(id, Component { ..saved, editor_id: user.id, edited_at: tx.now })
  }

  prove every id, was in (old db).components.contents() {
    if is_needed
        and was.team_id == team_id
        and was.kind_id == kind_id
        and was.details.abilities.has(ability_id) {
      db.components.row(id) is some(now)
        and now.team_id == team_id
        and now.kind_id == kind_id
        and now.details.abilities.has(ability_id)
        and not now.details.spare.has(ability_id)
    }
  }
}

// The component keeps its abilities and their marks, apart from one mark if it's chosen.
spec fn marks_only(
  before: Component?,
  after: Component?,
  is_chosen: Bool,
  ability_id: Str,
  is_needed: Bool,
) -> Bool {
  was = before else return after is none
  now = after else return false
  now.team_id == was.team_id
    and now.kind_id == was.kind_id
    and now.details.abilities == was.details.abilities
    and every id in was.details.abilities {
      now.details.spare.has(id)
        == if is_chosen and id == ability_id { not is_needed } else { was.details.spare.has(id) }
    }
}
