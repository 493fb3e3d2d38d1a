// A team's own decisions about a shared version: what it needs, and whether it switches.
import calls { Seen }
import server/backend { Tx, User }
import ../share/labels { Label }
import ./access
import ./catalog
import ./state { State, Switch }
import ./stated_needs { Choice, marks_only, states_only }

// What a student had in front of them when they declared the switch.
pub data Offer { team_id: Text, kind_id: Text, number: Int, given_up: List<Text> }

export mutation declare(user: User, edit db: State, edit tx: Tx, seen: Seen<Offer>) {
  Offer { team_id, kind_id, .. } = seen.value
  access.own_team(db, user, team_id)
  (standing, number) = (db.standing(team_id, kind_id), db.latest_number(kind_id))
  match standing.verdict {
    :waiting => fail calls.invalid("There's no shared version to switch to yet.")
    :blocked | :staying(_) =>
      fail calls.invalid("Version {number} is missing something that your team needs.")
    :ready | :switched =>
      seen.check_unchanged(Offer { team_id, kind_id, number, given_up: standing.fit.given_up })
  }

  if standing.verdict is :ready {
    db.switches.put((kind_id, team_id), Switch {
      number,
      declarer_id: user.id,
      declared_at: tx.now,
    })
  }
}

// `number` is the version that the team is giving up, so that a late press can't undo a teammate's
// switch to a newer one. `is_warned` says that they were told that there's no way back to it.
export mutation take_back(
  user: User,
  edit db: State,
  team_id: Text,
  kind_id: Text,
  number: Int,
  is_warned: Bool,
) {
  access.own_team(db, user, team_id)
  saved = db.switches.get((kind_id, team_id)) else return
  if saved.number != number {
    fail calls.invalid("Your team has since moved to version {saved.number}.")
  }

  if number < db.latest_number(kind_id) and not is_warned {
    fail calls.invalid(
      "A newer version has been published, so there's now no way back to version {number}. Look again."
    )
  }

  db.switches.remove((kind_id, team_id))
}

// States a need or ends it, and marks the ability to match in each of the team's components of this
// kind that has it.
export mutation set_need(
  user: User,
  edit db: State,
  edit tx: Tx,
  team_id: Text,
  kind_id: Text,
  ability_id: Text,
  is_needed: Bool,
  shown: List<Label>,
) {
  spec chosen = Choice { team_id, kind_id, ability_id, is_needed }

  // Dropping any other need could show the team as ready when it isn't.
  claim if succeeds {
    states_only(old db, db, chosen) and marks_only(old db, db, chosen)
  }

  // However the team came to need it, one press is enough.
  claim if succeeds { db.has_need(team_id, kind_id, ability_id) == is_needed }

  claim if succeeds and is_needed { db.reads_as_shown(ability_id, shown) }

  // The rules `components_are_own` and `stated_needs_are_own` ask for this.
  claim if succeeds {
    db.memberships.row(user.id)?.team_id == team_id and db.is_active(team_id)
  }

  // For the proof in rules.stet that every change keeps `is_valid`.
  claim if succeeds and (old db).is_valid() { db.is_valid() }

  access.own_team(db, user, team_id)
  _ = catalog.kind(db, kind_id)
  if not db.lists(kind_id, [ability_id]) {
    fail calls.invalid("That ability isn't on the list for this kind of component.")
  }

  if is_needed { catalog.check_as_shown(db, [ability_id], shown) }
  choice = Choice { team_id, kind_id, ability_id, is_needed }
  stated_needs.state_or_end(edit db, choice)
  stated_needs.mark_components(edit db, user, tx.now, choice)
}
