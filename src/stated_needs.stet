// The two ways in which a team's stated needs change: by its own choice, which also marks its
// components to match, and by its removing a component while it uses a shared version.
import server/backend { User }
import ../share/needs { Stake }
import ./access
import ./state { Component, State }

// A press of "We need it" or "We can do without it".
pub data Choice { team_id: Text, kind_id: Text, ability_id: Text, is_needed: Bool }

pub fn state_or_end(edit db: State, choice: Choice) {
  claim states_only(old db, db, choice)
  claim if (old db).is_valid() and db.is_listed_for(choice.kind_id, choice.ability_id) {
    db.is_valid()
  }

  Choice { team_id, kind_id, ability_id, is_needed } = choice
  stated = db.stated_by(team_id, kind_id)
  prove if db.is_valid() {
    every id in stated { db.is_listed_for(kind_id, id) }
  }

  if not is_needed {
    db.set_stated(team_id, kind_id, stated.filter(id => id != ability_id))
  } else if not stated.has(ability_id) {
    db.set_stated(team_id, kind_id, stated + [ability_id])
  }
}

// A component whose mark is right already isn't changed, so it keeps its last editor.
pub fn mark_components(edit db: State, user: User, now: Moment, choice: Choice) {
  claim if succeeds { marks_only(old db, db, choice) }
  claim if succeeds and (old db).is_valid() { db.is_valid() }

  Choice { team_id, kind_id, ability_id, is_needed } = choice
  ids = db.components.all_with_key(it => it.team, team_id).keys()
  prove every id: Text { ids.has(id) == (db.components.row(id)?.team_id == team_id) }
  for done, id in ids {
    invariant if (old db).is_valid() { db.is_valid() }
    invariant every other_id: Text {
      start = (old db).components.row(other_id)
      is_done = ids[..done].has(other_id) and start?.kind_id == kind_id
      is_marked(start, db.components.row(other_id), is_done, choice)
    }

    var saved = access.own_component(db, user, id)
    was = copy saved.details.spare
    spare = saved.details.abilities.filter(it => if it == ability_id {
      not is_needed
    } else {
      was.has(it)
    })

    if saved.kind_id != kind_id or spare == was { continue }
    saved.details.spare = spare
    db.components.put(id, Component { ..saved, editor_id: user.id, edited_at: now })
  }
}

// A team that uses a shared version goes on needing from that what it needed from the component.
pub fn keep_needs_of(edit db: State, removed: Component) {
  claim states_its_needs(old db, db, removed)
  claim if (old db).is_valid()
      and every id in removed.details.abilities { db.is_listed_for(removed.kind_id, id) } {
    db.is_valid()
  }

  Component { team_id, kind_id, .. } = removed
  if not db.switches.has((kind_id, team_id)) { return }
  carried = Stake { team_id, builds: [removed.build()], stated: db.stated_by(team_id, kind_id) }
  db.set_stated(team_id, kind_id, carried.all_needs())
}

// ## What those have to do

// The chosen need is stated or ended, and no other is.
pub spec fn states_only(before: State, after: State, choice: Choice) -> Bool {
  Choice { team_id, kind_id, ability_id, is_needed } = choice
  after.stated_needs.differs_only_at(before.stated_needs, (kind_id, team_id)) and every id: Text {
    after.has_stated(team_id, kind_id, id)
      == if id == ability_id { is_needed } else { before.has_stated(team_id, kind_id, id) }
  }
}

// The team's components of that kind are marked to match, and no other component changes.
pub spec fn marks_only(before: State, after: State, choice: Choice) -> Bool {
  every id: Text {
    was = before.components.row(id)
    is_chosen = was?.team_id == choice.team_id and was?.kind_id == choice.kind_id
    is_marked(was, after.components.row(id), is_chosen, choice)
  }
}

// A chosen component keeps its abilities and all their marks but one. Any other is as it was.
spec fn is_marked(before: Component?, after: Component?, is_chosen: Bool, choice: Choice) -> Bool {
  if not is_chosen { return after == before }
  was = before else return after is none
  now = after else return false
  now.team_id == was.team_id
    and now.kind_id == was.kind_id
    and now.details.abilities == was.details.abilities
    and every id in was.details.abilities {
      now.details.spare.has(id)
        == if id == choice.ability_id { not choice.is_needed } else { was.details.spare.has(id) }
    }
}

// Its needs become stated needs if its team uses a version, and nothing else is stated or ended.
pub spec fn states_its_needs(before: State, after: State, removed: Component) -> Bool {
  Component { team_id, kind_id, details, .. } = removed
  is_kept = before.switches.row((kind_id, team_id)) is not none
  after.stated_needs.differs_only_at(before.stated_needs, (kind_id, team_id)) and every id: Text {
    after.has_stated(team_id, kind_id, id)
      == (before.has_stated(team_id, kind_id, id)
        or (is_kept and details.abilities.has(id) and not details.spare.has(id)))
  }
}
