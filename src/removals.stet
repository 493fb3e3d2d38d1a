// Removing a component, and the list of those that a team has removed lately, which only its own
// members see and bring back.
import calls
import server/backend { Tx, User }
import server/private_rows { Private }
import ./access
import ./account
import ./catalog
import ./state { Component, max_components_per_team, max_removals_per_team, Removal, State }
import ./stated_needs

pub data ListedRemoval { key id: Text, name: Text, kind: Text, remover: Text, removed_at: Moment }

// The newest comes first. It's empty for everyone outside the team.
export query list(user: User, db: State, team_id: Text) -> List<ListedRemoval> {
  claim if succeeds {
    every sent in result {
      db.removals.row((team_id, sent.id)) is some(stored)
        and db.memberships.row(user.id)?.team_id == stored.owner
    }
  }

  rows = db.removals.all().under(team_id).reversed().to_list()
  prove every (key, stored) in rows { key.0 == team_id and db.removals.row(key) == stored }
  rows.filter_map(((key, stored)) => {
    removal = try access.removal(db, user, stored)
    ListedRemoval {
      id: key.1,
      name: removal.details.name,
      kind: if db.kinds.get(removal.kind_id) is some(kind) {
        kind.wording.name
      } else {
        removal.kind_name
      },
      remover: account.name_of(db, removal.remover_id),
      removed_at: removal.removed_at,
    }
  })
}

// `id` is the removal's and not the component's, so that a late press can't undo a later removal.
export mutation bring_back(user: User, edit db: State, edit tx: Tx, team_id: Text, id: Text) {
  // Nothing else stands in a member's way.
  claim succeeds
    == ((old db).memberships.row(user.id)?.team_id == team_id
      and (old db).is_active(team_id)
      and (old db).listed_removal(team_id, id) is some(was)
      and (old db).means_the_same(was)
      and (old db).components.count_by(it => it.team, team_id) < max_components_per_team)

  claim if succeeds {
    (old db).listed_removal(team_id, id) is some(was)
      and (old db).components.row(was.component_id) is none
      and db.components.differs_only_at((old db).components, was.component_id)
      and db.components.row(was.component_id) is some(back)
      and (back.team_id == team_id and back.kind_id == was.kind_id and back.details == was.details)
      and back.editor_id == user.id
  }

  // So a second press finds nothing.
  claim if succeeds {
    db.removals.row((team_id, id)) is none
      and db.removals.differs_only_at((old db).removals, (team_id, id))
  }

  claim identical(db.stated_needs, (old db).stated_needs)
    and identical(db.switches, (old db).switches)

  removal = access.own_removal(db, user, team_id, id)
  check_means_the_same(db, removal)
  access.check_has_room(db, team_id)
  Removal { component_id, kind_id, details, .. } = removal
  db.components.insert(component_id, Component {
    team_id,
    kind_id,
    details,
    editor_id: user.id,
    edited_at: tx.now,
  })

  db.removals.remove((team_id, id))
}

// A keeper may have changed the common list since. Leaving an ability out, or taking it in its new
// words, would change what the team needs, and could show it as ready when it isn't.
fn check_means_the_same(db: State, removal: Removal) {
  claim succeeds == db.means_the_same(removal)

  if not db.kinds.has(removal.kind_id) {
    fail calls.invalid(
      "Its kind, “{removal.kind_name}”, has been taken off the common list, so it can't come back."
    )
  }

  for i, ability_id in removal.details.abilities {
    wording = removal.wordings[i]
    if not db.lists(removal.kind_id, [ability_id]) {
      fail calls.invalid(
        "“{wording.name}” has been taken off the common list, so this can't come back as it was. Register it again."
      )
    }

    if db.abilities.get(ability_id)?.wording != wording {
      fail calls.invalid(
        "“{wording.name}” has been reworded, so this can't come back as it was. Register it again, or ask a keeper to put the old words back."
      )
    }
  }
}

// ## Removing

// `components.remove` calls this once it has found that the user may remove the component.
pub fn remove(edit db: State, edit tx: Tx, user: User, id: Str, saved: Component) {
  proved require db.components.row(id) == saved
  claim if succeeds { is_removed(old db, db, id) }
  claim if succeeds and (old db).is_valid() { db.is_valid() }

  record(edit db, edit tx, user, id, saved)
  db.components.remove(id)
  stated_needs.keep_needs_of(edit db, saved)
}

// No other component changes, and this one is on its team's list. If the team uses a version, its
// needs are as they were, as the rule `removal_keeps_switch_and_needs` asks.
pub spec fn is_removed(before: State, after: State, id: Str) -> Bool {
  was = before.components.row(id) else return false
  Component { team_id, kind_id, .. } = was
  after.components.differs_only_at(before.components, id)
    and (any removal_id: Text {
      after.listed_removal(team_id, removal_id)?.component_id == id
    })
    and stated_needs.states_its_needs(before, after, was)
    and (after.switches.row((kind_id, team_id)) is none or every need: Text {
      after.has_need(team_id, kind_id, need) == before.has_need(team_id, kind_id, need)
    })
}

// Puts a component that the user is removing at the top of their team's list.
fn record(edit db: State, edit tx: Tx, user: User, component_id: Str, removed: Component) {
  claim if succeeds {
    any id: Text {
      db.listed_removal(removed.team_id, id)?.component_id == component_id
    }
  }

  // The rules `removals_are_own` and `removals_are_faithful` rest on this. The one row that's new
  // has the component as it is.
  claim if succeeds {
    every key: (Text, Text) {
      (was, now) = ((old db).removals.row(key), db.removals.row(key))
      identical(was, now)
        or (key.0 == removed.team_id
          and (now is none
            or (was is none
              and now?.owner == key.0
              and db.listed_removal(key.0, key.1) is some(added)
              and added.component_id == component_id
              and added.kind_id == removed.kind_id
              and added.details == removed.details
              and added.remover_id == user.id
              and every i in 0..added.wordings.size {
                db.abilities.row(added.details.abilities[i])?.wording == added.wordings[i]
              })))
    }
  }

  // The rule `stays_in_bounds` rests on this.
  claim if succeeds {
    db.removals.count_under(removed.team_id)
      <= max(max_removals_per_team, (old db).removals.count_under(removed.team_id))
  }

  claim if (old db).is_valid() { db.is_valid() }

  Component { team_id, kind_id, details, .. } = removed
  removal = Removal {
    component_id,
    kind_id,
    details,
    kind_name: catalog.kind(db, kind_id).wording.name,
    wordings: details.abilities.map(
      id => db.abilities.get(id)?.wording else panic("whatever is ticked is on the list")
    ),
    remover_id: user.id,
    removed_at: tx.now,
  }

  earlier = db.removals.all().under(team_id).keys()
  id = tx.new_id()
  spec newest = id
  db.removals.insert((team_id, id), Private(team_id, removal))
  if earlier.size >= max_removals_per_team { db.removals.remove(earlier[0]) }
  prove db.listed_removal(team_id, newest)?.component_id == component_id
}
