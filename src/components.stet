// The components that teams have built. Everyone reads them, and each team changes its own.
import calls { Edit, Seen }
import server/backend { Tx, User }
import ../share/labels { Label }
import ../share/naming
import ../share/needs { Stake }
import ./access
import ./account
import ./catalog
import ./catalog { Entry, KindSummary }
import ./removals
import ./state { Component, Details, max_components_per_team, State }

// A component as someone saw it when they chose to remove it. `keeps_needs` is whether its team
// uses a shared version of its kind, so that its needs would become stated needs.
pub data Registered { key id: Text, details: Details, keeps_needs: Bool }

pub data ComponentPage {
  component: Registered,
  kind: KindSummary,
  abilities: List<Entry>,  // All that can be ticked for its kind.
  team_id: Text,
  team_name: Text,
  editor: Text,
  edited_at: Moment,
  may_change: Bool,
}

pub data ListedComponent {
  id: Text,
  name: Text,
  kind: Text,
  team: Text,
  abilities: List<Text>,
  edited_at: Moment,
}

// An archived team's components are only listed on its own screen.
export query list(_user: User, db: State) -> List<ListedComponent> {
  var listed = List<ListedComponent>()
  for row in db.components.all() {
    saved = row.value()
    team = access.team(db, saved.team_id)
    if team.is_archived { continue }
    listed.push(ListedComponent {
      id: row.key(),
      name: saved.details.name,
      kind: catalog.kind(db, saved.kind_id).wording.name,
      team: team.profile.name,
      abilities: catalog.names_of(db, saved.details.abilities),
      edited_at: saved.edited_at,
    })
  }

  listed
}

export query get(user: User, db: State, id: Text) -> ComponentPage {
  saved = access.component(db, id)
  ComponentPage {
    component: registered(db, id, saved),
    kind: catalog.summary(db, saved.kind_id),
    abilities: catalog.abilities_for(db, saved.kind_id),
    team_id: saved.team_id,
    team_name: access.team(db, saved.team_id).profile.name,
    editor: account.name_of(db, saved.editor_id),
    edited_at: saved.edited_at,
    may_change: access.may_act_for(db, user, saved.team_id),
  }
}

export mutation register(
  user: User,
  edit db: State,
  edit tx: Tx,
  team_id: Text,
  kind_id: Text,
  details: Details,
  shown: List<Label>,
) -> Text {
  claim if succeeds { ticks_only_as_shown(old db, db, shown) }

  access.own_team(db, user, team_id)
  _ = catalog.kind(db, kind_id)
  check_has_room(db, team_id)
  tidied = checked(db, kind_id, details, saved_name: none)
  catalog.check_as_shown(db, tidied.abilities, shown)
  id = tx.new_id()
  db.components.insert(id, Component {
    team_id,
    kind_id,
    details: tidied,
    editor_id: user.id,
    edited_at: tx.now,
  })

  id
}

export mutation update(
  user: User,
  edit db: State,
  edit tx: Tx,
  id: Text,
  change: Edit<Details>,
  shown: List<Label>,
) -> Details {
  claim if succeeds { ticks_only_as_shown(old db, db, shown) }

  saved = access.own_component(db, user, id)
  details = checked(db, saved.kind_id, change.over(saved.details), saved_name: saved.details.name)
  newly_ticked = details.abilities.filter(it => not saved.details.abilities.has(it))
  catalog.check_as_shown(db, newly_ticked, shown)
  if details != saved.details {
    db.components.put(id, Component { ..saved, details, editor_id: user.id, edited_at: tx.now })
  }

  details
}

// No component gains an ability in words other than those that were shown.
spec fn ticks_only_as_shown(before: State, after: State, shown: [Label]) -> Bool {
  every id, now in after.components.contents() {
    every ability_id in now.details.abilities {
      (before.components.row(id) is some(was) and was.details.abilities.has(ability_id))
        or after.reads_as_shown(ability_id, shown)
    }
  }
}

// A team that uses a shared version goes on needing from that what it needed from the component.
export mutation remove(user: User, edit db: State, edit tx: Tx, seen: Seen<Registered>) {
  claim if succeeds {
    (old db).components.row(seen.value.id) is some(was) and leaves_only_its_needs(old db, db, was)
  }

  claim if succeeds {
    (old db).components.row(seen.value.id) is some(was)
      and db.stated_needs.differs_only_at((old db).stated_needs, (was.kind_id, was.team_id))
  }

  // The rules say that it's listed as it was.
  claim if succeeds {
    (old db).components.row(seen.value.id) is some(was) and any removal_id: Text {
      db.listed_removal(was.team_id, removal_id)?.component_id == seen.value.id
    }
  }

  // The proofs of the rules rest on these.
  claim if succeeds and (old db).is_valid() { db.is_valid() }
  claim if succeeds {
    (old db).components.row(seen.value.id) is some(was)
      and db.components.differs_only_at((old db).components, seen.value.id)
      and (db.switches.row((was.kind_id, was.team_id)) is none or every need: Text {
        db.has_need(was.team_id, was.kind_id, need)
          == (old db).has_need(was.team_id, was.kind_id, need)
      })
  }

  id = seen.value.id
  saved = access.own_component(db, user, id)
  access.check_leads(db, tx.members, user, saved.team_id)
  current = registered(db, id, saved)
  seen.check_unchanged(current)
  removals.record(edit db, edit tx, user, id, saved)
  db.components.remove(id)
  if current.keeps_needs {
    (team_id, kind_id) = (saved.team_id, saved.kind_id)
    carried = Stake { team_id, builds: [saved.build()], stated: db.stated_by(team_id, kind_id) }
    prove if (old db).is_valid() {
      db.is_valid() and every need: Text {
        if carried.needs(need) { db.is_listed_for(kind_id, need) }
      }
    }

    db.set_stated(team_id, kind_id, carried.all_needs())
    prove db.stated_needs.differs_only_at((old db).stated_needs, (kind_id, team_id))
    prove if (old db).is_valid() { db.is_valid() }
    prove every ability_id: Text {
      db.has_need(team_id, kind_id, ability_id) == (old db).has_need(team_id, kind_id, ability_id)
    }
  }
}

// Its needs become stated needs if its team uses a version, and nothing else is stated or ended.
spec fn leaves_only_its_needs(before: State, after: State, removed: Component) -> Bool {
  Component { team_id, kind_id, details, .. } = removed
  is_kept = before.switches.row((kind_id, team_id)) is not none
  every id: Text {
    after.has_stated(team_id, kind_id, id)
      == (before.has_stated(team_id, kind_id, id)
        or (is_kept and details.abilities.has(id) and not details.spare.has(id)))
  }
}

pub fn check_has_room(db: State, team_id: Str) {
  if db.components.count_by(it => it.team, team_id) >= max_components_per_team {
    fail calls.invalid(
      "A team can register up to {max_components_per_team} components. Remove one first."
    )
  }
}

fn registered(db: State, id: Str, saved: Component) -> Registered {
  Registered {
    id,
    details: saved.details,
    keeps_needs: db.switches.has((saved.kind_id, saved.team_id)),
  }
}

// A mark on an ability that isn't ticked is dropped.
fn checked(db: State, kind_id: Str, typed: Details, saved_name: Str?) -> Details {
  name = state.trimmed_name(typed.name)
  if name != saved_name { naming.check_visible(name) }
  abilities = catalog.checked_ticks(db, kind_id, typed.abilities)
  Details { ..typed, name, abilities, spare: abilities.filter(id => typed.spare.has(id)) }
}
