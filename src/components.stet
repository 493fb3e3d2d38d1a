// The components that teams have built. Everyone reads them, and each team changes its own.
import calls { Edit, Seen }
import server/backend { Tx, User }
import ../share/labels { Label }
import ../share/naming
import ./access
import ./account
import ./catalog
import ./catalog { Entry, KindSummary }
import ./removals
import ./state { Component, Details, State }

// A component as someone saw it when they chose to remove it. `keeps_needs` is whether its team
// uses a shared version of its kind, so that its needs would become stated needs.
pub data Registered { key id: Text, details: Details, keeps_needs: Bool }

pub data ComponentPage {
  component: Registered,
  kind: KindSummary,
  abilities: List<Entry>,  // All that can be ticked for its kind.
  team_id: Text,
  team_name: Text,
  editor: Text,
  edited_at: Moment,
  may_change: Bool,
}

pub data ListedComponent {
  id: Text,
  name: Text,
  kind: Text,
  team: Text,
  abilities: List<Text>,
  edited_at: Moment,
}

// An archived team's components are only listed on its own screen.
export query list(_user: User, db: State) -> List<ListedComponent> {
  var listed = List<ListedComponent>()
  for row in db.components.all() {
    saved = row.value()
    team = access.team(db, saved.team_id)
    if team.is_archived { continue }
    listed.push(ListedComponent {
      id: row.key(),
      name: saved.details.name,
      kind: catalog.kind(db, saved.kind_id).wording.name,
      team: team.profile.name,
      abilities: catalog.names_of(db, saved.details.abilities),
      edited_at: saved.edited_at,
    })
  }

  listed
}

export query get(user: User, db: State, id: Text) -> ComponentPage {
  saved = access.component(db, id)
  ComponentPage {
    component: registered(db, id, saved),
    kind: catalog.summary(db, saved.kind_id),
    abilities: catalog.abilities_for(db, saved.kind_id),
    team_id: saved.team_id,
    team_name: access.team(db, saved.team_id).profile.name,
    editor: account.name_of(db, saved.editor_id),
    edited_at: saved.edited_at,
    may_change: access.may_act_for(db, user, saved.team_id),
  }
}

export mutation register(
  user: User,
  edit db: State,
  edit tx: Tx,
  team_id: Text,
  kind_id: Text,
  details: Details,
  shown: List<Label>,
) -> Text {
  claim if succeeds { ticks_only_as_shown(old db, db, shown) }

  access.own_team(db, user, team_id)
  _ = catalog.kind(db, kind_id)
  access.check_has_room(db, team_id)
  tidied = checked(db, kind_id, details, saved_name: none)
  catalog.check_as_shown(db, tidied.abilities, shown)
  id = tx.new_id()
  db.components.insert(id, Component {
    team_id,
    kind_id,
    details: tidied,
    editor_id: user.id,
    edited_at: tx.now,
  })

  id
}

export mutation update(
  user: User,
  edit db: State,
  edit tx: Tx,
  id: Text,
  change: Edit<Details>,
  shown: List<Label>,
) -> Details {
  claim if succeeds { ticks_only_as_shown(old db, db, shown) }

  saved = access.own_component(db, user, id)
  details = checked(db, saved.kind_id, change.over(saved.details), saved_name: saved.details.name)
  newly_ticked = details.abilities.filter(it => not saved.details.abilities.has(it))
  catalog.check_as_shown(db, newly_ticked, shown)
  if details != saved.details {
    db.components.put(id, Component { ..saved, details, editor_id: user.id, edited_at: tx.now })
  }

  details
}

// No component gains an ability in words other than those that were shown.
spec fn ticks_only_as_shown(before: State, after: State, shown: [Label]) -> Bool {
  every id, now in after.components.contents() {
    every ability_id in now.details.abilities {
      (before.components.row(id) is some(was) and was.details.abilities.has(ability_id))
        or after.reads_as_shown(ability_id, shown)
    }
  }
}

export mutation remove(user: User, edit db: State, edit tx: Tx, seen: Seen<Registered>) {
  claim if succeeds { removals.is_removed(old db, db, seen.value.id) }

  // For the proof in rules.stet that every change keeps `is_valid`.
  claim if succeeds and (old db).is_valid() { db.is_valid() }

  id = seen.value.id
  saved = access.own_component(db, user, id)
  access.check_leads(db, tx.members, user, saved.team_id)
  seen.check_unchanged(registered(db, id, saved))
  removals.remove(edit db, edit tx, user, id, saved)
}

fn registered(db: State, id: Str, saved: Component) -> Registered {
  Registered {
    id,
    details: saved.details,
    keeps_needs: db.switches.has((saved.kind_id, saved.team_id)),
  }
}

// A mark on an ability that isn't ticked is dropped.
fn checked(db: State, kind_id: Str, typed: Details, saved_name: Str?) -> Details {
  name = state.trimmed_name(typed.name)
  if name != saved_name { naming.check_visible(name) }
  abilities = catalog.checked_ticks(db, kind_id, typed.abilities)
  Details { ..typed, name, abilities, spare: abilities.filter(id => typed.spare.has(id)) }
}
