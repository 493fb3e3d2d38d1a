// The common list: the kinds of component, and the abilities that teams can tick for each.
import calls { Edit, Seen }
import server/backend { Staff, Tx, User }
import ../share/labels
import ../share/labels { Label }
import ../share/naming
import ./access
import ./state { Ability, Kind, Place, Sketch, State, Wording }

// A kind or an ability.
pub data Entry { key id: Text, wording: Wording }

pub data ListedKind { entry: Entry, sketch: Sketch, abilities: List<Entry> }
pub data Catalog { kinds: List<ListedKind>, for_every_kind: List<Entry> }

export query list(_user: User, db: State) -> Catalog {
  Catalog {
    kinds: db.kinds.all().map(row => ListedKind {
      entry: Entry { id: row.key(), wording: row.value().wording },
      sketch: row.value().sketch,
      abilities: abilities_where(db, ability => ability.kind_id == row.key()),
    }),
    for_every_kind: abilities_where(db, ability => ability.kind_id is none),
  }
}

pub data KindSummary { key id: Text, name: Text, description: Text, sketch: Sketch }
pub data Checklist { kind: KindSummary, abilities: List<Entry> }

export query checklist(_user: User, db: State, kind_id: Text) -> Checklist {
  Checklist { kind: summary(db, kind_id), abilities: abilities_for(db, kind_id) }
}

// What keeps an ability from being reworded or removed. A version does so for good.
pub type Holder = stated_need | component | version

pub data FixedAbility { key id: Text, holder: Holder }

// This reads every component, so it's empty for anyone who couldn't reword an ability anyway.
export query fixed_abilities(user: User, db: State) -> List<FixedAbility> {
  if not access.is_keeper(user) { return [] }
  var holders = Map<Text, Holder>()
  for row in db.stated_needs.all() {
    for id in row.value() { holders[id] = :stated_need }
  }

  for row in db.components.all() {
    for id in row.value().details.abilities { holders[id] = :component }
  }

  for row in db.versions.all() {
    for id in row.value().abilities { holders[id] = :version }
  }

  holders.map((id, holder) => FixedAbility { id, holder })
}

export mutation add(_: Staff, edit db: State, edit tx: Tx, place: Place, wording: Wording) {
  add_entry(edit db, tx.new_id(), place, wording)
}

export mutation reword(_: Staff, edit db: State, id: Text, change: Edit<Wording>) -> Wording {
  (place, saved) = find(db, id)
  wording = tidied(change.over(saved))
  if wording != saved and place is not :kinds and db.is_in_use(id) {
    fail calls.invalid(
      "A component, a stated need or a published version has “{saved.name}”, so its wording is fixed."
    )
  }

  if wording.name != saved.name { check_new_name(db, place, wording.name, except_id: id) }
  if place is :kinds {
    _ = db.kinds.update(id, kind => { kind.wording = wording })
  } else {
    _ = db.abilities.update(id, ability => { ability.wording = wording })
  }

  wording
}

// A kind's own abilities go with it.
export mutation remove(_: Staff, edit db: State, seen: Seen<Entry>) {
  id = seen.value.id
  (_, wording) = find(db, id)
  seen.check_unchanged(Entry { id, wording })
  for entry in [copy seen.value] + abilities_where(db, ability => ability.kind_id == id) {
    invariant every used_id: Text {
      if db.refers_to(used_id) {
        db.kinds.row(used_id) == (old db).kinds.row(used_id)
          and db.abilities.row(used_id) == (old db).abilities.row(used_id)
      }
    }

    if db.is_in_use(entry.id) {
      fail calls.invalid("“{entry.wording.name}” is in use, so it has to stay on the list.")
    }

    db.kinds.remove(entry.id)
    db.abilities.remove(entry.id)
  }
}

pub fn add_entry(edit db: State, id: Str, place: Place, typed: Wording) {
  wording = tidied(typed)
  check_new_name(db, place, wording.name)
  match place {
    :kinds => db.kinds.insert(id, Kind { wording })
    :every_kind => db.abilities.insert(id, Ability { wording, kind_id: none })
    :one_kind(kind_id) => db.abilities.insert(id, Ability { wording, kind_id })
  }
}

pub fn kind(db: State, id: Str) -> Kind {
  db.kinds.get(id) else fail calls.not_found("That kind of component isn't on the common list.")
}

pub fn summary(db: State, id: Str) -> KindSummary {
  Kind { wording, sketch } = kind(db, id)
  KindSummary { id, name: wording.name, description: wording.description, sketch }
}

pub fn names_of(db: State, ability_ids: [Text]) -> List<Text> {
  claim every name: Text {
    result.has(name) == any id in ability_ids { db.abilities.row(id)?.wording.name == name }
  }

  db.abilities.get_all(ability_ids).map(((_, ability)) => ability.wording.name)
}

// Returns each ticked id once, in the list's order.
pub fn checked_ticks(db: State, kind_id: Str, ticked: [Text]) -> List<Text> {
  claim succeeds == (ticked.size > 0 and every id in ticked { db.is_listed_for(kind_id, id) })
  claim if succeeds {
    result.size > 0 and every id: Text { result.has(id) == ticked.has(id) }
  }

  listed = abilities_for(db, kind_id).map(ability => ability.id)
  if ticked.is_empty() {
    fail calls.invalid("Tick at least one ability.", field: "abilities")
  }

  if not ticked.all(id => listed.has(id)) {
    fail calls.invalid(
      "One of those abilities isn't on the list. Untick it, and try again.",
      field: "abilities",
    )
  }

  listed.filter(id => ticked.has(id))
}

// Refuses a press that would tick or state these abilities, if any isn't worded as it was `shown`.
pub fn check_as_shown(db: State, ability_ids: [Text], shown: [Label]) {
  claim succeeds == every id in ability_ids { db.reads_as_shown(id, shown) }

  current = db.abilities.get_all(ability_ids)
    .map(((id, ability)) => Label(id, ability.wording.name, ability.wording.description))
  changed = labels.reworded(current, shown)
  if not changed.is_empty() { fail calls.invalid(labels.refusal_for(changed)) }
}

// The abilities that can be ticked for a kind, with its own first.
pub fn abilities_for(db: State, kind_id: Str) -> List<Entry> {
  claim every entry in result {
    db.is_listed_for(kind_id, entry.id) and db.abilities.row(entry.id)?.wording == entry.wording
  }

  claim every id: Text {
    if db.is_listed_for(kind_id, id) {
      any entry in result { entry.id == id }
    }
  }

  abilities_where(db, ability => ability.kind_id == kind_id)
    + abilities_where(db, ability => ability.kind_id is none)
}

// Two abilities may share a name only if no component could be offered both.
pub fn check_new_name(db: State, place: Place, name: Str, except_id: Str = "") {
  naming.check_visible(name)
  neighbors = match place {
    :kinds => db.kinds.all().map(row => Entry { id: row.key(), wording: row.value().wording })
    :every_kind => abilities_where(db, _ => true)
    :one_kind(kind_id) => {
      _ = kind(db, kind_id)
      abilities_for(db, kind_id)
    }
  }

  key = naming.key(name)
  for other in neighbors {
    if other.id != except_id and naming.key(other.wording.name) == key {
      fail calls.invalid("“{other.wording.name}” is already on the list.", field: "name")
    }
  }
}

fn abilities_where(db: State, is_wanted: fn(Ability) -> Bool) -> List<Entry> {
  claim every entry in result {
    db.abilities.row(entry.id) is some(ability)
      and is_wanted(ability)
      and ability.wording == entry.wording
  }

  claim every id, ability in db.abilities.contents() {
    if is_wanted(ability) {
      any entry in result { entry.id == id }
    }
  }

  var found = List<Entry>()
  for row in db.abilities.all() {
    invariant every id, saved in db.abilities.contents() {
      if is_wanted(saved) {
        _rest.rows_left().has(id) or any entry in found { entry.id == id }
      }
    }

    ability = row.value()
    if is_wanted(ability) {
      found.push(Entry { id: row.key(), wording: ability.wording })
    }
  }

  found
}

fn find(db: State, id: Str) -> (Place, Wording) {
  if db.kinds.get(id) is some(saved) { return (:kinds, saved.wording) }
  ability = db.abilities.get(id) else fail calls.not_found("That has been taken off the list.")
  place: Place = if ability.kind_id is some(kind_id) { :one_kind(kind_id) } else { :every_kind }
  (place, ability.wording)
}

fn tidied(typed: Wording) -> Wording { Wording { ..typed, name: state.trimmed_name(typed.name) } }
