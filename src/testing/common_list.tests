// Kinds and abilities, which a scene calls by their names.
import calls { Edit, ExportCall, Seen }
import server/scenarios { TestClient }
import ../../share/labels { Label }
import ../catalog { Entry }
import ../proposals
import ../state { Name, Place, Wording }

// A helper is about this kind unless it's given another.
pub const date_picker = "Date picker"

// Finds a kind or an ability by its name.
pub fn entry_named(client: TestClient, name: Str) -> Entry {
  common = client.send(Server.catalog.list())
  entries = common.kinds.flat_map(it => [copy it.entry] + it.abilities) + common.for_every_kind
  copy (entries.first_where(it => it.wording.name == name) else panic("it isn't on the list"))
}

pub fn kind_id_of(client: TestClient, kind: Str = date_picker) -> Text {
  entry_named(client, kind).id
}

pub fn ids_of(client: TestClient, names: [Str]) -> List<Text> {
  names.map(name => entry_named(client, name).id)
}

// These abilities in the words that they have now, as a screen that's just been opened sends them.
pub fn as_shown(client: TestClient, ids: [Text]) -> List<Label> {
  common = client.send(Server.catalog.list())
  abilities = common.kinds.flat_map(it => it.abilities) + common.for_every_kind
  abilities
    .filter(it => ids.has(it.id))
    .map(it => Label(it.id, it.wording.name, it.wording.description))
}

pub fn rewording_entry(client: TestClient, name: Str, wording: Wording) -> ExportCall<Wording> {
  entry = entry_named(client, name)
  Server.catalog.reword(entry.id, Edit.of(entry.wording, wording))
}

pub fn reword_as(kim: TestClient, name: Str, wording: Wording) {
  _ = kim.send(rewording_entry(kim, name, wording))
}

pub fn removing_entry(client: TestClient, name: Str) -> ExportCall<()> {
  Server.catalog.remove(Seen.of(entry_named(client, name)))
}

// Returns the proposal's id.
pub fn proposed(student: TestClient, name: Name, place: Place = :kinds) -> Text {
  student.send(Server.proposals.propose(place, Wording { name }))
  copy (student.send(Server.proposals.list()).last() else panic("it has just been added")).id
}
