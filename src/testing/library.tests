// What the teams need from a kind, and its shared versions.
import calls { ExportCall, Seen }
import server/scenarios { TestClient }
import ../state { Announcement }
import ../survey
import ../versions { Basis, Release }
import ./common_list { as_shown, entry_named, ids_of }

// How many teams need the ability in a date picker.
pub fn needed_by(client: TestClient, ability: Str) -> Int {
  found = client.send(Server.survey.get(entry_named(client, "Date picker").id))
  found.abilities.first_where(it => it.name == ability)?.team_count else panic("it isn't listed")
}

pub fn teams_taking_part(client: TestClient) -> List<Text> {
  client.send(Server.survey.get(entry_named(client, "Date picker").id)).teams.map(it => it.name)
}

// The call that publishes a version, from what the client sees now.
pub fn publishing(
  client: TestClient,
  abilities: [Str],
  kind: Str = "Date picker",
) -> ExportCall<()> {
  seen = client.send(Server.survey.get(entry_named(client, kind).id))
  basis = Basis { kind_id: seen.kind.id, latest_number: seen.versions.size, stakes: seen.stakes }
  release = Release { abilities: ids_of(client, abilities), announcement: Announcement {} }
  Server.versions.publish(Seen.of(basis), release, as_shown(client, release.abilities))
}

pub fn publish_as(kim: TestClient, abilities: [Str]) { kim.send(publishing(kim, abilities)) }
