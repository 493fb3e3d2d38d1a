// What the teams need from a kind, and its shared versions.
import calls { ExportCall, Seen }
import server/scenarios { TestClient }
import ../state { Announcement }
import ../survey { Survey }
import ../versions { Basis, Published, Release }
import ./common_list { as_shown, date_picker, ids_of, kind_id_of }

pub fn survey_of(client: TestClient, kind: Str = date_picker) -> Survey {
  client.send(Server.survey.get(kind_id_of(client, kind)))
}

// The date picker's versions, with the newest first.
pub fn versions_of(client: TestClient) -> List<Published> { survey_of(client).versions }

// How many teams need the ability in a date picker.
pub fn needed_by(client: TestClient, ability: Str) -> Int {
  found = survey_of(client)
  found.abilities.first_where(it => it.name == ability)?.team_count else panic("it isn't listed")
}

pub fn teams_taking_part(client: TestClient) -> List<Text> {
  survey_of(client).teams.map(it => it.name)
}

// The call that publishes a version, from what the client sees now.
pub fn publishing(client: TestClient, abilities: [Str], kind: Str = date_picker) -> ExportCall<()> {
  seen = survey_of(client, kind)
  basis = Basis { kind_id: seen.kind.id, latest_number: seen.versions.size, stakes: seen.stakes }
  release = Release { abilities: ids_of(client, abilities), announcement: Announcement {} }
  Server.versions.publish(Seen.of(basis), release, as_shown(client, release.abilities))
}

pub fn publish_as(kim: TestClient, abilities: [Str]) { kim.send(publishing(kim, abilities)) }
