// Teams, and all that they do. A name that ends in "ing" gives the call without sending it.
import calls { Edit, ExportCall, Seen }
import server/scenarios { TestClient }
import ../components { Registered }
import ../membership
import ../removals
import ../state { Details, Name, Profile, Standing }
import ../switching { Offer }
import ../teams
import ./accounts { id_of, joined }
import ./common_list { as_shown, date_picker, entry_named, ids_of, kind_id_of }
import ./library { survey_of }

// A team, and the member who acts for it.
pub data TestTeam { id: Text, student: TestClient }

// Its founder is a new student, who has the team's name in lowercase.
pub fn new_team(name: Name) -> TestTeam { team_started_by(joined(name.lower_ascii()), name) }

pub fn team_started_by(student: TestClient, name: Name) -> TestTeam {
  TestTeam { id: student.send(Server.teams.start(Profile { name })), student }
}

pub data Studio { moth: TestTeam, otter: TestTeam, wren: TestTeam }

// Three teams need date ranges. Three components need a time of day, but two of them are Wren's.
// Three teams have dark mode, but Moth can do without it, and needs it only in a dialog.
pub fn studio() -> Studio {
  (wren, otter, moth) = (new_team("Wren"), new_team("Otter"), new_team("Moth"))
  _ = wren.build("Trip dates", ["Date ranges", "Time of day"])
  _ = wren.build("Alarm", ["Time of day", "Dark mode"], spare: ["Date ranges"])
  _ = otter.build("Booking", ["Date ranges", "Time of day", "Dark mode"])
  _ = moth.build("Term dates", ["Date ranges"], spare: ["Dark mode", "Typed entry"])
  _ = moth.build("Lightbox", ["Dark mode"], kind: "Dialog")
  Studio { moth, otter, wren }
}

// ## Members

pub fn new_teammate(team: TestTeam, name: Str) -> TestClient {
  student = joined(name)
  bring_in(team, student)
  student
}

pub fn bring_in(team: TestTeam, student: TestClient) {
  student.send(Server.membership.ask(team.id))
  team.student.send(Server.membership.let_in(team.id, id_of(student)))
}

pub fn lead_of(team: TestTeam) -> Text? { team.student.send(Server.membership.lead(team.id))?.name }

pub fn leave_team(student: TestClient, id: Str) {
  student.send(Server.teams.leave(Seen.of(student.send(Server.teams.get(id)).roster)))
}

// ## Components

// Registers a component that has all the abilities in `needs` and `spare`, and returns its id.
pub fn TestTeam.build(
  self,
  name: Name,
  needs: [Str],
  spare: [Str] = [],
  kind: Str = date_picker,
) -> Text {
  spare_ids = ids_of(@student, spare)
  details = Details { name, abilities: ids_of(@student, needs) + spare_ids, spare: spare_ids }
  @student.send(registering(@student, @id, kind_id_of(@student, kind), details))
}

pub fn component_of(client: TestClient, id: Str) -> Registered {
  client.send(Server.components.get(id)).component
}

// The calls behind Register and Save, in the words that `reader` sees now.
pub fn registering(
  reader: TestClient,
  team_id: Text,
  kind_id: Text,
  details: Details,
) -> ExportCall<Text> {
  Server.components.register(team_id, kind_id, details, as_shown(reader, details.abilities))
}

pub fn updating(reader: TestClient, id: Text, was: Details, now: Details) -> ExportCall<Details> {
  Server.components.update(id, Edit.of(was, now), as_shown(reader, now.abilities))
}

pub fn TestTeam.removing(self, component_id: Str) -> ExportCall<()> {
  Server.components.remove(Seen.of(component_of(@student, component_id)))
}

pub fn TestTeam.remove(self, component_id: Str) { @student.send(@removing(component_id)) }

// The call behind a listed component's "Bring it back".
pub fn bringing_back(team: TestTeam, name: Str) -> ExportCall<()> {
  listed = team.student.send(Server.removals.list(team.id))
  id = listed.first_where(it => it.name == name)?.id else panic("it isn't listed")
  Server.removals.bring_back(team.id, id)
}

// ## Needs and switches

// The call behind "We need it" and "We can do without it".
pub fn TestTeam.setting_need(
  self,
  ability: Str,
  is_needed: Bool,
  kind: Str = date_picker,
) -> ExportCall<()> {
  (kind_id, ability_id) = (kind_id_of(@student, kind), entry_named(@student, ability).id)
  Server.switching.set_need(@id, kind_id, ability_id, is_needed, as_shown(@student, [ability_id]))
}

pub fn TestTeam.need(self, ability: Str, kind: Str = date_picker) {
  @student.send(@setting_need(ability, true, kind))
}

pub fn TestTeam.do_without(self, ability: Str) { @student.send(@setting_need(ability, false)) }

// The call that declares a switch, from what the team sees now.
pub fn declaring(team: TestTeam, kind: Str = date_picker) -> ExportCall<()> {
  found = survey_of(team.student, kind)
  (kind_id, number) = (found.kind.id, found.versions.size)
  given_up = found.teams.first_where(it => it.id == team.id)?.standing.fit.given_up else []
  Server.switching.declare(Seen.of(Offer { team_id: team.id, kind_id, number, given_up }))
}

// The call that stops using version 1.
pub fn taking_back(
  team: TestTeam,
  is_warned: Bool = false,
  kind: Str = date_picker,
) -> ExportCall<()> {
  Server.switching.take_back(team.id, kind_id_of(team.student, kind), 1, is_warned)
}

pub fn standing_of(team: TestTeam, kind: Str = date_picker) -> Standing {
  teams = survey_of(team.student, kind).teams
  copy (teams.first_where(it => it.id == team.id) else panic("it doesn't take part")).standing
}
