// Where every team stands with a kind's latest version.
import fields
import extra/data_table
import ../../share/fit { Verdict }
import ../../share/naming
import ../../src/survey { Named, Survey }
import ./parts { ComponentLinks }
import ./surveys { names_of }
import ./verdicts { tone, Tone, VerdictBadge }

data TeamRow {
  id: Text,
  name: Text,
  in_use: Text,
  verdict: Verdict,
  tone: Tone,
  lost: List<Text>,
  not_had: List<Text>,
  given_up: List<Text>,
  components: List<Named>,
}

TeamRow is fields.Fields

pub view StandingsTable(survey: Survey) {
  live rows = survey.teams.map(team => TeamRow {
    id: team.id,
    name: naming.shown(team.name),
    in_use: if team.standing.switch is some(switch) {
      "Version {switch.number}"
    } else if team.components.is_empty() {
      "Nothing"
    } else {
      "Its own"
    },
    verdict: team.standing.verdict,
    tone: tone(team.standing.verdict),
    lost: names_of(survey, team.standing.fit.lost),
    not_had: names_of(survey, team.standing.fit.not_had),
    given_up: names_of(survey, team.standing.fit.given_up),
    components: team.components,
  })

  live about_teams = [
    data_table.column("name", "Team"),
    data_table.column("built", "Has built", cell_class: "wrap", has_data: false),
  ]
  live about_version = [
    data_table.column("in_use", "Uses"),
    data_table.column("tone", "Standing"),
    data_table.column("lost", "Needs, and would lose", cell_class: "wrap", has_data: false),
    data_table.column("not_had", "Needs, and hasn't had yet", cell_class: "wrap", has_data: false),
    data_table.column("given_up", "Would give up", cell_class: "wrap", has_data: false),
  ]
  live columns = if survey.versions.is_empty() {
    @about_teams.list()
  } else {
    @about_teams.list() + @about_version.list()
  }

  var query = data_table.Query { page_size: 100 }
  live table = data_table.table(@rows, row => row.id, @columns, @query, on.query: @query = value)

  <data_table.Table table={@table} label="Teams" class="standings">
    view cell(row, field) {
      match field {
        "name" => <a href="/teams/{row.id}">{row.name}</a>
        "built" if row.components.is_empty() => <span class="muted">"Nothing"</span>
        "built" => <ComponentLinks components={row.components}/>
        "in_use" => "{row.in_use}"
        "tone" => <VerdictBadge verdict={row.verdict}/>
        "lost" => <Names names={row.lost}/>
        "not_had" => <Names names={row.not_had}/>
        else => <Names names={row.given_up}/>
      }
    }
  </data_table.Table>
  if @table.page_count > 1 { <data_table.Footer table={@table}/> }
}

view Names(names: List<Text>) {
  if names.is_empty() { <span class="muted">"Nothing"</span> } else { {names.join(", ")} }
}
