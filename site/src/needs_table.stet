// Which team needs which ability, with a column for each team.
import fields
import extra/data_table
import ../../share/needs { quorum, Use }
import ../../src/survey { Survey }
import ./surveys { latest_number, published_ids, stake_of }

data AbilityRow { id: Text, name: Text, team_count: Int, is_suggested: Bool }

AbilityRow is fields.Fields

pub view NeedsTable(survey: Survey, own_team_id: Text?) {
  live rows = survey.abilities
    .filter(ability => survey.stakes.any(stake => stake.use_of(ability.id) is not :absent))
    .map(it => AbilityRow {
      id: it.id,
      name: it.name,
      team_count: it.team_count,
      is_suggested: it.is_suggested,
    })

  live teams = survey.teams.sorted_by(team => team.id != own_team_id)
  live columns = [
    data_table.column("name", "Ability"),
    data_table.column("team_count", "Needed by"),
  ]
    + @teams.map(
      team => data_table.column(
        team.id,
        if team.id == own_team_id { "{team.name} (you)" } else { team.name },
        has_data: false,
      )
    )
  var query = data_table.Query { page_size: 100 }
  live table = data_table.table(@rows, row => row.id, @columns, @query, on.query: @query = value)

  <data_table.Table
    table={@table}
    label="Who needs what"
    cards={false}
    class="needs pin-first"
    empty="No team has registered one yet."
  >
    view cell(row, field) {
      match field {
        "name" => {
          <span class="ability" class.suggested={row.is_suggested}>{row.name}</span>
          if published_ids(survey).has(row.id) {
            " "
            <span class="version-tag quiet" data-tip="In the latest version">
              "v{latest_number(survey)}"
            </span>
          }
        }
        "team_count" => <Tally count={row.team_count}/>
        else => <Mark usage={stake_of(survey, field).use_of(row.id)}/>
      }
    }
  </data_table.Table>
  if @table.page_count > 1 { <data_table.Footer table={@table}/> }
  if not @rows.is_empty() {
    <p class="legend">
      <span><i class="mark needed"></i>"Needs it"</span>
      <span><i class="mark stated"></i>"Has only stated that it needs it"</span>
      <span><i class="mark spare"></i>"Has it, but can do without"</span>
      <span><i class="legend-swatch"></i>"Suggested, since {quorum} or more teams need it"</span>
      if latest_number(survey) > 0 {
        <span>
          <span class="version-tag quiet">"v{latest_number(survey)}"</span>"In the latest version"
        </span>
      }
    </p>
  }
}

// A bar that fills as teams are added, and is full at the quorum.
pub view Tally(count: Int) {
  <span class="tally" class.full={count >= quorum}>
    <span class="pips" aria-hidden="true">
      for i in 0..quorum { <i class.on={i < count}></i> }
    </span>
    <span>{count.with_noun("team", "teams")}</span>
  </span>
}

table describe(usage: Use) -> Str {
  :needed => "Needed"
  :stated => "Stated"
  :spare  => "Spare"
  :absent => "No"
}

view Mark(usage: Use) {
  <i class="mark {usage.name}"></i>
  <span class="sr-only">{describe(usage)}</span>
}
