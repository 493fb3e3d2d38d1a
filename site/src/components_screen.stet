// Every component that counts, to search and sort.
import fields
import extra/data_table { DataTable }
import widgets/relative_time { RelativeTime }
import ../../share/naming
import ../../src/components
import ./layout { Shell }

data Row { id: Text, name: Text, kind: Text, team: Text, abilities: Text, edited_at: Moment }

Row is fields.Fields

view ComponentsScreen() at "/components" in Shell {
  live listed = await Server.components.list()
  live rows = @listed.map(it => Row {
    id: it.id,
    name: naming.shown(it.name),
    kind: it.kind,
    team: naming.shown(it.team),
    abilities: it.abilities.join(", "),
    edited_at: it.edited_at,
  })

  live columns = [
    data_table.column("name", "Component"),
    data_table.column("kind", "Kind", filter: true),
    data_table.column("team", "Team", filter: true),
    data_table.column("abilities", "Abilities", sortable: false, cell_class: "wrap"),
    data_table.column("edited_at", "Changed", searchable: false),
  ]
  live table = data_table.table(@rows, row => row.id, @columns, default_sort: "name")

  <title>"Components"</title>
  <header>
    <hgroup>
      <h1>"Homemade components"</h1>
      <p>"Search by ability to see who has already built what you're about to."</p>
    </hgroup>
  </header>
  <DataTable table={@table} label="Components" empty="No components have been registered yet.">
    view cell(row, field) {
      match field {
        "name" => <a class="row-link" href="/components/{row.id}">{row.name}</a>
        "edited_at" => <RelativeTime at={row.edited_at} is_past={true}/>
        else => "{@table.cell_text(row, field)}"
      }
    }
  </DataTable>
}
