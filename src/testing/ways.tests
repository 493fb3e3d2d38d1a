// The ways through the screens, for tests that try every form or every press.
import test_tabs { BrowserTab }
import server/scenarios { TestClient }
import ./accounts { invited, keeper }
import ./common_list { proposed }
import ./library { publish_as, publishing }
import ./test_teams { new_teammate, team_started_by, TestTeam }

// From the first screen, `steps` lead to a screen or a form, and `fields` are typed in there. The 1
// after "Abilities" is its count of proposals.
pub table Way    | steps: Str                                     | fields: [Str] {
  picker         | "Date picker"                                  | []
  slider         | "Slider"                                       | []
  component      | "Components > Trip dates"                      | []
  team           | "My team"                                      | []
  common_list    | "Abilities 1"                                  | []
  register       | "Register a component > Date picker"           | ["Name", "Notes (optional)"]
  edit_component | "Components > Trip dates > Edit"               | ["Notes (optional)"]
  edit_team      | "My team > Edit details"                       | ["What you're making"]
  new_kind       | "Abilities 1 > Add a kind"                     | ["What it means"]
  new_ability    | "Abilities 1 > Add an ability for Date picker" | ["What it means"]
  reword         | "Abilities 1 > Reword Time of day"             | ["What it means"]
  decline        | "Abilities 1 > Decline Tabs"                   | ["Tell ann why"]
  publish        | "Date picker > Shape version 3"                | [version_notes]
  latest_notes   | "Date picker > Edit version 2's notes"         | [version_notes]
  earlier_notes  | "Date picker > Edit version 1's notes"         | [version_notes]
}

pub const version_notes = "Notes for the teams (optional)"

pub const half_typed = "Half a thought"

// Bo is a keeper who leads Wren. He goes that way, types in its fields and ticks any `tick`. This
// returns another keeper, Wren with his teammate Ann, and his tab.
pub fn bo_opens(way: Way, tick: Str? = none) -> (TestClient, TestTeam, BrowserTab) {
  (kim, bo) = (keeper(), invited("bo", :keeper))
  wren = team_started_by(bo, "Wren")
  ann = TestTeam { id: wren.id, student: new_teammate(wren, "ann") }
  _ = wren.build("Trip dates", ["Date ranges"])
  _ = proposed(ann.student, "Tabs")
  publish_as(kim, ["Date ranges"])
  publish_as(kim, ["Date ranges", "Dark mode"])
  kim.send(publishing(kim, ["Steps"], "Slider"))

  tab = bo.open_tab("/")
  for step in way.steps.split_text(" > ") { tab.click(step) }
  if tick is some(ability) { tab.click(ability) }
  for field in way.fields { tab.type(field, half_typed) }
  (kim, ann, tab)
}

pub fn keeps_typing(tab: BrowserTab, way: Way) -> Bool {
  way.fields.all(field => tab.value(field) == half_typed)
}
