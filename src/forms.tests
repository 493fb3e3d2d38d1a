// What every form does.
import calls { Edit }
import test_tabs
import server/scenarios
import ./main { play }
import ./proposals
import ./state { Name, Wording }
import ./testing/accounts { joined, keeper, signed_in }
import ./testing/common_list { proposed, reword_as }
import ./testing/library { publish_as }
import ./testing/test_teams { new_team, team_started_by }

// A keeper reaches each form from the first screen by pressing `steps`, and then types in `field`.
table Form      | steps: Str                                     | field: Str {
  register      | "Register a component > Date picker"           | "Notes (optional)"
  component     | "Components > Trip dates > Edit"               | "Notes (optional)"
  profile       | "My team > Edit details"                       | "What you're making"
  new_kind      | "Abilities 1 > Add a kind"                     | "What it means"
  new_ability   | "Abilities 1 > Add an ability for Date picker" | "What it means"
  rewording     | "Abilities 1 > Reword Time of day"             | "What it means"
  refusal       | "Abilities 1 > Decline Tabs"                   | "Tell ann why"
  release       | "Date picker > Shape version 3"                | "Notes for the teams (optional)"
  latest_notes  | "Date picker > Edit version 2's notes"         | "Notes for the teams (optional)"
  earlier_notes | "Date picker > Edit version 1's notes"         | "Notes for the teams (optional)"
}

test "every form keeps what's typed in it while the rest of the studio works"
    with scenarios, test_tabs {
  set_time_limit(2m)
  play(() => {
    (admin, ann, kim) = (signed_in("admin"), joined("ann"), keeper())
    wren = team_started_by(kim, "Wren")
    _ = wren.build("Trip dates", ["Date ranges"])
    _ = proposed(ann, "Tabs")
    for ability in ["Date ranges", "Dark mode"] { publish_as(admin, [ability]) }

    (form, tab) = (each(Form.all), kim.open_tab("/"))
    for step in form.steps.split_text(" > ") { tab.click(step) }
    tab.type(form.field, "Half a thought")

    _ = new_team("Otter").build("Booking", ["Time of day"])
    admin.send(Server.proposals.accept(proposed(ann, "Cards")))
    publish_as(admin, ["Time of day"])
    for name in ["Date picker", "Typed entry"] {
      reworded = Wording { name: Name.of("New {name}") else panic("that's short enough") }
      reword_as(admin, name, reworded)
    }

    scenarios.wait(15s)
    expect tab.value(form.field) == "Half a thought"
  })
}
