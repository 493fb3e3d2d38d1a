// "We need it" and "We can do without it".
import test_tabs { css }
import server/scenarios { becomes_true, wait }
import ./components { ComponentPage }
import ./main { play }
import ./state { Details }
import ./switching
import ./teams
import ./testing/accounts { keeper }
import ./testing/common_list { entry_named, ids_of, kind_id_of }
import ./testing/library { needed_by, publish_as, survey_of, teams_taking_part }
import ./testing/races { race }
import ./testing/screens { given_up, kind_tab, lost, needs_rows, not_had, own_verdict, suggested }
import ./testing/test_teams {
  component_of, declaring, new_team, new_teammate, standing_of, studio, taking_back, TestTeam,
  updating,
}

with scenarios

test "a stated need counts once, and lasts until the team does without it on the kind's screen"
    with test_tabs {
  play(() => {
    for team in [new_team("Wren"), new_team("Otter")] {
      _ = team.build("Trip dates", ["Date ranges"])
    }

    moth = new_team("Moth")
    tab = kind_tab(moth.student)
    address = tab.address()
    expect tab.count(css(".own-needs li")) == 10 and not tab.is_visible("Sorting: We need it")
    tab.click("Date ranges: We need it")
    expect tab.texts(css(".needs th"))[2..] == ["Moth (you)", "Otter", "Wren"]
    expect needs_rows(tab) == ["Date ranges 3 teams Stated Needed Needed"]
    expect suggested(tab) == ["Date ranges"]
    expect tab.is_visible("2 homemade components from 2 teams")
    expect tab.texts(css(".standings tbody tr"))[0] == "Moth Nothing"
    tab.click("Library")
    expect tab.texts(css(".kind-card"))[0]
      == "Date picker 2 built by 2 teams Suggested for version 1 Date ranges Your team No version yet"

    id = moth.build("Term dates", ["Date ranges"])
    tab.visit(address)
    expect needs_rows(tab) == ["Date ranges 3 teams Needed Needed Needed"]
    tab.visit("/components/{id}/edit")
    tab.click("Can do without Date ranges")
    tab.click("Save")
    tab.visit(address)
    expect needs_rows(tab) == ["Date ranges 3 teams Stated Needed Needed"]

    tab.click("Date ranges: We can do without it")
    expect needs_rows(tab) == ["Date ranges 2 teams Spare Needed Needed"]
    expect suggested(tab).is_empty()

    // Now that a component has it, the button marks that as well.
    tab.click("Date ranges: We need it")
    expect needs_rows(tab) == ["Date ranges 3 teams Needed Needed Needed"]
    found = survey_of(moth.student)
    expect found.stakes.flat_map(it => it.stated) == ids_of(moth.student, ["Date ranges"])
  })
}

test "a need that's pressed for outlasts the component that has the ability, and its mark"
    with test_tabs {
  play(() => {
    wren = new_team("Wren")
    _ = wren.build("Alarm", ["Date ranges"])
    id = wren.build("Trip dates", ["Date ranges"], spare: ["Blocked dates"])
    publish_as(keeper(), ["Date ranges"])
    tab = kind_tab(wren.student)
    address = tab.address()
    tab.click(each("We need Blocked dates", "Blocked dates: We need it"))
    expect needs_rows(tab)[1] == "Blocked dates 1 team Needed"

    if each(true, false) {
      wren.remove(id)
      expect becomes_true(15s, () => not_had(tab) == ["Blocked dates"])
    } else {
      tab.visit("/components/{id}/edit")
      tab.click("Can do without Blocked dates")
      tab.click("Save")
    }

    tab.visit(address)
    expect own_verdict(tab) == "Missing needs"
    expect needs_rows(tab)[1] == "Blocked dates 1 team Stated"
    tab.click("We can do without Blocked dates")
    expect own_verdict(tab) == "Ready to switch" and needed_by(wren.student, "Blocked dates") == 0
  })
}

test "a press changes only the components of its kind whose mark it has to change" {
  play(() => {
    wren = new_team("Wren")
    ids = [
      wren.build("Trip dates", ["Date ranges"], spare: ["Dark mode"]),
      wren.build("Alarm", ["Dark mode"]),
      wren.build("Birthday", ["Date ranges"]),
      wren.build("Volume", ["Steps"], spare: ["Dark mode"], kind: "Slider"),
    ]
    ann = TestTeam { id: wren.id, student: new_teammate(wren, "ann") }
    registered = pages_of(ann, ids)
    wait(1h)

    ann.need("Dark mode")
    needing = pages_of(ann, ids)
    expect needing[0].component.details.spare.is_empty() and needing[1..] == registered[1..]
    expect needing.map(it => it.editor) == ["ann", "wren", "wren", "wren"]

    ann.do_without("Dark mode")
    sparing = pages_of(ann, ids)
    dark_mode = ids_of(ann.student, ["Dark mode"])
    expect sparing[..2].all(it => it.component.details.spare == dark_mode and it.editor == "ann")
    expect sparing[2..] == registered[2..]
  })
}

fn pages_of(team: TestTeam, component_ids: [Text]) -> List<ComponentPage> {
  component_ids.map(id => team.student.send(Server.components.get(id)))
}

test "a team does without what the suggestion lacks, and still has nothing to switch to"
    with test_tabs {
  play(() => {
    otter = studio().otter
    tab = kind_tab(otter.student)
    expect suggested(tab) == ["Date ranges"]
    expect tab.is_visible("Nothing is published yet. This is how the suggestion would suit you.")
    expect tab.texts(css(".losses h3")) == ["You'd lose, and need"]
    expect lost(tab) == ["Time of day", "Dark mode"]

    for name in ["Time of day", "Dark mode"] { tab.click("We can do without {name}") }
    expect tab.texts(css(".losses h3")) == ["You'd lose, and haven't said you need"]
    expect given_up(tab) == ["Time of day", "Dark mode"]
    expect own_verdict(tab) == "No version yet" and tab.count(css(".standing footer button")) == 0
  })
}

// What a team can do about Dark mode, in its first component or in the kind as a whole.
type Step = need | do_without | register(is_spare: Bool) | mark | untick | remove | switch | stop

fn take_step(team: TestTeam, step: Step) {
  client = copy team.student
  built = client.send(Server.components.list()).first()?.id
  match step {
    :need => team.need("Dark mode")
    :do_without => team.do_without("Dark mode")
    :register(true) => _ = team.build("Alarm", ["Date ranges"], spare: ["Dark mode"])
    :register(false) => _ = team.build("Alarm", ["Date ranges", "Dark mode"])
    :mark | :untick => {
      id = built else return
      saved = component_of(client, id).details
      edited = if step is :mark {
        Details { ..saved, spare: saved.abilities }
      } else {
        Details { ..saved, abilities: ids_of(client, ["Date ranges"]) }
      }

      _ = client.send(updating(client, id, saved, edited))
    }
    :remove => team.remove(built else return)
    :switch => client.send(declaring(team))
    :stop => client.send(taking_back(team))
  }
}

test "whatever a team does next, it needs what it pressed for until it does without that" (
  before: [Step; 3],
  after: [Step; 4],
) {
  play(() => {
    wren = new_team("Wren")
    publish_as(keeper(), ["Date ranges", "Dark mode"])
    var is_promised = false
    for step in before.list() + [Step.need] + after.list() {
      take_step(wren, step)
      if step is :need | :do_without { is_promised = step is :need }
      if is_promised { expect needed_by(wren.student, "Dark mode") == 1 }
      if step is :do_without { expect needed_by(wren.student, "Dark mode") == 0 }
    }
  })
}

test "doing without an ability in one kind leaves the team's other kinds alone" {
  play(() => {
    world = studio()
    world.moth.do_without("Dark mode")
    expect standing_of(world.moth, "Dialog").fit.lost.size == 1
    expect world.moth.need("Sorting") fails e and e.kind is :invalid
  })
}

test "only an active team's members are offered its needs to change" with test_tabs {
  play(() => {
    (elk, kim) = (new_team("Elk"), keeper())
    elk.need("Dark mode")
    expect kind_tab(kim).count(css(".own-needs")) == 0
    expect kim.open_tab("/").texts(css(".kind-card"))[0]
      == "Date picker None registered yet Dark mode 1 team"
    kim.send(Server.teams.set_archived(elk.id, true))
    expect kind_tab(elk.student).count(css(".own-needs, .standing")) == 0
    expect kim.open_tab("/teams/{elk.id}").texts(css(".holding"))
      == ["Date picker No component of its own No version yet"]
  })
}

test "any member of an active team states a need and ends it, and nobody else does" {
  play(() => {
    (elk, kim) = (new_team("Elk"), keeper())
    ann = new_teammate(elk, "ann")
    (stating, ending) =
      (elk.setting_need("Dark mode", true), elk.setting_need("Time of day", false))
    ann.send(elk.setting_need("Time of day", true))
    for outsider in [new_team("Wren").student, copy kim] {
      for call in [copy stating, copy ending] {
        expect outsider.send(call) fails e and e.kind is :forbidden
      }
    }

    kim.send(Server.teams.set_archived(elk.id, true))
    for member in [copy ann, copy elk.student] {
      for call in [copy stating, copy ending] {
        expect member.send(call) fails e and e.message.contains("archived")
      }
    }

    kim.send(Server.teams.set_archived(elk.id, false))
    expect needed_by(kim, "Time of day") == 1 and needed_by(kim, "Dark mode") == 0
    ann.send(ending)
    expect teams_taking_part(kim).is_empty()
  })
}

test "a need is stated only for a kind and an ability that go together" {
  play(() => {
    elk = new_team("Elk")
    (picker, dark) = (kind_id_of(elk.student), entry_named(elk.student, "Dark mode").id)
    expect elk.need(each("Sorting", "Slider")) fails e
      and e.message == "That ability isn't on the list for this kind of component."
    expect elk.student.send(Server.switching.set_need(elk.id, picker, "nonsense", true, [])) fails e
      and e.kind is :invalid
    expect elk.student.send(Server.switching.set_need(elk.id, "nonsense", dark, true, [])) fails e
      and e.kind is :not_found
  })
}

test "teammates who state and end needs at once lose none of each other's" {
  play(() => {
    elk = new_team("Elk")
    elk.need("Typed entry")
    ann = new_teammate(elk, "ann")
    replies = race([
      elk.student.new_call(elk.setting_need("Dark mode", true)),
      ann.new_call(elk.setting_need("Dark mode", true)),
      ann.new_call(elk.setting_need("Typed entry", false)),
      elk.student.new_call(elk.setting_need("Time of day", true)),
    ])
    expect replies.all(reply => reply.status() == 200)
    expect ["Dark mode", "Typed entry", "Time of day"].map(it => needed_by(ann, it)) == [1, 0, 1]
  })
}
