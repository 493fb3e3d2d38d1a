import test_tabs { BrowserTab, css }
import server/scenarios { TestClient, becomes_true, kill, start, wait }
import ./components
import ./main { play }
import ./state { Details, Name, Wording }
import ./teams
import ./testing/accounts { keeper }
import ./testing/common_list { entry_named, ids_of, kind_id_of, removing_entry, reword_as }
import ./testing/library { needed_by, publish_as, survey_of, teams_taking_part, versions_of }
import ./testing/races { race }
import ./testing/screens { chips, figures, kind_tab, lost, needs_rows, own_verdict, suggested }
import ./testing/test_teams {
  bringing_back, declaring, leave_team, new_team, new_teammate, registering, standing_of,
  taking_back, TestTeam,
}

with scenarios

fn removed_names(team: TestTeam) -> List<Text> {
  team.student.send(Server.removals.list(team.id)).map(it => it.name)
}

fn component_names(client: TestClient) -> List<Text> {
  client.send(Server.components.list()).map(it => it.name)
}

const gone = "That has already been brought back, or pushed off the list."

fn team_tab(client: TestClient, team: TestTeam) -> BrowserTab {
  client.open_tab("/teams/{team.id}")
}

fn rows(tab: BrowserTab) -> List<Text> { tab.texts(css(".removed li > div")) }

test "a team's screen lists what it has removed, newest first, for its own members" with test_tabs {
  play(() => {
    (wren, otter) = (new_team("Wren"), new_team("Otter"))
    ann = new_teammate(wren, "ann")
    (trip, volume) =
      (wren.build("Trip dates", ["Date ranges"]), wren.build("Volume", ["Steps"], kind: "Slider"))
    expect not team_tab(ann, wren).is_visible("Recently removed")
    wait(1h)
    wren.remove(volume)
    wait(2h)
    wren.remove(trip)
    wait(5m)
    expect rows(team_tab(ann, wren)) == [
      "Trip dates Date picker, removed by wren 5 minutes ago",
      "Volume Slider, removed by wren 2 hours ago",
    ]

    expect removed_names(otter).is_empty()
    leave_team(ann, wren.id)
    for outsider in [ann, otter.student, keeper()] {
      expect outsider.send(Server.removals.list(wren.id)).is_empty()
      expect not team_tab(outsider, wren).is_visible("Recently removed")
    }
  })
}

test "a team with no components isn't said never to have registered one" with test_tabs {
  play(() => {
    (wren, otter) = (new_team("Wren"), new_team("Otter"))
    wren.remove(wren.build("Trip dates", ["Date ranges"]))
    (sentence, both) = ("This team has no components.", css(".empty, .removed h2"))
    expect team_tab(wren.student, wren).texts(both) == [sentence, "Recently removed"]
    expect team_tab(otter.student, wren).texts(both) == [sentence]
    expect team_tab(otter.student, otter).texts(both) == [sentence]
  })
}

test "a team that has only removed components is deleted when its last member leaves" {
  play(() => {
    (elk, kim) = (new_team("Elk"), keeper())
    elk.remove(elk.build("Trip dates", ["Date ranges"]))
    kim.send(Server.teams.set_archived(elk.id, each(false, true)))
    leave_team(elk.student, elk.id)
    expect kim.send(Server.teams.list()).is_empty()
  })
}

// ## What becomes of its needs

test "a removed component's needs are kept only by a team that uses a version" with test_tabs {
  play(() => {
    (wren, otter) = (new_team("Wren"), new_team("Otter"))
    wrens = wren.build("Trip dates", ["Date ranges"], spare: ["Typed entry"])
    otters = otter.build("Booking", ["Date ranges"])
    publish_as(keeper(), ["Date ranges", "Dark mode"])
    wren.student.send(declaring(wren))

    tab = wren.student.open_tab("/components/{wrens}")
    tab.click("Remove")
    expect tab.has_text(css("dialog"), "will become your stated needs")
    tab.click("Remove it")
    tab.click("Date picker")
    expect own_verdict(tab) == "Switched" and tab.count(css(".losses")) == 0
    expect needs_rows(tab) == ["Date ranges v1 2 teams Stated Needed"]
    tab.click("Stop using version 1")
    tab.click("Stop using it")
    expect own_verdict(tab) == "Ready to switch" and needed_by(wren.student, "Date ranges") == 2

    other = otter.student.open_tab("/components/{otters}")
    other.click("Remove")
    expect other.has_text(css("dialog"), "What it needs will stop counting")
    other.click("Remove it")
    expect needed_by(wren.student, "Date ranges") == 1
      and teams_taking_part(wren.student) == ["Wren"]
  })
}

test "a removal is stopped once if the team has stopped using its version since it was asked"
    with test_tabs {
  play(() => {
    wren = new_team("Wren")
    id = wren.build("Trip dates", ["Date ranges"])
    publish_as(keeper(), ["Date ranges"])
    wren.student.send(declaring(wren))
    tab = wren.student.open_tab("/components/{id}")
    tab.click("Remove")
    wren.student.send(taking_back(wren))
    wait(each(0s, 15s))
    tab.click("Remove it")
    expect needed_by(wren.student, "Date ranges") == 1
    tab.click("Remove")
    expect tab.has_text(css("dialog"), "What it needs will stop counting")
    tab.click("Remove it")
    expect needed_by(wren.student, "Date ranges") == 0
  })
}

test "a removal that races a switch does only what its confirmation said" {
  play(() => {
    wren = new_team("Wren")
    id = wren.build("Alarm", ["Date ranges"])
    publish_as(keeper(), ["Date ranges"])
    replies = race([declaring(wren), wren.removing(id)].map(it => wren.student.new_call(it)))
    is_removed = replies[1].status() == 200
    expect is_removed or replies[1].text_at("code") == "changed_elsewhere"
    expect replies[0].status() == 200 and standing_of(wren).verdict is :switched
    expect needed_by(wren.student, "Date ranges") == if is_removed { 0 } else { 1 }
  })
}

// ## Bringing one back

test "any member brings a component back as it was, and it counts again" with test_tabs {
  play(() => {
    wren = new_team("Wren")
    ann = new_teammate(wren, "ann")
    _ = new_team("Otter").build("Booking", ["Date ranges"])
    _ = new_team("Moth").build("Term dates", ["Date ranges"])
    details = Details {
      name: "Trip dates",
      notes: "Made for the ferry planner.",
      link: "https://example.com/trip",
      abilities: ids_of(ann, ["Date ranges", "Typed entry"]),
      spare: ids_of(ann, ["Typed entry"]),
    }

    kind_id = kind_id_of(ann)
    id = wren.student.send(registering(wren.student, wren.id, kind_id, details))
    leads = wren.student.open_tab("/components/{id}")
    leads.click("Remove")
    expect leads.has_text(css("dialog"), "bring it back from “Recently removed”, on your team's")
    leads.click("Remove it")
    expect rows(leads) == ["Trip dates Date picker, removed by wren now"]
    expect needed_by(ann, "Date ranges") == 2 and suggested(kind_tab(ann)).is_empty()
    expect teams_taking_part(ann) == ["Moth", "Otter"]
    expect ann.send(Server.components.get(id)) fails e and e.kind is :not_found

    wait(2h)
    tab = team_tab(ann, wren)
    tab.click("Bring it back: Trip dates")
    expect not tab.is_visible("Recently removed")
    expect needed_by(ann, "Date ranges") == 3 and suggested(kind_tab(ann)) == ["Date ranges"]
    tab.click("Trip dates")
    expect tab.address() == "/components/{id}" and tab.is_visible("Made for the ferry planner.")
    expect tab.attribute("Open the demo", "href") == "https://example.com/trip"
    expect tab.texts(chips("Needed")) == ["Date ranges"]
    expect tab.texts(chips("Can do without")) == ["Typed entry"]
    expect tab.has_text(css("aside"), "Last changed by ann now.")
  })
}

fn stated_names(team: TestTeam) -> List<Text> {
  found = survey_of(team.student)
  found.abilities.filter(it => found.stakes[0].stated.has(it.id)).map(it => it.name)
}

test "the needs that a removal stated stay when the component comes back" {
  play(() => {
    wren = new_team("Wren")
    id = wren.build("Trip dates", ["Date ranges"])
    publish_as(keeper(), ["Date ranges", "Dark mode"])
    wren.student.send(declaring(wren))
    wren.remove(id)
    expect stated_names(wren) == ["Date ranges"]
    wren.student.send(bringing_back(wren, "Trip dates"))
    expect standing_of(wren).verdict is :switched and needed_by(wren.student, "Date ranges") == 1

    wren.student.send(taking_back(wren))
    wren.remove(id)
    expect needed_by(wren.student, "Date ranges") == 1 and stated_names(wren) == ["Date ranges"]
    expect removed_names(wren) == ["Trip dates"]
  })
}

test "a team keeps its version when a component comes back that needs more" with test_tabs {
  play(() => {
    wren = new_team("Wren")
    publish_as(keeper(), ["Date ranges", "Dark mode"])
    wren.remove(wren.build("Alarm", ["Time of day"]))
    wren.student.send(declaring(wren))
    expect own_verdict(kind_tab(wren.student)) == "Switched"
    wren.student.send(bringing_back(wren, "Alarm"))
    tab = kind_tab(wren.student)
    expect own_verdict(tab) == "Missing needs" and lost(tab) == ["Time of day"]
    expect standing_of(wren).switch?.number == 1
    expect figures(wren.student.open_tab("/"))[3] == "1"
  })
}

test "an eleventh removal pushes the oldest off for good" {
  play(() => {
    wren = new_team("Wren")
    ids = List.filled_by(11, i => {
      wren.build(Name.of("C{i + 1}") else panic("that's short enough"), ["Date ranges"])
    })

    for id in ids[..10] { wren.remove(id) }
    oldest = bringing_back(wren, "C1")
    wren.remove(ids[10])
    expect removed_names(wren).join(" ") == "C11 C10 C9 C8 C7 C6 C5 C4 C3 C2"
    expect wren.student.send(oldest) fails e and e.message == gone
    wren.student.send(bringing_back(wren, "C5"))
    expect removed_names(wren).join(" ") == "C11 C10 C9 C8 C7 C6 C4 C3 C2"
    wren.remove(ids[4])
    listed = wren.student.send(Server.removals.list(wren.id))
    expect listed.map(it => it.name).join(" ") == "C5 C11 C10 C9 C8 C7 C6 C4 C3 C2"
    kill()
    start([])
    expect wren.student.send(Server.removals.list(wren.id)) == listed
  })
}

test "only an active team's own members bring a component back" with test_tabs {
  play(() => {
    (wren, otter, kim) = (new_team("Wren"), new_team("Otter"), keeper())
    leaver = new_teammate(wren, "ann")
    wren.remove(wren.build("Trip dates", ["Date ranges"]))
    id = copy leaver.send(Server.removals.list(wren.id))[0].id
    leave_team(leaver, wren.id)
    call = Server.removals.bring_back(wren.id, id)
    for outsider in [leaver, copy otter.student, copy kim] {
      expect outsider.send(call) fails e and e.message == "Only a member of that team can do that."
    }

    expect otter.student.send(Server.removals.bring_back(otter.id, id)) fails e
      and e.message == gone

    kim.send(Server.teams.set_archived(wren.id, true))
    expect wren.student.send(call) fails e and e.kind is :forbidden
    tab = team_tab(wren.student, wren)
    expect rows(tab).size == 1 and tab.count(css(".removed button")) == 0
    kim.send(Server.teams.set_archived(wren.id, false))
    wren.student.send(call)
    expect component_names(kim) == ["Trip dates"]
  })
}

test "two members who press get one component, and a keeper's open form is stopped once"
    with test_tabs {
  play(() => {
    (wren, kim) = (new_team("Wren"), keeper())
    publish_as(kim, ["Date ranges", "Dark mode"])
    wren.remove(wren.build("Trip dates", ["Date ranges"]))
    (first, second) = (team_tab(wren.student, wren), team_tab(new_teammate(wren, "ann"), wren))
    kind_id = kind_id_of(kim)
    form = kim.open_tab("/kinds/{kind_id}/publish")
    form.click("Time of day")

    second.set_network(:late_request(5s))
    second.click("Bring it back: Trip dates")
    first.click("Bring it back: Trip dates")
    expect becomes_true(15s, () => second.is_visible(gone))
    wait(10s)
    expect component_names(kim) == ["Trip dates"]
    for version_count in [1, 2] {
      form.click("Publish version 2")
      expect versions_of(kim).size == version_count
    }
  })
}

test "of presses at the same time one works, and a late one doesn't undo a later removal" {
  play(() => {
    wren = new_team("Wren")
    members = [copy wren.student, new_teammate(wren, "ann"), new_teammate(wren, "amy")]
    id = wren.build("Trip dates", ["Date ranges"])
    wren.remove(id)
    call = bringing_back(wren, "Trip dates")
    replies = race(members.map(it => it.new_call(call)))
    expect replies.map(it => it.status()).sorted() == [200, 404, 404]
    expect component_names(wren.student) == ["Trip dates"] and removed_names(wren).is_empty()
    wren.remove(id)
    expect members[1].send(call) fails e and e.message == gone
  })
}

test "a component is on the list or in the register, even if the server crashes" {
  play(() => {
    wren = new_team("Wren")
    wren.remove(wren.build("Trip dates", ["Date ranges"]))
    call = bringing_back(wren, "Trip dates")
    _ = simulate(() => wren.student.post_call(call))
    kill()
    start([])
    expect component_names(wren.student) + removed_names(wren) == ["Trip dates"]
  })
}

test "a team that has 100 components has to remove one before another comes back" {
  play(() => {
    wren = new_team("Wren")
    wren.remove(wren.build("Trip dates", ["Date ranges"]))
    details = Details { name: "Volume", abilities: ids_of(wren.student, ["Steps"]) }
    another = registering(wren.student, wren.id, kind_id_of(wren.student, "Slider"), details)
    ids = List.filled_by(100, _ => wren.student.send(another))
    call = bringing_back(wren, "Trip dates")
    expect wren.student.send(call) fails e
      and e.message == "A team can register up to 100 components. Remove one first."
    wren.remove(ids[0])
    wren.student.send(call)
    expect removed_names(wren) == ["Volume"]
  })
}

// ## When the common list has changed since

test "a component comes back only while its abilities are worded as they were" with test_tabs {
  play(() => {
    (wren, kim) = (new_team("Wren"), keeper())
    wren.remove(wren.build("Trip dates", ["Date ranges"], spare: ["Dark mode"]))
    expect kim.send(Server.catalog.fixed_abilities()).is_empty()
    saved = entry_named(kim, each("Date ranges", "Dark mode")).wording
    changed = each(Wording { ..saved, name: "Confetti" }, Wording { ..saved, description: "Pops." })
    reword_as(kim, saved.name, changed)
    reword_as(kim, "Date picker", Wording { name: "Calendar" })

    tab = team_tab(wren.student, wren)
    tab.click("Bring it back: Trip dates")
    expect tab.screen().contains("“{saved.name}” has been reworded, so this can't come back as it")
    expect rows(tab) == ["Trip dates Calendar, removed by wren now"]
    expect component_names(kim).is_empty()
    reword_as(kim, changed.name, saved)
    tab.click("Bring it back: Trip dates")
    expect component_names(kim) == ["Trip dates"]
  })
}

test "a component doesn't come back without one of its abilities, or without its kind" {
  play(() => {
    (wren, kim) = (new_team("Wren"), keeper())
    wren.remove(wren.build("Trip dates", ["Date ranges"], spare: ["Dark mode"]))
    name = each("Date ranges", "Dark mode", "Date picker")
    kim.send(removing_entry(kim, name))
    expect wren.student.send(bringing_back(wren, "Trip dates")) fails e
      and e.message.contains("“{name}”")
      and e.message.contains("has been taken off the common list")
    expect component_names(kim).is_empty()
    expect wren.student.send(Server.removals.list(wren.id)).map(it => it.kind) == ["Date picker"]
  })
}

test "when a component comes back and its ability is removed at once, exactly one of those happens" {
  play(() => {
    (wren, kim) = (new_team("Wren"), keeper())
    wren.remove(wren.build("Trip dates", ["Date ranges"]))
    replies = race([
      wren.student.new_call(bringing_back(wren, "Trip dates")),
      kim.new_call(removing_entry(kim, "Date ranges")),
    ])
    if replies[0].status() == 200 {
      expect replies[1].contains("is in use")
    } else {
      expect replies[0].contains("has been taken off") and replies[1].status() == 200
    }
  })
}
