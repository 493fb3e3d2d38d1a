import calls { Seen }
import test_tabs { css }
import server/scenarios { TestClient, anonymous, becomes_true, kill, start }
import ./main { play }
import ./state { Details, Name }
import ./teams
import ./testing/accounts { joined, keeper }
import ./testing/common_list {
  entry_named, ids_of, kind_id_of, removing_entry, reword_as, rewording_entry,
}
import ./testing/library { needed_by, publish_as, publishing }
import ./testing/races { race }
import ./testing/screens { chips }
import ./testing/test_teams { component_of, new_team, registering, updating }

with scenarios

fn named(name: Name) -> Wording { Wording { name } }

test "a new server has a common list, which a restart doesn't add again" with test_tabs {
  play(() => {
    kim = keeper()
    kim.send(removing_entry(kim, "Dialog"))
    kill()
    start([])
    tab = joined("ann").open_tab("/abilities")
    expect tab.texts(css("article h2"))
      == ["Every kind", "Date picker", "Dropdown", "Data table", "File upload", "Slider"]
    expect tab.texts(css("article:last-child li span"))
      == ["Two thumbs", "Steps", "Vertical layout"]
    expect not tab.is_visible("Reword Steps")
    expect anonymous().send(Server.catalog.list()) fails e and e.kind is :signed_out
  })
}

test "a keeper adds a kind and an ability, rewords it and removes it" with test_tabs {
  play(() => {
    tab = keeper().open_tab("/abilities")
    tab.click("Add a kind")
    tab.type("Name", "Carousel")
    tab.click("Add")
    tab.click("Add an ability for Carousel")
    tab.type("Name", "dark MODE ")
    tab.click("Add")
    expect tab.is_visible("“Dark mode” is already on the list.")
    tab.type("Name", "Autopaly")
    tab.click("Add")
    tab.click("Reword Autopaly")
    tab.type("Name", "Autoplay")
    tab.type("What it means", "Moves on by itself.")
    tab.click("Save")
    expect tab.texts(css("article:last-child li")) == ["Autoplay Moves on by itself."]
    tab.click("Remove Autoplay")
    tab.click("Remove")
    expect tab.count(css("article:last-child li")) == 0
  })
}

test "two abilities share a name only if no component could have both" {
  play(() => {
    kim = keeper()
    dialog = Place.one_kind(kind_id_of(kim, "Dialog"))
    kim.send(Server.catalog.add(dialog, named("Steps")))
    expect kim.send(Server.catalog.add(dialog, named("steps"))) fails e and e.kind is :invalid
    expect kim.send(Server.catalog.add(:every_kind, named("Sorting"))) fails e
      and e.kind is :invalid
    expect kim.send(Server.catalog.add(:kinds, named("SLIDER"))) fails e and e.kind is :invalid
    expect reword_as(kim, "Stacking", named("Steps")) fails e and e.kind is :invalid
  })
}

test "a kind that has been removed takes its abilities with it, and gets no more" {
  play(() => {
    kim = keeper()
    slider = entry_named(kim, "Slider")
    kim.send(Server.catalog.remove(Seen.of(slider)))
    kim.send(Server.catalog.add(:every_kind, named("Steps")))
    expect kim.send(Server.catalog.add(:one_kind(slider.id), named("Ticks"))) fails e
      and e.kind is :not_found
  })
}

test "a student can't change the common list" {
  play(() => {
    ann = joined("ann")
    expect ann.send(Server.catalog.add(:kinds, named("Tabs"))) fails e and e.kind is :forbidden
    expect ann.send(removing_entry(ann, "Steps")) fails e and e.kind is :forbidden
    expect reword_as(ann, "Steps", named("Hops")) fails e and e.kind is :forbidden
  })
}

// ## Wording that's fixed

fn expect_fixed(kim: TestClient, name: Name) {
  saved = entry_named(kim, name).wording
  for wording in [
    Wording { ..saved, name: "Confetti" },
    Wording { name, description: "Confetti." },
  ] {
    expect reword_as(kim, name, wording) fails e
      and e.message
        == "A component, a stated need or a published version has “{name}”, so its wording is fixed."
  }
}

test "an ability's wording is fixed while a component has it, and for good once a version does" {
  play(() => {
    (kim, wren) = (keeper(), new_team("Wren"))
    id = wren.build("Trip dates", ["Date ranges", "Time of day"])
    expect_fixed(kim, "Time of day")
    kim.send(Server.teams.set_archived(wren.id, true))
    expect_fixed(kim, "Time of day")
    reword_as(kim, "Date picker", named("Calendar"))

    kim.send(Server.teams.set_archived(wren.id, false))
    saved = component_of(kim, id).details
    unticked = Details { ..saved, abilities: ids_of(kim, ["Date ranges"]) }
    _ = wren.student.send(updating(kim, id, saved, unticked))
    reword_as(kim, "Time of day", named("Hours"))

    for ability in ["Hours", "Date ranges"] {
      kim.send(publishing(kim, [ability], "Calendar"))
      expect_fixed(kim, "Hours")
    }
  })
}

test "the common list shows a keeper which abilities are fixed, and why" with test_tabs {
  play(() => {
    (kim, wren, moth) = (keeper(), new_team("Wren"), new_team("Moth"))
    _ = wren.build("Trip dates", ["Date ranges"], spare: ["Dark mode"])
    _ = moth.build("Volume", ["Steps"], kind: "Slider")
    kim.send(Server.teams.set_archived(moth.id, true))
    publish_as(kim, ["Date ranges", "Typed entry"])

    tab = kim.open_tab("/abilities")
    names = tab.texts(css("li div:has(.fixed) > span"))
    expect names == ["Dark mode", "Date ranges", "Typed entry", "Steps"]
    expect tab.texts(css(".fixed")) == [
      "Fixed while a component has it",
      "Fixed for good: a version has it",
      "Fixed for good: a version has it",
      "Fixed while a component has it",
    ]
    expect not names.any(name => tab.is_visible("Reword {name}") or tab.is_visible("Remove {name}"))
    expect tab.is_visible("Remove Time of day")
    expect tab.is_visible("Reword Time of day") and tab.is_visible("Reword Date picker")
    expect wren.student.open_tab("/abilities").count(css(".fixed")) == 0
  })
}

test "a rewording is refused if a team has ticked the ability since the form was opened"
    with test_tabs {
  play(() => {
    (wren, tab) = (new_team("Wren"), keeper().open_tab("/abilities"))
    tab.click("Reword Quick presets")
    tab.type("Name", "Confetti")
    id = wren.build("Trip dates", ["Quick presets"])
    expect becomes_true(15s, () => tab.count(css(".fixed")) == 1)
    tab.click("Save")
    expect tab.is_visible(
      "A component, a stated need or a published version has “Quick presets”, so its wording is fixed."
    )
    expect wren.student.open_tab("/components/{id}").texts(chips("Needed")) == ["Quick presets"]
  })
}

fn expect_in_use(kim: TestClient, name: Str) {
  expect kim.send(removing_entry(kim, name)) fails e
    and e.message == "“{name}” is in use, so it has to stay on the list."
}

test "a stated need holds its ability and its kind, even while its team is archived"
    with test_tabs {
  play(() => {
    (kim, elk) = (keeper(), new_team("Elk"))
    elk.need("Quick presets")
    for (is_archived, count) in [(true, 0), (false, 1)] {
      kim.send(Server.teams.set_archived(elk.id, is_archived))
      expect needed_by(kim, "Quick presets") == count
      expect_fixed(kim, "Quick presets")
      expect_in_use(kim, "Quick presets")
      tab = kim.open_tab("/abilities")
      expect tab.texts(css(".fixed")) == ["Fixed while a team has stated that it needs it"]
      expect not tab.is_visible("Reword Quick presets")
        and not tab.is_visible("Remove Quick presets")
    }

    elk.do_without("Quick presets")
    reword_as(kim, "Quick presets", named("Shortcuts"))
    kim.send(removing_entry(kim, "Shortcuts"))

    elk.need("Dark mode", kind: "Slider")
    expect_in_use(kim, "Slider")
    expect needed_by(kim, "Dark mode") == 0
    kim.send(removing_entry(kim, "Date picker"))
  })
}

test "when a need is stated and its ability or kind removed at once, exactly one of those happens" {
  play(() => {
    (kim, elk) = (keeper(), new_team("Elk"))
    removing = removing_entry(kim, each("Dark mode", "Date picker"))
    stating = elk.setting_need("Dark mode", true)
    replies = race([elk.student.new_call(stating), kim.new_call(removing)])
    if replies[0].status() == 200 {
      expect replies[1].contains("is in use")
    } else {
      expect replies[0].contains("isn't on the") and replies[1].status() == 200
    }
  })
}

test "when an ability is reworded as it's ticked, stated or published, exactly one of those happens" {
  play(() => {
    (kim, elk) = (keeper(), new_team("Elk"))
    rewording = rewording_entry(kim, "Quick presets", named("Confetti"))
    details = Details { name: "Trip dates", abilities: ids_of(kim, ["Quick presets"]) }
    presses = [
      elk.student.new_call(registering(kim, elk.id, kind_id_of(kim), details)),
      elk.student.new_call(elk.setting_need("Quick presets", true)),
      kim.new_call(publishing(kim, ["Quick presets"])),
    ]
    replies = race([kim.new_call(rewording), presses[each(0..3)]])

    if replies[0].status() == 200 {
      expect replies[1].contains("It now reads “Confetti”")
      expect kim.send(Server.catalog.fixed_abilities()).is_empty()
    } else {
      expect replies[0].contains("its wording is fixed") and replies[1].status() == 200
    }
  })
}
