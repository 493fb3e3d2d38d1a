import calls { Edit, Seen }
import test_tabs { css }
import server/scenarios { becomes_true, wait }
import ./main { play }
import ./testing/accounts { joined, keeper }
import ./testing/common_list { ids_of, kind_id_of, removing_entry }
import ./testing/screens { chips }
import ./testing/test_teams {
  component_of, leave_team, new_team, new_teammate, registering, TestTeam, updating,
}

with scenarios

test "a team registers a component, edits it and removes it" with test_tabs {
  play(() => {
    wren = new_team("Wren")
    tab = wren.student.open_tab("/register")
    tab.click("Date picker")
    tab.type("Name", "Trip dates")
    tab.click("Register")
    expect tab.is_visible("Tick at least one ability.") and not tab.is_visible("Sorting")
    for name in ["Dark mode", "Date ranges", "Time of day", "Can do without Dark mode"] {
      tab.click(name)
    }

    tab.type("Link to a demo (optional)", "javascript:alert(1)")
    tab.click("Register")
    expect tab.is_visible("Enter a whole web address, beginning with https://.")
    tab.type("Link to a demo (optional)", "https://example.com/trip")
    tab.click("Register")
    expect tab.texts(chips("Needed")) == ["Date ranges", "Time of day"]
    expect tab.texts(chips("Can do without")) == ["Dark mode"]
    expect tab.attribute("Open the demo", "href") == "https://example.com/trip"

    tab.click("Edit")
    tab.click("Dark mode")
    tab.click("Can do without Time of day")
    tab.click("Save")
    expect tab.texts(chips("Needed")) == ["Date ranges"]
    expect tab.texts(chips("Can do without")) == ["Time of day"]

    // An ability that's ticked again starts out as a need.
    tab.click("Edit")
    tab.click("Dark mode")
    expect not tab.is_checked("Can do without Dark mode")
    tab.click("Cancel")

    address = tab.address()
    tab.click("Remove")
    tab.click("Remove it")
    expect tab.address() == "/teams/{wren.id}"
    tab.visit(address)
    expect tab.is_visible("That component has been removed.")
  })
}

test "nobody outside a team can touch its components, not even a keeper or a past member"
    with test_tabs {
  play(() => {
    wren = new_team("Wren")
    (id, leaver) = (wren.build("Trip dates", ["Date ranges"]), new_teammate(wren, "ann"))
    seen = component_of(leaver, id)
    leave_team(leaver, wren.id)
    kind_id = kind_id_of(leaver)
    for outsider in [leaver, keeper(), new_team("Otter").student] {
      marked = Details { ..seen.details, spare: seen.details.abilities }
      expect outsider.send(updating(wren.student, id, seen.details, marked)) fails e
        and e.kind is :forbidden
      expect outsider.send(Server.components.remove(Seen.of(seen))) fails e and e.kind is :forbidden
      expect outsider.send(registering(wren.student, wren.id, kind_id, seen.details)) fails e
        and e.kind is :forbidden
      expect not outsider.open_tab("/components/{id}").is_visible("Edit")
    }
  })
}

test "only abilities that are listed for its kind can be ticked, and each is saved once" {
  play(() => {
    wren = new_team("Wren")
    expect wren.build("Odd", ["Date ranges", "Sorting"]) fails e and e.kind is :invalid
    id = wren.build("Twice", ["Dark mode", "Date ranges", "Dark mode"])
    expect component_of(wren.student, id).details.abilities
      == ids_of(wren.student, ["Date ranges", "Dark mode"])
  })
}

test "a teammate's edit isn't overwritten or removed from a screen that's behind" {
  play(() => {
    wren = new_team("Wren")
    (id, ann) = (wren.build("Trip dates", ["Date ranges"]), new_teammate(wren, "ann"))
    seen = component_of(ann, id)
    more = Details { ..seen.details, abilities: ids_of(ann, ["Date ranges", "Dark mode"]) }
    _ = wren.student.send(updating(wren.student, id, seen.details, more))
    renaming = updating(wren.student, id, seen.details, Details { ..seen.details, name: "Trips" })
    expect ann.send(renaming) fails e and e.code == "changed_elsewhere"
    expect wren.student.send(Server.components.remove(Seen.of(seen))) fails e
      and e.code == "changed_elsewhere"
    expect component_of(ann, id).details == more
  })
}

test "two teammates who change the ticks at once are shown each other's, and asked" with test_tabs {
  play(() => {
    wren = new_team("Wren")
    id = wren.build("Trip dates", ["Date ranges"])
    first = wren.student.open_tab("/components/{id}/edit")
    second = new_teammate(wren, "ann").open_tab("/components/{id}/edit")
    second.click("Time of day")
    first.click("Dark mode")
    first.click("Save")
    expect becomes_true(15s, () => second.texts(chips("Needed")) == ["Date ranges", "Dark mode"])
    second.click("Save")
    second.click("Keep mine")
    second.click("Dark mode")
    second.click("Save")
    expect second.address() == "/components/{id}"
    expect second.texts(chips("Needed")) == ["Date ranges", "Time of day", "Dark mode"]
  })
}

test "a mark that was left on an unticked ability doesn't end a teammate's need" with test_tabs {
  play(() => {
    wren = new_team("Wren")
    id = wren.build("Trip dates", ["Date ranges"])
    anns = new_teammate(wren, "ann").open_tab("/components/{id}/edit")
    for label in ["Typed entry", "Can do without Typed entry", "Typed entry"] { anns.click(label) }
    anns.type("Notes (optional)", "For the ferry.")
    other = wren.student.open_tab("/components/{id}/edit")
    other.click("Typed entry")
    other.click("Save")

    expect becomes_true(15s, () => anns.is_checked("Typed entry"))
    expect not anns.is_checked("Can do without Typed entry")
    for _ in 0..2 { anns.click("Save") }
    expect anns.is_visible("For the ferry.")
    expect anns.texts(chips("Needed")) == ["Date ranges", "Typed entry"]
  })
}

// An ability's box and its mark.
type Control = tick | mark

test "a form saves a mark only if that was made since the ability was last ticked" (
  clicks: [Control; 5],
  is_new: Bool,
  starts_marked: Bool,
) with test_tabs {
  play(() => {
    wren = new_team("Wren")
    id = wren.build(
      "Trip dates",
      ["Date ranges"],
      spare: if starts_marked { ["Typed entry"] } else { [] },
    )
    tab = wren.student.open_tab(
      if is_new { "/register/{kind_id_of(wren.student)}" } else { "/components/{id}/edit" }
    )

    tab.type("Name", "Alarm")
    var is_ticked = starts_marked and not is_new, is_marked = starts_marked and not is_new
    for control in clicks {
      if control is :mark and is_ticked {
        tab.click("Can do without Typed entry")
        is_marked = not is_marked
      } else {
        tab.click("Typed entry")
        (is_ticked, is_marked) = (not is_ticked, false)
      }
    }

    if not is_ticked { tab.click("Typed entry") }
    tab.click(if is_new { "Register" } else { "Save" })
    expect tab.texts(chips("Needed")).has("Typed entry") == not is_marked
    expect tab.texts(chips("Can do without")).has("Typed entry") == is_marked
  })
}

fn tick_and_save(team: TestTeam, id: Str, labels: [Str]) {
  tab = team.student.open_tab("/components/{id}/edit")
  for label in labels { tab.click(label) }
  tab.click("Save")
  wait(3s)
}

test "a mark goes when a teammate unticks its ability, too" with test_tabs {
  play(() => {
    wren = new_team("Wren")
    id = wren.build("Trip dates", ["Date ranges", "Typed entry"])
    anns = new_teammate(wren, "ann").open_tab("/components/{id}/edit")
    anns.click("Can do without Typed entry")
    for is_ticked in [false, true] {
      tick_and_save(wren, id, ["Typed entry"])
      expect anns.is_checked("Typed entry") == is_ticked
    }

    expect not anns.is_checked("Can do without Typed entry")
  })
}

test "someone who takes a teammate's ticks in place of their own gets the marks with them"
    with test_tabs {
  play(() => {
    wren = new_team("Wren")
    id = wren.build("Trip dates", ["Date ranges"])
    anns = new_teammate(wren, "ann").open_tab("/components/{id}/edit")
    anns.click("Dark mode")
    tick_and_save(wren, id, ["Typed entry", "Can do without Typed entry"])
    for label in ["Save", "Use theirs", "Save"] { anns.click(label) }
    expect anns.address() == "/components/{id}"
      and anns.texts(chips("Can do without")) == ["Typed entry"]
  })
}

test "a keeper can't take away a kind or an ability that a component uses" {
  play(() => {
    (kim, _) =
      (keeper(), new_team("Wren").build("Trip dates", ["Date ranges"], spare: ["Dark mode"]))
    for name in ["Date picker", "Date ranges", "Dark mode"] {
      expect kim.send(removing_entry(kim, name)) fails e
        and e.message == "“{name}” is in use, so it has to stay on the list."
    }
  })
}

test "a form isn't stuck when an ability that it has ticked is taken off the list" with test_tabs {
  play(() => {
    (kim, tab) = (keeper(), new_team("Wren").student.open_tab("/register"))
    tab.click("Slider")
    tab.type("Name", "Volume")
    tab.click("Steps")
    tab.click("Two thumbs")
    kim.send(removing_entry(kim, "Steps"))
    expect becomes_true(15s, () => not tab.is_visible("Steps"))
    tab.click("Register")
    expect tab.has_text(css("form"), "Untick it, and try again.")
    tab.click("An ability that's no longer on the list")
    tab.click("Register")
    expect tab.texts(chips("Needed")) == ["Two thumbs"]
  })
}

test "someone with no team is sent to find one" with test_tabs {
  play(() => {
    tab = joined("ann").open_tab("/register")
    tab.click("Slider")
    tab.click("Find your team")
    expect tab.address() == "/teams"
  })
}

test "a team registers up to 100 components, and then has to remove one first" {
  play(() => {
    (wren, otter) = (new_team("Wren"), new_team("Otter"))
    ann = new_teammate(wren, "ann")
    first = component_of(ann, wren.build("Trip dates", ["Dark mode"]))
    another = registering(wren.student, wren.id, kind_id_of(ann, "Slider"), first.details)
    for _ in 1..100 { _ = wren.student.send(another) }
    expect ann.send(another) fails e
      and e.message == "A team can register up to 100 components. Remove one first."

    _ = otter.build("Booking", ["Dark mode"])
    renamed = Details { ..first.details, name: "Trips" }
    _ = ann.send(updating(wren.student, first.id, first.details, renamed))
    wren.remove(first.id)
    _ = ann.send(another)
  })
}
