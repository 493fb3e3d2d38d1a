import calls { Edit, Seen }
import test_tabs { css }
import server/scenarios { TestClient, anonymous, kill, start }
import ./account { joined }
import ./main { play }
import ./people { invited }
import ./state { Name }

with scenarios

pub fn keeper() -> TestClient { invited("kim", :keeper).0 }

// Finds a kind or an ability by its name.
pub fn entry_named(client: TestClient, name: Str) -> Entry {
  common = client.send(Server.catalog.list())
  entries = common.kinds.flat_map(it => [copy it.entry] + it.abilities) + common.for_every_kind
  copy (entries.first_where(it => it.wording.name == name) else panic("it isn't on the list"))
}

pub fn ids_of(client: TestClient, names: [Str]) -> List<Text> {
  names.map(name => entry_named(client, name).id)
}

fn named(name: Name) -> Wording { Wording { name } }

test "a new server has a common list, which a restart doesn't add again" with test_tabs {
  play(() => {
    kim = keeper()
    kim.send(Server.catalog.remove(Seen.of(entry_named(kim, "Dialog"))))
    kill()
    start([])
    tab = joined("ann").open_tab("/abilities")
    expect tab.texts(css("article h2"))
      == ["Every kind", "Date picker", "Dropdown", "Data table", "File upload", "Slider"]
    expect tab.texts(css("article:last-child li span"))
      == ["Two thumbs", "Steps", "Vertical layout"]
    expect not tab.is_visible("Reword Steps")
    expect anonymous().send(Server.catalog.list()) fails e and e.kind is :signed_out
  })
}

test "a keeper adds a kind and an ability, rewords it and removes it" with test_tabs {
  play(() => {
    tab = keeper().open_tab("/abilities")
    tab.click("Add a kind")
    tab.type("Name", "Carousel")
    tab.click("Add")
    tab.click("Add an ability for Carousel")
    tab.type("Name", "dark MODE ")
    tab.click("Add")
    expect tab.is_visible("“Dark mode” is already on the list.")
    tab.type("Name", "Autopaly")
    tab.click("Add")
    tab.click("Reword Autopaly")
    tab.type("Name", "Autoplay")
    tab.type("What it means", "Moves on by itself.")
    tab.click("Save")
    expect tab.texts(css("article:last-child li")) == ["Autoplay Moves on by itself."]
    tab.click("Remove Autoplay")
    tab.click("Remove")
    expect tab.count(css("article:last-child li")) == 0
  })
}

test "two abilities share a name only if no component could have both" {
  play(() => {
    kim = keeper()
    dialog = Place.one_kind(entry_named(kim, "Dialog").id)
    kim.send(Server.catalog.add(dialog, named("Steps")))
    expect kim.send(Server.catalog.add(dialog, named("steps"))) fails e and e.kind is :invalid
    expect kim.send(Server.catalog.add(:every_kind, named("Sorting"))) fails e
      and e.kind is :invalid
    expect kim.send(Server.catalog.add(:kinds, named("SLIDER"))) fails e and e.kind is :invalid
    stacking = entry_named(kim, "Stacking")
    expect kim.send(
      Server.catalog.reword(stacking.id, Edit.of(stacking.wording, named("Steps")))
    ) fails e and e.kind is :invalid
  })
}

test "a kind that has been removed takes its abilities with it, and gets no more" {
  play(() => {
    kim = keeper()
    slider = entry_named(kim, "Slider")
    kim.send(Server.catalog.remove(Seen.of(slider)))
    kim.send(Server.catalog.add(:every_kind, named("Steps")))
    expect kim.send(Server.catalog.add(:one_kind(slider.id), named("Ticks"))) fails e
      and e.kind is :not_found
  })
}

test "a student can't change the common list" {
  play(() => {
    ann = joined("ann")
    steps = entry_named(ann, "Steps")
    expect ann.send(Server.catalog.add(:kinds, named("Tabs"))) fails e and e.kind is :forbidden
    expect ann.send(Server.catalog.remove(Seen.of(steps))) fails e and e.kind is :forbidden
    expect ann.send(Server.catalog.reword(steps.id, Edit.of(steps.wording, named("Hops")))) fails e
      and e.kind is :forbidden
  })
}
