import test_tabs { css }
import server/scenarios { becomes_true }
import ./main { play }
import ./teams
import ./testing/accounts { joined, keeper }
import ./testing/library { publish_as }
import ./testing/screens { figures }
import ./testing/test_teams { declaring, new_team, studio }

with scenarios

test "an empty studio shows zeros, and tells a newcomer where to begin" with test_tabs {
  play(() => {
    tab = joined("ann").open_tab("/")
    expect figures(tab) == ["0", "0", "0", "0"] and tab.is_visible("Find your team")
    expect tab.count(css(".kind-card"), showing: "None registered yet") == 6
    tab.click("Components")
    expect tab.is_visible("No components have been registered yet.")
  })
}

test "the first screen follows a kind from its suggestion to its switches" with test_tabs {
  play(() => {
    (world, kim, jay) = (studio(), keeper(), new_team("Jay"))
    _ = jay.build("Birthday", ["Date ranges"])
    tab = world.wren.student.open_tab("/")
    expect figures(tab) == ["4", "6", "0", "0"]
    expect tab.texts(css(".kind-card"))[..2] == [
      "Date picker 5 built by 4 teams Suggested for version 1 Date ranges Your team No version yet",
      "Dialog 1 built by 1 team Dark mode 1 team",
    ]

    publish_as(kim, ["Date ranges"])
    jay.student.send(declaring(jay))
    expect becomes_true(15s, () => figures(tab) == ["4", "6", "1", "1"])
    expect tab.texts(css(".kind-card"))[0]
      == "Date picker 5 built by 4 teams v1 1 switched · 1 ready · 0 staying · 2 missing needs 1 team uses a version Your team Missing needs"
    expect tab.count(css(".progress .blocked")) == 2 and tab.count(css(".progress i")) == 4

    publish_as(kim, ["Date ranges", "Dark mode", "Time of day"])
    expect becomes_true(
      15s,
      () => tab.is_visible("0 switched · 4 ready · 0 staying · 0 missing needs"),
    )
    expect figures(tab) == ["4", "6", "1", "1"]
    kim.send(Server.teams.set_archived(jay.id, true))
    expect becomes_true(15s, () => figures(tab) == ["3", "5", "1", "0"])
  })
}

test "a team's screen has its components by kind, and what each kind is missing" with test_tabs {
  play(() => {
    world = studio()
    publish_as(keeper(), ["Date ranges"])
    tab = world.wren.student.open_tab("/teams/{world.wren.id}")
    expect tab.texts(css(".holding"))
      == ["Date picker Trip dates, Alarm Missing needs Time of day, Dark mode"]
    tab.visit("/teams/{world.moth.id}")
    expect tab.texts(css(".holding"))
      == ["Date picker Term dates Ready to switch", "Dialog Lightbox No version yet"]
    expect not tab.is_visible("Register a component")
  })
}

test "components can be found by an ability, apart from an archived team's" with test_tabs {
  play(() => {
    (world, kim) = (studio(), keeper())
    kim.send(Server.teams.set_archived(world.otter.id, true))
    tab = kim.open_tab("/components")
    expect tab.texts(css(".row-link")) == ["Alarm", "Lightbox", "Term dates", "Trip dates"]
    tab.type("Search", "typed")
    expect becomes_true(2s, () => tab.texts(css(".row-link")) == ["Term dates"])
    expect tab.texts(css("tbody tr"))
      == ["Term dates Date picker Moth Date ranges, Typed entry, Dark mode now"]
  })
}
