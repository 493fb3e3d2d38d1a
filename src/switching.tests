// Declaring a switch, and taking it back. The tests of `set_need` are in stated_needs.tests.
import test_tabs { css }
import server/scenarios { becomes_true, kill, start, wait }
import ./main { play }
import ./overview
import ./teams
import ./testing/accounts { keeper, signed_in }
import ./testing/library { needed_by, publish_as, publishing, survey_of, teams_taking_part }
import ./testing/races { race }
import ./testing/screens {
  chips, figures, given_up, kind_tab, lost, needs_rows, not_had, own_verdict,
}
import ./testing/test_teams { declaring, new_team, standing_of, studio, taking_back }

with scenarios

test "a team does without what's missing, switches, and goes back" with test_tabs {
  play(() => {
    world = studio()
    publish_as(keeper(), ["Date ranges", "Dark mode"])
    tab = kind_tab(world.wren.student)
    expect not tab.is_visible("We've switched to version 1")

    // Both of Wren's date pickers need it.
    tab.click("We can do without Time of day")
    expect own_verdict(tab) == "Ready to switch" and given_up(tab) == ["Time of day"]
    tab.click("We've switched to version 1")
    expect own_verdict(tab) == "Switched"
      and tab.has_text(css(".standing"), "wren declared the switch to version 1")
    expect tab.texts(css(".standings tbody tr:has(a)"))[2]
      == "Wren Trip dates, Alarm Version 1 Switched Nothing Nothing Time of day"

    expect tab.is_visible("You've lost, and haven't said you need")
    tab.click("We need Time of day")
    expect own_verdict(tab) == "Missing needs" and lost(tab) == ["Time of day"]
    tab.click("Go back to our own")
    tab.click("Go back")
    expect standing_of(world.wren).switch is none
  })
}

test "a team can't switch to nothing, or while a need is missing" {
  play(() => {
    world = studio()
    expect world.wren.student.send(declaring(world.wren)) fails e
      and e.message.contains("no shared version")
    publish_as(keeper(), ["Date ranges"])
    expect world.wren.student.send(declaring(world.wren)) fails e
      and e.message == "Version 1 is missing something that your team needs."
  })
}

test "only the team itself changes its needs, declares a switch or takes one back" {
  play(() => {
    (world, kim) = (studio(), keeper())
    publish_as(kim, ["Date ranges"])
    calls = [
      declaring(world.moth),
      world.moth.setting_need("Dark mode", true),
      taking_back(world.moth, is_warned: true),
    ]

    for outsider in [copy kim, signed_in("admin"), copy world.wren.student] {
      for call in calls { expect outsider.send(call) fails e and e.kind is :forbidden }
    }

    kim.send(Server.teams.set_archived(world.moth.id, true))
    for call in calls {
      expect world.moth.student.send(call) fails e and e.message.contains("archived")
    }
  })
}

test "a team doesn't agree to a version or a loss that it hasn't seen" {
  play(() => {
    (world, kim) = (studio(), keeper())
    publish_as(kim, ["Date ranges"])
    stale = declaring(world.moth)
    if each(true, false) {
      publish_as(kim, ["Date ranges", "Keyboard control"])
    } else {
      _ = world.moth.build("Timer", [], spare: ["Time of day"])
    }

    expect world.moth.student.send(stale) fails e and e.code == "changed_elsewhere"
  })
}

test "a switch lasts through a lost reply and a restart, and outlasts the last component"
    with test_tabs {
  play(() => {
    world = studio()
    publish_as(keeper(), ["Date ranges"])
    tab = kind_tab(world.moth.student)
    tab.set_network(:lost_reply(1))
    tab.click("We've switched to version 1")
    wait(45s)
    expect own_verdict(tab) == "Switched"
    tab.close()
    kill()
    start([])

    ann = copy world.moth.student
    _ = world.moth.build("Timer", ["Date ranges"])
    for component in survey_of(ann).teams[0].components {
      expect standing_of(world.moth).verdict is :switched
      world.moth.remove(component.id)
    }

    expect standing_of(world.moth).verdict is :switched and needed_by(ann, "Date ranges") == 3
  })
}

test "a team that has built nothing starts using a version, and stops" with test_tabs {
  play(() => {
    (elk, kim) = (new_team("Elk"), keeper())
    publish_as(kim, ["Date ranges", "Dark mode"])
    (tab, desk) = (kind_tab(elk.student), kim.open_tab("/"))
    expect teams_taking_part(kim).is_empty() and own_verdict(tab) == ""
    expect desk.is_visible("0 switched · 0 ready · 0 staying · 0 missing needs")

    tab.click("Start using version 1")
    expect own_verdict(tab) == "Switched" and needs_rows(tab).is_empty()
    expect tab.texts(css(".needs th")) == ["Ability", "Needed by", "Elk (you)"]
    expect tab.texts(css(".standings tbody tr"))
      == ["Elk Nothing Version 1 Switched Nothing Nothing Nothing"]
    expect tab.is_visible("0 homemade components from 0 teams")
    expect becomes_true(15s, () => figures(desk) == ["1", "0", "1", "1"])
    desk.visit("/teams/{elk.id}")
    expect desk.texts(css(".holding")) == ["Date picker No component of its own Switched"]

    tab.click("Stop using version 1")
    expect not tab.has_text(css("dialog"), "no way back")
    tab.click("Stop using it")
    expect teams_taking_part(kim).is_empty() and tab.is_visible("Start using version 1")
    expect kim.send(Server.overview.of_team(elk.id)).is_empty()

    tab.click("Time of day: We need it")
    expect own_verdict(tab) == "Missing needs" and not_had(tab) == ["Time of day"]
    expect tab.is_visible("You'd lose nothing.") and not tab.is_visible("Start using version 1")
    expect tab.texts(css(".standings tbody tr"))
      == ["Elk Nothing Nothing Missing needs Nothing Time of day Nothing"]
    expect elk.student.send(declaring(elk)) fails e
      and e.message == "Version 1 is missing something that your team needs."
    expect elk.student.send(declaring(elk, "Slider")) fails e
      and e.message == "There's no shared version to switch to yet."
    expect kind_tab(elk.student, "Slider").count(css(".standing")) == 0
  })
}

// ## When a newer version is published

test "a new version doesn't move a team, and shows what an update would cost" with test_tabs {
  play(() => {
    (world, kim) = (studio(), keeper())
    publish_as(kim, ["Date ranges"])
    world.moth.student.send(declaring(world.moth))
    tab = kind_tab(world.moth.student)
    publish_as(kim, ["Dark mode"])
    expect becomes_true(15s, () => own_verdict(tab) == "Staying on version 1")
    expect tab.is_visible("You'd lose, and need")
      and not tab.is_visible("We've switched to version 2")
    expect world.moth.student.send(declaring(world.moth)) fails e
      and e.message == "Version 2 is missing something that your team needs."
    expect lost(tab) == ["Date ranges"] and standing_of(world.moth).switch?.number == 1

    publish_as(kim, ["Date ranges", "Dark mode"])
    expect becomes_true(15s, () => own_verdict(tab) == "Ready to switch")
    tab.click("We've switched to version 3")
    tab.click("Switch")  // Its component has Typed entry, which version 3 lacks.
    expect world.moth.student.send(taking_back(world.moth, is_warned: true)) fails e
      and e.message == "Your team has since moved to version 3."
  })
}

test "a team is told what a newer version takes from the one that it uses" with test_tabs {
  play(() => {
    (jay, kim) = (new_team("Jay"), keeper())
    _ = jay.build("Birthday", ["Date ranges"])
    publish_as(kim, ["Date ranges", "Keyboard control"])
    jay.student.send(declaring(jay))
    publish_as(kim, ["Date ranges", "Dark mode"])

    tab = kind_tab(jay.student)
    expect own_verdict(tab) == "Ready to switch" and not tab.is_visible("You'd lose nothing.")
    expect given_up(tab) == ["Keyboard control"] and lost(tab).is_empty()
    expect tab.texts(chips("You keep")) == ["Date ranges"]
    expect tab.texts(chips("You gain")) == ["Dark mode"]
    expect tab.texts(css(".standings tbody tr:has(a)"))
      == ["Jay Birthday Version 1 Ready to switch Nothing Nothing Keyboard control"]

    tab.click("We've switched to version 2")
    tab.click("Switch")
    expect tab.count(css(".losses")) == 0 and tab.count(chips("You gain")) == 0
    expect tab.texts(chips("You keep")) == ["Date ranges", "Dark mode"]
  })
}

test "a team that relies on what it gained stays on its version, until it can do without that"
    with test_tabs {
  play(() => {
    (wren, kim) = (new_team("Wren"), keeper())
    _ = wren.build("Trip dates", ["Date ranges"])
    publish_as(kim, ["Date ranges", "Dark mode"])
    tab = kind_tab(wren.student)
    tab.click("We've switched to version 1")
    tab.click("Dark mode: We need it")

    desk = kind_tab(kim)
    desk.click("Shape version 2")
    desk.click("Dark mode")
    desk.click("Time of day")
    expect desk.texts(css(".left-staying li")) == ["Wren stays on version 1, for Dark mode"]
    desk.click("Publish version 2")
    expect becomes_true(15s, () => own_verdict(tab) == "Staying on version 1")
    expect not tab.is_visible("We've switched to version 2")
    expect wren.student.send(declaring(wren)) fails e and e.kind is :invalid
    expect lost(tab) == ["Dark mode"] and given_up(tab).is_empty()
    expect tab.texts(chips("You keep")) == ["Date ranges"]
      and tab.texts(chips("You gain")) == ["Time of day"]
    desk.click("Library")
    expect desk.texts(css(".progress small"))
      == ["0 switched · 0 ready · 1 staying · 0 missing needs", "1 team uses a version"]
    expect figures(desk)[3] == "1"

    tab.click("Typed entry: We need it")
    expect own_verdict(tab) == "Missing needs"
      and tab.is_visible("Version 2 lacks 2 abilities that you need.")
    expect not_had(tab) == ["Typed entry"]
    expect lost(tab) == ["Dark mode"] and given_up(tab).is_empty()
    expect tab.texts(css(".standings tbody tr"))
      == ["Wren Trip dates Version 1 Missing needs Dark mode Typed entry Nothing"]
    expect becomes_true(
      15s,
      () => desk.is_visible("0 switched · 0 ready · 0 staying · 1 missing needs"),
    )
    expect figures(desk)[3] == "1"

    tab.click("We can do without Typed entry")
    tab.click("We can do without Dark mode")
    expect own_verdict(tab) == "Ready to switch" and given_up(tab) == ["Dark mode"]
    tab.click("We need Dark mode")
    expect own_verdict(tab) == "Staying on version 1"
    tab.click("We can do without Dark mode")
    tab.click("We've switched to version 2")
    tab.click("Switch")
    expect own_verdict(tab) == "Switched" and tab.count(css(".losses")) == 0
    expect tab.count(chips("You gain")) == 0
  })
}

test "a team is asked before it gives up its version for one that has less" with test_tabs {
  play(() => {
    (elk, kim) = (new_team("Elk"), keeper())
    publish_as(kim, ["Date ranges", "Time of day", "Typed entry"])
    elk.student.send(declaring(elk))
    publish_as(kim, ["Dark mode"])
    tab = kind_tab(elk.student)
    expect own_verdict(tab) == "Ready to switch"
    expect tab.texts(css(".losses h3")) == ["You'd lose, and haven't said you need"]
    expect given_up(tab) == ["Date ranges", "Time of day", "Typed entry"]

    tab.click("We've switched to version 2")
    expect tab.has_text(
      css("dialog"),
      "You'd lose “Date ranges”, “Time of day”, “Typed entry”. There's no way back to version 1,",
    )
    tab.click("Cancel")
    expect standing_of(elk).switch?.number == 1
    tab.click("We've switched to version 2")
    tab.click("Switch")
    expect own_verdict(tab) == "Switched" and not tab.screen().contains("nothing.")

    publish_as(kim, ["Dark mode", "Date ranges"])
    tab.reload()
    expect tab.is_visible("You'd lose nothing.")
    tab.click("We've switched to version 3")
    expect standing_of(elk).switch?.number == 3
  })
}

test "a team is asked exactly when it would lose something for good, and isn't told that it didn't"
    with test_tabs {
  play(() => {
    (elk, kim) = (new_team("Elk"), keeper())
    (uses_first, has_built, keeps_time, keeps_typing) =
      (each(false, true), each(false, true), each(false, true), each(false, true))
    if has_built { _ = elk.build("Alarm", [], spare: ["Typed entry"]) }
    publish_as(kim, ["Date ranges", "Time of day"])
    if uses_first { elk.student.send(declaring(elk)) }
    var latest: List<Str> = ["Date ranges", "Dark mode"], losses = List<Text>()
    if keeps_time { latest.push("Time of day") } else if uses_first { losses.push("Time of day") }
    if keeps_typing { latest.push("Typed entry") } else if has_built { losses.push("Typed entry") }
    publish_as(kim, latest)

    tab = kind_tab(elk.student)
    expect given_up(tab) == losses
    expect tab.is_visible("You'd lose, and haven't said you need") == not losses.is_empty()
    tab.click(css(".standing .primary"))
    is_asked = uses_first and not losses.is_empty()
    expect tab.is_visible(css("dialog")) == is_asked
    if is_asked {
      expect standing_of(elk).switch?.number == 1
      for name in ["Date ranges", "Time of day", "Typed entry", "Dark mode"] {
        expect tab.has_text(css("dialog"), name) == losses.has(name)
      }

      tab.click("Switch")
    }

    expect own_verdict(tab) == "Switched" and not tab.screen().contains("nothing.")
    expect tab.is_visible("You've lost, and haven't said you need")
      == (has_built and not keeps_typing)
  })
}

test "a team stops using an older version only once it has been warned" with test_tabs {
  play(() => {
    (elk, kim) = (new_team("Elk"), keeper())
    publish_as(kim, ["Date ranges", "Dark mode"])
    elk.need("Dark mode")
    tab = kind_tab(elk.student)
    tab.click("Start using version 1")

    // The version becomes an older one while the question is open.
    tab.click("Stop using version 1")
    publish_as(kim, ["Date ranges"])
    expect becomes_true(15s, () => own_verdict(tab) == "Staying on version 1")
    tab.click("Stop using it")
    expect tab.screen().contains("there's now no way back to version 1")
    expect standing_of(elk).switch?.number == 1

    tab.click("Stop using version 1")
    expect tab.has_text(css("dialog"), "There's no way back to it")
    tab.click("Stop using it")
    expect own_verdict(tab) == "Missing needs" and not_had(tab) == ["Dark mode"]
  })
}

test "a team that goes back to its own component is warned, and then switches in one press"
    with test_tabs {
  play(() => {
    (wren, kim) = (new_team("Wren"), keeper())
    _ = wren.build("Trip dates", ["Date ranges"])
    publish_as(kim, ["Date ranges", "Dark mode"])
    wren.student.send(declaring(wren))
    publish_as(kim, ["Date ranges"])

    tab = kind_tab(wren.student)
    tab.click("Go back to our own")
    expect tab.is_visible("Stop using version 1?")
    expect tab.has_text(css("dialog"), "There's no way back to it")
    tab.click("Cancel")
    expect standing_of(wren).switch?.number == 1

    tab.click("Go back to our own")
    tab.click("Go back")
    expect tab.texts(css(".standings tbody tr"))
      == ["Wren Trip dates Its own Ready to switch Nothing Nothing Nothing"]
    expect own_verdict(tab) == "Ready to switch" and tab.is_visible("You'd lose nothing.")
    tab.click("We've switched to version 2")
    expect own_verdict(tab) == "Switched" and standing_of(wren).switch?.number == 2
  })
}

test "a switch that races a new version is never recorded against the one that lacks a need" {
  play(() => {
    (world, kim) = (studio(), keeper())
    publish_as(kim, ["Date ranges"])
    replies = race([
      world.moth.student.new_call(declaring(world.moth)),
      kim.new_call(publishing(kim, ["Dark mode"])),
    ])
    has_switched = replies[0].status() == 200
    if has_switched {
      expect replies[1].text_at("code") == "changed_elsewhere"
      publish_as(kim, ["Dark mode"])
    }

    standing = standing_of(world.moth)
    expect standing.verdict == if has_switched { :staying(1) } else { :blocked }
    expect standing.switch?.number == if has_switched { some(1) } else { none }
  })
}
