import tasks
import test_tabs { css }
import server/scenarios { becomes_true }
import ./account
import ./main { play }
import ./state {
  Ability, Announcement, Component, Details, Kind, Name, Notes, Profile, Team, Version, Wording,
}
import ./teams
import ./testing/accounts { joined, keeper }
import ./testing/library { publish_as, survey_of }
import ./testing/screens { chips, given_up, kind_tab, lost, needs_rows, own_verdict, suggested }
import ./testing/test_teams { declaring, leave_team, studio, team_started_by }

with scenarios

test "the table counts each team once, and suggests what three teams need" with test_tabs {
  play(() => {
    _ = studio()
    tab = kind_tab(joined("ann"))
    expect tab.is_visible("4 homemade components from 3 teams")
    expect tab.texts(css(".needs th")) == ["Ability", "Needed by", "Moth", "Otter", "Wren"]
    expect needs_rows(tab) == [
      "Date ranges 3 teams Needed Needed Needed",
      "Time of day 2 teams No Needed Needed",
      "Dark mode 2 teams Spare Needed Needed",
      "Typed entry 0 teams Spare No No",
    ]
    expect tab.count(css(".needs .pips .on")) == 7
    expect tab.count(css(".needs .mark.needed")) == 7 and tab.count(css(".needs .mark.spare")) == 2
    expect suggested(tab) == ["Date ranges"]
  })
}

test "the suggestion follows a team that's archived, restored or left" with test_tabs {
  play(() => {
    (world, kim) = (studio(), keeper())
    tab = kind_tab(kim)
    kim.send(Server.teams.set_archived(world.moth.id, true))
    expect becomes_true(15s, () => suggested(tab).is_empty())
    kim.send(Server.teams.set_archived(world.moth.id, false))
    expect becomes_true(15s, () => suggested(tab) == ["Date ranges"])
    leave_team(world.otter.student, world.otter.id)
    expect becomes_true(15s, () => suggested(tab).is_empty())
  })
}

test "one student can't be counted three times by starting team after team" {
  play(() => {
    ann = joined("ann")
    names: List<Name> = ["Wren", "Otter", "Moth"]
    for name in names {
      if ann.send(Server.account.me()).team is some(last) { leave_team(ann, last.id) }
      team = team_started_by(ann, name)
      _ = team.build("Trip dates", ["Date ranges"])
    }

    most_needed = copy survey_of(ann).abilities[0]
    expect most_needed.team_count == 1 and not most_needed.is_suggested
  })
}

test "a kind that nobody has built says so" with test_tabs {
  play(() => {
    ann = joined("ann")
    tab = kind_tab(ann, "Slider")
    expect tab.is_visible("No team has registered one yet.")
    tab.visit("/kinds/nonsense")
    expect tab.is_visible("That kind of component isn't on the common list.")
  })
}

// ## Where each team stands

test "each team sees whether it can switch, and exactly what it would lose" with test_tabs {
  play(() => {
    world = studio()
    publish_as(keeper(), ["Date ranges", "Dark mode", "Keyboard control"])

    wren = kind_tab(world.wren.student)
    expect own_verdict(wren) == "Missing needs"
      and wren.is_visible("Version 1 lacks 1 ability that you need.")
    expect lost(wren) == ["Time of day"] and given_up(wren).is_empty()
    expect wren.texts(chips("You keep")) == ["Date ranges", "Dark mode"]
    expect wren.texts(chips("You gain")) == ["Keyboard control"]

    moth = kind_tab(world.moth.student)
    expect own_verdict(moth) == "Ready to switch" and not moth.is_visible("You'd lose nothing.")
    expect lost(moth).is_empty() and given_up(moth) == ["Typed entry"]
    expect moth.texts(css(".needs tr:has(.version-tag) .ability")) == ["Date ranges", "Dark mode"]
    expect wren.texts(css(".needs th"))[2..] == ["Wren (you)", "Moth", "Otter"]
    expect wren.texts(css(".needs tbody tr"))[1] == "Time of day 2 teams Needed No Needed"
    expect moth.texts(css(".standings tbody tr:has(a)")) == [
      "Moth Term dates Its own Ready to switch Nothing Nothing Typed entry",
      "Otter Booking Its own Missing needs Time of day Nothing Nothing",
      "Wren Trip dates, Alarm Its own Missing needs Time of day Nothing Nothing",
    ]
  })
}

test "nobody is ready before a version is published, but they can see how the suggestion fits"
    with test_tabs {
  play(() => {
    world = studio()
    moth = kind_tab(world.moth.student)
    expect own_verdict(moth) == "No version yet"
    expect lost(moth).is_empty() and given_up(moth) == ["Dark mode", "Typed entry"]
    expect lost(kind_tab(world.wren.student)) == ["Time of day", "Dark mode"]
  })
}

test "a keeper sees who could switch as they tick" with test_tabs {
  play(() => {
    _ = studio()
    tab = kind_tab(keeper())
    tab.click("Shape version 1")
    expect tab.is_visible("1 of 3 teams could switch")
    tab.click("Time of day")
    expect tab.is_visible("1 of 3 teams could switch")
    expect tab.texts(css(".forecast li"))
      == ["Moth is covered", "Otter needs Dark mode", "Wren needs Dark mode"]
    tab.click("Dark mode")
    expect tab.is_visible("3 of 3 teams could switch")
  })
}

test "the forecast names apart the teams that would be left on a version that covers them"
    with test_tabs {
  play(() => {
    (world, kim) = (studio(), keeper())
    publish_as(kim, ["Date ranges", "Time of day", "Dark mode"])
    for team in [copy world.moth, copy world.otter, copy world.wren] {
      team.student.send(declaring(team))
    }

    _ = world.wren.build("Birthday", ["Typed entry"])

    tab = kind_tab(kim)
    tab.click("Shape version 2")
    expect not tab.is_visible("Left staying on an older version")
    tab.click("Dark mode")
    expect tab.is_visible("1 of 3 teams could switch")
    expect tab.texts(css(".forecast > ul li"))
      == ["Moth is covered", "Wren needs Dark mode, Typed entry"]
    expect tab.texts(css(".left-staying li")) == ["Otter stays on version 1, for Dark mode"]

    tab.click("Publish version 2")
    expect tab.texts(css(".standings .verdict"))
      == ["Ready to switch", "Staying on version 1", "Missing needs"]
    tab.visit("/teams/{world.otter.id}")
    expect tab.texts(css(".holding")) == ["Date picker Booking Staying on version 1 For Dark mode"]
    tab.click("Library")
    expect tab.texts(css(".progress small"))
      == ["0 switched · 1 ready · 1 staying · 1 missing needs", "3 teams use a version"]
  })
}

// ## Against a plain model

type SampleTeam = wren | otter | moth | jay | archived
type SampleKind = picker | slider

// How a team uses each of two abilities. It's a component if it has either, and what's `stated`
// isn't part of that.
data Sample { team: SampleTeam, kind: SampleKind, ranges: needs.Use, dark: needs.Use }

fn Sample.is_component(self) -> Bool { @ranges is :spare | :needed or @dark is :spare | :needed }

fn Sample.use_of(self, ability: Str) -> needs.Use {
  if ability == "ranges" { @ranges } else { @dark }
}

const sample_abilities: List<Text> = ["ranges", "dark"]

// The picker's latest version has ranges alone, and an earlier one had dark mode.
fn register_with(samples: [Sample]) -> State {
  var db = state.empty_state()
  wording = Wording { name: "Sample" }
  for kind in SampleKind.all { db.kinds.insert(kind.name, Kind { wording }) }
  for id in sample_abilities { db.abilities.insert(id, Ability { wording, kind_id: none }) }
  for team in SampleTeam.all {
    profile = Profile { name: Name.of(team.name) else never }
    db.teams.insert(team.name, Team { profile, is_archived: team is :archived })
  }

  for i, id in ["dark", "ranges"] {
    version = Version {
      abilities: [id],
      announcement: Announcement {},
      publisher_id: "",
      published_at: Moment.epoch(),
    }

    db.versions.insert(("picker", i + 1), version)
  }

  for i, sample in samples {
    (team_id, kind_id) = (sample.team.name, sample.kind.name)
    stated = sample_abilities.filter(id => sample.use_of(id) is :stated)
    db.set_stated(team_id, kind_id, Set.of(db.stated_by(team_id, kind_id) + stated).keys())
    if not sample.is_component() { continue }
    details = Details {
      name: "Sample",
      abilities: sample_abilities.filter(id => sample.use_of(id) is :spare | :needed),
      spare: sample_abilities.filter(id => sample.use_of(id) is :spare),
    }

    db.components.insert("{i}", Component {
      team_id,
      kind_id,
      details,
      editor_id: "",
      edited_at: Moment.epoch(),
    })
  }

  db
}

test "a survey of any register agrees with counting by hand" (samples: List<Sample>) {
  found = of_kind(register_with(samples), "picker")
  counted = samples.filter(it => {
    it.kind is :picker
      and it.team is not :archived
      and (it.ranges is not :absent or it.dark is not :absent)
  })

  for ability in found.abilities {
    count = SampleTeam.all.count(
      team => counted.any(it => it.team == team and it.use_of(ability.id) is :needed | :stated)
    )
    expect ability.team_count == count and ability.is_suggested == (count >= 3)
  }

  expect found.teams.size == SampleTeam.all.count(team => counted.any(it => it.team == team))
  for team in found.teams {
    own = counted.filter(it => it.team.name == team.id)
    needs_dark = own.any(it => it.dark is :needed | :stated)
    has_dark = own.any(it => it.dark is :needed | :spare)
    expect team.components.size == own.count(it => it.is_component())
    expect (team.standing.verdict is :ready) == not needs_dark
    expect team.standing.fit.lost == dark_if(has_dark and needs_dark)
    expect team.standing.fit.given_up == dark_if(has_dark and not needs_dark)
    expect team.standing.fit.not_had == dark_if(needs_dark and not has_dark)
  }
}

fn dark_if(is_so: Bool) -> List<Text> {
  if is_so { ["dark"] } else { [] }
}

// Archiving is all that a keeper can do about a team that floods the register, so it has to help.
test "what an archived team has saved takes none of the memory that a request may use" {
  var db =
    register_with([Sample { team: :archived, kind: :picker, ranges: :needed, dark: :absent }])
  var large = db.components.get("0") else panic("it has just been added")
  large.details.notes = Notes.of("x".repeat(2_000)) else panic("that's short enough")
  for i in 1..2_000 { db.components.insert("{i}", large) }

  found = tasks.isolated(limits: tasks.Limits { memory: 1 << 20 }, () => {
    (of_kind(db, "picker").stakes.size, db.is_in_use("dark"), db.is_in_use("slider"))
  })

  expect found == (0, true, false)
}
