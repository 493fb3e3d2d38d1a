import calls { Edit }
import test_tabs { css }
import server/scenarios { becomes_true, kill, start, wait }
import ./main { play }
import ./overview
import ./teams
import ./testing/accounts { keeper, signed_in }
import ./testing/common_list { kind_id_of, removing_entry }
import ./testing/library { needed_by, publish_as, publishing, teams_taking_part, versions_of }
import ./testing/races { race }
import ./testing/screens { chips, kind_tab }
import ./testing/test_teams { declaring, leave_team, new_team, studio }

with scenarios

test "a keeper adjusts the suggestion, publishes it, and then publishes another" with test_tabs {
  play(() => {
    _ = studio()
    tab = kind_tab(keeper())
    expect tab.texts(chips("What 3 or more teams need")) == ["Date ranges"]
    tab.click("Shape version 1")
    expect tab.is_checked("Date ranges") and tab.count(css("input:checked")) == 1
    tab.click("Date ranges")
    tab.click("Publish version 1")
    expect tab.is_visible("Tick at least one ability.")
    tab.click("Dark mode")
    tab.type("Notes for the teams (optional)", "Ranges to folow.")
    tab.click("Publish version 1")
    expect tab.texts(chips("What it can do")) == ["Dark mode"]
    expect tab.texts(chips("Suggested, and not in it")) == ["Date ranges"]
    tab.click("Edit version 1's notes")
    tab.type("Notes for the teams (optional)", "Ranges to follow.")
    tab.click("Save")
    expect tab.is_visible("Ranges to follow.")

    tab.click("Shape version 2")
    expect tab.is_checked("Date ranges") and tab.is_checked("Dark mode")
    tab.click("Tick just the suggestion")
    tab.click("Publish version 2")
    expect tab.is_visible("Shared version 2")
      and tab.texts(chips("What it can do")) == ["Date ranges"]
    expect tab.texts(chips("Added")) == ["Date ranges", "Dark mode"]
    expect tab.texts(chips("Dropped")) == ["Dark mode"]
    expect tab.count(chips("Suggested, and not in it")) == 0
    tab.click("Library")
    expect tab.is_visible("v2") and tab.count(chips("Suggested for version 3")) == 0
  })
}

test "a keeper goes on correcting a version's notes when another is published" with test_tabs {
  play(() => {
    kim = keeper()
    publish_as(kim, ["Date ranges"])
    tab = kind_tab(kim)
    tab.click("Edit version 1's notes")
    tab.type("Notes for the teams (optional)", "Ranges only.")
    publish_as(signed_in("admin"), ["Date ranges", "Dark mode"])
    expect becomes_true(15s, () => tab.screen().contains("Shared version 2"))
    tab.click("Save")
    expect versions_of(kim).map(it => it.announcement.notes) == ["", "Ranges only."]
  })
}

test "a student can't publish a version, or edit its notes" with test_tabs {
  play(() => {
    world = studio()
    ann = copy world.wren.student
    expect publish_as(ann, ["Date ranges"]) fails e and e.kind is :forbidden
    publish_as(keeper(), ["Date ranges"])
    change = Edit.of(Announcement {}, Announcement { link: "https://example.com" })
    expect ann.send(Server.versions.amend(kind_id_of(ann), 1, change)) fails e
      and e.kind is :forbidden
    tab = kind_tab(ann)
    expect not tab.is_visible("Shape version 2") and not tab.is_visible("Edit version 1's notes")
  })
}

test "a version has abilities of its own kind, and differs from the last" {
  play(() => {
    kim = keeper()
    expect publish_as(kim, ["Sorting"]) fails e and e.kind is :invalid
    publish_as(kim, ["Date ranges", "Dark mode"])
    expect publish_as(kim, ["Dark mode", "Date ranges"]) fails e
      and e.message == "Version 1 already has exactly these abilities."
    expect kim.send(removing_entry(kim, each("Dark mode", "Date picker"))) fails e
      and e.message.contains("is in use")
  })
}

test "a keeper doesn't publish on needs that have changed since they looked" {
  play(() => {
    (world, kim) = (studio(), keeper())
    stale = publishing(kim, ["Date ranges"])
    _ = world.moth.build("Timer", ["Time of day"])
    expect kim.send(stale) fails e and e.code == "changed_elsewhere"
  })
}

test "a keeper doesn't publish on switches that have changed since they looked" {
  play(() => {
    (world, kim) = (studio(), keeper())
    publish_as(kim, ["Date ranges"])
    stale = publishing(kim, ["Dark mode"])
    world.moth.student.send(declaring(world.moth))
    expect kim.send(stale) fails e and e.code == "changed_elsewhere"
  })
}

test "a stated need stops a publishing once, and keeps a team that everyone has left" {
  play(() => {
    (elk, kim) = (new_team("Elk"), keeper())
    publish_as(kim, ["Date ranges", "Dark mode"])
    stale = publishing(kim, ["Date ranges"])
    elk.need("Time of day")
    expect kim.send(stale) fails e and e.code == "changed_elsewhere"
    publish_as(kim, ["Date ranges"])

    leave_team(elk.student, elk.id)
    expect kim.send(Server.teams.get(elk.id)).roster.is_archived
    expect needed_by(kim, "Time of day") == 0 and teams_taking_part(kim).is_empty()
  })
}

test "a switch alone stops a publishing once, and keeps a team that everyone has left" {
  play(() => {
    (elk, kim) = (new_team("Elk"), keeper())
    publish_as(kim, ["Date ranges", "Dark mode"])
    stale = publishing(kim, ["Date ranges"])
    elk.student.send(declaring(elk))
    expect kim.send(stale) fails e and e.code == "changed_elsewhere"
    publish_as(kim, ["Date ranges"])

    leave_team(elk.student, elk.id)
    expect kim.send(Server.teams.get(elk.id)).roster.is_archived
    expect kim.send(Server.overview.get()).switch_count == 0 and teams_taking_part(kim).is_empty()
  })
}

test "an open form is stopped once by a stated need or a new switch" with test_tabs {
  play(() => {
    (elk, kim) = (new_team("Elk"), keeper())
    publish_as(kim, ["Date ranges", "Dark mode"])
    tab = kim.open_tab("/kinds/{kind_id_of(kim)}/publish")
    tab.click("Time of day")
    if each(true, false) { elk.need("Typed entry") } else { elk.student.send(declaring(elk)) }
    wait(each(0s, 15s))
    tab.click("Publish version 2")
    expect versions_of(kim).size == 1 and tab.count(css(".forecast li")) == 1
    tab.click("Publish version 2")
    expect versions_of(kim).size == 2
  })
}

test "when two keepers publish at once, only one makes version 1" {
  play(() => {
    (kim, admin) = (keeper(), signed_in("admin"))
    replies = race([
      kim.new_call(publishing(kim, ["Date ranges"])),
      admin.new_call(publishing(admin, ["Dark mode"])),
    ])
    expect replies.count(reply => reply.status() == 200) == 1
    expect versions_of(kim).size == 1
  })
}

test "when an ability is published and removed at once, exactly one of those happens" {
  play(() => {
    (kim, admin) = (keeper(), signed_in("admin"))
    replies = race([
      kim.new_call(publishing(kim, ["Dark mode"])),
      admin.new_call(removing_entry(admin, "Dark mode")),
    ])
    if versions_of(kim).is_empty() {
      expect replies[0].contains("isn't on the list") and replies[1].status() == 200
    } else {
      expect replies[0].status() == 200 and replies[1].contains("is in use")
    }
  })
}

test "a version is published once, even if the server crashes or its disk fails" {
  play(() => {
    kim = keeper()
    (same_press, call) =
      (kim.with_header("idempotency-key", "k1"), publishing(kim, ["Date ranges"]))
    _ = simulate(() => same_press.post_call(call))
    same_press.send(call)
    kill()
    start([])
    expect versions_of(kim).map(version => version.number) == [1]
  })
}
