import calls { Edit, Seen }
import test_tabs { css }
import server/scenarios
import ./main { play }
import ./membership
import ./testing/accounts { joined, keeper }
import ./testing/races { race }
import ./testing/test_teams { leave_team, new_team, TestTeam }

with scenarios

test "a student starts a team, under a name of its own, and describes it" with test_tabs {
  play(() => {
    _ = new_team("Otter")
    tab = joined("ann").open_tab("/teams")
    tab.click("Start a team")
    tab.type("Team name", " OTTER")
    tab.click("Start")
    expect tab.is_visible("Another team has that name.")
    tab.type("Team name", "Wren")
    tab.click("Start")
    tab.click("Edit details")
    tab.type("What you're making", "A bird atlas")
    tab.click("Save")
    tab.click("Teams")
    expect tab.texts(css("article header")) == ["Wren A bird atlas Your team", "Otter"]
    expect not tab.is_visible("Start a team")
  })
}

test "one student can't be in two teams, even by starting both at once" {
  play(() => {
    ann = joined("ann")
    profiles = [Profile { name: "Wren" }, Profile { name: "Otter" }]
    replies = race(profiles.map(it => ann.new_call(Server.teams.start(it))))
    expect replies.count(reply => reply.status() == 200) == 1
    expect ann.send(Server.teams.list()).size == 1
  })
}

test "nobody else can describe a team or leave it" {
  play(() => {
    wren = new_team("Wren")
    seen = wren.student.send(Server.teams.get(wren.id))
    for outsider in [new_team("Otter").student, keeper()] {
      renaming = Server.teams.describe(wren.id, Edit.of(seen.profile, Profile { name: "Mine" }))
      expect outsider.send(renaming) fails e
        and e.message == "Only a member of that team can do that."
      expect outsider.send(Server.teams.leave(Seen.of(seen.roster))) fails e
        and e.kind is :forbidden
    }
  })
}

test "a keeper archives a team and restores it, and a student can do neither" with test_tabs {
  play(() => {
    wren = new_team("Wren")
    tab = keeper().open_tab("/teams/{wren.id}")
    tab.click("Archive team")
    tab.click("Archive")
    expect tab.is_visible("This team is archived, so its needs aren't counted.")
    expect wren.student.send(Server.teams.set_archived(wren.id, each(true, false))) fails e
      and e.kind is :forbidden

    renaming =
      Server.teams.describe(wren.id, Edit.of(Profile { name: "Wren" }, Profile { name: "Jay" }))
    expect wren.student.send(renaming) fails e and e.message.contains("archived")
    tab.click("Restore team")
    expect wren.student.send(renaming).name == "Jay"
  })
}

test "the last one to leave a team is warned, and closes it for good" with test_tabs {
  play(() => {
    wren = new_team("Wren")
    _ = wren.build("Trip dates", ["Date ranges"])
    tab = wren.student.open_tab("/teams/{wren.id}")
    tab.click("Leave team")
    expect tab.has_text(css("dialog"), "You're its last member")
    tab.click("Leave")
    expect tab.is_visible("Start a team") and tab.is_visible("Archived")
    expect keeper().send(Server.teams.set_archived(wren.id, false)) fails e
      and e.message == "Everyone has left this team, so it can't be restored."
  })
}

test "a team that was started by mistake leaves nothing behind" with test_tabs {
  play(() => {
    (wren, ann) = (new_team("Wren"), joined("ann"))
    ann.send(Server.membership.ask(wren.id))
    tab = wren.student.open_tab("/teams/{wren.id}")
    tab.click("Leave team")
    tab.click("Leave")
    expect tab.is_visible("No teams yet. Yours could be the first.")
      and not tab.is_visible("Archived")
    expect ann.send(Server.account.me()).asked_team_id is none
  })
}

test "an archived team's name is free, and it isn't restored while another has that" {
  play(() => {
    (wren, kim) = (new_team("Wren"), keeper())
    kim.send(Server.teams.set_archived(wren.id, true))
    _ = joined("ann").send(Server.teams.start(Profile { name: "wren" }))
    expect kim.send(Server.teams.set_archived(wren.id, false)) fails e
      and e.message.contains("now has this name")
  })
}

test "one person starts up to 20 teams that stay on the register, and can still join another" {
  play(() => {
    (ann, wren) = (joined("ann"), new_team("Wren"))
    starting = Server.teams.start(Profile { name: "Jay" })
    leave_team(ann, ann.send(starting))  // It has no components, so it isn't kept.
    for _ in 0..20 {
      team = TestTeam { id: ann.send(starting), student: ann }
      _ = team.build("Trip dates", ["Date ranges"])
      leave_team(ann, team.id)
    }

    expect ann.send(starting) fails e
      and e.message == "You've started 20 teams. Ask a teammate to start this one."
    ann.send(Server.membership.ask(wren.id))
    _ = joined("bo").send(starting)
  })
}
