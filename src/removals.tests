import test_tabs { BrowserTab, css }
import server/scenarios { TestClient, wait }
import ./catalog { keeper }
import ./main { play }
import ./membership { new_teammate }
import ./teams
import ./teams { leave_team, new_team, TestTeam }

with scenarios

fn removed_names(team: TestTeam) -> List<Text> {
  team.student.send(Server.removals.list(team.id)).map(it => it.name)
}

fn team_tab(client: TestClient, team: TestTeam) -> BrowserTab {
  client.open_tab("/teams/{team.id}")
}

fn rows(tab: BrowserTab) -> List<Text> { tab.texts(css(".removed li > div")) }

test "a team's screen lists what it has removed, newest first, for its own members" with test_tabs {
  play(() => {
    (wren, otter) = (new_team("Wren"), new_team("Otter"))
    ann = new_teammate(wren, "ann")
    (trip, volume) =
      (wren.build("Trip dates", ["Date ranges"]), wren.build("Volume", ["Steps"], kind: "Slider"))
    expect not team_tab(ann, wren).is_visible("Recently removed")
    wait(1h)
    wren.remove(volume)
    wait(2h)
    wren.remove(trip)
    wait(5m)
    expect rows(team_tab(ann, wren)) == [
      "Trip dates Date picker, removed by wren 5 minutes ago",
      "Volume Slider, removed by wren 2 hours ago",
    ]

    expect removed_names(otter).is_empty()
    leave_team(ann, wren.id)
    for outsider in [ann, otter.student, keeper()] {
      expect outsider.send(Server.removals.list(wren.id)).is_empty()
      expect not team_tab(outsider, wren).is_visible("Recently removed")
    }
  })
}

test "a team that has only removed components is deleted when its last member leaves" {
  play(() => {
    (elk, kim) = (new_team("Elk"), keeper())
    elk.remove(elk.build("Trip dates", ["Date ranges"]))
    kim.send(Server.teams.set_archived(elk.id, each(false, true)))
    leave_team(elk.student, elk.id)
    expect kim.send(Server.teams.list()).is_empty()
  })
}
