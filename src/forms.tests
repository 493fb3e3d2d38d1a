// What every form does.
import test_tabs
import server/scenarios
import ./main { play }
import ./proposals
import ./state { Name, Wording }
import ./testing/common_list { proposed, reword_as }
import ./testing/library { publish_as }
import ./testing/test_teams { new_team }
import ./testing/ways { bo_opens, keeps_typing, Way }

test "every form keeps what's typed in it while the rest of the studio works"
    with scenarios, test_tabs {
  set_time_limit(2m)
  play(() => {
    form = each(Way.all.filter(way => not way.fields.is_empty()))
    (kim, ann, tab) = bo_opens(form)

    _ = new_team("Otter").build("Booking", ["Time of day"])
    kim.send(Server.proposals.accept(proposed(ann.student, "Cards")))
    publish_as(kim, ["Time of day"])
    for name in ["Date picker", "Typed entry"] {
      reworded = Wording { name: Name.of("New {name}") else panic("that's short enough") }
      reword_as(kim, name, reworded)
    }

    scenarios.wait(15s)
    expect keeps_typing(tab, form)
  })
}
