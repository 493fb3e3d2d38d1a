import calls { Seen }
import test_tabs { BrowserTab, css }
import server/scenarios { becomes_true }
import ./main { play }
import ./people
import ./state { Details, Profile }
import ./teams
import ./testing/accounts { id_of, joined, keeper, signed_in }
import ./testing/library { publish_as }
import ./testing/races { race }
import ./testing/test_teams {
  bring_in, component_of, declaring, lead_of, leave_team, new_team, new_teammate, TestTeam,
  updating,
}

with scenarios

test "a student asks to join, is let in, and is later removed" with test_tabs {
  play(() => {
    wren = new_team("Wren")
    (inside, outside) =
      (wren.student.open_tab("/teams/{wren.id}"), joined("ann").open_tab("/teams"))
    outside.click("Ask to join")
    expect outside.is_visible("You've asked to join")
    expect becomes_true(15s, () => inside.is_visible("ann@example.com"))
    expect inside.texts(css("nav .badge")) == ["1"]
    inside.click("Let ann in")
    expect inside.texts(css(".members li div")) == ["ann", "wren"]
    expect becomes_true(15s, () => outside.is_visible("My team"))
    expect outside.is_visible("2 members")

    inside.click("Remove ann")
    inside.click("Remove")
    expect becomes_true(15s, () => outside.is_visible("Ask to join"))
  })
}

test "someone who has asked to join is led to that team, and withdraws there" with test_tabs {
  play(() => {
    (wren, ann) = (new_team("Wren"), joined("ann"))
    ann.send(Server.membership.ask(wren.id))
    tab = ann.open_tab("/")
    expect tab.is_visible("You've asked to join a team. Someone in it has to let you in.")
    tab.click("See that team")
    expect tab.address() == "/teams/{wren.id}"
    tab.click("Withdraw")
    expect wren.student.send(Server.membership.applicants(wren.id)).is_empty()
    tab.click("Library")
    expect tab.is_visible("Find your team")
  })
}

test "nobody gets in by themselves, through a keeper, or without asking" {
  play(() => {
    (wren, ann) = (new_team("Wren"), joined("ann"))
    letting_in = Server.membership.let_in(wren.id, id_of(ann))
    expect wren.student.send(letting_in) fails e and e.kind is :not_found
    ann.send(Server.membership.ask(wren.id))
    for outsider in [copy ann, keeper(), new_team("Otter").student] {
      expect outsider.send(Server.membership.applicants(wren.id)).is_empty()
      expect outsider.send(letting_in) fails e and e.kind is :forbidden
      expect outsider.send(Server.membership.turn_down(wren.id, id_of(ann))) fails e
        and e.kind is :forbidden
      expect outsider.send(Server.membership.remove_teammate(wren.id, id_of(wren.student))) fails e
        and e.kind is :forbidden
    }
  })
}

type Ending = withdrawn | turned_down | asked_elsewhere | started_own | archived

test "a request that has ended can't be accepted from a screen that's behind" {
  play(() => {
    (wren, ann, kim) = (new_team("Wren"), joined("ann"), keeper())
    ann.send(Server.membership.ask(wren.id))
    match each(Ending.all) {
      :withdrawn => ann.send(Server.membership.withdraw(wren.id))
      :turned_down => wren.student.send(Server.membership.turn_down(wren.id, id_of(ann)))
      :asked_elsewhere => ann.send(Server.membership.ask(new_team("Otter").id))
      :started_own => { _ = ann.send(Server.teams.start(Profile { name: "Jay" })) }
      :archived => {
        kim.send(Server.teams.set_archived(wren.id, true))
        expect ann.send(Server.membership.ask(wren.id)) fails e and e.kind is :invalid
        kim.send(Server.teams.set_archived(wren.id, false))
      }
    }

    expect wren.student.send(Server.membership.applicants(wren.id)).is_empty()
    expect wren.student.send(Server.membership.let_in(wren.id, id_of(ann))) fails e
      and e.message == "That request has already been answered or withdrawn."
  })
}

test "someone who is in a team can't ask to join another" {
  play(() => {
    (wren, otter) = (new_team("Wren"), new_team("Otter"))
    expect otter.student.send(Server.membership.ask(wren.id)) fails e and e.kind is :invalid
  })
}

test "when two teammates remove each other at once, the lead is left" {
  play(() => {
    wren = new_team("Wren")
    ann = new_teammate(wren, "ann")
    _ = race([
      ann.new_call(Server.membership.remove_teammate(wren.id, id_of(wren.student))),
      wren.student.new_call(Server.membership.remove_teammate(wren.id, id_of(ann))),
    ])
    expect ann.send(Server.teams.get(wren.id)).roster.members.map(it => it.name) == ["wren"]
  })
}

test "nobody closes a team by leaving it when they thought that someone else was still in it" {
  play(() => {
    wren = new_team("Wren")
    ann = new_teammate(wren, "ann")
    seen = ann.send(Server.teams.get(wren.id)).roster
    leave_team(wren.student, wren.id)
    expect ann.send(Server.teams.leave(Seen.of(seen))) fails e and e.code == "changed_elsewhere"
    expect not ann.send(Server.teams.get(wren.id)).roster.is_archived
  })
}

// ## The lead

test "whoever has been in a team longest leads it, unless they're disabled" with test_tabs {
  play(() => {
    // Their accounts are created in the opposite order to their joining.
    (kim, cy, bo, ann) = (keeper(), joined("cy"), joined("bo"), joined("ann"))
    (id, ann_id) = (ann.send(Server.teams.start(Profile { name: "Wren" })), id_of(ann))
    for student in [copy bo, copy cy] { bring_in(TestTeam { id, student: ann }, student) }
    tab = kim.open_tab("/teams/{id}")
    expect_lead(tab, "ann")

    kim.send(Server.people.set_disabled(ann_id, true))
    expect_lead(tab, "bo")
    kim.send(Server.people.set_disabled(ann_id, false))
    expect_lead(tab, "ann")

    returning = signed_in("ann")
    leave_team(returning, id)
    bring_in(TestTeam { id, student: cy }, returning)
    expect_lead(tab, "bo")
    leave_team(bo, id)
    expect_lead(tab, "cy")

    for person_id in [id_of(cy), ann_id] { kim.send(Server.people.set_disabled(person_id, true)) }
    expect becomes_true(15s, () => tab.count(css(".members .lead")) == 0)
  })
}

fn expect_lead(tab: BrowserTab, name: Str) {
  expect becomes_true(15s, () => tab.texts(css(".members li:has(.lead) div")) == [name])
}

test "only the lead takes a teammate out or removes a component, and any member does the rest" {
  play(() => {
    (wren, kim) = (new_team("Wren"), keeper())
    (ann, bo, cy) = (copy wren.student, new_teammate(wren, "bo"), new_teammate(wren, "cy"))
    as_bo = TestTeam { id: wren.id, student: bo }
    ids = [wren.build("Trip dates", ["Date ranges"]), as_bo.build("Alarm", ["Time of day"])]
    for (client, why) in [
      (copy bo, "Only your team's lead can do that. Ask wren."),
      (copy kim, "Only a member of that team can do that."),
    ] {
      for person_id in [id_of(ann), id_of(cy)] {
        expect client.send(Server.membership.remove_teammate(wren.id, person_id)) fails e
          and e.message == why
      }

      for id in ids {
        expect client.post_call(wren.removing(id)).text_at("message") == why
      }
    }

    saved = component_of(bo, ids[0]).details
    _ = bo.send(updating(bo, ids[0], saved, Details { ..saved, name: "Trips" }))

    as_bo.do_without("Time of day")
    publish_as(kim, ["Date ranges"])
    bo.send(declaring(as_bo))
    _ = new_teammate(as_bo, "di")
    leave_team(bo, wren.id)

    ann.send(Server.membership.remove_teammate(wren.id, id_of(cy)))
    expect ann.post_call(wren.removing(ids[1])).status() == 200
    expect ann.send(Server.teams.get(wren.id)).roster.members.map(it => it.name) == ["di", "wren"]
  })
}

test "other members are told whom to ask, and are offered the same once they lead" with test_tabs {
  play(() => {
    (wren, kim) = (new_team("Wren"), keeper())
    (id, bo, _) = (
      wren.build("Trip dates", ["Date ranges"]),
      new_teammate(wren, "bo"),
      new_teammate(wren, "cy"),
    )
    (team, component) = (bo.open_tab("/teams/{wren.id}"), bo.open_tab("/components/{id}"))
    expect team.is_visible("To take someone out or remove a component, ask wren.")
    expect team.count(css(".members button")) == 0
    expect component.is_visible("To remove it, ask wren, who leads your team.")
    expect component.is_visible("Edit") and not component.is_visible("Remove")

    kim.send(Server.people.set_disabled(id_of(wren.student), true))
    expect becomes_true(15s, () => team.is_visible("Remove cy") and component.is_visible("Remove"))
    expect not team.screen().contains(", ask ") and not component.screen().contains(", ask ")
    team.click("Remove cy")
    team.click("Remove")
    component.click("Remove")
    component.click("Remove it")
    expect component.texts(css(".members li div")) == ["bo", "wren"]
    expect component.is_visible("This team has no components.")
  })
}

test "a stand-in's removal that races the lead's being enabled is saved whole or refused" {
  play(() => {
    (wren, kim) = (new_team("Wren"), keeper())
    (lead_id, bo) = (id_of(wren.student), new_teammate(wren, "bo"))
    kim.send(Server.people.set_disabled(lead_id, true))
    replies = race([
      bo.new_call(Server.membership.remove_teammate(wren.id, lead_id)),
      kim.new_call(Server.people.set_disabled(lead_id, false)),
    ])
    expect replies[0].status() == 200 or replies[0].contains("Ask wren.")
    expect lead_of(TestTeam { id: wren.id, student: bo })
      == if replies[0].status() == 200 { "bo" } else { "wren" }
  })
}
