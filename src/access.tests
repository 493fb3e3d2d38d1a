import calls { Edit }
import server/access_test { Customer }
import server/scenarios { Reply, TestClient, anonymous, checkpoint }
import server/two_worlds
import ./catalog
import ./components
import ./main { play }
import ./membership
import ./people
import ./proposals
import ./removals
import ./reset
import ./state { Announcement, Name, Wording }
import ./teams
import ./testing/accounts { id_of, invited, joined, keeper, mailed_code, signed_in }
import ./testing/common_list { kind_id_of, proposed }
import ./testing/library { publish_as, publishing }
import ./testing/test_teams {
  bringing_back, declaring, new_team, new_teammate, registering, taking_back, team_started_by,
  TestTeam, updating,
}
import ./versions

// This fails if a user can see or change what's another's, or use what's only for keepers. It finds
// each export by itself, and the list has what the app is meant to share.
test "each route keeps users apart" with scenarios {
  set_time_limit(5m)
  access_test.run(play, set_up_users, [
    :shared("/_calls/account/join"),
    :shared("/_calls/reset/*"),
    :shared("/_calls/catalog/list /_calls/catalog/checklist /_calls/proposals/list"),
    :shared_reply("/_calls/catalog/fixed_abilities"),
    :shared("/_calls/components/get /_calls/components/list /_calls/survey/get /_calls/overview/*"),
    :shared("/_calls/teams/list /_calls/teams/get /_calls/membership/lead"),
    // Anyone may propose anything for any kind, since the list is common to all.
    :shared_input("/_calls/proposals/propose", "one_kind"),
    :shared_input("/_calls/proposals/propose", "name"),
    // Any team may need anything on it too. It's `team_id` that has to be the user's own.
    :shared_input("/_calls/switching/set_need", "kind_id"),
    :shared_input("/_calls/switching/set_need", "ability_id"),
    :shared_input("/_calls/membership/ask /_calls/membership/applicants", "team_id"),
    // It takes no id, and works only on an earlier release's data, as in upgrade.tests.
    :untested("/_calls/account/choose_name"),
  ])
}

// The test above lets a `:shared` route send anything. So each thing that's hidden has a test like
// this one, which plays a scene twice, changing only the secret. It fails if any route then sends
// an outsider something different.
test "only keepers can tell what a student's email address is" with scenarios {
  set_time_limit(5m)
  two_worlds.run(play, worlds => {
    (admin, bo, wren) = (signed_in("admin"), invited("bo"), ready_team())
    outsiders = [bo, anonymous()]
    _ = worlds.secretly_either(
      owner: admin,
      outsiders: outsiders,
      () => admin.post_call(Server.people.invite("Ann", "ann@example.com", :student)),
      () => admin.post_call(Server.people.invite("Ann", "amy@example.com", :student)),
    )

    try_other_writes(outsiders, admin, wren, id_of(wren.student))
  })
}

// Outsiders are given every word in the scene, and so could sign in with her password. The test
// above covers signing in without it.
test "taking part doesn't give a student's email address away" with scenarios {
  set_time_limit(5m)
  two_worlds.run(play, except: ["POST /_calls/account/sign_in"], worlds => {
    (admin, bo, wren) = (signed_in("admin"), joined("bo"), ready_team())
    _ = worlds.secretly_either(
      owner: admin,
      outsiders: [bo],
      () => ann_takes_part(admin, wren, mailbox: "ann"),
      () => ann_takes_part(admin, wren, mailbox: "amy"),
    )

    try_other_writes([bo], admin, wren, bo.send(Server.teams.get(wren.id)).roster.members[0].id)
  })
}

// She's invited, and then does everything that puts a person's name on other people's screens.
fn ann_takes_part(admin: TestClient, team: TestTeam, mailbox: Str) -> Reply {
  since = checkpoint()
  admin.send(Server.people.invite("Ann", "{mailbox}@example.com", :student))
  anonymous().send(Server.reset.set_password(mailed_code(mailbox, since), "a-password"))
  ann = signed_in(mailbox)
  ann.send(Server.membership.ask(team.id))
  team.student.send(Server.membership.let_in(team.id, id_of(ann)))
  _ = proposed(ann, "Tabs")
  hers = TestTeam { id: team.id, student: ann }
  _ = hers.build("Alarm", ["Dark mode"])
  ann.post_call(declaring(hers))
}

test "only the team that was asked can tell who wants to join it" with scenarios {
  set_time_limit(5m)
  two_worlds.run(play, worlds => {
    (admin, wren, ann) = (signed_in("admin"), ready_team(), joined("ann"))
    outsiders = [new_team("Otter").student, joined("bo"), anonymous()]
    _ = worlds.secretly(
      owner: ann,
      outsiders: outsiders,
      () => ann.post_call(Server.membership.ask(wren.id)),
    )

    try_other_writes(outsiders, admin, wren, id_of(ann))
  })
}

test "no other student or keeper can tell why a proposal was declined" with scenarios {
  set_time_limit(5m)
  two_worlds.run(play, worlds => {
    (admin, wren) = (signed_in("admin"), ready_team())
    id = proposed(wren.student, "Tabs")
    outsiders = [joined("bo"), keeper()]
    _ = worlds.secretly_either(
      owner: wren.student,
      outsiders: outsiders,
      () => admin.post_call(Server.proposals.decline(id, "Too vague.")),
      () => admin.post_call(Server.proposals.decline(id, "Too small.")),
    )

    try_other_writes(outsiders, admin, wren, id_of(wren.student))
  })
}

test "nobody outside a team can tell what it has removed, not even a keeper" with scenarios {
  set_time_limit(5m)
  two_worlds.run(play, worlds => {
    (admin, wren) = (signed_in("admin"), ready_team())
    outsiders = [new_team("Otter").student, keeper()]
    _ = worlds.secretly_either(
      owner: wren.student,
      outsiders: outsiders,
      () => builds_and_removes(wren, "Volume", "Steps", kind: "Slider"),
      () => builds_and_removes(wren, "Ledger", "Sorting", kind: "Data table"),
    )

    try_other_writes(outsiders, admin, wren, id_of(wren.student))
  })
}

fn builds_and_removes(team: TestTeam, name: Name, ability: Str, kind: Str) -> Reply {
  team.remove(team.build(name, [ability], kind: kind))
  team.student.post_call(Server.removals.list(team.id))
}

fn ready_team() -> TestTeam {
  wren = new_team("Wren")
  wren.remove(wren.build("Old dates", ["Dark mode"]))
  _ = wren.build("Trip dates", ["Dark mode"])
  publish_as(signed_in("admin"), ["Dark mode"])
  wren
}

// These are the writes for which two_worlds can't make up arguments. It compares their replies.
fn try_other_writes(outsiders: [TestClient], admin: TestClient, team: TestTeam, person_id: Str) {
  amendment = Edit.of(Announcement {}, Announcement { notes: "Mended." })
  built = admin.send(Server.components.get(admin.send(Server.components.list())[0].id))
  details = built.component.details
  for i, outsider in outsiders {
    since = checkpoint()
    admin.send(Server.people.invite("Guest", "guest{i}@example.com", :student))
    outsider.send(Server.reset.set_password(mailed_code("guest{i}", since), "a-password"))
    _ = outsider.post_call(registering(admin, team.id, built.kind.id, details))
    _ = outsider.post_call(updating(admin, built.component.id, details, details))
    _ = outsider.post_call(bringing_back(team, "Old dates"))
    _ = outsider.post_call(declaring(team))
    _ = outsider.post_call(publishing(admin, ["Date ranges"]))
    _ = outsider.post_call(Server.versions.amend(built.kind.id, 1, amendment))
    _ = outsider.post_call(Server.membership.remove_teammate(team.id, person_id))
    _ = outsider.post_call(Server.membership.ask(team.id))
    _ = outsider.post_call(Server.account.choose_name("Ann"))
  }
}

// It names what a keeper may use, so that any route that's added later has to refuse them.
const only_for_admins = """
  /_calls/people/* except /_calls/people/list /_calls/people/invite /_calls/people/withdraw
  /_calls/people/set_disabled
  """

// This is called for each of two users, on one server.
fn set_up_users(name: Str) -> Customer {
  (user, signed_out, admin) = (joined(name), joined("old-{name}"), signed_in("admin"))
  expect signed_out.post("/_calls/sign_out", "").status() == 204
  (clerk, leaver) = (invited("clerk-{name}", :keeper), invited("left-{name}", :keeper))
  set_up_team(name, user, admin)
  Customer {
    people: [user],
    staff: [copy admin, copy clerk],  // They may see every user's data.
    staff_only: [
      "/_calls/people/*",
      "/_calls/teams/set_archived",
      "/_calls/versions/*",
      "/_calls/proposals/accept /_calls/proposals/decline",
      "/_calls/catalog/* except /_calls/catalog/list /_calls/catalog/checklist /_calls/catalog/fixed_abilities",
    ],
    refused: [(signed_out, "/_calls/account/me"), (clerk, only_for_admins)],
    leavers: [(leaver, admin.new_call(Server.people.set_disabled(id_of(leaver), true)))],
  }
}

// Gives the user a team, and sends an example of each call that needs several ids to agree.
fn set_up_team(name: Str, user: TestClient, admin: TestClient) {
  team_name = Name.of("Team {name}") else panic("that's short enough")
  team = team_started_by(user, team_name)
  (mate, applicant) = (new_teammate(team, "mate-{name}"), joined("new-{name}"))
  user.send(Server.membership.remove_teammate(team.id, id_of(mate)))
  mate.send(Server.membership.ask(team.id))
  user.send(Server.membership.turn_down(team.id, id_of(mate)))
  applicant.send(Server.membership.ask(team.id))

  kind = Name.of("Kind {name}") else panic("that's short enough")
  admin.send(Server.catalog.add(:kinds, Wording { name: kind }))
  admin.send(Server.catalog.add(:one_kind(kind_id_of(user, kind)), Wording { name: team_name }))
  _ = team.build(team_name, ["Dark mode"], kind: kind)
  admin.send(publishing(admin, ["Dark mode"], kind))
  kind_id = kind_id_of(user, kind)
  amendment = Edit.of(Announcement {}, Announcement { notes: "Mended." })
  _ = admin.send(Server.versions.amend(kind_id, 1, amendment))
  for _ in 0..2 { team.remove(team.build(kind, ["Dark mode"], kind: kind)) }
  user.send(bringing_back(team, kind))
  user.send(Server.proposals.withdraw(proposed(user, kind, :one_kind(kind_id))))
  admin.send(Server.proposals.accept(proposed(user, kind, :one_kind(kind_id))))
  admin.send(Server.proposals.decline(proposed(user, team_name), "Not a kind."))
  _ = proposed(user, team_name)
  team.need("Dark mode", kind)
  user.send(declaring(team, kind))
  user.send(taking_back(team, kind: kind))
}
