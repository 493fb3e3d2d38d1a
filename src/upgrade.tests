// These scenes start on data that an earlier release saved. test/old_data/make.py says what's in
// it.
import calls { Edit }
import test_tabs { css }
import server/scenarios { TestClient, anonymous, checkpoint, start }
import ./account
import ./catalog
import ./components
import ./main { play_on }
import ./proposals
import ./removals
import ./reset
import ./state { Profile, Wording }
import ./teams
import ./testing/accounts { mailed_code, signed_in }
import ./testing/common_list { entry_named }
import ./testing/library { survey_of }
import ./testing/screens { given_up, kind_tab, lost, own_verdict }
import ./testing/test_teams { bring_in, component_of, lead_of, leave_team, TestTeam }

with scenarios

const first_file: [u8] = embed "../test/old_data/state.0"
const second_file: [u8] = embed "../test/old_data/state.1"
const end_file: [u8] = embed "../test/old_data/state.end"

fn play_on_old_data(scene: fn()) {
  play_on(
    [("data/state.0", first_file), ("data/state.1", second_file), ("data/state.end", end_file)],
    scene,
  )
}

// A scene hashes passwords in a faster way, so those that the real server saved don't match.
fn returning(name: Str) -> TestClient {
  since = checkpoint()
  anonymous().send(Server.reset.send_link("{name}@example.com"))
  anonymous().send(Server.reset.set_password(mailed_code(name, since), "a-password"))
  signed_in(name)
}

fn old_team(member_name: Str) -> TestTeam {
  student = returning(member_name)
  id = student.send(Server.account.me()).team?.id else panic("they're in a team")
  TestTeam { id, student }
}

test "saved teams that look alike or have no name are listed, and go on working" {
  play_on_old_data(() => {
    old_teams = ["ann", "ed", "nameless"].map(old_team)
    expect old_teams[0].student.send(Server.teams.list()).map(it => it.profile.name)
      == ["Team Wren", "Team  Wren", "\u{200b}"]

    for team in old_teams {
      _ = team.build("Trip dates", ["Date ranges"])
      saved = team.student.send(Server.teams.get(team.id)).profile
      described = Profile { ..saved, project: "A bird atlas" }
      expect team.student.send(Server.teams.describe(team.id, Edit.of(saved, described)))
        == described
    }
  })
}

test "a saved team that gives up a look-alike or blank name can't go back to it" {
  play_on_old_data(() => {
    team = old_team(each("ed", "nameless"))
    (saved, otter) =
      (team.student.send(Server.teams.get(team.id)).profile, Profile { name: "Team Otter" })
    _ = team.student.send(Server.teams.describe(team.id, Edit.of(saved, otter)))
    expect team.student.send(Server.teams.describe(team.id, Edit.of(otter, saved))) fails e
      and e.kind is :invalid
      and e.field == "name"
  })
}

test "saved entries that look alike or have no name can be described and renamed" {
  play_on_old_data(() => {
    admin = returning("admin")
    entry = entry_named(admin, each("Data  table", "Dark  mode", "\u{200b}"))
    (described, renamed) =
      (Wording { ..entry.wording, description: "Old." }, Wording { name: "New" })
    _ = admin.send(Server.catalog.reword(entry.id, Edit.of(entry.wording, described)))
    _ = admin.send(Server.catalog.reword(entry.id, Edit.of(described, renamed)))
    expect admin.send(Server.catalog.reword(entry.id, Edit.of(renamed, described))) fails e
      and e.field == "name"
  })
}

test "a saved proposal that has no name can be declined, but not put on the list" {
  play_on_old_data(() => {
    admin = returning("admin")
    id = copy admin.send(Server.proposals.list())[0].id
    expect admin.send(Server.proposals.accept(id)) fails e
      and e.message == "Enter a name that can be seen."
    admin.send(Server.proposals.decline(id, "It needs a name."))
    returning("di").send(Server.proposals.withdraw(id))
  })
}

test "a saved component that has no name can be opened, edited and renamed" with test_tabs {
  play_on_old_data(() => {
    tab = returning("nameless").open_tab("/teams")
    expect tab.texts(css("article h3")) == ["(no name)", "Team Wren", "Team Wren"]
    tab.click("My team")
    tab.click(css(".holding p a", text: "(no name)"))
    tab.click("Edit")
    tab.click("Time of day")
    tab.click("Save")
    expect tab.texts(css("h1")) == ["(no name)"]
    tab.click("Edit")
    tab.type("Name", "Trip dates")
    tab.click("Save")
    expect tab.texts(css("h1")) == ["Trip dates"]
  })
}

test "a saved team has removed nothing, and its component that has no name can come back"
    with test_tabs {
  play_on_old_data(() => {
    team = old_team("nameless")
    expect team.student.send(Server.removals.list(team.id)).is_empty()
    id = copy team.student.send(Server.components.list())[0].id
    saved = component_of(team.student, id)
    team.remove(id)
    team.student.open_tab("/teams/{team.id}").click("Bring it back: (no name)")
    expect component_of(team.student, id) == saved
  })
}

test "someone whose saved name is blank can choose one, and nobody else can" with test_tabs {
  play_on_old_data(() => {
    nameless = returning("nameless")
    tab = nameless.open_tab("/account")
    tab.type("Your name", "\u{2800}")
    tab.click("Save name")
    expect tab.is_visible("Enter a name that can be seen.")
    tab.type("Your name", "Gus")
    tab.click("Save name")
    expect nameless.send(Server.account.me()).name == "Gus" and not tab.is_visible("Save name")
    expect nameless.send(Server.account.choose_name("ann")) fails e
      and e.message == "You already have a name."
  })
}

test "a saved account that couldn't join today resets its password and signs in" {
  play_on_old_data(() => {
    if each(false, true) { start(["JOIN_DOMAINS=school.example, alumni.example"]) }
    since = checkpoint()
    anonymous().send(Server.reset.send_link("ann+2@other.example"))
    code = mailed_code("ann+2", since, domain: "other.example")
    anonymous().send(Server.reset.set_password(code, "another-password"))
    anonymous().send(Server.account.sign_in("ann+2@other.example", "another-password"))
  })
}

// The accounts were created from Ann to Fay. Cy started the first team and let in Bo and Ann. Di
// started the second, let in Fay and Ed, and left.
test "a saved team's founder leads it, and then its other members, ahead of any who join later" {
  play_on_old_data(() => {
    (first, second) = (old_team("ann"), old_team("fay"))
    expect lead_of(first) == "cy" and lead_of(second) == "ed"
    bring_in(second, returning("di"))
    leave_team(returning("ed"), second.id)
    cy = returning("cy")
    leave_team(cy, first.id)
    bring_in(first, cy)
    start([])
    expect lead_of(first) == "ann" and lead_of(second) == "fay"
  })
}

// Wren's component needs Date ranges. It switched to version 1, which also has Dark mode, and
// version 2 has only Time of day.
const switched_first: [u8] = embed "../test/old_data/switched/state.0"
const switched_second: [u8] = embed "../test/old_data/switched/state.1"
const switched_end: [u8] = embed "../test/old_data/switched/state.end"

test "a saved team that was shown as missing needs is staying on its version" with test_tabs {
  play_on(
    [
      ("data/state.0", switched_first),
      ("data/state.1", switched_second),
      ("data/state.end", switched_end),
    ],
    () => {
      wren = returning("wren")
      tab = kind_tab(wren)
      expect own_verdict(tab) == "Staying on version 1"
      expect tab.texts(css(".needs tbody tr")) == ["Date ranges 1 team Needed"]
      expect survey_of(wren).stakes.all(it => it.stated.is_empty())
      expect lost(tab) == ["Date ranges"] and given_up(tab) == ["Dark mode"]
    },
  )
}
