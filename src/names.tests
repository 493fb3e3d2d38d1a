// Names that look the same, and names that can't be seen.
import calls { Edit }
import server/scenarios { Reply, TestClient, anonymous }
import ./account
import ./catalog
import ./components { ComponentPage }
import ./main { play }
import ./people
import ./proposals
import ./state { Details, Name, Profile, Wording }
import ./teams
import ./testing/accounts { joined, keeper, signed_in }
import ./testing/common_list { kind_id_of, proposed, rewording_entry }
import ./testing/test_teams { new_team, registering, TestTeam, updating }

with scenarios

test "no team is started or renamed to look like another, or to have no name" {
  play(() => {
    (ann, bo, cy) = (joined("ann"), joined("bo"), joined("cy"))
    _ = ann.send(Server.teams.start(Profile { name: "Team Wren" }))
    otter = Profile { name: "Team Otter" }
    otter_id = bo.send(Server.teams.start(otter))
    refused: List<(Name, Text)> = [
      ("Team  Wren", "Another team has that name."),
      ("team\u{a0}wren", "Another team has that name."),
      ("Team\u{200b} Wren", "Another team has that name."),
      ("\u{200b}", "Enter a name that can be seen."),
    ]

    for (name, why) in refused {
      expect cy.send(Server.teams.start(Profile { name })) fails e and e.message == why
      expect bo.send(Server.teams.describe(otter_id, Edit.of(otter, Profile { name }))) fails e
        and e.message == why
    }

    _ = cy.send(Server.teams.start(Profile { name: "TeamWren" }))
  })
}

test "a keeper can't add an ability that looks like one that its kind has" {
  play(() => {
    kim = keeper()
    picker_id = kind_id_of(kim)
    adding = Server.catalog.add(:one_kind(picker_id), Wording { name: "Date  ranges" })
    expect kim.send(adding) fails e and e.message == "“Date ranges” is already on the list."
  })
}

// Each way to give something a name. `taken` is a name that it would clash with, if it can clash.
table Naming         | taken: Str? {
  start_team         | "Team Wren"
  rename_team        | "Team Wren"
  add_kind           | "Date picker"
  reword_kind        | "Date picker"
  add_ability        | "Dark mode"
  reword_ability     | "Two thumbs"
  propose_listed     | "Date picker"
  propose_again      | "Tab bar"
  register_component | none
  rename_component   | none
  join               | none
  invite             | none
}

const gaps: [Str] = ["  ", "\u{a0}", "\t\u{3000}", "\u{200b} ", " \u{ad} ", "\u{2800}"]
const blanks: [Str] = ["\u{ad}", "\u{200e} \u{fe0f}", "\u{3164}", "\u{2800}"]

test "wherever a name is given, it has to be visible, and can't look like one that's taken" {
  set_time_limit(2m)
  play(() => {
    (admin, ann, otter) = (signed_in("admin"), joined("ann"), new_team("Otter"))
    _ = joined("bo").send(Server.teams.start(Profile { name: "Team Wren" }))
    _ = proposed(ann, "Tab bar")
    built = ann.send(Server.components.get(otter.build("Booking", ["Date ranges"])))
    way = each(Naming.all)

    if way.taken is some(taken) {
      for gap in gaps {
        reply = give_name(way, taken.replace(" ", gap), admin, ann, otter, built)
        expect reply.status() == 400 and reply.text_at("field") == "name"
      }
    }

    for blank in blanks {
      reply = give_name(way, blank, admin, ann, otter, built)
      expect reply.status() == 400 and reply.text_at("message") == "Enter a name that can be seen."
    }

    expect give_name(way, "Something new", admin, ann, otter, built).status() == 200
  })
}

// `loner` is in no team, and `built` is the team's component.
fn give_name(
  way: Naming,
  typed: Str,
  admin: TestClient,
  loner: TestClient,
  team: TestTeam,
  built: ComponentPage,
) -> Reply {
  name = Name.of(typed) else panic("that's short enough")
  (wording, saved) = (Wording { name }, built.component.details)
  details = Details { ..saved, name }
  match way {
    :start_team => loner.post_call(Server.teams.start(Profile { name }))
    :rename_team => team.student.post_call(
      Server.teams.describe(team.id, Edit.of(Profile { name: "Otter" }, Profile { name }))
    )
    :add_kind => admin.post_call(Server.catalog.add(:kinds, wording))
    :add_ability => admin.post_call(Server.catalog.add(:one_kind(built.kind.id), wording))
    :reword_kind | :reword_ability => {
      entry_name = if way is :reword_kind { "Slider" } else { "Steps" }
      admin.post_call(rewording_entry(admin, entry_name, wording))
    }
    :propose_listed | :propose_again => loner.post_call(Server.proposals.propose(:kinds, wording))
    :register_component =>
      team.student.post_call(registering(admin, team.id, built.kind.id, details))
    :rename_component => team.student.post_call(updating(admin, built.component.id, saved, details))
    :join => anonymous().post_call(Server.account.join(typed, "cy@example.com", "a-password", none))
    :invite => admin.post_call(Server.people.invite(typed, "cy@example.com", :student))
  }
}
