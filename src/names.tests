// Names that look the same, and names that can't be seen.
import calls { Edit }
import server/scenarios
import ./account { joined }
import ./catalog { entry_named, keeper }
import ./main { play }
import ./state { Name, Profile, Wording }
import ./teams

with scenarios

test "no team is started or renamed to look like another, or to have no name" {
  play(() => {
    (ann, bo, cy) = (joined("ann"), joined("bo"), joined("cy"))
    _ = ann.send(Server.teams.start(Profile { name: "Team Wren" }))
    otter = Profile { name: "Team Otter" }
    otter_id = bo.send(Server.teams.start(otter))
    refused: List<(Name, Text)> = [
      ("Team  Wren", "Another team has that name."),
      ("team\u{a0}wren", "Another team has that name."),
      ("Team\u{200b} Wren", "Another team has that name."),
      ("\u{200b}", "Enter a name that can be seen."),
    ]

    for (name, why) in refused {
      expect cy.send(Server.teams.start(Profile { name })) fails e and e.message == why
      expect bo.send(Server.teams.describe(otter_id, Edit.of(otter, Profile { name }))) fails e
        and e.message == why
    }

    _ = cy.send(Server.teams.start(Profile { name: "TeamWren" }))
  })
}

test "a keeper can't add an ability that looks like one that its kind has" {
  play(() => {
    kim = keeper()
    picker_id = entry_named(kim, "Date picker").id
    adding = Server.catalog.add(:one_kind(picker_id), Wording { name: "Date  ranges" })
    expect kim.send(adding) fails e and e.message == "“Date ranges” is already on the list."
  })
}
