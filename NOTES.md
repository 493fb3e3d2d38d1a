# Notes

## Open questions
The brief is silent on these. Each says what the app does today. The first three permit a harm, so settle them before a release.

- **May the keeper reword an ability that's in use?** Yes, so that a typo can be fixed. But nothing stops a rewording from changing its meaning, and so what a team is shown to need and what a published version promises. Nobody is told. The alternative is to fix a name once it's in use, typos and all.
- **Who may join?** Anyone who confirms an email address, and they can then read the register and start a team. So one person with ann+1@, ann+2@ and ann+3@ counts as three teams and gets an ability suggested. With a few dozen full teams they can stop a kind from being published. The keeper's remedy is to archive each team. The alternative is invitation only, in share/joining.stet.
- **May one member undo a whole team?** Yes. Someone who has just been let in can take everyone else out, remove the components and leave, and a keeper can bring none of it back. The alternative is to give each team a lead, or to keep what's removed.
- **Is everything that a team has built also something that it needs?** A ticked ability is needed until the team marks it "can do without". Only needs count toward a suggestion or stand in the way of a switch, but both are listed among what the team would lose.
- **Does a team need what it gets only from the shared version that it uses?** No. If a newer version drops such an ability, the team is shown the loss, but is still ready. To count it as a need, the team ticks it on one of its components.
- **May a team switch while something that it needs is missing?** No. It first has to say that it can do without that.
- **Are the limits on one account high enough?** A team has up to 100 components, and a person up to 50 proposals and 20 teams that they started. They're in src/state.stet.

## Rules that always hold
Who may see and do what:
- A visitor sees only the sign-in screens.
- Everyone who is signed in sees the whole register: the common list, the teams, their components, the suggestions and the published versions.
- A declined proposal, and the reason for it, are seen only by its author.
- An email address is seen only by keepers, and by a team that its owner has asked to join.
- Only a team's own members can register, edit or remove its components, change its needs, or declare that it has switched. A keeper or an admin can't do it for them.
- Nobody gets into a team unless they started it, or asked and were let in by one of its members.
- Only a keeper changes the common list, publishes a version or restores a team. An admin is a keeper who can also give out roles.

Counting and switching:
- A team counts once toward an ability, however many similar components it has built.
- An ability is suggested exactly when at least three teams need it in that kind of component.
- A team is shown as ready to switch only if nothing that it needs is missing from the latest version, and it can't declare a switch otherwise.
- A team is shown as a loss every ability that the latest version lacks and that it has today, in a component of its own or in the version that it uses, and no others.
- A published version is never removed, and its abilities never change.
- A team's switch is to a published version, and from at least one component of that kind that it still has.
- A component or a version has at least one ability, and only those that are listed for its kind or for every kind. A component or an ability never changes its kind.
- Nothing is taken off the common list while a component or a version uses it.
- A person is in one team at a time, and a team that everyone has left stops counting. So one account can't be counted as three teams.

Size:
- One account can add only so much, and an archived team's components cost the first screen and a kind's screen nothing.

## Other rules that people will notice
- A team's needs for a kind are those of all its components of that kind together. If one needs an ability and another can do without it, the team needs it.
- "We can do without it" and "We need it", on a kind's screen, mark every component of that kind that the team has with that ability.
- A team that has switched still counts toward suggestions, for as long as its components are registered. Removing its last one of a kind removes its switch too.
- A switch is to one version. When a newer one is published, the team stays where it is, and is told whether it's ready for the new one. What it would keep and gain is still measured against its own components.
- A team that has switched is shown as missing needs again if it comes to need something that the latest version lacks.
- A keeper may publish any abilities, whether or not they're suggested, but at least one, and not the same set as the latest version's. The form starts from that version and the suggestion together.
- Publishing is stopped once if the teams' components or the latest version have changed since the keeper looked.
- A version's notes and link can be corrected after it's published.
- Anyone may propose a kind or an ability. A proposal can't be edited, and can't be ticked until a keeper accepts it.
- Removing a kind removes its own abilities too.
- Names are compared without regard to case or to invisible characters, and any run of spaces of any sort counts as one. A character that's drawn as a gap, such as an empty braille cell, is a space. No kind or active team may take another's name, and nor may an ability that one component could have beside the other.
- A new name has to have something visible in it, for a team, kind, ability, proposal, component or person.
- A saved name that clashes or is blank may be kept while the rest is edited, but can't be taken again once it's given up. A link to a blank team or component says "(no name)". A person whose name is blank can choose one, under Your account, and nobody else can rename themselves. A blank proposal can't be accepted, so its author withdraws it and proposes again.
- Any member can let someone into their team, or take a teammate out. A person asks one team at a time.
- An archived team can be read, but isn't counted and can't change anything. Its members can leave. A keeper can restore it while it has a member and its name is free.
- When the last member leaves, a team is archived for good, or deleted if it has no components.
- A declined proposal counts toward its author's 50 until it's dismissed. An archived team counts toward its founder's 20, and a deleted one doesn't. Whoever is over a limit keeps what they have, and can't add more.
- Disabling an account doesn't take it out of its team, or stop that team from counting.
