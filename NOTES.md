# Notes

## Open questions
None.

## Rules that always hold
Who may see and do what:
- A visitor sees only the sign-in screens.
- Everyone who is signed in sees the whole register: the common list, the teams, their components, the suggestions and the published versions.
- A declined proposal, and the reason for it, are seen only by its author.
- An email address is seen only by keepers, and by a team that its owner has asked to join.
- Only a team's own members can register, edit or remove its components, change its needs, or declare that it has switched. A keeper or an admin can't do it for them.
- Nobody but a team's lead takes someone else out of it, or removes one of its components.
- Nobody gets into a team unless they started it, or asked and were let in by one of its members.
- Only a keeper changes the common list, publishes a version or restores a team. An admin is a keeper who can also give out roles.
- Without an invitation, no account is created for an address that the joining rules refuse. Naming the admin in ADMIN_EMAIL counts as inviting them.

Counting and switching:
- A team counts once toward an ability, however many similar components it has built.
- An ability is suggested exactly when at least three teams need it in that kind of component.
- A team is shown as ready to switch only if nothing that it needs is missing from the latest version, and it can't declare a switch otherwise.
- A team is shown as a loss every ability that the latest version lacks and that it has today, in a component of its own or in the version that it uses, and no others.
- A published version is never removed, and its abilities never change.
- A team's switch is to a published version, and from at least one component of that kind that it still has.
- A component or a version has at least one ability, and only those that are listed for its kind or for every kind. A component or an ability never changes its kind.
- Nothing is taken off the common list while a component or a version uses it.
- While a component or a version has an ability, nobody can change that ability's name or description. An archived team's components count too.
- A person is in one team at a time, and a team that everyone has left stops counting. So one account can't be counted as three teams.

Size:
- One account can add only so much, and an archived team's components cost the first screen and a kind's screen nothing.

## Other rules that people will notice
- A ticked ability is needed until the team marks it "can do without". Only needs count toward a suggestion or stand in the way of a switch, but both are listed among what the team would lose.
- Losing what a team gets only from the shared version that it uses is shown, and doesn't block a switch.
- A team's needs for a kind are those of all its components of that kind together. If one needs an ability and another can do without it, the team needs it.
- "We can do without it" and "We need it", on a kind's screen, mark every component of that kind that the team has with that ability.
- A team that has switched still counts toward suggestions, for as long as its components are registered. Removing its last one of a kind removes its switch too.
- A switch is to one version. When a newer one is published, the team stays where it is, and is told whether it's ready for the new one. What it would keep and gain is still measured against its own components.
- A team that has switched is shown as missing needs again if it comes to need something that the latest version lacks.
- A keeper may publish any abilities, whether or not they're suggested, but at least one, and not the same set as the latest version's. The form starts from that version and the suggestion together.
- Publishing is stopped once if the teams' components or the latest version have changed since the keeper looked.
- A version's notes and link can be corrected after it's published.
- Anyone may propose a kind or an ability. A proposal can't be edited, and can't be ticked until a keeper accepts it.
- A keeper can reword any kind, and any ability that nothing has. The common list shows keepers which abilities are fixed, and why. A fixed name stays even if it's blank or clashes.
- Removing a kind removes its own abilities too.
- Names are compared without regard to case or to invisible characters, and any run of spaces of any sort counts as one. A character that's drawn as a gap, such as an empty braille cell, is a space. No kind or active team may take another's name, and nor may an ability that one component could have beside the other.
- A new name has to have something visible in it, for a team, kind, ability, proposal, component or person.
- A saved name that clashes or is blank may be kept while the rest is edited, but can't be taken again once it's given up. A link to a blank team or component says "(no name)". A person whose name is blank can choose one, under Your account, and nobody else can rename themselves. A blank proposal can't be accepted, so its author withdraws it and proposes again.
- The joining rules refuse an address with "+" before its "@". If JOIN_DOMAINS lists any domains, they also refuse one that isn't at exactly one of those, in any case. Whoever is refused is told why, and is mailed no code. The rules don't apply to invitations, or to accounts that already exist.
- Any member can let someone into their team. A person asks one team at a time.
- A team's lead is whichever member has been in it longest, passing over disabled accounts. Someone who leaves and returns starts afresh. The team's screen shows who leads, and other members are told to ask them to take someone out or remove a component.
- Members who were saved before the order of joining was kept come ahead of all who join later. Among them the founder is first, if known, and the rest follow in the order of their accounts' ids.
- An archived team can be read, but isn't counted and can't change anything. Its members can leave. A keeper can restore it while it has a member and its name is free.
- When the last member leaves, a team is archived for good, or deleted if it has no components.
- A team has up to 100 components, and a person up to 50 proposals and 20 teams that they started.
- A declined proposal counts toward its author's 50 until it's dismissed. An archived team counts toward its founder's 20, and a deleted one doesn't. Whoever is over a limit keeps what they have, and can't add more.
- Disabling an account doesn't take it out of its team, or stop that team from counting. A team whose members are all disabled has no lead, and counts until a keeper archives it.
