# Notes

SPEC.md has the brief's own rules. README.md explains the terms, the limits and the settings.

## Rules that always hold
Who may see and do what:
- A visitor sees only the sign-in screens. Everyone who is signed in sees the common list, the teams, their components and needs, the suggestions and the published versions.
- A declined proposal, and the reason for it, are seen only by its author. What a team has removed is seen only by its members. An email address is seen only by keepers, and by a team that its owner has asked to join.
- Only an active team's own members register, edit, remove or bring back its components, change its needs, or declare or take back its switch. A keeper or an admin can't do it for them.
- Only a team's lead takes someone else out of it, or removes one of its components.
- Nobody gets into a team unless they started it, or asked and were let in by one of its members.
- Only a keeper changes the common list, publishes a version or restores a team. Only an admin gives out roles.
- Without an invitation, no account is created for an address that has a "+" before its "@" or is outside JOIN_DOMAINS. Naming the admin in ADMIN_EMAIL counts as inviting them.

Counting and switching:
- A team counts once toward an ability, however many of its components need it, and whether or not it has also stated the need. An ability is suggested exactly when at least three active teams need it in that kind.
- A person is in one team at a time, and a team that everyone has left stops counting. So one account can't be counted as three teams.
- Once a team has pressed "We need it", it needs that ability until it presses "We can do without it".
- A team is shown as ready, and can declare a switch, only if the latest version has all that it needs.
- A team's losses are exactly the abilities that the latest version lacks and that it has today, in a component of its own or in the version that it uses.
- A switch is to a published version. A version is never removed, and its abilities never change.
- Removing a component never changes which version a team uses, nor, while it uses one, what it needs. A component that comes back is the one that was removed, and comes back once, however many people press.

The common list:
- A component or a version has at least one ability. Each of those, and each stated need, is listed for its kind or for every kind. A component or an ability never changes its kind.
- While a component, a stated need or a version uses a kind or an ability, that stays on the list, and the ability keeps its name and description. An archived team's count too.
- Nobody's press ticks, states or publishes an ability in words that they weren't shown.

Everywhere:
- A press that's stopped saves nothing, and pressing again works if it's still allowed and nothing more has changed.
- One account can add only so much, and an archived team's components and stated needs cost the first screen and a kind's screen nothing.

## Other rules that people will notice
Needs:
- A team needs an ability if it has stated so or any of its components of that kind needs it, even if another can do without it. A team that has switched still counts toward what it needs.
- Unticking an ability clears its "can do without" mark.
- "We need it" can be said of any ability that's listed for the kind. It makes a stated need, which only "We can do without it" ends. Each of those presses also sets the mark on every component of that kind that the team has with that ability. A component whose mark was right already keeps its last editor.
- "Who needs what" marks a need as stated only if none of the team's components needs it.
- A kind's tables, card and forecast have exactly the active teams that take part, but "built by" and "components from" count only builders. A team's screen has every kind that it takes part in, and if there's none it says "This team has no components.", to everyone.

Versions and switches:
- What a team would keep, gain and lose is measured against what it has today. A loss that it doesn't need blocks nothing, and is under "and haven't said you need". A missing need that it doesn't have today is shown apart, as not had yet. A team that uses the latest version is never told that it has lost nothing.
- A switch is to one version. When a newer one is published, the team stays where it is, and is told whether it's ready for that. A team that uses the latest is missing needs again if it comes to need something that's not in it.
- A team that doesn't take part has no standing, but can start using the latest version. A team that stops using its version keeps its stated needs.
- There's no way back to an older version. So a team is warned before it stops using one, and before it leaves one for a version that loses it anything, even an ability that only a component has. That question names each loss. Any other switch takes one press.
- A keeper may publish any abilities, whether or not they're suggested, but not the same set as the latest version's. The form starts from that version and the suggestion together, and its forecast names apart the teams that would be left staying on an older version. The notes and the link can be corrected afterward.
- Once a kind has a version, its card counts the four standings, and the teams that use any version. Those last numbers add up to "Switches made".

Removed components:
- If a component is removed while its team uses any version of that kind, all that it needed becomes stated needs, and otherwise its needs go. The confirmation says which, and that it can be brought back.
- A removed component counts toward nothing, not even its team's 100, and its address finds nothing. The team's screen lists the last ten under "Recently removed", newest first, each with its name, its kind, and who removed it and when. An eleventh pushes the oldest off for good. An archived team's list has no buttons, and a list is dropped when the last member leaves.
- Any member can press "Bring it back". The component returns at its old address, as it was and as last changed by that member, and the team's stated needs and version stay as they are. If it's refused, because the team has 100 components or the common list has changed, they're told why and it stays listed. A press is for one removal, so a late one doesn't undo a later removal.

Presses that are stopped once:
- Publishing is stopped if the latest version, or an active team's components, stated needs or switch for that kind, have changed since the keeper looked. A switch is stopped if its version or its losses have changed, and a removal if the component, or what would become of its needs, has.
- Register, a component's Save, Publish and "We need it" are stopped if an ability that they would newly tick or state has had its name or description changed since the form or screen was opened. The message gives the new words. Words that were changed and put back count only if the screen showed the others.
- What was typed stays, and a press with two reasons to be stopped is stopped once for both. That holds after signing in again over a screen too, even for a button that appeared while the session had ended. A tab that nobody had touched may reload instead, and then counts as newly opened.

The common list and names:
- Anyone may propose a kind or an ability. A proposal can't be edited, and can't be ticked until a keeper accepts it.
- The common list shows keepers which abilities are fixed, and why, and doesn't offer to reword or remove those. Removing a kind removes its own abilities too.
- No kind or active team may take another's name, and nor may an ability that one component could have beside the other. When names are compared, any run of spaces or of characters that are drawn as gaps counts as one space.
- A new name has to have something visible in it, for a team, kind, ability, proposal, component or person.
- A saved name that clashes or is blank may be kept, even by a component that's brought back, but can't be taken again once it's given up. A link to a blank team or component says "(no name)". Only a person whose name is blank can choose another, under Your account. A blank proposal can't be accepted.

People and teams:
- An address is matched with JOIN_DOMAINS without regard to case. Someone who can't join is told why, and is mailed no code. An account that already exists still signs in.
- A person asks one team at a time, and any member can let them in.
- The team's screen shows who leads, and other members are told to ask them to take someone out or remove a component. Someone who leaves and returns starts afresh. Members who were saved before the order of joining was kept come ahead of all others, with the founder first, if known, and the rest in the order of their accounts' ids.
- A disabled account stays in its team. A team whose members are all disabled has no lead, and counts until a keeper archives it.
- An archived team can be read, and its members can leave. A keeper can restore it while it has a member and its name is free. When the last member leaves, a team is archived for good, or deleted if it takes part in no kind.
- A team has up to 100 components, and a person up to 50 proposals and 20 teams that they started. A declined proposal counts until it's dismissed. An archived team counts, and a deleted one doesn't. Whoever is over a limit keeps what they have, and can't add more.
