# Notes

## Open questions
There are none.

## Rules that always hold
Who may see and do what:
- A visitor sees only the sign-in screens.
- Everyone who is signed in sees the whole register: the common list, the teams, their components and needs, the suggestions and the published versions.
- A declined proposal, and the reason for it, are seen only by its author.
- Only a team's own members see what it has removed, and only they can bring it back, while the team is active.
- An email address is seen only by keepers, and by a team that its owner has asked to join.
- Only an active team's own members can register, edit or remove its components, change its needs, built or stated, or declare that it has switched. A keeper or an admin can't do it for them.
- Nobody but a team's lead takes someone else out of it, or removes one of its components.
- Nobody gets into a team unless they started it, or asked and were let in by one of its members.
- Only a keeper changes the common list, publishes a version or restores a team. An admin is a keeper who can also give out roles.
- Without an invitation, no account is created for an address that the joining rules refuse. Naming the admin in ADMIN_EMAIL counts as inviting them.

Counting and switching:
- A team counts once toward an ability, however many similar components it has built, and whether or not it has also stated the need.
- Once a team has pressed "We need it", it needs that ability until it presses "We can do without it".
- An ability is suggested exactly when at least three teams need it in that kind of component.
- A team is shown as ready to switch only if no need of its own, built or stated, is missing from the latest version, and it can't declare a switch otherwise.
- A team is shown as a loss every ability that the latest version lacks and that it has today, in a component of its own or in the version that it uses, and no others.
- A press that's stopped saves nothing, and pressing again works if it's still allowed and nothing more has changed.
- Nobody's press ticks, states or publishes an ability in words that they weren't shown.
- A published version is never removed, and its abilities never change.
- A team's switch is to a published version. It needs no component.
- Removing a component never changes which version a team uses, nor, while it uses one, what it needs.
- A component that comes back is the one that was removed, and comes back once, however many people press.
- A component or a version has at least one ability, and only those that are listed for its kind or for every kind. A stated need is listed for its kind in the same way. A component or an ability never changes its kind.
- Nothing is taken off the common list while a component, a stated need or a version uses it.
- While a component, a stated need or a version has an ability, nobody can change that ability's name or description. An archived team's components and stated needs count too.
- A person is in one team at a time, and a team that everyone has left stops counting. So one account can't be counted as three teams.

Size:
- One account can add only so much, and an archived team's components and stated needs cost the first screen and a kind's screen nothing.

## Other rules that people will notice
- A ticked ability is needed until the team marks it "can do without". Unticking it clears that mark. Only needs count toward a suggestion or stand in the way of a switch, but both are listed among what the team would lose.
- What a team would keep, gain and lose is measured against what it has today, in its components and the version that it uses. Each loss says whether it's needed. One that isn't blocks nothing, and is under "and haven't said you need". A team that uses the latest version is never told that it has lost nothing. A missing need that the team doesn't have today is shown apart, as not had yet.
- A team's needs for a kind are those of all its components of that kind, and its stated needs, together. If any of them needs an ability, the team needs it, even if a component can do without it.
- "We need it", on a kind's screen, can be said of any ability that's listed for the kind. It makes a stated need, and marks every component of that kind that the team has with that ability. A component's need is no stated need by itself, even one that an earlier release saved for that press.
- "We can do without it" marks those components too, and is all that ends a stated need. Saying it of something that the team doesn't need changes nothing.
- "Who needs what" marks a need as stated only if none of the team's components needs it.
- A team takes part in a kind while it has a component, a stated need or a switch there. A kind's tables, card and forecast have exactly the active teams that take part, and a team's screen has every kind that it takes part in. "Built by" and "components from" count only builders.
- A team that doesn't take part has no standing, but can start using the latest version. A team can stop using its version, and keeps its stated needs. Stopping an older version is refused until it has been warned that there's no way back.
- A team that has switched still counts toward what it needs. If a component is removed while its team uses any version of that kind, all that the component needed becomes stated needs, and otherwise its needs go. The confirmation says which, and the removal is stopped once if that has changed since.
- The screen of a team that takes part in no kind says "This team has no components.", to everyone.
- A team's screen shows its members "Recently removed", unless that's empty: the last ten components that it removed, newest first, each with its name, its kind, and who removed it and when. An eleventh removal pushes the oldest off for good. A removal's confirmation says that it can be brought back from there.
- A removed component is in no count, table, forecast or standing, and its address finds nothing. It doesn't make its team take part, doesn't count toward the team's 100, and holds nothing on the common list.
- Any member of an active team can press "Bring it back". The component returns at its old address with its name, notes, link, abilities and marks, as last changed by that member, and leaves the list. The team's stated needs and its version stay as they are.
- Bringing one back is refused, with the reason, while the team has 100 components, while one of its abilities is worded differently than when it was removed, and once one of those or its kind has left the common list. It stays on the list meanwhile. Rewording its kind doesn't matter.
- A press is for one removal. If the component has since come back, it's refused, even if that has been removed again.
- An archived team's members still see its list, with no buttons. The list is dropped when the last member leaves.
- A switch is to one version. When a newer one is published, the team stays where it is, and is told whether it's ready for the new one.
- Moving from one version to a newer one asks first if anything would be lost, even an ability that only a component has. It names each loss, and says that there's no way back. Any other switch takes one press.
- A team is "Staying on version N" if it uses an older version that has all it needs, and the latest doesn't. It isn't ready and can't switch. If neither has all it needs, it's missing needs.
- A team that uses the latest version is shown as missing needs again if it comes to need something that's not in it.
- A keeper may publish any abilities, whether or not they're suggested, but at least one, and not the same set as the latest version's. The form starts from that version and the suggestion together.
- The keeper's forecast names apart the teams that the ticks would leave staying on an older version.
- Publishing is stopped once if the latest version, or an active team's components, stated needs or switch for that kind, have changed since the keeper looked.
- Register, a component's Save, Publish and "We need it" are stopped once if an ability that they would tick or state has had its name or description changed since the form or screen was opened. What was typed stays, and the message gives the new words. Words that were changed and put back count only if the screen showed the others. Other abilities stop nothing, and nor do those that the saved component already has. "We can do without it" isn't stopped.
- A press that has two reasons to be stopped, such as a rewording and a teammate's edit, is stopped once for both.
- Signing in again over a screen keeps what was typed, and any press that would have been stopped once still is. So is a button that appeared while the session had ended. A tab that nobody had touched may reload instead, and then counts as newly opened.
- Once a kind has a version, its card counts the four standings, and the teams that use any version. Those last numbers add up to "Switches made".
- A version's notes and link can be corrected after it's published.
- Anyone may propose a kind or an ability. A proposal can't be edited, and can't be ticked until a keeper accepts it.
- A keeper can reword any kind, and any ability that nothing has. The common list shows keepers which abilities are fixed, and why, and doesn't offer to reword or remove those. A fixed name stays even if it's blank or clashes.
- Removing a kind removes its own abilities too.
- Names are compared without regard to case or to invisible characters, and any run of spaces of any sort counts as one. A character that's drawn as a gap, such as an empty braille cell, is a space. No kind or active team may take another's name, and nor may an ability that one component could have beside the other.
- A new name has to have something visible in it, for a team, kind, ability, proposal, component or person.
- A saved name that clashes or is blank may be kept while the rest is edited, but can't be taken again once it's given up. A component that's brought back keeps its blank name. A link to a blank team or component says "(no name)". A person whose name is blank can choose one, under Your account, and nobody else can rename themselves. A blank proposal can't be accepted, so its author withdraws it and proposes again.
- The joining rules refuse an address with "+" before its "@". If JOIN_DOMAINS lists any domains, they also refuse one that isn't at exactly one of those, in any case. Whoever is refused is told why, and is mailed no code. The rules don't apply to invitations, or to accounts that already exist.
- Any member can let someone into their team. A person asks one team at a time.
- A team's lead is whichever member has been in it longest, passing over disabled accounts. Someone who leaves and returns starts afresh. The team's screen shows who leads, and other members are told to ask them to take someone out or remove a component.
- Members who were saved before the order of joining was kept come ahead of all who join later. Among them the founder is first, if known, and the rest follow in the order of their accounts' ids.
- An archived team can be read, but isn't counted and can't change anything. Its members can leave. A keeper can restore it while it has a member and its name is free.
- When the last member leaves, a team is archived for good, or deleted if it takes part in no kind.
- A team has up to 100 components, and a person up to 50 proposals and 20 teams that they started.
- A declined proposal counts toward its author's 50 until it's dismissed. An archived team counts toward its founder's 20, and a deleted one doesn't. Whoever is over a limit keeps what they have, and can't add more.
- Disabling an account doesn't take it out of its team, or stop that team from counting. A team whose members are all disabled has no lead, and counts until a keeper archives it.
