# Notes

## Open questions
The brief is silent on these. Each says what the app does today.

- **Is everything that a team has built also something that it needs?** A ticked ability is needed until the team marks it "can do without". Only needs count toward a suggestion or stand in the way of a switch, but both are listed among what the team would lose.
- **May a team switch while something that it needs is missing?** No. It first has to say that it can do without that.
- **Who may join?** Anyone who confirms an email address, and they can then start a team. The keeper can archive a team that doesn't belong. To admit people by invitation only, see share/joining.stet.
- **May the keeper reword an ability that teams have ticked?** Yes, so that a typo can be fixed. Nothing stops a rewording from changing its meaning.

## Rules that always hold
Who may see and do what:
- A visitor sees only the sign-in screens.
- Everyone who is signed in sees the whole register: the common list, the teams, their components, the suggestions and the published versions.
- An email address is seen only by keepers, and by a team that its owner has asked to join.
- Only a team's own members can register, edit or remove its components, change its needs, or declare that it has switched. A keeper or an admin can't do it for them.
- Nobody gets into a team unless they started it, or asked and were let in by one of its members.
- Only a keeper changes the common list, publishes a version or restores a team. An admin is a keeper who can also give out roles.

Counting and switching:
- A team counts once toward an ability, however many similar components it has built.
- An ability is suggested exactly when at least three teams need it in that kind of component.
- A team is shown as ready to switch only if nothing that it needs is missing from the latest version, and it can't declare a switch otherwise.
- A team is shown every ability that it has built and the version lacks, and no others.
- A published version is never removed, and its abilities never change.
- Nothing is taken off the common list while a component or a version uses it.
- A person is in one team at a time, and a team that everyone has left stops counting. So one account can't be counted as three teams.
