# Ready for the Shared Library

A register of the interface components that a studio's student teams have built. Teams tick each component's abilities from a common list, and the app suggests a shared version with the abilities that three or more teams need. The library's keeper adjusts and publishes it. Each team then sees whether it can switch, and exactly what it would lose. A team can also state a need for something that it hasn't built, and use a version with no component of its own. It can bring back any of the last ten components that it removed. NOTES.md has the rules.

## Starting it
It needs Node 22.15 or later.

    ADMIN_EMAIL=you@example.com ADMIN_PASSWORD=… stet run --watch

Open http://127.0.0.1:8081. Students create their own accounts, with a code that `stet run` prints in place of mailing it. The admin can do all that a keeper can, and names keepers under People, in the account menu. Admins can demote or disable each other. With no settings the server still starts, with a common list to tick from, but there's nobody to publish.

    stet prove --thorough
    stet test --thorough --scripts
    stet accept    # after a change to the saved types

## Limits to know about
- An ability's name and description are fixed while any component or stated need has it, even an archived team's, and for good once a version has it. That goes for a typo too, since the app can't tell one from a new meaning. A kind can always be reworded. A team that everyone has left can't be restored, so what it built or stated stays fixed for good.
- A removed component doesn't keep its abilities fixed, and keepers aren't told of it. It can't be brought back once one of its abilities, or its kind, has been taken off the common list, nor while one of its abilities is reworded, even to mend a typo. The team then has to register it again.
- Names are compared without regard to case, invisible characters or how their words are spaced. Similar letters from different alphabets, such as a Latin and a Cyrillic "a", stay different. So does a name that's typed backward and turned round by a direction mark.
- An address with a "+" can't create its own account, and JOIN_DOMAINS can keep joining to the school's domains. Someone with several real addresses can still be counted several times, until a keeper archives those teams.
- A keeper who's in a team can come to lead it, by disabling its earlier members.
- Publishing can be refused as too large once a kind has thousands of components.

## What's proved, and what's only tested
Proved for every change that the server can make (src/rules.stet), and checked again as each is saved:
- Only a team's own members change its components and its needs, built or stated, or declare or take back its switch, which is saved in the name of whoever declared it. An archived team can do none of that, and can't describe itself, let anyone in or take a teammate out.
- Nobody but a team's lead takes someone else out of it, or removes one of its components. The lead is a member whose account isn't disabled, and no such member has been in the team longer. Whoever joins comes after all who were there, and nobody's place changes.
- No team is started, renamed or restored under a name that compares the same as another active team's. How names are compared is only tested.
- A team switches only to the latest version, and only when that has all it needs, built or stated.
- Removing a component never changes which version its team uses. If the team uses one, its needs don't change either.
- Only an active team's own members change its list of removed components, except that the list is dropped when its last member leaves.
- A component goes on that list just as it was when removed, and isn't edited there. It comes back at its old address with the same team, kind, name, notes, link, abilities and "can do without" marks, as last changed by whoever brought it back. Its abilities are worded as they were.
- Nobody gets into a team unless they started it, or asked and were let in by a member. Unless a team is archived, a request to it is ended only by its asker or by that team. A team that everyone has left isn't left active, and isn't deleted if it has a component, a stated need or a switch. Only a keeper archives a team that still has members, or restores one.
- After the first start, only a keeper changes the common list. Only a keeper publishes. A version takes the next number, keeps its abilities and is never removed.
- A component or a version has at least one ability, and each is on the common list for its kind, as is every stated need. A component or an ability keeps its kind, and nothing that's in use leaves the list. While a component, a stated need or a version has an ability, its name and description don't change.
- A proposal's words and its author never change, and only a keeper declines one.
- No addition takes a team past 100 components or ten removed ones, or a person past 50 proposals or past 20 teams that they started. That the limits are those numbers is only tested. Teams that were saved without a founder count for nobody.

Those say what can't be saved, so a server that refused everything would keep them too. They cover this release's changes. Rows that another release saved are only checked, as this one starts, against `State.invariants`.

Proved of what the server sends a screen, whenever it answers (src/meaning.stet defines the words):
- The latest version is the kind's own with the highest number, and a kind's screen is sent that one first.
- That screen is sent exactly the abilities that can be ticked for the kind. Each has the number of different active teams that need it, in a component or by stating it, and is suggested exactly when that's three or more.
- It's sent exactly the active teams that take part, once each. If the latest version has all that a team needs, the team is "Switched" if it uses that version, and otherwise "Ready to switch". If the latest lacks a need, the team is "Staying on version N" if it uses an older version that has all it needs, and otherwise "Missing needs".
- A team's losses are exactly the abilities that the latest version lacks and that it has today, in its components or the version it uses. Each is named, and marked as needed or not. What it would keep and gain is exact too. So are the missing needs that it hasn't had yet, which are never among the losses.
- Each card on the first screen has that same standing for the reader's team. A team's screen is sent exactly the kinds that it takes part in, each with its standing and the names of exactly the needs that are missing. That the first screen leaves out no kind is only tested, as are the cards' counts and suggestions.

Proved of "We need it" and "We can do without it": afterward, the team needs the ability exactly if it said that it does. Each marks the ability on all the team's components of that kind that have it. "We need it" always makes it a stated need too, and "We can do without it" ends that. No other tick, mark or stated need changes. Only those two presses and removing a component may call the one function that writes stated needs, and a removal ends none.

Proved of rewording: Register, Save, Publish and "We need it" give a component, a new version or a stated need no new ability unless the call came with its current name and description, and with no other words for it. That a page sends the words that it showed is only tested.

Proved of removing a component: it goes on its team's list. If the team uses a version of that kind, just what the component needed is added to its stated needs. Otherwise those stay as they are.

Proved of "Bring it back": it adds that one component and takes it off the list, so a second press is refused. It changes no stated need and no switch. Apart from the unproved checks further down, it's refused exactly when one of these is true:
- Whoever pressed isn't in the team, or the team is archived or has 100 components.
- The component is no longer on the team's list.
- Its kind or one of its abilities has left the common list, or one of its abilities is now worded differently.

Proved of joining: a code is asked for or used only once its address has passed the joining rules. Those pass exactly the addresses with no "+" before the "@" that are at one of the given domains, if there are any. That the domains are JOIN_DOMAINS's is only tested. package.stet forbids the library's other ways to sign up, apart from invitations and ADMIN_EMAIL.

Proved of what's private:
- The list of proposals has a declined one only for its author. Its reason makes no difference to anyone else's list or `account.me`, which are the two queries that read proposals (src/privacy.stet).
- Apart from the rules, which send nothing, only the team that was asked can look inside a request to join, which has an email address. Anyone else gets an empty list of applicants.
- Apart from the rules, only a team's own members can look inside what it has removed, and nobody else is sent an entry of its list.

Checked on every change, and not proved: only a keeper sets someone else's name, a new name has something visible in it, no component is added while it stays on its team's list of removed ones, and a stated need's kind is on the list when it's stated.

Only tested:
- That a valid call is accepted, and gets past the checks just above.
- That a form saves what was entered, such as a component's ticks and marks or a version's abilities. The proved counts and standings start from what was saved.
- The rest of what a screen is sent, such as teams' names, a component's own screen and older versions.
- That a member is sent all of "Recently removed", newest first and with the right names and times, and that only an eleventh removal pushes one off, which is the oldest.
- All that the screens make of a reply. The keeper's forecast uses the same `fit.verdict` and `fit.compare` as those replies, but what the page passes to them is only tested.
- That an older version isn't stopped without the warning, and that publishing and removal are stopped once when what they rest on has changed.
- That no other reply or refusal gives away an email address, a request to join, what a team has removed or why a proposal was declined. Outsiders try every query and mutation (src/access.tests), but timing and mail aren't compared, and `account.choose_name` is only ever refused there.
- That the screens' queries and publishing still work after one account has saved all that it may (test/full_account.py, which needs Python 3.9), and that archiving a team relieves them of its components.
- That earlier releases' data opens, with its look-alike and blank names, its accounts, the order of its teams' members, and their needs and switches (src/upgrade.tests).
- Which abilities the common list shows as fixed, and whom a screen shows as lead.
- Signing in, roles, that names on the common list don't clash, and the rest of NOTES.md.
- That a press is stopped just once for a rewording, and still once after signing in again (src/stopping.tests).
- That a team is asked before it leaves a version for one that loses it something, and that unticking an ability clears its mark.
- That a form keeps what's typed in it while others work.
- Screens that are out of date, lost replies, crashes, and people acting at once, in about ten orders for each race.

The proofs take Stet's store and its sign-in on trust, and say nothing of a call that panics.

## Where things are
- src/ is the server. Start at state.stet for the data, rules.stet for how it may change, and access.stet for who may do what.
- share/ has the counting and comparing, which the page uses too, as for the keeper's forecast.
- site/ is the page, which starts in site/src/app.stet.

The page uses Stet's look, data table, dialogs, menus, toasts, tooltips, avatars and icons. It leaves out three parts that might have fitted. MultiSelect would hide the list that a team should read through, so abilities are checkboxes. Tabs would hide a kind's table behind its verdict. diff_view compares text, and versions differ by a set of abilities.

## Putting it online
Stet's pages are experimental.

For a hosting service, run `stet release --verify --target x86_64-linux-gnu` and then `stet deploy docker`, which adds a Dockerfile and out/backup. Ship everything in out/, and give it these settings. `stet doc DEPLOY BACKUPS` has the rest.
- HOST=0.0.0.0 serves other machines, and PORT is 8080 by default. HOSTS lists the names that people call it by, separated by commas, such as notes.example.com or a router's nas.lan or nas.fritz.box. The server refuses any other, apart from an address or a local name such as localhost.
- STET_BEHIND_PROXY=https says that a proxy in front of it handles TLS. With no proxy, as on a local network, set it to `none`. Passwords and cookies then travel unencrypted.
- DATA is the folder that it saves in, which has to be on a disk that lasts. After the first start, set DATA_THERE=1, so that it won't start empty if that disk is missing. Back it up with `out/backup --from FOLDER --to NEW_FOLDER`, and never with cp.
- ADMIN_EMAIL and ADMIN_PASSWORD add an admin. Use an address that's yours, since its mail can reset the password. If no admin can sign in, a new address adds another.
- JOIN_DOMAINS lists the school's mail domains, separated by commas, such as school.example,alumni.example. Only an address at exactly one of them can then create its own account, so list each subdomain too. If it's unset or empty, any domain can. A keeper can invite any address, and ADMIN_EMAIL may be any.
- Nobody can join until mail is set up. SMTP is the mail relay's HOST:PORT, or `log` to print each mail, and SMTP_LOGIN is user:password@HOST if it needs a login. MAIL_FROM is the sender's address, and SITE_URL is where a mail's links lead.
