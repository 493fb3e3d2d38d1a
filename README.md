# Ready for the Shared Library

This web app is a register of the interface components that a studio's student teams have built. It finds the abilities that several teams need, so that those can be built once, as a shared version.

Each team registers its components, and ticks their abilities from a common list. For each kind of component, such as a date picker, the app suggests the abilities that three or more teams need. The library's keeper adjusts that suggestion and publishes it. Each team then sees whether it can switch, and exactly what it would lose.

## Trying it
You need Stet, and Node 22.15 or later. Run this command in the project's folder. The first build takes about a minute. The server saves in data/, and starts empty if that isn't there.

    ADMIN_EMAIL=admin@example.com ADMIN_PASSWORD=a-long-password stet run --watch

When it prints "Open http://127.0.0.1:8081", open that address. Then do steps 1 to 3 for each of these students.

| Name | Email | Team | Component | Abilities |
|-|-|-|-|-|
| Ann | ann@example.com | Wren | Trip dates | Date ranges, Time of day |
| Bo | bo@example.com | Otter | Booking | Date ranges |
| Cy | cy@example.com | Moth | Term dates | Date ranges, Dark mode |

1. Press "Create an account", enter the email, the name and the password `a-long-password`, and press "Join". The server prints a code in your terminal, in place of mailing it. Enter that, and press "Join" again.
2. Press "Find your team" and "Start a team". Enter the team's name, and press "Start".
3. Press "Register a component" and "Date picker". Tick the abilities, enter the component's name, and press "Register". Then choose "Sign out" in the account menu, at the top right.
4. Sign in as admin@example.com, with the same password, and open "Date picker". You'll see a "Suggested shared version" that has just Date ranges, since only that is needed by three teams.
5. Press "Shape version 1". The form says "1 of 3 teams could switch". Tick Dark mode, and it says "2 of 3". Press "Publish version 1", and sign out.
6. Sign in as ann@example.com, and open "Date picker". Her team is "Missing needs", and Time of day is under "You'd lose, and need". Press "We can do without it" beside that, and the team is "Ready to switch".
7. Press "We've switched to version 1". The team is now "Switched", and the date picker's card in the library says "1 switched · 2 ready · 0 staying · 0 missing needs".

An admin can do all that a keeper can, and names keepers under People, in the account menu. Admins can demote or disable each other. With no settings the server still starts, but there's nobody to publish.

## The terms
- A team **needs** each ability that it has ticked in a component, unless it has marked that "can do without". It can also press "We need it" on a kind's screen, whether or not it has built the ability. That makes a **stated need**.
- A team **takes part** in a kind while it has a component or a stated need there, or uses one of its versions.
- A team is **active** until it's **archived**, by a keeper or by its last member's leaving. An archived team isn't counted, and can't change anything.
- A team's **lead** is the member who has been in it longest, passing over disabled accounts.
- A team's **standing** says how the latest version suits it. If that has all that it needs, it's "Switched" or "Ready to switch". If not, it's "Staying on version N" when it uses an older version that does, and otherwise "Missing needs".

NOTES.md has the rest of the rules.

## Limits to know about
- An ability's name and description are fixed while any component or stated need has it, even an archived team's, and for good once a version has it. That goes for a typo too, since the app can't tell one from a new meaning. A kind can always be reworded. A team that everyone has left can't be restored, so what it built or stated stays fixed for good.
- A removed component doesn't keep its abilities fixed, and keepers aren't told of it. It can't be brought back once one of its abilities, or its kind, has been taken off the common list, nor while one of its abilities is reworded, even to mend a typo. The team then has to register it again.
- Names are compared without regard to case, invisible characters or how their words are spaced. Similar letters from different alphabets, such as a Latin and a Cyrillic "a", stay different. So does a name that's typed backward and turned round by a direction mark.
- An address with a "+" can't create its own account, and JOIN_DOMAINS can keep joining to the school's domains. Someone with several real addresses can still be counted several times, until a keeper archives those teams.
- A keeper who's in a team can come to lead it, by disabling its earlier members.
- Publishing can be refused as too large once a kind has thousands of components.

## What's proved, and what's only tested
These two commands check everything. After a change to the saved types, also run `stet accept`.

    stet prove --thorough
    stet test --thorough --scripts

### The brief's rules are proved
- **A team counts once.** A kind's screen is sent the number of different active teams that need each ability. The ability is suggested exactly when that's three or more.
- **A team is shown as ready only if nothing that it needs is missing.** A kind's screen is sent every active team that takes part, with its true standing. The standings on a team's screen are true too, as is the reader's own on the first screen. A team can switch only to the latest version, and only when it's ready.
- **A team sees exactly what it would lose.** The losses that it's sent are just the abilities that it has today and the latest version lacks, each marked as needed or not. What it would keep and gain is exact too.
- **Only that team changes its needs or declares its switch.** Nobody but an active team's own members can change its components, its stated needs or its switch.
- **Only a keeper publishes,** or changes the common list once the server has filled that in. A published version is never removed, and keeps its abilities.

### Also proved
- After "We need it" or "We can do without it", the team needs that ability exactly if it said so, and its other needs are as they were. Apart from those two presses, only removing a component may call the function that writes stated needs, and it ends none.
- Whatever is ticked, stated or published is on the common list, and an ability keeps its words while it's in use. Register, Save, Publish and "We need it" add no ability unless the call came with its current words.
- Nobody gets into a team unless they started it, or asked and were let in. Only its lead takes someone else out, or removes a component.
- Removing a component doesn't change which version its team uses, nor its needs while it uses one. A component that's brought back is the one that was removed.
- Only a team's own members can read what it has removed, or the address in a request to join it. A declined proposal is listed only for its author.
- Nobody creates their own account with an address that has a "+" before its "@", or that's outside the allowed domains. Reading those from JOIN_DOMAINS is only tested.
- No team adds more components than its limit, and no person more proposals or teams than theirs. The numbers, which are in NOTES.md, are only tested.

src/rules.stet has every rule about what may be saved, and src/meaning.stet defines the words that the claims use. Most of the proofs say what can't happen, so a server that refused everything would keep them too. They take Stet's store and its sign-in on trust, and say nothing of a call that panics, or of rows that an earlier release saved.

### Checked on every change, but not proved
The server refuses to save a new name with nothing visible in it, a person's name that was set by another student, a component that's also still listed as removed, or a stated need whose kind isn't on the list.

### Only tested
- A valid call is accepted, and a form saves what was entered. The proved counts and standings start from what was saved.
- The page shows what it's sent, and sends the words that it showed. The keeper's forecast and the comparison with an unpublished suggestion are worked out in the page.
- The rest of what the screens are sent is right, such as names, the first screen's counts and suggestions, older versions and the list of removed components.
- A team is warned before it loses anything by leaving an older version. A press from an out-of-date screen is stopped just once, even after signing in again, and a form keeps what's typed.
- No other reply gives away an email address or anything else that's private (src/access.tests). Timing and mail aren't compared.
- Signing in, roles, the comparing of names, the example above and the rest of NOTES.md work as described.
- Earlier releases' data opens, and the screens work after one account has saved all that it may (test/full_account.py, which needs Python 3.9).
- Lost replies, crashes and people acting at once do no harm. Each race is tried in about ten orders.

## Where things are
- src/ is the server. Start at state.stet for the data, rules.stet for how it may change, and access.stet for who may do what.
- share/ has the counting and comparing, which the page uses too, as for the keeper's forecast.
- site/ is the page, which starts in site/src/app.stet.
- The tests are the .tests files, and src/testing/ has the helpers that they share.

The page uses Stet's look, data table, dialogs, menus, toasts, tooltips, avatars and icons. It leaves out three parts that might have fitted. MultiSelect would hide the list that a team should read through, so abilities are checkboxes. Tabs would hide a kind's table behind its verdict. diff_view compares text, and versions differ by a set of abilities.

## Putting it online
Stet's pages are experimental.

For a hosting service, run `stet release --verify --target x86_64-linux-gnu` and then `stet deploy docker`, which adds a Dockerfile and out/backup. Ship everything in out/, and give it these settings. `stet doc DEPLOY BACKUPS` has the rest.
- HOST=0.0.0.0 serves other machines, and PORT is 8080 by default. HOSTS lists the names that people call it by, separated by commas, such as notes.example.com or a router's nas.lan or nas.fritz.box. The server refuses any other, apart from an address or a local name such as localhost.
- STET_BEHIND_PROXY=https says that a proxy in front of it handles TLS. With no proxy, as on a local network, set it to `none`. Passwords and cookies then travel unencrypted.
- DATA is the folder that it saves in, which has to be on a disk that lasts. After the first start, set DATA_THERE=1, so that it won't start empty if that disk is missing. Back it up with `out/backup --from FOLDER --to NEW_FOLDER`, and never with cp.
- ADMIN_EMAIL and ADMIN_PASSWORD add an admin. Use an address that's yours, since its mail can reset the password. If no admin can sign in, a new address adds another.
- JOIN_DOMAINS lists the school's mail domains, separated by commas, such as school.example,alumni.example. Only an address at exactly one of them can then create its own account, so list each subdomain too. If it's unset or empty, any domain can. A keeper can invite any address, and ADMIN_EMAIL may be any.
- Nobody can join until mail is set up. SMTP is the mail relay's HOST:PORT, or `log` to print each mail, and SMTP_LOGIN is user:password@HOST if it needs a login. MAIL_FROM is the sender's address, and SITE_URL is where a mail's links lead.
