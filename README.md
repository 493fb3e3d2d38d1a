# Ready for the Shared Library

A register of the interface components that a studio's student teams have built. Teams tick each component's abilities from a common list, and the app suggests a shared version with the abilities that three or more teams need. The library's keeper adjusts and publishes it. Each team then sees whether it can switch, and exactly what it would lose. NOTES.md has the rules.

## Starting it
It needs Node 22.15 or later.

    ADMIN_EMAIL=you@example.com ADMIN_PASSWORD=… stet run --watch

Open http://127.0.0.1:8081. Students create their own accounts, with a code that `stet run` prints in place of mailing it. The admin can do all that a keeper can, and names keepers under People, in the account menu. Admins can demote or disable each other. With no settings the server still starts, with a common list to tick from, but there's nobody to publish.

    stet prove --thorough
    stet test --thorough --scripts
    stet accept    # after a change to the saved types

## What's proved, and what's only tested
Proved for every change that the server can make (src/rules.stet), and checked again as each is saved:
- Only a team's own members change its components and its needs, or declare or take back its switch.
- A team switches only to the latest version, and only when it's ready.
- Nobody gets into a team unless they started it, or asked and were let in by a member. A team that everyone has left isn't left active.
- After the first start, only a keeper changes the common list. Only a keeper publishes, and a published version keeps its abilities.

Proved of the functions that work out the answers (share/needs.stet, share/fit.stet and src/standing.stet):
- A team counts once toward an ability, and an ability is suggested exactly when three different teams need it. Two teams are never enough, whatever they register.
- The components that are counted are exactly the saved ones of that kind whose team isn't archived.
- A team is ready or has switched exactly when the latest version has all that its saved components of that kind need.
- What a team would lose is exactly what it has built and the version lacks, split into what it needs and what it can do without.
- Only the team that was asked can look inside a request to join, which has an email address.

Checked on every change, and not proved: whatever is ticked is on the common list, and stays there while it's in use.

Only tested: finding which version is the latest, that the queries give those functions the right arguments and pass their answers on, all that the screens show, that a change which is allowed gets saved as it was asked for, and that nobody else is sent an email address or the reason that a proposal was declined. The tests also cover screens that are out of date, people acting at once, lost replies, crashes and direct calls by strangers. The proofs take Stet's store on trust.

## Where things are
- src/ is the server. Start at state.stet for the data, rules.stet for how it may change, and access.stet for who may do what.
- share/ has the counting and comparing, which the page uses too, as for the keeper's forecast.
- site/ is the page, which starts in site/src/app.stet.

The page uses Stet's look, data table, dialogs, menus, toasts, tooltips, avatars and icons. It leaves out three parts that might have fitted. MultiSelect would hide the list that a team should read through, so abilities are checkboxes. Tabs would hide a kind's table behind its verdict. diff_view compares text, and versions differ by a set of abilities.

## Putting it online
Stet's pages are experimental.

For a hosting service, run `stet release --verify --target x86_64-linux-gnu` and then `stet deploy docker`, which adds a Dockerfile and out/backup. Ship everything in out/, and give it these settings. `stet doc DEPLOY BACKUPS` has the rest.
- HOST=0.0.0.0 serves other machines, and PORT is 8080 by default. HOSTS lists the names that people call it by, separated by commas, such as notes.example.com or a router's nas.lan or nas.fritz.box. The server refuses any other, apart from an address or a local name such as localhost.
- STET_BEHIND_PROXY=https says that a proxy in front of it handles TLS. With no proxy, as on a local network, set it to `none`. Passwords and cookies then travel unencrypted.
- DATA is the folder that it saves in, which has to be on a disk that lasts. After the first start, set DATA_THERE=1, so that it won't start empty if that disk is missing. Back it up with `out/backup --from FOLDER --to NEW_FOLDER`, and never with cp.
- ADMIN_EMAIL and ADMIN_PASSWORD add an admin. Use an address that's yours, since its mail can reset the password. If no admin can sign in, a new address adds another.
- Nobody can join until mail is set up. SMTP is the mail relay's HOST:PORT, or `log` to print each mail, and SMTP_LOGIN is user:password@HOST if it needs a login. MAIL_FROM is the sender's address, and SITE_URL is where a mail's links lead.
