# Reviews

## 2027-01-09, of fdf5007
No bug was found.

### What was tried
All of it was on the built server, with the page in Chromium, apart from one scene with a lost reply.
- 7,500 random steps by seven students and an admin, against a separate model: joining, leaving, archiving, registering, removing, bringing back, stating needs, publishing and switching. The server was killed every 400 steps, and each "Bring it back" was six presses at once. Every refusal, count, standing, loss and removed list agreed. The steps didn't edit components or the common list.
- Double clicks, a reload or Back in a half-filled form, two teammates editing one component, and a press while the server was down or whose reply was lost.
- Publishing, switching and removing from a screen that had changed since it was opened. Each was stopped once.
- A visitor, another team and a past member, look-alike addresses under JOIN_DOMAINS, an invited address joining by itself, odd links, and names with markup, commas or right-to-left text, in the tables' sorts, search and filter.
- 120 teams with 6,600 components. The first screen's query, a kind's and the list of components each took under 0.1 s, and publishing worked.

### For the owner to decide
Each was seen, and follows from README.md or NOTES.md as they stand. The likeliest to hurt is first.
1. **Should a keeper's edit be able to end a team's undo?** Otter removes its only component that has Typed entry, and is told that it can bring that back. A keeper changes "that's" to "that is" in the ability's description, with no warning, and "Bring it back" is refused. If the ability is taken off the list instead, adding it again in the same words doesn't help. The team is told to register the component again, but can't see its ticks, marks, notes or link. This is NOTES.md's open question.
2. **Should "We need it" outlast the component?** Wren's component has Blocked dates but can do without it, and version 2 lacks it. Wren presses "We need it", and is "Missing needs". It removes that component, keeps another, and is "Ready to switch". The same press would have lasted if no component had had the ability. The confirmation does say that the component's needs will stop counting, but the button is under "A need that you state lasts until you end it here."
3. **Should a student be able to fix an ability for good?** One starts a team, states that it needs Quick presets, and leaves. The team counts for nothing and can't be restored, and no keeper can ever remove or reword that ability.
4. **Should a kind that's in use be renamed freely?** A keeper renames Date picker to Carousel. Otter's date picker is then a Carousel that's "Ready to switch", and nobody is told.
5. **Should a team count when only disabled accounts are left in it?** Wren's last enabled member leaves. Its needs still count, and people can ask to join with nobody to answer, until a keeper notices and archives it.
6. **Is it enough that a keeper can archive false teams?** ann@, a.nn@ and an.n@ at one domain, which some mail services deliver to one person, start three teams and get Steps suggested. Teams can also be named "Wren" with a Cyrillic "е", or backward with a direction mark, beside the real Wren.
7. **Should making room cost a full team its oldest removal?** With 100 components and ten removed, bringing back the oldest says "Remove one first." Doing that pushes it off the list for good.

### Also seen
On a phone, a team's name of 60 letters with no space makes its screen scroll sideways.

## 2027-01-09, second review, of 04cca02
One bug was found. It's rare, but what it publishes can't be taken back.

### The bug
**Publishing isn't stopped if things changed while the keeper's session had ended.**
- Input: three teams need Date ranges and Time of day. Bo, a keeper, opens "Shape version 1" for Date picker and types a note. His session ends, here because he changes his password on another device. Another keeper publishes version 1 with those two abilities and Dark mode. Bo signs in again in the dialog over his form, which doesn't reload, and presses Publish.
- Right answer: that press is stopped once. NOTES.md says so whenever the latest version or a team's needs have changed since the keeper looked. The same steps without the sign-in are stopped, and so are they with Bo offline in place of signed out.
- What it did: it published version 2 at the first press, with Bo's old ticks, which drops Dark mode. The heading and the button had changed to "version 2", as they do when he's stopped, but there was no notice.
- The same happens if all three teams state Quick presets meanwhile: a version that none of them can use is published at the first press. A student's "We've switched" gets through in the same way, to a newer version with a new loss. Removing a component, leaving a team and saving an edit are still stopped.

### What was tried
All of it was on the built server, with the page in Chromium.
- Data written by four earlier releases (4b877c7, 189bfce, 60ae01a and d4cc85e), opened directly and through each in turn, after 5,600 random steps. Then 7,000 more on this release against a separate model, which also edited components, changed the common list and answered proposals. Every count, standing, loss, fixed ability and removed list agreed, as did the refusals that the model predicted. Pages left open from two of those releases either worked or asked for a reload.
- Each journal file cut short, emptied, missing or with a bit flipped, and a second server on the same folder. It refused to start or had every component, apart from a journal cut in half after a kill, where it started on the first half and logged that.
- A mail relay on this machine that refuses, defers or hangs for some addresses, which held up no others. Odd forms of SITE_URL and JOIN_DOMAINS, an ADMIN_EMAIL that's taken or disabled, and 150 people joining from one address.
- Invitations, a keeper acting on an invited admin, a session that ends under a form or a confirmation, Back after signing out or being taken out of a team, and Back while a confirmation is open.
- Two keepers shaping one version, a form whose ability, kind or component is removed under it, and a kind with eleven versions or 113 teams.

Not tried: a relay with TLS or a login, and `stet deploy docker` and out/backup, since this toolchain lacks the tool that writes them.

### For the owner to decide
Each was seen. The likeliest to hurt is first.
1. **Should a team be warned before it moves to a newer version?** Elk uses version 2 and has stated no needs. The latest has none of version 2's three abilities, and Elk is "Ready to switch", with all three under "You'd lose, but can do without", which it never said. One press switches it, with no way back. Only "Stop using version 2" warns of that.
2. **Should a team that has just given something up read "You've lost nothing."?** Elk does, straight after that press. You asked that no loss be shown then, but this sentence says that there was none.
3. **Should rewording an ability stop a form that has it ticked?** A keeper ticks Typed entry for version 1, and nothing else has it. It's reworded to "Lunar calendar" while the form is open. The label changes, Publish isn't stopped, and the version has Lunar calendar for good. A student's form registers a reworded need in the same way.
4. **Should a keeper be able to take over their own team?** Bo is a keeper, and second in Wren. He disables its lead, removes a component, takes the lead out of the team and enables them again. The team is then his alone.
5. **Should removing a kind say what goes with it?** It asks only "Take “Slider” off the list?". Slider's own abilities go too, including one that was just accepted from a student, and a waiting proposal for it can no longer be accepted.

### Also seen
- A student ticks Typed entry, marks it "can do without", and unticks it. A teammate then saves it as a need. The mark comes back on in the student's form, and saving, which is stopped once, ends the teammate's need.
- With 32 teams that each have 100 date pickers with every ability ticked and marked, publishing for that kind fails with "the request is too large".
- Two team names that differ only in a Scottish or a Welsh flag count as the same.
