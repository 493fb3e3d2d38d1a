# Reviews

## 2027-01-09, of fdf5007
No bug was found.

### What was tried
All of it was on the built server, with the page in Chromium, apart from one scene with a lost reply.
- 7,500 random steps by seven students and an admin, against a separate model: joining, leaving, archiving, registering, removing, bringing back, stating needs, publishing and switching. The server was killed every 400 steps, and each "Bring it back" was six presses at once. Every refusal, count, standing, loss and removed list agreed. The steps didn't edit components or the common list.
- Double clicks, a reload or Back in a half-filled form, two teammates editing one component, and a press while the server was down or whose reply was lost.
- Publishing, switching and removing from a screen that had changed since it was opened. Each was stopped once.
- A visitor, another team and a past member, look-alike addresses under JOIN_DOMAINS, an invited address joining by itself, odd links, and names with markup, commas or right-to-left text, in the tables' sorts, search and filter.
- 120 teams with 6,600 components. The first screen's query, a kind's and the list of components each took under 0.1 s, and publishing worked.

### For the owner to decide
Each was seen, and follows from README.md or NOTES.md as they stand. The likeliest to hurt is first.
1. **Should a keeper's edit be able to end a team's undo?** Otter removes its only component that has Typed entry, and is told that it can bring that back. A keeper changes "that's" to "that is" in the ability's description, with no warning, and "Bring it back" is refused. If the ability is taken off the list instead, adding it again in the same words doesn't help. The team is told to register the component again, but can't see its ticks, marks, notes or link. This is NOTES.md's open question.
2. **Should "We need it" outlast the component?** Wren's component has Blocked dates but can do without it, and version 2 lacks it. Wren presses "We need it", and is "Missing needs". It removes that component, keeps another, and is "Ready to switch". The same press would have lasted if no component had had the ability. The confirmation does say that the component's needs will stop counting, but the button is under "A need that you state lasts until you end it here."
3. **Should a student be able to fix an ability for good?** One starts a team, states that it needs Quick presets, and leaves. The team counts for nothing and can't be restored, and no keeper can ever remove or reword that ability.
4. **Should a kind that's in use be renamed freely?** A keeper renames Date picker to Carousel. Otter's date picker is then a Carousel that's "Ready to switch", and nobody is told.
5. **Should a team count when only disabled accounts are left in it?** Wren's last enabled member leaves. Its needs still count, and people can ask to join with nobody to answer, until a keeper notices and archives it.
6. **Is it enough that a keeper can archive false teams?** ann@, a.nn@ and an.n@ at one domain, which some mail services deliver to one person, start three teams and get Steps suggested. Teams can also be named "Wren" with a Cyrillic "е", or backward with a direction mark, beside the real Wren.
7. **Should making room cost a full team its oldest removal?** With 100 components and ten removed, bringing back the oldest says "Remove one first." Doing that pushes it off the list for good.

### Also seen
On a phone, a team's name of 60 letters with no space makes its screen scroll sideways.
