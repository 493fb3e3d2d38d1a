// These tests break each rule in rules.stet on purpose. The mutations never do, so nothing else
// would notice if a rule were weakened or removed.

const keeper = "kim"

// Other modules can't build one.
pub fn empty_state() -> State { State {} }

// Ann and Amy are in Wren, Bo is in Otter, and Cy and Cal are in Moth, which is archived. Di has
// asked to join Wren, and Fay Moth. Sliders have a version but no components, and nothing uses
// dialogs or dark mode.
fn sample_state() -> State {
  var sample = State { has_starter_list: true }
  sample.kinds.insert("picker", Kind { wording: Wording { name: "Date picker" } })
  sample.kinds.insert("slider", Kind { wording: Wording { name: "Slider" } })
  sample.kinds.insert("dialog", Kind { wording: Wording { name: "Dialog" } })
  sample.abilities.insert("ranges", ability_of(none))
  sample.abilities.insert("dark", ability_of(none))
  sample.abilities.insert("time", ability_of("picker"))
  sample.abilities.insert("steps", ability_of("slider"))
  for id in ["wren", "otter"] { sample.teams.insert(id, team_named(id)) }
  sample.teams.insert("moth", Team { ..team_named("moth"), is_archived: true })
  for (person, team_id) in [("ann", "wren"), ("amy", "wren"), ("bo", "otter"), ("cy", "moth")] {
    sample.add_member(team_id, person)
  }

  sample.add_member("moth", "cal")
  sample.requests.insert("di", request_to("wren"))
  sample.requests.insert("fay", request_to("moth"))
  sample.components.insert("trip", picker_by("wren"))
  sample.versions.insert(("picker", 1), version_with(["ranges"]))
  sample.versions.insert(("slider", 1), version_with(["steps"]))
  sample.components.insert("term", picker_by("moth"))
  sample.switches.insert(("picker", "moth"), switch_to(1))
  sample.proposals.insert("tabs", proposal_by("ann"))

  // Version 1 covers Wren, but not Otter.
  var alarm = picker_by("otter")
  alarm.details.abilities.push("time")
  sample.components.insert("alarm", alarm)

  // Otter has switched from its only table.
  sample.kinds.insert("table", Kind { wording: Wording { name: "Table" } })
  sample.components.insert("ledger", Component { ..picker_by("otter"), kind_id: "table" })
  sample.versions.insert(("table", 1), version_with(["ranges"]))
  sample.switches.insert(("table", "otter"), switch_to(1))
  sample
}

fn ability_of(kind_id: Text?) -> Ability {
  Ability { wording: Wording { name: "Sample" }, kind_id }
}

fn version_with(abilities: List<Text>) -> Version {
  Version {
    abilities,
    announcement: Announcement {},
    publisher_id: keeper,
    published_at: Moment.epoch(),
  }
}

fn picker_by(team_id: Str) -> Component {
  details = Details { name: "Picker", abilities: ["ranges"] }
  Component { team_id, kind_id: "picker", details, editor_id: "", edited_at: Moment.epoch() }
}

fn request_to(team_id: Str) -> Private<JoinRequest> { Private(team_id, JoinRequest { email: "" }) }

fn newest_in(team_id: Str) -> Membership { Membership { team_id, arrival: 3 } }

fn team_named(name: Name) -> Team { Team { profile: Profile { name } } }

fn set_archived(edit db: State, id: Str, is_archived: Bool) {
  _ = db.teams.update(id, team => { team.is_archived = is_archived })
}

fn is_allowed(user_id: Str, make_edit: fn(edit State)) -> Bool {
  broken_by(user_id, make_edit) is none
}

// Tests name the rule that has to refuse a change, or another rule could hide its being weakened.
fn broken_by(user_id: Str, make_edit: fn(edit State)) -> Text? {
  broken_from(sample_state(), user_id, make_edit)
}

fn broken_from(before: State, user_id: Str, make_edit: fn(edit State)) -> Text? {
  role = if user_id == keeper { Role.keeper } else { Role.student }
  var after = copy before, tx = saved_state.fake_tx(user_id, Moment.epoch(), role.rank())
  make_edit(edit after)
  saved_state.run_rules(before, after, edit tx)
  Text((try tx.broken_rule).text())
}

test "only a keeper can set someone else's name" {
  rule = "only a keeper can set someone else's name"
  expect is_allowed(each("ann", keeper), db => db.names.put("ann", "Ann"))
  expect broken_by("bo", db => db.names.put("ann", "Ann")) == rule
}

test "only a keeper changes the common list" {
  rule = "only a keeper changes the common list"
  tabs = Kind { wording: Wording { name: "Tabs" } }
  expect is_allowed(keeper, db => db.kinds.put("tabs", tabs))
  expect broken_by(each("ann", ""), db => db.kinds.put(each("tabs", "picker"), tabs)) == rule
  expect broken_by("ann", db => db.abilities.remove("ranges")) == rule
  expect broken_by("ann", db => { db.has_starter_list = false }) == rule
}

test "only a team describes itself, and only a keeper restores one" {
  rule = "only a team describes itself, and only a keeper restores one"
  expect is_allowed("ann", db => db.teams.put("wren", team_named("Jay")))
  expect broken_by(each("bo", keeper), db => db.teams.put("wren", team_named("Jay"))) == rule
  expect broken_by("bo", db => set_archived(edit db, "wren", true)) == rule
  expect broken_by(each("bo", "ann"), db => db.teams.remove("wren")) == rule
  expect is_allowed(keeper, db => set_archived(edit db, "moth", false))
  expect broken_by("cy", db => set_archived(edit db, "moth", false)) == rule
  expect broken_by("ann", db => set_archived(edit db, "wren", true)) == rule
  renamed = Team { ..team_named("Jay"), is_archived: true }
  expect broken_by("cy", db => db.teams.put("moth", renamed)) == rule
  expect broken_by("bo", db => {
    db.memberships.remove("bo")
    db.teams.remove("otter")
  }) == rule
}

test "a team decides who is in it" {
  rule = "a team decides who is in it"
  expect is_allowed(each("amy", "ann"), db => db.memberships.remove("amy"))
  expect broken_by(each("bo", keeper), db => db.memberships.remove("amy")) == rule
  expect is_allowed("ann", db => db.memberships.put("di", newest_in("wren")))
  expect broken_by(each("di", "bo", keeper), db => db.memberships.put("di", newest_in("wren")))
    == rule
  expect broken_by("ann", db => db.memberships.put(each("ed", "cy"), newest_in("wren"))) == rule
  expect broken_by("bo", db => db.memberships.put("di", newest_in("otter"))) == rule
  expect broken_by("ed", db => db.memberships.put("ed", newest_in("no such team"))) == rule

  // An archived team's members can leave it, and nothing more.
  expect is_allowed("cal", db => db.memberships.remove("cal"))
  expect broken_by("cy", db => db.memberships.remove("cal")) == rule
  expect broken_by("cy", db => db.memberships.put("fay", newest_in("moth"))) == rule
}

test "only a team's lead takes someone else out, or removes a component" {
  rule = "only a team's lead takes someone else out, or removes a component"
  expect is_allowed("ann", db => db.memberships.remove(each("ann", "amy")))
  expect is_allowed("amy", db => db.memberships.remove("amy"))
  expect broken_by("amy", db => db.memberships.remove("ann")) == rule
  expect broken_by("amy", db => db.components.remove("trip")) == rule
}

test "nobody gets ahead of a teammate" {
  rule = "nobody gets ahead of a teammate"
  early = Membership { team_id: "wren", arrival: each(0, 1, 2) }
  expect broken_by("ann", db => db.memberships.put("di", early)) == rule
  expect broken_by("amy", db => {
    _ = db.teams.update("wren", team => { team.founder_id = "amy" })
  }) == rule
}

test "a saved team is led by its founder if that's known, and then in the order of ids" {
  (founder_id, expected) = each(("cy", "cy bo di al"), ("", "bo cy di al"), ("al", "bo cy di al"))
  var db = State {}, leads = List<Text>()
  db.teams.insert("wren", Team { ..team_named("Wren"), founder_id })
  for id in ["di", "cy", "bo"] {
    db.memberships.insert(id, Membership { team_id: "wren", arrival: 0 })
  }

  db.add_member("wren", "al")

  accounts = copy saved_state.fake_tx("", Moment.epoch()).members
  while db.lead_id(accounts, "wren") is some(id) {
    db.memberships.remove(id)
    leads.push(id)
  }

  expect leads.join(" ") == expected
}

test "a request to join is its asker's, until the team answers it" {
  rule = "a request to join is its asker's, until the team answers it"
  expect is_allowed("ed", db => db.requests.put("ed", request_to("wren")))
  expect broken_by("ann", db => db.requests.put("ed", request_to("wren"))) == rule
  expect broken_by("ann", db => db.requests.put("di", request_to("otter"))) == rule
  expect is_allowed(each("di", "ann"), db => db.requests.remove("di"))
  expect broken_by(each("bo", "fay", keeper), db => db.requests.remove("di")) == rule
}

test "a team that everyone has left is archived" {
  rule = "a team that everyone has left is archived"
  expect broken_by("bo", db => db.memberships.remove("bo")) == rule
  expect is_allowed("bo", db => {
    db.memberships.remove("bo")
    set_archived(edit db, "otter", true)
  })
}

test "only a team can change its components and its needs" {
  rule = "only a team can change its components and its needs"
  expect is_allowed("ann", db => db.components.remove("trip"))
  expect is_allowed("amy", db => db.components.put("trip", wrens("picker", ["time"])))
  expect is_allowed("bo", db => db.components.put("new", picker_by("otter")))
  expect broken_by("cy", db => db.components.put("new", picker_by("moth"))) == rule
  expect broken_by("ann", db => db.components.put("trip", picker_by("otter"))) == rule
  outsider = each("bo", "di", "", keeper)
  expect broken_by(outsider, db => db.components.remove("trip")) == rule
  expect broken_by(outsider, db => db.components.put("new", picker_by("wren"))) == rule
  expect broken_by(outsider, db => db.components.put("trip", picker_by("otter"))) == rule
}

test "only a team can change its stated needs" {
  rule = "only a team can change its stated needs"
  before = stating_state()
  ids: List<Text> = each([], ["ranges"], ["dark", "ranges"])
  expect broken_from(before, "amy", db => db.set_stated("wren", "dialog", ids)) is none
  outsider = each("bo", "di", "", keeper)
  expect broken_from(before, outsider, db => db.set_stated("wren", "dialog", ids)) == rule
  expect broken_by(outsider, db => db.set_stated("wren", "dialog", ["dark"])) == rule
  expect broken_by("cy", db => db.set_stated("moth", "dialog", ["dark"])) == rule
}

test "only a team can change its list of removed components" {
  rule = "only a team can change its list of removed components"
  expect is_allowed("ann", db => put_away(edit db, "trip", owner: "wren"))
  expect broken_by("ann", db => put_away(edit db, "trip", owner: "otter")) == rule
  expect broken_by("cy", db => db.removals.put(("moth", "1"), Private("moth", removal_of("old"))))
    == rule
  outsider = each("bo", "di", "", keeper)
  wrens_row = Private("wren", removal_of("old"))
  expect broken_by(outsider, db => db.removals.put(("wren", "1"), wrens_row)) == rule

  var before = sample_state()
  before.removals.put(("moth", "1"), Private("moth", removal_of("old")))
  before.memberships.remove("cal")
  expect broken_from(before, each(outsider, "cy"), db => db.removals.remove(("moth", "1"))) == rule
  expect broken_from(before, "cy", db => {
    db.memberships.remove("cy")
    db.removals.remove(("moth", "1"))
  }) is none
}

test "a component is listed as it was removed, and comes back as it was listed" {
  rule = "a component is listed as it was removed, and comes back as it was listed"
  trip = removal_of("trip")
  unlike = each(
    Removal { ..trip, kind_id: "slider" },
    Removal { ..trip, details: Details { ..trip.details, notes: "Other notes." } },
    Removal { ..trip, details: Details { ..trip.details, spare: ["ranges"] } },
    Removal { ..trip, wordings: [Wording { name: "Confetti" }] },
  )

  for listed in [copy unlike, removal_of("alarm"), Removal { ..trip, remover_id: "amy" }] {
    expect broken_by("ann", db => {
      db.components.remove("trip")
      db.removals.put(("wren", "new"), Private("wren", listed))
    }) == rule
  }

  expect broken_by("ann", db => db.removals.put(("wren", "new"), Private("wren", trip))) == rule

  var before = sample_state()
  put_away(edit before, "trip")
  expect broken_from(before, "amy", db => return_trip(edit db, editor_id: "amy")) is none
  expect broken_from(before, "amy", db => return_trip(edit db, editor_id: "ann")) == rule
  before.removals.put(("wren", "new"), Private("wren", unlike))
  expect broken_from(before, "amy", db => return_trip(edit db, editor_id: "amy")) == rule
}

fn return_trip(edit db: State, editor_id: Str) {
  db.components.put("trip", Component { ..picker_by("wren"), editor_id })
  db.removals.remove(("wren", "new"))
}

test "a component that comes back leaves the list" {
  var before = sample_state()
  put_away(edit before, "trip")
  expect broken_from(before, "amy", db => db.components.put("trip", picker_by("wren")))
    == "a component that comes back leaves the list"
}

// What Ann's removal of a `picker_by` leaves on the list.
fn removal_of(component_id: Str) -> Removal {
  Removal {
    component_id,
    kind_id: "picker",
    details: picker_by("wren").details,
    kind_name: "Date picker",
    wordings: [ability_of(none).wording],
    remover_id: "ann",
    removed_at: Moment.epoch(),
  }
}

fn put_away(edit db: State, component_id: Str, owner: Str = "wren") {
  db.components.remove(component_id)
  db.removals.put(("wren", "new"), Private(owner, removal_of(component_id)))
}

// Wren's stated need is the only use of dialogs and of dark mode.
fn stating_state() -> State {
  var sample = sample_state()
  sample.set_stated("wren", "dialog", ["dark"])
  sample
}

test "a stated need holds its kind and its ability on the list, and its team in the register" {
  var before = stating_state()
  in_use = "nothing that's in use leaves the common list"
  expect broken_from(before, keeper, db => db.kinds.remove("dialog")) == in_use
  expect broken_from(before, keeper, db => db.abilities.remove("dark")) == in_use
  expect broken_from(before, keeper, db => reword(edit db, "dark", Wording { name: "Confetti" }))
    == "an ability that's in use keeps its wording"

  before.components.remove("trip")
  before.memberships.remove("amy")
  expect broken_from(before, "ann", db => {
    db.memberships.remove("ann")
    db.teams.remove("wren")
  }) == "only a team describes itself, and only a keeper restores one"
}

test "nothing that's in use leaves the common list" {
  rule = "nothing that's in use leaves the common list"
  expect broken_by(keeper, db => db.kinds.remove(each("picker", "slider"))) == rule
  expect broken_by(keeper, db => db.abilities.remove(each("ranges", "time", "steps"))) == rule
  expect is_allowed(keeper, db => db.kinds.remove("dialog"))
  expect is_allowed(keeper, db => db.abilities.remove("dark"))
}

test "an ability that's in use keeps its wording" {
  rule = "an ability that's in use keeps its wording"
  wording = each(Wording { name: "Confetti" }, Wording { name: "Sample", description: "Confetti." })
  expect broken_by(keeper, db => reword(edit db, each("ranges", "time", "steps"), wording)) == rule
  expect is_allowed(keeper, db => reword(edit db, "dark", wording))
  expect is_allowed(keeper, db => db.kinds.put("picker", Kind { wording }))
  expect broken_by(keeper, db => {
    reword(edit db, "dark", wording)
    db.versions.put(("picker", 2), version_with(["dark"]))
  }) == rule
}

fn reword(edit db: State, id: Str, wording: Wording) {
  _ = db.abilities.update(id, ability => { ability.wording = wording })
}

test "only a keeper publishes, and a published version keeps its abilities" {
  rule = "only a keeper publishes, and a published version keeps its abilities"
  expect is_allowed(keeper, db => db.versions.put(("picker", 2), version_with(["time"])))
  expect broken_by("ann", db => db.versions.put(("picker", 2), version_with(["time"]))) == rule
  expect broken_by(keeper, db => db.versions.put(("picker", 1), version_with(["time"]))) == rule
  expect broken_by(keeper, db => db.versions.put(("picker", 3), version_with(["time"]))) == rule
  expect broken_by(keeper, db => db.versions.remove(("picker", 1))) == rule
}

fn switch_to(number: Int, declarer_id: Str = "ann") -> Switch {
  Switch { number, declarer_id, declared_at: Moment.epoch() }
}

test "only a team can declare that it has switched" {
  rule = "only a team can declare that it has switched"
  expect is_allowed("ann", db => db.switches.put(("picker", "wren"), switch_to(1)))
  user_id = each("bo", keeper)
  own_word = switch_to(1, declarer_id: user_id)
  expect broken_by(user_id, db => db.switches.put(("picker", "wren"), own_word)) == rule
  expect broken_by("amy", db => db.switches.put(("picker", "wren"), switch_to(1))) == rule
  expect broken_by(each("ann", keeper), db => db.switches.remove(("picker", "moth"))) == rule
}

test "a team switches only when it's ready" {
  rule = "a team switches only when it's ready"
  expect broken_by("ann", db => db.switches.put(("picker", "wren"), switch_to(each(0, 2)))) == rule
  bos_word = switch_to(1, declarer_id: "bo")
  expect broken_by("bo", db => db.switches.put(("picker", "otter"), bos_word)) == rule
  expect is_allowed("ann", db => db.switches.put(("slider", "wren"), switch_to(1)))
  expect broken_by("ann", db => {
    db.switches.put(("slider", "wren"), switch_to(1))
    db.set_stated("wren", "slider", ["dark"])
  }) == rule

  expect broken_by("ann", db => {
    db.switches.put(("picker", "wren"), switch_to(1))
    db.components.put("new", wrens("picker", ["time"]))
  }) == rule
}

test "a switch is to a published version" {
  var db = sample_state()
  expect switches_are_to_versions(State {}, db)
  db.switches.put(("dialog", "wren"), switch_to(1))
  expect not switches_are_to_versions(State {}, db)
}

test "removing a component changes neither the version that a team uses nor, then, its needs" {
  rule = "removing a component changes neither the version that a team uses nor, then, its needs"
  expect is_allowed("bo", db => remove_ledger(edit db, stated: ["ranges"]))
  other_needs: List<Text> = each([], ["dark"], ["ranges", "dark"])
  expect broken_by("bo", db => remove_ledger(edit db, stated: other_needs)) == rule
  expect broken_by("bo", db => {
    remove_ledger(edit db, stated: ["ranges"])
    db.switches.remove(("table", "otter"))
  }) == rule

  expect broken_by("ann", db => {
    db.components.remove("trip")
    db.switches.put(("picker", "wren"), switch_to(1))
  }) == rule
}

fn remove_ledger(edit db: State, stated: List<Text>) {
  db.components.remove("ledger")
  db.set_stated("otter", "table", stated)
}

fn proposal_by(author_id: Str) -> Proposal {
  Proposal { author_id, place: :kinds, wording: Wording { name: "Tabs" } }
}

test "a proposal is its author's, until a keeper answers it" {
  rule = "a proposal is its author's, until a keeper answers it"
  expect is_allowed(each("ann", keeper), db => db.proposals.remove("tabs"))
  expect broken_by("bo", db => db.proposals.remove("tabs")) == rule
  expect broken_by(each("bo", keeper), db => db.proposals.put("new", proposal_by("ann"))) == rule

  tabs = proposal_by("ann")
  declined = Proposal { ..tabs, refusal: "No." }
  expect is_allowed(keeper, db => db.proposals.put("tabs", declined))
  expect broken_by("ann", db => db.proposals.put(each("tabs", "new"), declined)) == rule
  edited = each(
    Proposal { ..tabs, author_id: keeper },
    Proposal { ..tabs, place: :every_kind },
    Proposal { ..tabs, wording: Wording { name: "Rude" } },
  )
  expect broken_by(each("ann", keeper), db => db.proposals.put("tabs", edited)) == rule
}

fn wrens(kind_id: Str, abilities: List<Text>) -> Component {
  Component { ..picker_by("wren"), kind_id, details: Details { name: "Sample", abilities } }
}

test "whatever is ticked is on the common list for its kind" {
  rule = "whatever is ticked is on the common list for its kind"
  expect is_allowed("ann", db => db.components.put("new", wrens("slider", ["ranges", "steps"])))
  odd: List<Text> = ["ranges", each("unlisted", "steps")]
  expect broken_by("ann", db => db.components.put(each("new", "trip"), wrens("picker", odd)))
    == rule
  expect broken_by(keeper, db => db.versions.put(("picker", 2), version_with(odd))) == rule
  expect broken_by("ann", db => db.components.put("new", wrens("unlisted", ["ranges"]))) == rule
  expect broken_by(keeper, db => db.versions.put(("unlisted", 1), version_with(["ranges"]))) == rule
}

test "a stated need is on the common list for its kind" {
  rule = "a stated need is on the common list for its kind"
  expect is_allowed("ann", db => db.set_stated("wren", "slider", ["ranges", "steps"]))
  odd: List<Text> = ["ranges", each("unlisted", "steps")]
  expect broken_by("ann", db => db.set_stated("wren", "picker", odd)) == rule
  expect broken_by("ann", db => db.set_stated("wren", "unlisted", ["ranges"])) == rule
}

test "a component or a version has at least one ability" {
  rule = "a component or a version has at least one ability"
  expect broken_by("ann", db => db.components.put(each("new", "trip"), wrens("picker", []))) == rule
  expect broken_by(keeper, db => db.versions.put(("picker", 2), version_with([]))) == rule
}

test "a component or an ability keeps its kind" {
  rule = "a component or an ability keeps its kind"
  expect is_allowed("ann", db => db.components.put("trip", wrens("picker", ["time"])))
  expect broken_by("ann", db => db.components.put("trip", wrens("slider", ["ranges"]))) == rule
  expect broken_by(keeper, db => db.abilities.put(each("ranges", "time"), ability_of("slider")))
    == rule
  expect broken_by(keeper, db => db.abilities.put("time", ability_of(none))) == rule
}

test "one account can't fill the register" {
  rule = "one account can't fill the register"
  is_over = each(false, true)
  (extra, expected) = if is_over { (1, some(Text(rule))) } else { (0, none) }

  // Wren has a component already, and Ann a proposal.
  expect broken_by("ann", db => {
    for i in 0..99 + extra { db.components.put("{i}", picker_by("wren")) }
  }) == expected

  expect broken_by("ann", db => {
    for i in 0..49 + extra { db.proposals.put("{i}", proposal_by("ann")) }
  }) == expected

  var before = sample_state()
  for i in 0..9 + extra {
    before.removals.put(("wren", "{i}"), Private("wren", removal_of("{i}")))
  }

  expect broken_from(before, "ann", db => put_away(edit db, "trip")) == expected

  closed = Team { ..team_named("Jay"), is_archived: true, founder_id: "ed" }
  for i in 0..19 + extra { before.teams.put("{i}", closed) }
  expect broken_from(before, "ed", db => start_jay(edit db, founder_id: "ed")) == expected

  // Nobody gets round that by naming another founder.
  expect broken_by("ed", db => start_jay(edit db, founder_id: each("", "bo"))) == rule
  expect broken_by("ann", db => {
    _ = db.teams.update("wren", team => { team.founder_id = "bo" })
  }) == rule
}

fn start_jay(edit db: State, founder_id: Str) {
  db.teams.put("jay", Team { ..team_named("Jay"), founder_id })
  db.memberships.put("ed", newest_in("jay"))
}

test "a team takes no name that looks like another's" {
  rule = "a team takes no name that looks like another's"
  expect broken_by("ann", db => db.teams.put("wren", team_named("Ot\u{200b}ter"))) == rule
  expect is_allowed("ann", db => db.teams.put("wren", team_named(each("WREN", "Moth", "Ot ter"))))

  // Two teams that already look alike can go on working, but a third can't be restored beside them.
  var before = sample_state()
  before.teams.put("otter", team_named("wren\u{200b}"))
  before.teams.put("moth", Team { ..team_named("\u{200b}wren"), is_archived: true })
  expect broken_from(before, "ann", db => {
    _ = db.teams.update("wren", team => { team.profile.project = "Birds" })
  }) is none

  expect broken_from(before, keeper, db => set_archived(edit db, "moth", false)) == rule
}

test "a new name has something visible in it" {
  rule = "a new name has something visible in it"
  blank: Name = "\u{ad}"
  wording = Wording { name: blank }
  expect broken_by("ann", db => db.names.put("ann", "\u{ad}")) == rule
  expect broken_by(keeper, db => db.kinds.put(each("new", "dialog"), Kind { wording })) == rule
  expect broken_by(keeper, db => db.abilities.put(each("new", "dark"), Ability {
    wording,
    kind_id: none,
  })) == rule

  expect broken_by("ann", db => db.proposals.put("new", Proposal { ..proposal_by("ann"), wording }))
    == rule
  expect broken_by("ann", db => db.teams.put("wren", team_named(blank))) == rule
  expect broken_by("ann", db => {
    _ = db.components.update("trip", it => { it.details.name = blank })
  }) == rule

  var unnamed = picker_by("wren")
  unnamed.details.name = blank
  expect broken_by("ann", db => db.components.put("new", unnamed)) == rule
}

test "a kind's latest version is its own with the highest number" {
  var db = State {}
  for number in 1..=12 {
    db.versions.insert(("picker", number), version_with(["ranges"]))
  }

  db.versions.insert(("pick", 1), version_with(["ranges"]))
  expect ["pic", "pick", "picker", "pickers"].map(id => db.latest_number(id)) == [0, 1, 12, 0]
}
