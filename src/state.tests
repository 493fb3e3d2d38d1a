// These tests break each rule in rules.stet on purpose. The mutations never do, so nothing else
// would notice if a rule were weakened or removed.

const keeper = "kim"

// Ann and Amy are in Wren, Bo is in Otter, and Cy is in Moth, which is archived. Di has asked to
// join Wren.
fn sample_state() -> State {
  var sample = State { has_starter_list: true }
  sample.kinds.insert("picker", Kind { wording: Wording { name: "Date picker" } })
  sample.abilities.insert("ranges", Ability { wording: Wording { name: "Ranges" }, kind_id: none })
  for id in ["wren", "otter"] { sample.teams.insert(id, team_named(id)) }
  sample.teams.insert("moth", Team { ..team_named("moth"), is_archived: true })
  for (person, team_id) in [("ann", "wren"), ("amy", "wren"), ("bo", "otter"), ("cy", "moth")] {
    sample.memberships.insert(person, team_id)
  }

  sample.requests.insert("di", request_to("wren"))
  sample.components.insert("trip", picker_by("wren"))
  sample.versions.insert(("picker", 1), version_with(["ranges"]))
  sample.switches.insert(("picker", "moth"), switch_to(1))
  sample.proposals.insert("tabs", proposal_by("ann"))

  // Version 1 covers Wren, but not Otter.
  var alarm = picker_by("otter")
  alarm.details.abilities.push("time")
  sample.components.insert("alarm", alarm)
  sample
}

fn version_with(abilities: List<Text>) -> Version {
  Version {
    abilities,
    announcement: Announcement {},
    publisher_id: keeper,
    published_at: Moment.epoch(),
  }
}

fn picker_by(team_id: Str) -> Component {
  details = Details { name: "Picker", abilities: ["ranges"] }
  Component { team_id, kind_id: "picker", details, editor_id: "", edited_at: Moment.epoch() }
}

fn request_to(team_id: Str) -> Private<JoinRequest> { Private(team_id, JoinRequest { email: "" }) }

fn team_named(name: Name) -> Team { Team { profile: Profile { name } } }

fn set_archived(edit db: State, id: Str, is_archived: Bool) {
  _ = db.teams.update(id, team => { team.is_archived = is_archived })
}

fn is_allowed(user_id: Str, make_edit: fn(edit State)) -> Bool {
  before = sample_state()
  role = if user_id == keeper { Role.keeper } else { Role.student }
  var after = copy before, tx = saved_state.fake_tx(user_id, Moment.epoch(), role.rank())
  make_edit(edit after)
  saved_state.run_rules(before, after, edit tx)
  tx.broken_rule is none
}

test "only a keeper can set someone else's name" {
  expect is_allowed(each("ann", keeper), db => db.names.put("ann", "Ann"))
  expect not is_allowed("bo", db => db.names.put("ann", "Ann"))
}

test "only a keeper changes the common list" {
  tabs = Kind { wording: Wording { name: "Tabs" } }
  expect is_allowed(keeper, db => db.kinds.put("tabs", tabs))
  expect not is_allowed(each("ann", ""), db => db.kinds.put(each("tabs", "picker"), tabs))
  expect not is_allowed("ann", db => db.abilities.remove("ranges"))
  expect not is_allowed("ann", db => { db.has_starter_list = false })
}

test "only a team describes itself, and only a keeper restores one" {
  expect is_allowed("ann", db => db.teams.put("wren", team_named("Jay")))
  expect not is_allowed(each("bo", keeper), db => db.teams.put("wren", team_named("Jay")))
  expect not is_allowed("bo", db => set_archived(edit db, "wren", true))
  expect not is_allowed(each("bo", "ann"), db => db.teams.remove("wren"))
  expect is_allowed(keeper, db => set_archived(edit db, "moth", false))
  expect not is_allowed("cy", db => set_archived(edit db, "moth", false))
}

test "a team decides who is in it" {
  expect is_allowed(each("amy", "ann"), db => db.memberships.remove("amy"))
  expect not is_allowed(each("bo", keeper), db => db.memberships.remove("amy"))
  expect is_allowed("ann", db => db.memberships.put("di", "wren"))
  expect not is_allowed(each("di", "bo", keeper), db => db.memberships.put("di", "wren"))
  expect not is_allowed("ann", db => db.memberships.put(each("ed", "cy"), "wren"))
  expect not is_allowed("bo", db => db.memberships.put("di", "otter"))
}

test "nobody asks to join in someone else's name" {
  expect is_allowed("ed", db => db.requests.put("ed", request_to("wren")))
  expect not is_allowed("ann", db => db.requests.put("ed", request_to("wren")))
}

test "a team that everyone has left is archived" {
  expect not is_allowed("bo", db => db.memberships.remove("bo"))
  expect is_allowed("bo", db => {
    db.memberships.remove("bo")
    set_archived(edit db, "otter", true)
  })
}

test "only a team can change its components and its needs" {
  expect is_allowed("amy", db => db.components.remove("trip"))
  expect is_allowed("bo", db => db.components.put("new", picker_by("otter")))
  expect not is_allowed("cy", db => db.components.put("new", picker_by("moth")))
  expect not is_allowed("ann", db => db.components.put("trip", picker_by("otter")))
  outsider = each("bo", "di", "", keeper)
  expect not is_allowed(outsider, db => db.components.remove("trip"))
  expect not is_allowed(outsider, db => db.components.put("new", picker_by("wren")))
  expect not is_allowed(outsider, db => db.components.put("trip", picker_by("otter")))
}

test "nothing that's in use leaves the common list" {
  expect not is_allowed(keeper, db => db.kinds.remove("picker"))
  expect not is_allowed(keeper, db => db.abilities.remove("ranges"))
}

test "only a keeper publishes, and a published version keeps its abilities" {
  expect is_allowed(keeper, db => db.versions.put(("picker", 2), version_with([])))
  expect not is_allowed("ann", db => db.versions.put(("picker", 2), version_with([])))
  expect not is_allowed(keeper, db => db.versions.put(("picker", 1), version_with([])))
  expect not is_allowed(keeper, db => db.versions.put(("picker", 3), version_with([])))
  expect not is_allowed(keeper, db => db.versions.remove(("picker", 1)))
}

fn switch_to(number: Int) -> Switch {
  Switch { number, declarer_id: "", declared_at: Moment.epoch() }
}

test "only a team can declare that it has switched, and only when it's ready" {
  expect is_allowed("ann", db => db.switches.put(("picker", "wren"), switch_to(1)))
  expect not is_allowed(each("bo", keeper), db => db.switches.put(("picker", "wren"), switch_to(1)))
  expect not is_allowed(each("ann", keeper), db => db.switches.remove(("picker", "moth")))
  expect not is_allowed("ann", db => db.switches.put(("picker", "wren"), switch_to(each(0, 2))))
  expect not is_allowed("bo", db => db.switches.put(("picker", "otter"), switch_to(1)))
}

fn proposal_by(author_id: Str) -> Proposal {
  Proposal { author_id, place: :kinds, wording: Wording { name: "Tabs" } }
}

test "a proposal is its author's, until a keeper answers it" {
  expect is_allowed(each("ann", keeper), db => db.proposals.remove("tabs"))
  expect not is_allowed("bo", db => db.proposals.remove("tabs"))
  expect not is_allowed(each("bo", keeper), db => db.proposals.put("new", proposal_by("ann")))
}

test "whatever is ticked is on the common list" {
  var odd = picker_by("wren")
  odd.details.abilities.push("unlisted")
  expect not is_allowed("ann", db => db.components.put("new", odd))
  expect not is_allowed(keeper, db => db.versions.put(("picker", 2), version_with(["unlisted"])))
}

test "a kind's latest version is its own with the highest number" {
  var db = State {}
  for number in 1..=12 {
    db.versions.insert(("picker", number), version_with(["ranges"]))
  }

  db.versions.insert(("pick", 1), version_with(["ranges"]))
  expect ["pic", "pick", "picker", "pickers"].map(id => db.latest_number(id)) == [0, 1, 12, 0]
}
