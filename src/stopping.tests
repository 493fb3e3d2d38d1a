// Presses that are stopped once, because something has changed since the person looked.
import calls { Edit }
import test_tabs { BrowserTab, css, open_tab }
import server/scenarios { TestClient, becomes_true, wait }
import ./account
import ./catalog { Catalog }
import ./components { ComponentPage }
import ./main { play }
import ./state { Announcement, Details, Link, Name, Place, Profile, Wording }
import ./survey { Survey }
import ./teams { ListedTeam }
import ./testing/accounts { invited, keeper, sign_in_by_form, signed_in }
import ./testing/common_list { entry_named, ids_of, kind_id_of, reword_as }
import ./testing/library { needed_by, publish_as, publishing, survey_of, versions_of }
import ./testing/screens { chips, kind_tab, own_verdict }
import ./testing/test_teams {
  component_of, declaring, new_team, new_teammate, standing_of, studio, TestTeam, updating,
}
import ./testing/ways { bo_opens, half_typed, keeps_typing, version_notes, Way }
import ./versions

with scenarios, test_tabs

// The tab's own calls work, but it only hears of others' changes once a scene has waited.
fn fall_behind(tab: BrowserTab) {
  tab.set_network(:lost_request(1_000), only: "/_calls/live")
  tab.hide()
  tab.show()
}

// ## Signing in again

// They change their password on another device, which is returned. A tab that has never been
// clicked would just reload as a visitor's.
fn end_session(name: Str, tab: BrowserTab) -> TestClient {
  device = signed_in(name)
  reply = device.post_call(Server.account.change_password("a-password", "a-password"))
  expect becomes_true(15s, () => tab.is_visible("Your session has ended."))
  device.with_login(reply)
}

fn sign_in_again(name: Str, tab: BrowserTab) {
  sign_in_by_form(tab, name, "a-password")
  expect not tab.is_visible("Your session has ended.")
}

type Meanwhile = nothing | published | stated

test "a keeper who signs in again is stopped once if a version or a need is new" {
  play(() => {
    (world, kim) = (studio(), keeper())
    tab = kind_tab(invited("bo", :keeper))
    tab.click("Shape version 1")
    tab.type(version_notes, "Ranges first.")
    _ = end_session("bo", tab)
    meanwhile = each(Meanwhile.all)
    match meanwhile {
      :nothing => {}
      :published => publish_as(kim, ["Date ranges", "Dark mode"])
      :stated => world.moth.need("Quick presets")
    }

    sign_in_again("bo", tab)
    count = versions_of(kim).size
    if meanwhile is not :nothing {
      tab.click("Publish version {count + 1}")
      expect versions_of(kim).size == count
      expect tab.has_text(css("form"), "have changed")
        and tab.value(version_notes) == "Ranges first."
    }

    tab.click("Publish version {count + 1}")
    expect versions_of(kim).size == count + 1 and tab.is_visible("Ranges first.")
  })
}

test "a team that signs in again isn't moved at once to a version that's newer than it saw" {
  play(() => {
    (elk, kim) = (new_team("Elk"), keeper())
    publish_as(kim, ["Date ranges"])
    elk.student.send(declaring(elk))
    publish_as(kim, ["Date ranges", "Dark mode"])
    tab = elk.student.open_tab("/")
    tab.click("Date picker")
    expect tab.is_visible("We've switched to version 2")
    elsewhere = TestTeam { id: elk.id, student: end_session("elk", tab) }
    loses_ranges = each(false, true)
    publish_as(kim, [if loses_ranges { "Typed entry" } else { "Date ranges" }, "Time of day"])

    sign_in_again("elk", tab)
    for number in [1, 3] {
      tab.click("We've switched to version 3")
      if loses_ranges { tab.click("Switch") }
      expect standing_of(elsewhere).switch?.number == number
    }
  })
}

test "a yes to one version's losses doesn't move a team to another, or lose it more" {
  play(() => {
    (elk, kim) = (new_team("Elk"), keeper())
    publish_as(kim, ["Date ranges", "Time of day"])
    elk.student.send(declaring(elk))
    publish_as(kim, ["Date ranges"])
    ann = TestTeam { id: elk.id, student: new_teammate(elk, "ann") }
    tab = kind_tab(elk.student)
    tab.click("We've switched to version 2")
    is_signed_out = each(false, true)
    if is_signed_out { _ = end_session("elk", tab) }
    is_newer = each(false, true)
    if is_newer {
      publish_as(kim, ["Dark mode"])
    } else {
      _ = ann.build("Alarm", [], spare: ["Typed entry"])
    }

    if is_signed_out { sign_in_again("elk", tab) }
    wait(each(0s, 3s))

    tab.click("Switch")
    expect standing_of(ann).switch?.number == 1
    tab.click(css(".standing .primary"))
    expect tab.has_text(css("dialog"), if is_newer { "Date ranges" } else { "Typed entry" })
    tab.click("Switch")
    expect standing_of(ann).verdict is :switched
  })
}

test "a team's own change after signing in again doesn't stop its switch" {
  play(() => {
    wren = new_team("Wren")
    _ = wren.build("Trip dates", ["Date ranges"], spare: ["Dark mode"])
    publish_as(keeper(), ["Date ranges"])
    wren.need("Dark mode")
    tab = wren.student.open_tab("/")
    tab.click("Date picker")
    _ = end_session("wren", tab)
    sign_in_again("wren", tab)
    tab.click("We can do without Dark mode")
    tab.click("We've switched to version 1")
    expect own_verdict(tab) == "Switched"
  })
}

// Every press that's stopped once. Bo gets to it by its `way`, and may `tick` an ability there.
// `asks` is any button that opens a confirmation, and `button` is how the label of the last one
// begins.
table Press        | way: Way        | tick: Str?    | asks: Str?      | button: Str {
  publish          | :publish        | "Time of day" | none            | "Publish version"
  switch           | :picker         | none          | none            | "We've switched"
  start_using      | :slider         | none          | none            | "Start using"
  remove_component | :component      | none          | "Remove"        | "Remove it"
  leave            | :team           | none          | "Leave team"    | "Leave"
  remove_entry     | :common_list    | none          | "Remove Dialog" | "Remove"
  edit_component   | :edit_component | none          | none            | "Save"
  describe_team    | :edit_team      | none          | none            | "Save"
  reword           | :reword         | none          | none            | "Save"
  amend            | :latest_notes   | none          | none            | "Save"
}

// Someone else changes what the press rests on, in a way that still allows it. `round` is 1 or 2.
fn change_under(press: Press, ann: TestTeam, kim: TestClient, round: Int) {
  (extra, name) = (["Typed entry", "Right to left"][round - 1], Name.of("Name {round}") else never)
  match press {
    :publish => ann.need(extra)
    :switch => publish_as(kim, ["Date ranges", extra])
    :start_using => kim.send(publishing(kim, [["Dark mode", "Two thumbs"][round - 1]], "Slider"))
    :remove_component | :edit_component => {
      id = copy kim.send(Server.components.list())[0].id
      saved = component_of(kim, id).details
      _ = ann.student.send(updating(kim, id, saved, Details { ..saved, name }))
    }
    :leave => _ = new_teammate(ann, "mate{round}")
    :remove_entry => reword_as(kim, "Dialog", Wording { name: "Dialog", description: extra })
    :describe_team => {
      saved = kim.send(Server.teams.get(ann.id)).profile
      _ = ann.student.send(Server.teams.describe(ann.id, Edit.of(saved, Profile { name })))
    }
    :reword => reword_as(kim, ["Time of day", "Name 1"][round - 1], Wording {
      name,
      description: "Picks hours and minutes too.",
    })
    :amend => {
      saved = copy versions_of(kim)[0].announcement
      link = Link.of("https://example.com/{round}") else never
      _ = kim.send(Server.versions.amend(kind_id_of(kim), 2, Edit.of(saved, Announcement { link })))
    }
  }
}

// All that any of those presses could save.
data Register {
  common: Catalog,
  surveys: List<Survey>,
  teams: List<ListedTeam>,
  components: List<ComponentPage>,
}

fn register(kim: TestClient) -> Register {
  common = kim.send(Server.catalog.list())
  Register {
    common,
    surveys: ["Date picker", "Slider"].map(kind => survey_of(kim, kind)),
    teams: kim.send(Server.teams.list()),
    components: kim.send(Server.components.list())
      .map(it => kim.send(Server.components.get(it.id))),
  }
}

// When the change comes, and how Bo gets back in.
type Story =
  | no_change
  | before_it_ends
  | while_out
  | before_and_while_out
  | after_signing_in
  | under_a_confirmation
  | found_out_by_pressing
  | wrong_password_first
  | ends_twice
  | signs_in_another_tab

test "after signing in again, any press is stopped once if its grounds changed, and only then" {
  set_time_limit(5m)
  play(() => {
    (press, story) = (each(Press.all), each(Story.all))
    (kim, ann, tab) = bo_opens(press.way, press.tick)
    if story is :under_a_confirmation { ask(press, tab) }
    if story is :before_it_ends | :before_and_while_out {
      change_under(press, ann, kim, 1)
      wait(3s)
    }

    if story is :found_out_by_pressing {
      fall_behind(tab)
      signed_in("bo").send(Server.account.change_password("a-password", "a-password"))
      wait(1s)
      expect not tab.is_visible("Your session has ended.")
      ask(press, tab)
      finish(press, tab)
      tab.set_network(:ok)
    } else {
      _ = end_session("bo", tab)
    }

    if story is not :no_change | :before_it_ends | :after_signing_in {
      change_under(press, ann, kim, if story is :before_and_while_out { 2 } else { 1 })
    }

    if story is :wrong_password_first { sign_in_by_form(tab, "bo", "a-wrong-one") }
    if story is :signs_in_another_tab {
      sign_in_by_form(open_tab("/", browser: "bo"), "bo", "a-password")
    } else {
      sign_in_again("bo", tab)
    }

    if story is :after_signing_in { change_under(press, ann, kim, 1) }
    if story is :ends_twice {
      _ = end_session("bo", tab)
      sign_in_again("bo", tab)
    }

    wait(3s)
    before = register(kim)
    if story is not :under_a_confirmation { ask(press, tab) }
    finish(press, tab)
    if story is not :no_change {
      expect register(kim) == before and tab.screen().contains("changed")
      expect keeps_typing(tab, press.way)
      ask(press, tab)
      finish(press, tab)
    }

    expect register(kim) != before
  })
}

fn ask(press: Press, tab: BrowserTab) {
  if press.asks is some(button) { tab.click(button) }
}

fn finish(press: Press, tab: BrowserTab) {
  labels = tab.texts(css("button")).filter(it => it.starts_with(press.button))
  tab.click(labels.last() else panic("the button is there"))
}

// ## Rewording

test "a form is stopped once if an ability that it has ticked is reworded" {
  play(() => {
    (kim, wren) = (keeper(), new_team("Wren"))
    tab = wren.student.open_tab("/register")
    tab.click("Date picker")
    tab.type("Name", "Trip dates")
    tab.click("Quick presets")
    reword_as(kim, "Quick presets", Wording { name: "Confetti" })
    wait(each(0s, 3s))

    tab.click("Register")
    expect kim.send(Server.components.list()).is_empty()
    expect tab.texts(css(".form-error")) == [
      "Nothing was saved, because an ability has been reworded since you opened this. It now reads “Confetti”. Check it, and try again.",
    ]
    expect tab.value("Name") == "Trip dates" and tab.is_checked("Confetti")
    tab.click("Register")
    expect tab.texts(chips("Needed")) == ["Confetti"]
  })
}

test "a reworded ability stops no press once it's unticked" {
  play(() => {
    (kim, _, tab) = bo_opens(:register, tick: "Quick presets")
    tab.click("Dark mode")
    reword_as(kim, "Quick presets", Wording { name: "Confetti", description: "Pops." })
    wait(3s)
    if each(true, false) {
      tab.click("Register")
      expect tab.texts(css(".form-error")) == [
        "Nothing was saved, because an ability has been reworded since you opened this. It now reads “Confetti” (Pops.). Check it, and try again.",
      ]
    }

    tab.click("Confetti")
    tab.click("Register")
    expect tab.texts(css(".chips li")) == ["Dark mode"]
  })
}

// Every press that ticks, states or publishes an ability. Each is for Quick presets.
table Choosing   | way: Way        | tick: Str?      | button: Str {
  register       | :register       | "Quick presets" | "Register"
  edit_component | :edit_component | "Quick presets" | "Save"
  publish        | :publish        | "Quick presets" | "Publish version 3"
  need           | :picker         | none            | "We need it"
}

type Rewording = name | description | put_back | another_ability

// How the screen learns of the rewording, and what else has happened by then.
type Setting = live | behind | signed_out | live_with_other_change | behind_with_other_change

test "nobody ticks, states or publishes an ability in words that have changed since they looked" {
  set_time_limit(5m)
  play(() => {
    (press, rewording, setting) = (each(Choosing.all), each(Rewording.all), each(Setting.all))
    (kim, ann, tab) = bo_opens(press.way, press.tick)
    is_behind = setting is :behind | :behind_with_other_change
    if is_behind { fall_behind(tab) }
    if setting is :signed_out { _ = end_session("bo", tab) }

    first = entry_named(kim, "Quick presets").wording
    wording = match rewording {
      :name => Wording { ..first, name: "Confetti" }
      :description => Wording { ..first, description: "Throws confetti." }
      :put_back | :another_ability => copy first
    }

    reword_as(
      kim,
      if rewording is :another_ability { "Typed entry" } else { "Quick presets" },
      Wording { name: "Streamers" },
    )
    if not is_behind { wait(3s) }
    if rewording is not :another_ability { reword_as(kim, "Streamers", wording) }
    has_other_change = setting is :live_with_other_change | :behind_with_other_change
      and press is :edit_component | :publish
    if has_other_change {
      change_under(if press is :publish { :publish } else { :edit_component }, ann, kim, 2)
    }

    if setting is :signed_out { sign_in_again("bo", tab) }
    if not is_behind { wait(3s) }

    // Words that were put back count only if the screen showed the others.
    is_reworded = rewording is :name | :description
      or (rewording is :put_back and setting is :live | :live_with_other_change)
    before = register(kim)
    expect tab.is_visible("Confetti") == (rewording is :name and not is_behind)
    choose(press, tab, if is_behind { first.name } else { wording.name })
    if is_reworded or has_other_change {
      expect register(kim) == before
      expect tab.screen().contains("“{wording.name}” ({wording.description})") == is_reworded
      expect tab.has_text(css(".toasts"), "Also, an ability") == (is_reworded and has_other_change)
      expect keeps_typing(tab, press.way)
      if press.tick is not none { expect tab.is_checked(wording.name) }
      choose(press, tab, wording.name)
    }

    id = entry_named(kim, wording.name).id
    expect kim.send(Server.catalog.fixed_abilities()).any(it => it.id == id)
  })
}

fn choose(press: Choosing, tab: BrowserTab, name: Str) {
  if press is :need { tab.click("{name}: {press.button}") } else { tab.click(press.button) }
}

test "a stop names each reworded ability that's ticked, and one that's ticked later stops it again" {
  play(() => {
    (kim, _, tab) = bo_opens(:register, tick: "Quick presets")
    picker = Place.one_kind(kind_id_of(kim))
    kim.send(Server.catalog.add(picker, Wording { name: "Week numbers" }))
    expect becomes_true(15s, () => tab.is_visible("Week numbers"))
    tab.click("Week numbers")
    reword_as(kim, "Quick presets", Wording { name: "Confetti" })
    reword_as(kim, "Week numbers", Wording { name: "Bunting" })
    reword_as(kim, "Typed entry", Wording { name: "Streamers" })
    wait(3s)

    tab.click("Register")
    expect tab.has_text(css(".form-error"), "They now read “Confetti” and “Bunting”.")
    tab.click("Streamers")
    tab.click("Register")
    expect tab.has_text(css(".form-error"), "It now reads “Streamers”.")
    reword_as(kim, "Confetti", Wording { name: "Glitter" })
    tab.click("Register")
    expect tab.has_text(css(".form-error"), "It now reads “Glitter”.")
    tab.click("Register")
    expect tab.texts(chips("Needed")) == ["Streamers", "Glitter", "Bunting"]
  })
}

test "among its losses too, a team is stopped from needing what's reworded, but not from doing without" {
  play(() => {
    (kim, ann, tab) = bo_opens(:picker)
    reword_as(kim, "Quick presets", Wording { name: "Confetti" })
    reword_as(kim, "Typed entry", Wording { name: "Streamers" })
    _ = ann.build("Party", ["Streamers"], spare: ["Confetti"])
    wait(3s)
    tab.click("We can do without Streamers")
    expect needed_by(kim, "Streamers") == 0
    for count in [0, 1] {
      tab.click("We need Confetti")
      expect needed_by(kim, "Confetti") == count
    }
  })
}

test "a teammate's tick of a reworded ability doesn't stop someone's note a second time" {
  play(() => {
    (kim, ann, tab) = bo_opens(:edit_component)
    is_behind = each(false, true)
    if is_behind { fall_behind(tab) }
    reword_as(kim, "Quick presets", Wording { name: "Confetti" })
    id = copy kim.send(Server.components.list())[0].id
    saved = component_of(kim, id).details
    ticked = Details { ..saved, abilities: ids_of(kim, ["Date ranges", "Confetti"]) }
    _ = ann.student.send(updating(kim, id, saved, ticked))
    if not is_behind { wait(3s) }
    for _ in 0..2 { tab.click("Save") }
    expect tab.is_visible(half_typed) and tab.texts(chips("Needed")) == ["Date ranges", "Confetti"]
  })
}
