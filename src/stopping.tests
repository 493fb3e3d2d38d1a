// Presses that are stopped once, because something has changed since the person looked.
import calls { Edit }
import test_tabs { BrowserTab, css }
import server/scenarios { TestClient, becomes_true, wait }
import ./account { sign_in_by_form, signed_in }
import ./catalog { Catalog, entry_named, keeper, reword_as }
import ./components { chips, ComponentPage }
import ./main { play }
import ./membership { new_teammate }
import ./people { invited }
import ./state { Announcement, Details, Link, Name, Profile, Wording }
import ./survey { own_verdict, studio, Survey }
import ./switching { declaring, kind_tab, standing_of }
import ./teams
import ./teams { ListedTeam, new_team, TestTeam }
import ./versions { publish_as, publishing }

with scenarios, test_tabs

const notes = "Notes for the teams (optional)"

// The tab hears of nobody else's changes, but its own calls work.
fn fall_behind(tab: BrowserTab) {
  tab.set_network(:lost_request(1_000), only: "/_calls/live")
  tab.hide()
  tab.show()
}

// ## Signing in again

// They change their password on another device, which is returned. A tab that has never been
// clicked would just reload as a visitor's.
fn end_session(name: Str, tab: BrowserTab) -> TestClient {
  device = signed_in(name)
  reply = device.post_call(Server.account.change_password("a-password", "a-password"))
  expect becomes_true(15s, () => tab.is_visible("Your session has ended."))
  device.with_login(reply)
}

fn sign_in_again(name: Str, tab: BrowserTab) {
  sign_in_by_form(tab, name, "a-password")
  expect not tab.is_visible("Your session has ended.")
}

fn version_count(client: TestClient, kind_id: Str) -> Int {
  client.send(Server.survey.get(kind_id)).versions.size
}

type Meanwhile = nothing | published | stated

test "a keeper who signs in again is stopped once if a version or a need is new" {
  play(() => {
    (world, kim) = (studio(), keeper())
    tab = kind_tab(invited("bo", :keeper).0)
    tab.click("Shape version 1")
    tab.type(notes, "Ranges first.")
    _ = end_session("bo", tab)
    meanwhile = each(Meanwhile.all)
    match meanwhile {
      :nothing => {}
      :published => publish_as(kim, ["Date ranges", "Dark mode"])
      :stated => world.moth.need("Quick presets")
    }

    sign_in_again("bo", tab)
    count = version_count(kim, world.kind_id)
    if meanwhile is not :nothing {
      tab.click("Publish version {count + 1}")
      expect version_count(kim, world.kind_id) == count
      expect tab.has_text(css("form"), "have changed") and tab.value(notes) == "Ranges first."
    }

    tab.click("Publish version {count + 1}")
    expect version_count(kim, world.kind_id) == count + 1 and tab.is_visible("Ranges first.")
  })
}

test "a team that signs in again isn't moved at once to a version that's newer than it saw" {
  play(() => {
    (elk, kim) = (new_team("Elk"), keeper())
    publish_as(kim, ["Date ranges"])
    elk.student.send(declaring(elk))
    publish_as(kim, ["Date ranges", "Dark mode"])
    tab = elk.student.open_tab("/")
    tab.click("Date picker")
    expect tab.is_visible("We've switched to version 2")
    elsewhere = TestTeam { id: elk.id, student: end_session("elk", tab) }
    publish_as(kim, ["Date ranges", "Time of day"])

    sign_in_again("elk", tab)
    for number in [1, 3] {
      tab.click("We've switched to version 3")
      expect standing_of(elsewhere).switch?.number == number
    }
  })
}

test "a team's own change after signing in again doesn't stop its switch" {
  play(() => {
    wren = new_team("Wren")
    _ = wren.build("Trip dates", ["Date ranges"], spare: ["Dark mode"])
    publish_as(keeper(), ["Date ranges"])
    wren.need("Dark mode")
    tab = wren.student.open_tab("/")
    tab.click("Date picker")
    _ = end_session("wren", tab)
    sign_in_again("wren", tab)
    tab.click("We can do without Dark mode")
    tab.click("We've switched to version 1")
    expect own_verdict(tab) == "Switched"
  })
}

// Every press that's stopped once. Bo gets to it from the first screen by `steps`, and may type in
// a `field`. `asks` is any button that opens a confirmation, and `button` is how the label of the
// last one begins.
table Press        | steps: Str                                    | field: Str                       | asks: Str       | button: Str {
  publish          | "Date picker > Shape version 2 > Time of day" | "Notes for the teams (optional)" | ""              | "Publish version"
  switch           | "Date picker"                                 | ""                               | ""              | "We've switched"
  start_using      | "Slider"                                      | ""                               | ""              | "Start using"
  remove_component | "Components > Trip dates"                     | ""                               | "Remove"        | "Remove it"
  leave            | "My team"                                     | ""                               | "Leave team"    | "Leave"
  remove_entry     | "Abilities"                                   | ""                               | "Remove Dialog" | "Remove"
  edit_component   | "Components > Trip dates > Edit"              | "Notes (optional)"               | ""              | "Save"
  describe_team    | "My team > Edit details"                      | "What you're making"             | ""              | "Save"
  reword           | "Abilities > Reword Stacking"                 | "What it means"                  | ""              | "Save"
  amend            | "Date picker > Edit version 1's notes"        | "Notes for the teams (optional)" | ""              | "Save"
}

// Someone else changes what the press rests on, in a way that still allows it. `round` is 1 or 2.
fn change_under(press: Press, ann: TestTeam, kim: TestClient, round: Int) {
  (extra, name) = (["Typed entry", "Right to left"][round - 1], Name.of("Name {round}") else never)
  match press {
    :publish => ann.need(extra)
    :switch => publish_as(kim, ["Date ranges", extra])
    :start_using => kim.send(publishing(kim, [["Dark mode", "Two thumbs"][round - 1]], "Slider"))
    :remove_component | :edit_component => {
      id = copy kim.send(Server.components.list())[0].id
      saved = kim.send(Server.components.get(id)).component.details
      _ = ann.student.send(Server.components.update(id, Edit.of(saved, Details { ..saved, name })))
    }
    :leave => _ = new_teammate(ann, "mate{round}")
    :remove_entry => reword_as(kim, "Dialog", Wording { name: "Dialog", description: extra })
    :describe_team => {
      saved = kim.send(Server.teams.get(ann.id)).profile
      _ = ann.student.send(Server.teams.describe(ann.id, Edit.of(saved, Profile { name })))
    }
    :reword => reword_as(kim, ["Stacking", "Name 1"][round - 1], Wording {
      name,
      description: "One dialog can open another.",
    })
    :amend => {
      kind_id = entry_named(kim, "Date picker").id
      saved = copy kim.send(Server.survey.get(kind_id)).versions[0].announcement
      link = Link.of("https://example.com/{round}") else never
      _ = kim.send(Server.versions.amend(kind_id, 1, Edit.of(saved, Announcement { link })))
    }
  }
}

// All that any of those presses could save.
data Register {
  common: Catalog,
  surveys: List<Survey>,
  teams: List<ListedTeam>,
  components: List<ComponentPage>,
}

fn register(kim: TestClient) -> Register {
  common = kim.send(Server.catalog.list())
  Register {
    common,
    surveys: ["Date picker", "Slider"].map(
      it => kim.send(Server.survey.get(entry_named(kim, it).id))
    ),
    teams: kim.send(Server.teams.list()),
    components: kim.send(Server.components.list())
      .map(it => kim.send(Server.components.get(it.id))),
  }
}

// When the change comes, and how Bo gets back in.
type Story =
  | no_change
  | before_it_ends
  | while_out
  | before_and_while_out
  | after_signing_in
  | under_a_confirmation
  | found_out_by_pressing
  | wrong_password_first
  | ends_twice
  | signs_in_another_tab

test "after signing in again, any press is stopped once if its grounds changed, and only then" {
  set_time_limit(5m)
  play(() => {
    (press, story) = (each(Press.all), each(Story.all))
    (kim, bo) = (keeper(), invited("bo", :keeper).0)
    wren = TestTeam { id: bo.send(Server.teams.start(Profile { name: "Wren" })), student: bo }
    ann = TestTeam { id: wren.id, student: new_teammate(wren, "ann") }
    _ = wren.build("Trip dates", ["Date ranges"])
    publish_as(kim, ["Date ranges", "Dark mode"])
    kim.send(publishing(kim, ["Steps"], "Slider"))

    tab = bo.open_tab("/")
    for step in press.steps.split_text(" > ") { tab.click(step) }
    if press.field != "" { tab.type(press.field, "Half a thought") }
    if story is :under_a_confirmation { ask(press, tab) }
    if story is :before_it_ends | :before_and_while_out {
      change_under(press, ann, kim, 1)
      wait(3s)
    }

    if story is :found_out_by_pressing {
      fall_behind(tab)
      signed_in("bo").send(Server.account.change_password("a-password", "a-password"))
      wait(1s)
      expect not tab.is_visible("Your session has ended.")
      ask(press, tab)
      finish(press, tab)
      tab.set_network(:ok)
    } else {
      _ = end_session("bo", tab)
    }

    if story is not :no_change | :before_it_ends | :after_signing_in {
      change_under(press, ann, kim, if story is :before_and_while_out { 2 } else { 1 })
    }

    if story is :wrong_password_first { sign_in_by_form(tab, "bo", "a-wrong-one") }
    if story is :signs_in_another_tab {
      sign_in_by_form(bo.open_tab("/"), "bo", "a-password")
    } else {
      sign_in_again("bo", tab)
    }

    if story is :after_signing_in { change_under(press, ann, kim, 1) }
    if story is :ends_twice {
      _ = end_session("bo", tab)
      sign_in_again("bo", tab)
    }

    wait(3s)
    before = register(kim)
    if story is not :under_a_confirmation { ask(press, tab) }
    finish(press, tab)
    if story is not :no_change {
      expect register(kim) == before and tab.screen().contains("changed")
      if press.field != "" { expect tab.value(press.field) == "Half a thought" }
      ask(press, tab)
      finish(press, tab)
    }

    expect register(kim) != before
  })
}

fn ask(press: Press, tab: BrowserTab) {
  if press.asks != "" { tab.click(press.asks) }
}

fn finish(press: Press, tab: BrowserTab) {
  labels = tab.texts(css("button")).filter(it => it.starts_with(press.button))
  tab.click(labels.last() else panic("the button is there"))
}

// ## Rewording

test "a form is stopped once if an ability that it has ticked is reworded" {
  play(() => {
    (kim, wren) = (keeper(), new_team("Wren"))
    tab = wren.student.open_tab("/register")
    tab.click("Date picker")
    tab.type("Name", "Trip dates")
    tab.click("Quick presets")
    reword_as(kim, "Quick presets", Wording { name: "Confetti" })
    wait(each(0s, 3s))

    tab.click("Register")
    expect kim.send(Server.components.list()).is_empty()
    expect tab.texts(css(".form-error")) == [
      "Nothing was saved, because an ability has been reworded since you opened this. It now reads “Confetti”. Check it, and try again.",
    ]
    expect tab.value("Name") == "Trip dates" and tab.is_checked("Confetti")
    tab.click("Register")
    expect tab.texts(chips("Needed")) == ["Confetti"]
  })
}
