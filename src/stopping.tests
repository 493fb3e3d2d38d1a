// Presses that are stopped once, because something has changed since the person looked.
import test_tabs { BrowserTab, css }
import server/scenarios { TestClient, becomes_true, wait }
import ./account { sign_in_by_form, signed_in }
import ./catalog { keeper }
import ./main { play }
import ./people { invited }
import ./survey { studio }
import ./switching { declaring, kind_tab, standing_of }
import ./teams { new_team, TestTeam }
import ./versions { publish_as }

with scenarios, test_tabs

const notes = "Notes for the teams (optional)"

// ## Signing in again

// They change their password on another device, which is returned.
fn end_session(name: Str, tab: BrowserTab) -> TestClient {
  device = signed_in(name)
  reply = device.post_call(Server.account.change_password("a-password", "a-password"))
  expect becomes_true(15s, () => tab.is_visible("Your session has ended."))
  device.with_login(reply)
}

fn sign_in_again(name: Str, tab: BrowserTab) {
  sign_in_by_form(tab, name, "a-password")
  expect not tab.is_visible("Your session has ended.")
}

fn version_count(client: TestClient, kind_id: Str) -> Int {
  client.send(Server.survey.get(kind_id)).versions.size
}

type Meanwhile = nothing | published | stated

test "a keeper who signs in again is stopped once if a version or a need is new" {
  play(() => {
    (world, kim) = (studio(), keeper())
    tab = world.open(invited("bo", :keeper).0)
    tab.click("Shape version 1")
    tab.type(notes, "Ranges first.")
    _ = end_session("bo", tab)
    meanwhile = each(Meanwhile.all)
    match meanwhile {
      :nothing => {}
      :published => publish_as(kim, ["Date ranges", "Dark mode"])
      :stated => world.moth.need("Quick presets")
    }

    sign_in_again("bo", tab)
    count = version_count(kim, world.kind_id)
    if meanwhile is not :nothing {
      tab.click("Publish version {count + 1}")
      expect version_count(kim, world.kind_id) == count
      expect tab.has_text(css("form"), "have changed") and tab.value(notes) == "Ranges first."
    }

    tab.click("Publish version {count + 1}")
    expect version_count(kim, world.kind_id) == count + 1 and tab.is_visible("Ranges first.")
  })
}

test "a team that signs in again isn't moved at once to a version that's newer than it saw" {
  play(() => {
    (elk, kim) = (new_team("Elk"), keeper())
    publish_as(kim, ["Date ranges"])
    elk.student.send(declaring(elk))
    publish_as(kim, ["Date ranges", "Dark mode"])
    tab = kind_tab(elk.student)
    expect tab.is_visible("We've switched to version 2")
    elsewhere = TestTeam { id: elk.id, student: end_session("elk", tab) }
    publish_as(kim, ["Date ranges", "Time of day"])

    sign_in_again("elk", tab)
    for number in [1, 3] {
      tab.click("We've switched to version 3")
      expect standing_of(elsewhere).switch?.number == number
    }
  })
}
