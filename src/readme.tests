// The example in README.md, step by step.
import test_tabs { BrowserTab, css, open_tab }
import server/scenarios
import ./main { play }
import ./testing/accounts { join_by_form, sign_in_by_form }
import ./testing/screens { lost, own_verdict }

with scenarios, test_tabs

fn sign_out(tab: BrowserTab) {
  tab.click("Account menu")
  tab.click("Sign out")
}

fn take_part(tab: BrowserTab, name: Str, team: Str, component: Str, abilities: [Str]) {
  join_by_form(tab, name)
  for label in ["Find your team", "Start a team"] { tab.click(label) }
  tab.type("Team name", team)
  for label in ["Start", "Register a component", "Date picker"] { tab.click(label) }
  for ability in abilities { tab.click(ability) }
  tab.type("Name", component)
  tab.click("Register")
  sign_out(tab)
}

test "the README's example goes from an empty server to a team's switch" {
  play(() => {
    tab = open_tab("/")
    take_part(tab, "ann", "Wren", "Trip dates", ["Date ranges", "Time of day"])
    take_part(tab, "bo", "Otter", "Booking", ["Date ranges"])
    take_part(tab, "cy", "Moth", "Term dates", ["Date ranges", "Dark mode"])

    sign_in_by_form(tab, "admin", "a-password")
    tab.click("Date picker")
    expect tab.is_visible("Suggested shared version")
    expect tab.texts(css(".shared-version .chips li")) == ["Date ranges"]
    tab.click("Shape version 1")
    expect tab.is_visible("1 of 3 teams could switch")
    tab.click("Dark mode")
    expect tab.is_visible("2 of 3 teams could switch")
    tab.click("Publish version 1")
    sign_out(tab)

    sign_in_by_form(tab, "ann", "a-password")
    tab.click("Date picker")
    expect own_verdict(tab) == "Missing needs" and tab.is_visible("You'd lose, and need")
    expect lost(tab) == ["Time of day"]
    tab.click("We can do without Time of day")
    expect own_verdict(tab) == "Ready to switch"
    tab.click("We've switched to version 1")
    expect own_verdict(tab) == "Switched"
    tab.click("Library")
    expect tab.is_visible("1 switched · 2 ready · 0 staying · 0 missing needs")
  })
}
