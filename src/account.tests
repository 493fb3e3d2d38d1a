// Scenes get their users from `joined`, `signed_in` and `join_by_form`, and from people.tests.
import test_tabs { BrowserTab, open_tab }
import server/scenarios {
  Checkpoint, Reply, TestClient, anonymous, as_user, becomes_true, checkpoint, last_as_reply, start,
  wait,
}
import ./main { play }
import ./catalog { keeper }
import ./people
import ./reset

// `Server.FILE.NAME(…)` makes the call that the page would. A client's `send` sends it and returns
// the result, or fails as it would on the page. `post_call` returns the whole reply.
pub fn joined(name: Str) -> TestClient {
  since = checkpoint()
  _ = post_join(name, none)
  as_user(name).with_login(post_join(name, mailed_code(name, since)))
}

fn post_join(name: Str, code: Text?, domain: Str = "example.com") -> Reply {
  anonymous().post_call(Server.account.join(name, "{name}@{domain}", "a-password", code))
}

// Returns the code in the newest mail to them, which starts with that or with a link that ends in
// it.
pub fn mailed_code(name: Str, since: Checkpoint, domain: Str = "example.com") -> Text {
  to_them: Text = "MAIL {name.lower_ascii()}@{domain.lower_ascii()}"
  expect becomes_true(20s, () => not since.outgoing_calls(to_them).is_empty())
  line = copy last_as_reply(since.outgoing_calls(to_them)).body.lines()[0]
  Text(line.cut('#').1 else line)
}

// The settings in `play` add an admin, who is `signed_in("admin")`.
pub fn signed_in(name: Str) -> TestClient {
  signing_in = Server.account.sign_in("{name}@example.com", "a-password")
  as_user(name).with_login(anonymous().post_call(signing_in))
}

pub fn join_by_form(tab: BrowserTab, name: Str) {
  tab.click("Create an account")
  tab.type("Email", "{name}@example.com")
  tab.type("Name", name)
  tab.type("Password", "a-password")
  since = checkpoint()
  tab.click("Join")
  tab.type("Code", mailed_code(name, since))
  tab.click("Join")
}

pub fn sign_in_by_form(tab: BrowserTab, name: Str, password: Str) {
  tab.type("Email", "{name}@example.com")
  tab.type("Password", password)
  tab.click("Sign in")
}

test "a visitor joins by the form, and a sign-out clears every tab" with scenarios, test_tabs {
  play(() => {
    tab = open_tab("/")
    join_by_form(tab, "ann")
    expect tab.is_visible("Find your team")
    other = open_tab("/teams")
    other.click("Account menu")
    other.click("Sign out")
    expect tab.is_visible("Sign in") and not tab.is_visible("Find your team")
  })
}

test "signing in takes the right password, which its owner can change" with scenarios, test_tabs {
  play(() => {
    (_, tab) = (joined("ann"), open_tab("/"))
    sign_in_by_form(tab, "ann", "a-wrong-one")
    expect tab.is_visible("Those details don't match an account.")
    sign_in_by_form(tab, "ann", "a-password")
    tab.visit("/account")
    tab.type("Current password", "a-password")
    tab.type("New password", "another-password")
    tab.click("Change password")
    expect tab.is_visible("Your password has been changed.")
  })
}

test "nobody joins without the code that was mailed to their address" with scenarios {
  play(() => {
    since = checkpoint()
    _ = post_join("ann", none)
    expect post_join("bo", mailed_code("ann", since)).contains("That code is wrong")
    expect anonymous().send(Server.account.sign_in("bo@example.com", "a-password")) fails _
  })
}

// ## Who may join

const school = "JOIN_DOMAINS=school.example, alumni.example"
const no_plus = "Use an address with no “+” in it, or ask a keeper to invite you."

const not_school =
  "Use your address at school.example or alumni.example, or ask a keeper to invite you."

fn expect_joins(name: Str, domain: Str) {
  since = checkpoint()
  _ = post_join(name, none, domain: domain)
  expect post_join(name, mailed_code(name, since, domain: domain), domain: domain).status() == 200
  anonymous().send(Server.account.sign_in("{name}@{domain}", "a-password"))
}

fn expect_refused(email: Str, why: Str) {
  since = checkpoint()
  expect anonymous().send(Server.account.join("Cy", email, "a-password", none)) fails e
    and e.message == why
  wait(1m)
  expect since.outgoing_calls("MAIL").is_empty()
}

test "with JOIN_DOMAINS, only a plain address at exactly one of them can join" with scenarios {
  play(() => {
    start([school])
    expect_joins("ann", "school.example")
    expect_joins("bo", "ALUMNI.example")
    expect_refused("ann+1@school.example", no_plus)
    for email in [
      "cy@other.example",
      "cy@notschool.example",
      "cy@mail.school.example",
      "cy@school.example.org",
      "cy@school.example@other.example",
      "cy@other.example@school.example",
      "school.example",
    ] {
      expect_refused(email, not_school)
    }
  })
}

test "with JOIN_DOMAINS unset or empty, a plain address at any domain can join" with scenarios {
  play(() => {
    if each(false, true) { start(["JOIN_DOMAINS="]) }
    expect_joins("cy", "other.example")
    expect_refused("cy+1@other.example", no_plus)
  })
}

test "a keeper invites an address that couldn't join by itself" with scenarios {
  play(() => {
    start([school])
    (kim, since) = (keeper(), checkpoint())
    kim.send(Server.people.invite("Guest", "guest+1@other.example", :student))
    code = mailed_code("guest+1", since, domain: "other.example")
    anonymous().send(Server.reset.set_password(code, "a-password"))
    anonymous().send(Server.account.sign_in("guest+1@other.example", "a-password"))
  })
}

test "a code that was mailed before JOIN_DOMAINS was set doesn't get round it" with scenarios {
  play(() => {
    since = checkpoint()
    _ = post_join("cy", none)
    code = mailed_code("cy", since)
    start([school])
    expect post_join("cy", code).text_at("message") == not_school
    expect anonymous().send(Server.account.sign_in("cy@example.com", "a-password")) fails _
  })
}

test "the form says why an address is refused, and takes another" with scenarios, test_tabs {
  play(() => {
    start([school])
    tab = open_tab("/")
    tab.click("Create an account")
    tab.type("Name", "Cy")
    tab.type("Password", "a-password")
    for (email, reply) in [
      ("cy+1@school.example", no_plus),
      ("cy@other.example", not_school),
      ("cy@school.example", "We've emailed you a code."),
    ] {
      tab.type("Email", email)
      tab.click("Join")
      expect tab.is_visible(reply)
    }
  })
}
