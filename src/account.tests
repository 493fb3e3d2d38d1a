import test_tabs { open_tab }
import server/scenarios { anonymous, checkpoint, start, wait }
import ./main { play }
import ./people
import ./reset
import ./testing/accounts { join_by_form, joined, keeper, mailed_code, post_join, sign_in_by_form }

test "a visitor joins by the form, and a sign-out clears every tab" with scenarios, test_tabs {
  play(() => {
    tab = open_tab("/")
    join_by_form(tab, "ann")
    expect tab.is_visible("Find your team")
    other = open_tab("/teams")
    other.click("Account menu")
    other.click("Sign out")
    expect tab.is_visible("Sign in") and not tab.is_visible("Find your team")
  })
}

test "signing in takes the right password, which its owner can change" with scenarios, test_tabs {
  play(() => {
    (_, tab) = (joined("ann"), open_tab("/"))
    sign_in_by_form(tab, "ann", "a-wrong-one")
    expect tab.is_visible("Those details don't match an account.")
    sign_in_by_form(tab, "ann", "a-password")
    tab.visit("/account")
    tab.type("Current password", "a-password")
    tab.type("New password", "another-password")
    tab.click("Change password")
    expect tab.is_visible("Your password has been changed.")
  })
}

test "nobody joins without the code that was mailed to their address" with scenarios {
  play(() => {
    since = checkpoint()
    _ = post_join("ann", none)
    expect post_join("bo", mailed_code("ann", since)).contains("That code is wrong")
    expect anonymous().send(Server.account.sign_in("bo@example.com", "a-password")) fails _
  })
}

// ## Who may join

const school = "JOIN_DOMAINS=school.example, alumni.example"
const no_plus = "Use an address with no “+” in it, or ask a keeper to invite you."

const not_school =
  "Use your address at school.example or alumni.example, or ask a keeper to invite you."

fn expect_joins(name: Str, domain: Str) {
  since = checkpoint()
  _ = post_join(name, none, domain: domain)
  expect post_join(name, mailed_code(name, since, domain: domain), domain: domain).status() == 200
  anonymous().send(Server.account.sign_in("{name}@{domain}", "a-password"))
}

fn expect_refused(email: Str, why: Str) {
  since = checkpoint()
  expect anonymous().send(Server.account.join("Cy", email, "a-password", none)) fails e
    and e.message == why
  wait(1m)
  expect since.outgoing_calls("MAIL").is_empty()
}

test "with JOIN_DOMAINS, only a plain address at exactly one of them can join" with scenarios {
  play(() => {
    start([school])
    expect_joins("ann", "school.example")
    expect_joins("bo", "ALUMNI.example")
    expect_refused("ann+1@school.example", no_plus)
    for email in [
      "cy@other.example",
      "cy@notschool.example",
      "cy@mail.school.example",
      "cy@school.example.org",
      "cy@school.example@other.example",
      "cy@other.example@school.example",
      "school.example",
    ] {
      expect_refused(email, not_school)
    }
  })
}

test "with JOIN_DOMAINS unset or empty, a plain address at any domain can join" with scenarios {
  play(() => {
    if each(false, true) { start(["JOIN_DOMAINS="]) }
    expect_joins("cy", "other.example")
    expect_refused("cy+1@other.example", no_plus)
  })
}

test "a keeper invites an address that couldn't join by itself" with scenarios {
  play(() => {
    start([school])
    (kim, since) = (keeper(), checkpoint())
    kim.send(Server.people.invite("Guest", "guest+1@other.example", :student))
    code = mailed_code("guest+1", since, domain: "other.example")
    anonymous().send(Server.reset.set_password(code, "a-password"))
    anonymous().send(Server.account.sign_in("guest+1@other.example", "a-password"))
  })
}

test "a code that was mailed before JOIN_DOMAINS was set doesn't get round it" with scenarios {
  play(() => {
    since = checkpoint()
    _ = post_join("cy", none)
    code = mailed_code("cy", since)
    start([school])
    expect post_join("cy", code).text_at("message") == not_school
    expect anonymous().send(Server.account.sign_in("cy@example.com", "a-password")) fails _
  })
}

test "the form says why an address is refused, and takes another" with scenarios, test_tabs {
  play(() => {
    start([school])
    tab = open_tab("/")
    tab.click("Create an account")
    tab.type("Name", "Cy")
    tab.type("Password", "a-password")
    for (email, reply) in [
      ("cy+1@school.example", no_plus),
      ("cy@other.example", not_school),
      ("cy@school.example", "We've emailed you a code."),
    ] {
      tab.type("Email", email)
      tab.click("Join")
      expect tab.is_visible(reply)
    }
  })
}
