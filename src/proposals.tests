import calls { Seen }
import test_tabs { css }
import server/scenarios { becomes_true }
import ./main { play }
import ./state { Name }
import ./testing/accounts { joined, keeper }
import ./testing/common_list { entry_named, kind_id_of, proposed, removing_entry }
import ./testing/test_teams { new_team }

with scenarios

test "a student proposes an ability while registering, and ticks it once it's accepted"
    with test_tabs {
  play(() => {
    tab = new_team("Wren").student.open_tab("/register")
    tab.click("Slider")
    tab.type("Name", "Volume")
    tab.click("Steps")
    tab.click("Propose an ability for Slider")
    tab.type(css("dialog input[autofocus]"), "Haptics")
    tab.click("Propose")

    office = keeper().open_tab("/abilities")
    expect office.texts(css("nav .badge")) == ["1"]
    expect office.texts(css(".proposals li div")) == ["Haptics Slider · from wren"]
    office.click("Accept Haptics")
    expect office.count(css(".proposals, nav .badge")) == 0

    expect becomes_true(15s, () => tab.is_enabled("Haptics"))
    tab.click("Haptics")
    tab.click("Register")
    expect tab.texts(css(".chips li")) == ["Steps", "Haptics"]
  })
}

test "only its author reads why a proposal was declined" with test_tabs {
  play(() => {
    (ann, bo, kim) = (joined("ann"), joined("bo"), keeper())
    id = proposed(ann, "Calendar")
    expect bo.send(Server.proposals.list()).size == 1
    office = kim.open_tab("/abilities")
    office.click("Decline Calendar")
    office.type("Tell ann why", "Use Date picker.")
    office.click("Decline")
    expect bo.send(Server.proposals.list()).is_empty() and office.count(css("nav .badge")) == 0
    expect kim.send(Server.proposals.accept(id)) fails e
      and e.message.contains("already been answered")

    tab = ann.open_tab("/abilities")
    expect tab.is_visible("A keeper declined this. Use Date picker.")
    tab.click("Dismiss Calendar")
    expect not tab.is_visible("Proposed")
  })
}

test "a student can't answer a proposal, or withdraw someone else's" {
  play(() => {
    (ann, bo) = (joined("ann"), joined("bo"))
    id = proposed(ann, "Tabs")
    expect ann.send(Server.proposals.accept(id)) fails e and e.kind is :forbidden
    expect bo.send(Server.proposals.decline(id, "No.")) fails e and e.kind is :forbidden
    expect bo.send(Server.proposals.withdraw(id)) fails e and e.kind is :not_found
  })
}

test "a proposal can't put a name on the list twice, or an ability under a kind that has gone" {
  play(() => {
    (ann, kim) = (joined("ann"), keeper())
    slider = entry_named(ann, "Slider")
    (tabs, haptics) = (proposed(ann, "Tabs"), proposed(ann, "Haptics", :one_kind(slider.id)))
    expect proposed(ann, each("tabs", "slider")) fails e and e.kind is :invalid

    kim.send(Server.catalog.add(:kinds, Wording { name: "Tabs" }))
    expect kim.send(Server.proposals.accept(tabs)) fails e
      and e.message == "“Tabs” is already on the list."
    kim.send(Server.catalog.remove(Seen.of(slider)))
    expect kim.send(Server.proposals.accept(haptics)) fails e and e.kind is :not_found
    kim.send(Server.proposals.decline(haptics, ""))
  })
}

test "a proposal is still listed when every kind has been removed" with test_tabs {
  play(() => {
    (ann, kim) = (joined("ann"), keeper())
    _ = proposed(ann, "Haptics", :one_kind(kind_id_of(ann, "Slider")))
    for kind in ["Date picker", "Dropdown", "Data table", "Dialog", "File upload", "Slider"] {
      kim.send(removing_entry(kim, kind))
    }

    tab = ann.open_tab("/abilities")
    expect tab.texts(css("article h2")) == ["Every kind"]
    expect tab.texts(css(".proposals li div"))
      == ["Haptics A kind that has been removed · from ann"]
    tab.click("Library")
    expect tab.is_visible("There are no kinds of component on the common list.")
  })
}

test "one person has up to 50 proposals, counting those that were declined and not dismissed" {
  play(() => {
    ann = joined("ann")
    first = proposed(ann, "Tabs")
    keeper().send(Server.proposals.decline(first, "No."))
    for i in 1..50 {
      name = Name.of("Idea {i}") else panic("that's short enough")
      ann.send(Server.proposals.propose(:kinds, Wording { name }))
    }

    expect proposed(ann, "Cards") fails e
      and e.message == "You can have up to 50 proposals. Withdraw or dismiss one first."
    _ = proposed(joined("bo"), "Maps")
    ann.send(Server.proposals.withdraw(first))
    _ = proposed(ann, "Cards")
  })
}
