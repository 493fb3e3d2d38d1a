fn needing(team_id: Str) -> Build { Build { team_id, abilities: ["ranges"] } }
fn sparing(team_id: Str) -> Build { Build { ..needing(team_id), spare: ["ranges"] } }

test "it takes three different teams, in any order" {
  expect not is_suggested([], "ranges")
  expect not is_suggested(["wren", "otter", "wren", "wren"].map(needing), "ranges")
  three = ["wren", "otter", "wren", "moth"].map(needing)
  expect is_suggested(three, "ranges") and not is_suggested(three, "time")
}

test "a team that can do without an ability isn't counted, unless another of its components needs it" {
  builds = [needing("wren"), needing("otter"), sparing("moth")].list()
  expect not is_suggested(builds, "ranges") and use_by(builds, "moth", "ranges") is :spare

  more = builds + [needing("moth")]
  expect is_suggested(more, "ranges") and use_by(more, "moth", "ranges") is :needed
  expect use_by(more, "moth", "time") is :absent and use_by(more, "jay", "ranges") is :absent
}
