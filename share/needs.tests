const needing = Build { abilities: ["ranges"] }
const sparing = Build { abilities: ["ranges"], spare: ["ranges"] }

fn builder(team_id: Str) -> Stake { Stake { team_id, builds: [needing] } }

test "it takes three different teams, in any order" {
  expect not is_suggested([], "ranges")
  expect not is_suggested(["wren", "otter", "wren", "wren"].map(builder), "ranges")
  busy = Stake { team_id: "wren", builds: [needing, needing, needing] }
  expect not is_suggested([busy, builder("otter")], "ranges")
  three = ["wren", "otter", "wren", "moth"].map(builder)
  expect is_suggested(three, "ranges") and not is_suggested(three, "time")
}

test "a team that can do without an ability isn't counted, unless another of its components needs it" {
  others = ["wren", "otter"].map(builder)
  var moth = Stake { team_id: "moth", builds: [sparing] }
  expect not is_suggested(others + [copy moth], "ranges") and moth.use_of("ranges") is :spare

  moth.builds.push(needing)
  expect is_suggested(others + [copy moth], "ranges") and moth.use_of("ranges") is :needed
  expect moth.use_of("time") is :absent and Stake { team_id: "jay" }.use_of("ranges") is :absent
}
