test "a team's components are taken together, and another team's are left out" {
  builds = [
    Build { team_id: "wren", abilities: ["ranges", "time", "dark"], spare: ["time", "dark"] },
    Build { team_id: "otter", abilities: ["typed", "touch"] },
    Build { team_id: "wren", abilities: ["time", "dark", "ranges"], spare: ["dark"] },
  ]

  expect compare(builds, "wren", ["ranges", "touch"])
    == Fit { kept: ["ranges"], missing: ["time"], given_up: ["dark"], gained: ["touch"] }
  expect compare(builds, "wren", [])
    == Fit { kept: [], missing: ["ranges", "time"], given_up: ["dark"], gained: [] }
}
