import ./needs { Build }

const wren = Stake {
  team_id: "wren",
  builds: [
    Build { abilities: ["ranges", "time", "dark"], spare: ["time", "dark"] },
    Build { abilities: ["time", "dark", "ranges"], spare: ["dark"] },
  ],
}

test "a team's components are taken together" {
  expect compare(wren, ["ranges", "touch"])
    == Fit { kept: ["ranges"], missing: ["time"], given_up: ["dark"], gained: ["touch"] }
  expect compare(wren, [])
    == Fit { kept: [], missing: ["ranges", "time"], given_up: ["dark"], gained: [] }
}

test "what a team has from the version that it uses is kept or lost, and never gained" {
  switched = Stake { ..wren, used: Shared { number: 1, abilities: ["ranges", "touch", "typed"] } }
  expect compare(switched, ["ranges", "touch", "keys"]) == Fit {
    kept: ["ranges", "touch"],
    missing: ["time"],
    given_up: ["dark", "typed"],
    gained: ["keys"],
  }
}

test "a team stays on an older version only while that alone has all that it needs" {
  (enough, too_little): (List<Text>, List<Text>) = (["time", "ranges"], ["ranges", "dark"])
  (used, latest, expected) = each(
    (enough, too_little, Verdict.staying(1)),
    (too_little, too_little, Verdict.blocked),
    (too_little, enough, Verdict.ready),
    (enough, enough, Verdict.ready),
  )

  stake = Stake { ..wren, used: Shared { number: 1, abilities: used } }
  expect verdict(stake, Shared { number: 2, abilities: latest }) == expected
}
