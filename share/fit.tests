import ./needs { Build }

const wren = Stake {
  team_id: "wren",
  builds: [
    Build { abilities: ["ranges", "time", "dark"], spare: ["time", "dark"] },
    Build { abilities: ["time", "dark", "ranges"], spare: ["dark"] },
  ],
}

test "a team's components are taken together" {
  expect compare(wren, ["ranges", "touch"])
    == Fit { kept: ["ranges"], gained: ["touch"], lost: ["time"], given_up: ["dark"], not_had: [] }
  expect compare(wren, [])
    == Fit { kept: [], gained: [], lost: ["ranges", "time"], given_up: ["dark"], not_had: [] }
}

test "what a team has from the version that it uses is kept or lost, and never gained" {
  switched = Stake { ..wren, used: Shared { number: 1, abilities: ["ranges", "touch", "typed"] } }
  expect compare(switched, ["ranges", "touch", "keys"]) == Fit {
    kept: ["ranges", "touch"],
    gained: ["keys"],
    lost: ["time"],
    given_up: ["dark", "typed"],
    not_had: [],
  }
}

test "a stated need that's missing is a loss only if the team has it today" {
  stating = Stake {
    ..wren,
    stated: ["dark", "touch", "typed", "keys", "time"],
    used: Shared { number: 1, abilities: ["touch"] },
  }

  expect compare(stating, ["ranges", "keys"]) == Fit {
    kept: ["ranges"],
    gained: ["keys"],
    lost: ["time", "dark", "touch"],
    given_up: [],
    not_had: ["typed"],
  }
}

test "a team stays on an older version only while that alone has all that it needs" {
  (enough, too_little): (List<Text>, List<Text>) = (["time", "ranges"], ["ranges", "dark"])
  (used, latest, expected) = each(
    (enough, too_little, Verdict.staying(1)),
    (too_little, too_little, Verdict.blocked),
    (too_little, enough, Verdict.ready),
    (enough, enough, Verdict.ready),
  )

  stake = Stake { ..wren, used: Shared { number: 1, abilities: used } }
  expect verdict(stake, Shared { number: 2, abilities: latest }) == expected
}
