// `replay --tie` and `ties`, through the real main.
import server/scenarios { run_command }
import ./helpers { bid }
import ./main { prints, refused, season_with, with_tool }

fn three_ties() -> Text {
  season_with([
    [
      bid("Ada", 20, "Quarry", "Anvil"),
      bid("Ada", 10, "Nettles", "Acre"),
      bid("Ben", 10, "Nettles", "Bale"),
      bid("Ben", 5, "Thistle", "Bolt"),
      bid("Cleo", 5, "Thistle", "Cleat"),
    ],
    [bid("Ada", 15, "Oxbow", "Nettles")],
    [
      bid("Ada", 7, "Vetch", "Auger"),
      bid("Ben", 7, "Vetch", "Byre"),
      bid("Cleo", 9, "Yarrow", "Crane"),
    ],
  ])
}

test "turning the example's tie leaves out its second look" with scenarios {
  with_tool(() => {
    expect run_command("replay season.json --tie 1:10") == prints("three-weeks-turned.txt")
  })
}

test "a loss outside the turned tie has the places when its night began" with scenarios {
  with_tool(() => {
    expect run_command("replay - --tie 1:10 --manager Ben", input: three_ties())
      == prints("loss-outside-tie.txt")
  })
}

test "a tie that changes nothing still gets its report" with scenarios {
  with_tool(() => {
    expect run_command("replay - --tie 1:5", input: three_ties()).stdout
      .contains("Turning only tie 1:5 changes the result of 0 claims.")
    expect run_command("replay - --tie 1:5 --manager Cleo", input: three_ties())
      == prints("tie-changes-nothing.txt")
  })
}

test "a value of --tie that is malformed or names no tie is repeated" with scenarios {
  with_tool(() => {
    for value in ["1:20", "1:11", "4:10", "01:020"] {
      expect run_command("replay season.json --tie {value}")
        == refused("{value} isn't one of the season's ties")
    }

    for value in ["10", "0:10", "-1:10", "-x", "1:10:2", "1:$10", "1:99999999999999999999"] {
      expect run_command("replay season.json --tie {value}")
        == refused("--tie takes WEEK:AMOUNT, and not \"{value}\"")
    }
  })
}

test "a tie for different players is listed if it settles a later one" with scenarios {
  season = season_with([
    [
      bid("Ada", 20, "Quarry", "Anvil"),
      bid("Ada", 10, "Nettles", "Acre"),
      bid("Ben", 10, "Oxbow", "Bale"),
      bid("Cleo", 10, "Yarrow", "Croft"),
      bid("Cleo", 10, "Vetch"),
    ],
    [bid("Ada", 3, "Thistle", "Arden"), bid("Ben", 3, "Thistle", "Bolt")],
  ])

  with_tool(() => {
    expect run_command("ties -", input: season) == prints("ties-different-players.txt")
  })
}

test "the ties that change most come first" with scenarios {
  with_tool(() => {
    expect run_command("ties --seed 1") == prints("ties-seed-1.txt")
    expect run_command("replay --seed 1 --tie 7:0").stdout
      .contains("Turning only tie 7:0 changes the result of 12 claims.")
  })
}

test "one manager's ties keep the whole league's figures" with scenarios {
  with_tool(() => {
    expect run_command("ties --seed 4 --manager Ada") == prints("ties-seed-4-ada.txt")
  })
}

test "with no ties to list, there's no table" with scenarios {
  with_tool(() => {
    expect run_command("ties - --manager Cleo", input: three_ties())
      == prints("ties-none-listed.txt")
    expect run_command("ties -", input: `{"players":{},"teams":[],"weeks":[]}`).stdout
      .ends_with("\nListed: 0 of 0.\n")
  })
}
