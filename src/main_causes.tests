// The causes that reports give, through the real main: a short budget, a second look, a changed
// priority order, and then the other refusals.
import server/scenarios { run_command }
import ./helpers { bid }
import ./league { Bid }
import ./main { example, prints, season_with, with_tool }
import ./season { Season }

// The example's first week. Nettles goes to Ada in the old league, and to Ben in the new.
fn tie_for_nettles() -> List<Bid> { Season.read(example).weeks[0] }

// Vetch goes to Ada in the old league, and to Ben in the new. Nobody has room for a third kicker.
fn tie_for_vetch() -> List<Bid> {
  [bid("Ada", 20, "Quarry", "Anvil"), bid("Ada", 10, "Vetch"), bid("Ben", 10, "Vetch")]
}

test "a short budget isn't blamed on a tie that saved the manager money" with scenarios {
  with_tool(() => {
    expect run_command("replay --seed 1 --manager Femi") == prints("seed-1-femi.txt")
  })
}

test "a short budget follows from the costlier origin, or the later of equals" with scenarios {
  // The tie costs Ben $10. The second look costs him this bid, and saves him $18.
  (amount, file) = each((20, "costlier-tie.txt"), (28, "equal-costs.txt"))
  season = season_with([
    tie_for_nettles(),
    [
      bid("Ben", amount, "Oxbow", "Thistle"),
      bid("Ben", 19, "Thistle"),
      bid("Ben", 18, "Vetch", "Thistle"),
    ],
    [bid("Ben", 60, "Yarrow")],
  ])

  with_tool(() => {
    expect run_command("replay - --manager Ben", input: season) == prints(file)
  })
}

test "a second look isn't blamed if the old league had used up the drop" with scenarios {
  season = season_with(
    [
      tie_for_vetch(),
      [
        bid("Ben", 9, "Wren"),
        bid("Ben", 8, "Oxbow", "Wren"),
        bid("Ben", 7, "Nettles", "Wren"),
        bid("Cleo", 2, "Oxbow"),
        bid("Ben", 1, "Yarrow", "Vetch"),
      ],
    ],
    extra_kicker: "Wren",
  )

  with_tool(() => {
    expect run_command("replay -", input: season) == prints("drop-gone.txt")
  })
}

test "a second look isn't blamed if the old league couldn't pay for both wins" with scenarios {
  season =
    season_with([tie_for_nettles(), [bid("Ada", 70, "Oxbow", "Thistle"), bid("Ada", 1, "Thistle")]])

  with_tool(() => {
    expect run_command("replay - --manager Ada", input: season) == prints("too-poor-for-both.txt")
  })
}

test "a changed priority order isn't blamed on a claim that a fallback replaced" with scenarios {
  season = season_with([
    tie_for_nettles(),
    [
      bid("Cleo", 9, "Thistle"),
      bid("Cleo", 5, "Yarrow"),
      bid("Ada", 5, "Oxbow", "Nettles"),
      bid("Ada", 5, "Oxbow", "Acre"),
    ],
    [bid("Ada", 1, "Vetch"), bid("Cleo", 1, "Vetch")],
  ])

  with_tool(() => {
    expect run_command("replay -", input: season) == prints("fallback.txt")

    // The claim for Rufus Vetch is changed by tie 5:10, and not by 1:5.
    expect run_command("replay --seed 940 --manager Femi").stdout
      .contains("You were number 5.\n  why: In week 5, Femi bid $10 for Hollis Coldwell, and Cleo")
  })
}

test "a changed priority order isn't blamed on a wait that moved nobody" with scenarios {
  season = season_with(
    [
      tie_for_vetch() + [bid("Cleo", 1, "Thistle")],
      [bid("Ada", 5, "Yarrow", "Auger"), bid("Ada", 5, "Wren"), bid("Cleo", 5, "Oxbow")],
      [bid("Ada", 1, "Nettles"), bid("Cleo", 1, "Nettles")],
    ],
    extra_kicker: "Wren",
  )

  with_tool(() => {
    expect run_command("replay -", input: season) == prints("swapped-wins.txt")
  })
}

test "a claim for one's own player follows from the drop that freed him elsewhere" with scenarios {
  season = season_with([
    tie_for_nettles(),
    [bid("Ada", 15, "Oxbow", "Nettles")],
    [bid("Ben", 4, "Nettles")],
  ])

  with_tool(() => {
    expect run_command("replay -", input: season) == prints("already-owned.txt")
  })
}

test "a full roster follows from the win that took its last spot" with scenarios {
  season = season_with([
    tie_for_vetch(),
    [bid("Ben", 3, "Nettles"), bid("Ben", 2, "Oxbow"), bid("Ben", 1, "Thistle")],
  ])

  with_tool(() => {
    expect run_command("replay - --manager Ben", input: season) == prints("roster-full.txt")
  })
}

test "room at a position follows from the player who was missed" with scenarios {
  season = season_with([tie_for_vetch(), [bid("Ada", 4, "Wren")]], extra_kicker: "Wren")
  with_tool(() => {
    expect run_command("replay - --manager Ada", input: season) == prints("third-kicker.txt")
  })
}
