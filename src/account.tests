// Examples of an account's wording. sentences.tests checks whole accounts of drawn seasons.
import ./helpers { bid, one_line, positions, teams, tie_for_ames }
import ./league { Bid }
import ./season { Season }

// The manager's account, on one line.
fn account_of(manager: Str, take weeks: List<List<Bid>>) -> Text {
  compared = Comparison.of(Season(positions(), teams(), weeks))
  one_line(account(compared, manager))
}

test "a manager with no differences is told so" {
  expect account_of("Cy", [tie_for_ames()]).ends_with("- Every claim of yours ended the same way.")
  expect account_of("Cy", []).ends_with("- Every claim of yours ended the same way.")
}

test "a bid for an owned player names the owner" {
  weeks = [tie_for_ames(), [bid("Ada", 1, "RB Bell", "RB Ames")]]
  expect account_of("Cy", weeks + [[bid("Cy", 1, "RB Ames")]])
    .contains("old: Won. new: Lost. He was already on Ben's roster.")
  expect account_of("Ben", weeks + [[bid("Ben", 1, "RB Ames")]])
    .contains("old: Won. new: Lost. You already had him.")
}

test "a bid can lose to the same manager's other bid" {
  bids = [bid("Ada", 3, "RB Bell", "RB Ames"), bid("Ada", 2, "RB Bell")]
  expect account_of("Ada", [tie_for_ames(), bids])
    .contains("old: Lost. Another claim of yours had won him, for $3. new: Won.")
}

test "a later tie is explained by what changed the priority order" {
  kickers = [bid("Ada", 1, "K Eng", "K 1 of Ada"), bid("Ben", 1, "K Eng", "K 1 of Ben")]
  expect account_of("Ada", [tie_for_ames(), kickers])
    .contains("why: The priority order differed because of #2 (in week 1, Ben gains RB Ames).")

  no_contest = tie_for_ames()[..2] + [bid("Ben", 5, "RB Bell")]
  expect account_of("Ada", [no_contest, kickers]).contains(
    "why: In week 1, Ada bid $5 for RB Ames, and Ben bid the same for RB Bell, so the tie decided "
      + "who ended further back in the priority order."
  )
}

test "a second look names the win that let it through, and not just the latest" {
  // Eng lets both Fox and Bell through, and Fox is awarded first.
  bids = [
    bid("Ada", 20, "RB Ames", "WR 1 of Ada"),
    bid("Ada", 9, "QB Fox", "K 1 of Ada"),
    bid("Ada", 8, "RB Bell"),
    bid("Ada", 2, "K Eng", "RB 1 of Ada"),
  ]
  expect account_of("Ada", [bids]).count("awarded it once Ada had won K Eng.") == 2
}

// The headline of each difference that follows `tie_for_ames`'s two.
fn headlines_after_tie(take weeks: List<List<Bid>>) -> List<Text> {
  compared = Comparison.of(Season(positions(), teams(), [tie_for_ames()] + weeks))
  compared.differences[2..].map(difference => headline(compared, difference))
}

test "a player whom a fallback drops isn't said to stay" {
  bids = [bid("Ben", 96, "WR Dunn", "WR 1 of Ben"), bid("Ben", 1, "K Eng", "WR 1 of Ben")]
  expect headlines_after_tie([bids]) == [
    "Ben misses WR Dunn and drops WR 1 of Ben by another claim",
    "Ben gains K Eng and drops WR 1 of Ben",
  ]
}

test "a manager who gets the player by another claim isn't said to miss him" {
  expect headlines_after_tie([[bid("Ada", 3, "RB Bell", "RB Ames"), bid("Ada", 2, "RB Bell")]])
    == ["Ada gets RB Bell by another claim and doesn't drop RB Ames", "Ada gains RB Bell"]
}

test "a manager who has the player already isn't said to miss him" {
  expect headlines_after_tie([[bid("Ada", 1, "RB Bell", "RB Ames")], [bid("Ben", 1, "RB Ames")]])
    == ["Ada misses RB Bell and doesn't drop RB Ames", "Ben already has RB Ames"]
}
