// A season's fee, through the real main.
import server/scenarios { run_command }
import ./helpers { bid }
import ./main { example, prints, refused, season_with, with_tool }

// A season's file, with a fee added just as it's spelled here.
fn with_fee(season: [u8], fee: Str) -> List<u8> {
  season.replace(`"weeks"`, "\"fee\": {fee}, \"weeks\"")
}

test "a fee gets a line in the overview and comes off the budgets, unless it's 0" with scenarios {
  with_tool(() => {
    expect run_command("replay -", input: with_fee(example, "2")) == prints("three-weeks-fee.txt")
    expect run_command("replay -", input: with_fee(example, "0")) == prints("three-weeks.txt")
  })
}

test "the fee is no part of a bid or of a tie's name" with scenarios {
  season = with_fee(example.replace(`"bid": 95`, `"bid": 89`), "2")
  with_tool(() => {
    expect run_command("replay - --manager Ben", input: season) == prints("fee-outside-bid.txt")
    expect run_command("ties -", input: season) == prints("ties-with-fee.txt")
  })
}

test "a bid of $0 pays the fee, in a turned league too" with scenarios {
  season = season_with([
    [
      bid("Ada", 1, "Quarry", "Anvil"),
      bid("Ada", 0, "Nettles", "Acre"),
      bid("Ben", 0, "Nettles", "Bale"),
    ],
  ])

  with_tool(() => {
    expect run_command("replay - --tie 1:0", input: with_fee(season, "3"))
      == prints("fee-on-zero-bid.txt")
  })
}

test "a win on a second look pays the fee, and a lost claim doesn't" with scenarios {
  season = season_with([
    [
      bid("Ada", 20, "Oxbow", "Nettles"),
      bid("Ada", 10, "Nettles", "Acre"),
      bid("Ada", 11, "Quarry"),
      bid("Ben", 12, "Quarry"),
    ],
  ])

  with_tool(() => {
    expect run_command("replay - --manager Ada", input: with_fee(season, "5"))
      == prints("fee-on-second-look.txt")
  })
}

test "a budget that covers the bid alone is said not to cover the fee" with scenarios {
  (amount, options, file) = each(
    (87, "--manager Ben", "short-of-fee.txt"),
    (88, "--tie 1:10 --manager Ben", "short-of-fee-turned.txt"),
  )

  season = with_fee(example.replace(`"bid": 95`, "\"bid\": {amount}"), "2")
  with_tool(() => {
    expect run_command("replay - {options}", input: season) == prints(file)
  })
}

test "a fee that is negative or isn't whole is refused by name" with scenarios {
  command = each("replay", "replay --tie 1:10", "ties")
  with_tool(() => {
    expect run_command("{command} -", input: with_fee(example, "-1"))
      == refused(`the season is invalid: "fee": must be at least 0`)
    expect run_command("{command} -", input: with_fee(example, "1.5"))
      == refused(`the season is invalid: "fee": must be a whole number`)
  })
}
