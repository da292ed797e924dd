import ./helpers { bid, positions, teams }

fn sample() -> Season {
  Season(positions(), teams(), [
    [],
    [bid("Ada", 7, "RB Ames", "RB 1 of Ada"), bid("Ben", 0, "K Eng")],
  ])
}

// What's wrong with the sample's file after one edit.
fn complaint(before: Str, after: Str) -> Text {
  _ = Season.read(json.encode(sample()).replace(before, after)) catch e { return e.message }
  "nothing"
}

test "a season reads back as it was written" {
  expect Season.read(sample().to_json()) == sample()
  expect json.encode(sample()).ends_with(
    `"weeks":[[],[{"manager":"Ada","player":"RB Ames","bid":7,"drop":"RB 1 of Ada"},`
      + `{"manager":"Ben","player":"K Eng","bid":0}]]}`
  )
}

test "a season can be empty" {
  expect Season.read(`{"players":{},"teams":[],"weeks":[]}`).weeks.is_empty()
}

test "every name has to be known" {
  expect complaint(`"Ben","player"`, `"Bo","player"`) == `week 2: there's no manager named "Bo"`
  expect complaint(`"player":"K Eng"`, `"player":"X"`) == `week 2: there's no player named "X"`
  expect complaint(`"drop":"RB 1 of Ada"`, `"drop":"X"`) == `week 2: there's no player named "X"`
  expect complaint(`["QB 1 of Cy"`, `["X"`) == `Cy's roster: there's no player named "X"`
}

test "the opening teams have to be legal" {
  expect complaint(`["QB 1 of Cy"`, `["QB 1 of Ada"`) == "QB 1 of Ada is in two roster spots"
  expect complaint(`"manager":"Cy"`, `"manager":"Ada"`) == "Ada has two teams"
  expect complaint(`["QB 1 of Cy",`, `[`) == "Cy's roster has too few players at QB"
}

test "money can't be negative" {
  expect complaint(`"bid":7`, `"bid":-1`).starts_with(`"weeks[1][0].bid": `)
  expect complaint(`"budget":100`, `"budget":-1`) == "Ada's budget is below zero"
}

test "the fee is 0 if it's left out, and is written only if there's one" {
  expect Season.read(`{"players":{},"teams":[],"weeks":[]}`).fee == 0
  expect not sample().to_json().contains("fee")
  expect Season.read(Season(positions(), teams(), [], fee: 2).to_json()).fee == 2
}

test "a fee has to be whole dollars, 0 or more" {
  fee = each("-1", "1.5", "2.0", "1e1", `"2"`, "null", "true", "99999999999999999999")
  expect complaint(`"weeks"`, "\"fee\":{fee},\"weeks\"").starts_with(`"fee": `)
}

test "a misspelled drop isn't ignored, and nor is a player who is listed twice" {
  expect complaint(`"drop"`, `"dorp"`).contains("dorp")
  expect complaint(`"RB Bell":"RB"`, `"RB Ames":"WR"`) == `"players.*": appears twice`
}

test "a name can't be blank or hold a control character" {
  name = each(`" "`, `"a\nb"`, `"\u001b[2J"`)
  expect complaint(each(`"Cy"`, `"QB Fox"`), name)
    == "the name {name} is blank or has a control character"
}
