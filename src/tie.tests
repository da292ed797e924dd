import ./helpers { bid }

test "a tie is written with its week counted from 1" {
  expect TieId.parse(each("2:10", "02:010")) == TieId { week: 1, amount: 10 }
  expect "{TieId { week: 0, amount: 0 }}" == "1:0"
}

test "a tie reads back from its text" (tie: TieId) { expect TieId.parse("{tie}") == tie }

test "anything but two numbers and a colon is malformed" {
  huge = "9".repeat(20)
  for text in ["", "1", "1:", ":5", "1:5:2", "a:b", "1:$5", "1:5.0", " 1:5", "+1:5", "1:-5"] {
    expect TieId.parse(text) is none
  }

  expect TieId.parse(each("0:5", "-1:5", "{huge}:5", "1:{huge}", "{Int.max_value()}:5")) is none
}

test "two managers' equal bids are one tie, whichever players they name" {
  bids: List<Bid> = [bid("Ada", 5, "RB Ames"), bid("Ben", 5, "K 1 of Cy"), bid("Cy", 5, "K Eng")]
  expect ties_in([[], bids]).keys() == [TieId { week: 1, amount: 5 }]
}

test "one manager's equal bids aren't a tie, and nor are bids in different weeks" {
  own: List<Bid> = [bid("Ada", 5, "RB Ames"), bid("Ada", 5, "RB Bell"), bid("Ben", 4, "RB Ames")]
  expect ties_in([own, [bid("Ben", 5, "RB Ames")]]).is_empty()
}
