// A tie is all of a week's bids at one amount, if at least two managers made them.
import ./league { Bid, Dollars }

// The week counts from 0. In text it counts from 1, so "2:10" is the second week's tie at $10.
pub data TieId { week: Size, amount: Dollars }

pub TieId is Shown {
  fn text(self) -> Text { "{@week + 1}:{@amount}" }
}

pub fn TieId.parse(text: Str) -> TieId? {
  (week, some(amount)) = text.cut(':') else return none
  number = try week.parse_digits(10)
  TieId { week: try Size.of(number - 1), amount: try amount.parse_digits(10) }
}

pub spec fn is_tie(tie: TieId, weeks: [List<Bid>]) -> Bool {
  weeks.get(tie.week) is some(bids) and is_tied(tie.amount, bids)
}

spec fn is_tied(amount: Int, bids: [Bid]) -> Bool {
  any one in bids {
    any other in bids {
      one.amount == amount and other.amount == amount and one.manager != other.manager
    }
  }
}

pub fn ties_in(weeks: [List<Bid>]) -> Set<TieId> {
  claim every tie: TieId { result.has(tie) == is_tie(tie, weeks) }

  var ties = Set<TieId>()
  for week, bids in weeks {
    for amount in tied_amounts(bids) { ties.add(TieId { week, amount }) }
  }

  ties
}

fn tied_amounts(bids: [Bid]) -> Set<Dollars> {
  claim every amount: Dollars { result.has(amount) == is_tied(amount, bids) }

  var first_bidders = Map<Dollars, Text>(), tied = Set<Dollars>()
  for at, bid in bids {
    invariant every amount in tied { is_tied(amount, bids) }
    invariant every amount, manager in first_bidders {
      any first in bids { first.amount == amount and first.manager == manager }
    }

    invariant every seen in bids[..at] {
      tied.has(seen.amount) or first_bidders.get(seen.amount) == seen.manager
    }

    if first_bidders.get_or_insert(bid.amount, bid.manager) != bid.manager { tied.add(bid.amount) }
  }

  tied
}
