// The rules of the league that's compared with the old one.
import ./league { Dollars }
import ./tie { TieId }

pub type ShadowRules = new_processing | turned(TieId)

// Which priority order settles equal bids. The old module always uses the first.
pub type OrderUsed = when_night_began | at_that_moment

// For a week's bids at one amount, whether or not they're a tie.
pub fn ShadowRules.order_used(self, week: Size, amount: Dollars) -> OrderUsed {
  match self {
    :new_processing => :at_that_moment
    :turned(tie) if tie.week == week and tie.amount == amount => :at_that_moment
    :turned(_) => :when_night_began
  }
}
