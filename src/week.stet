// One week's night in each of the two leagues, and how each week leads to the next.
import ./commissioner { Position }
import ./night { Night }
import ./processing
import ./roster_check { RosterRule }
import ./season { Season }

// `legacy` is the old Python module, and `shadow` is the new processing or a turned league.
pub table Side | label: Str {
  legacy       | "old"
  shadow       | "new"
}

pub fn Side.other(self) -> Side {
  match self {
    :legacy => :shadow
    :shadow => :legacy
  }
}

pub data Week { legacy: Night, shadow: Night }

pub fn Week.night(self, side: Side) -> read Night {
  claim identical(result, if side == :legacy { @legacy } else { @shadow })

  match side {
    :legacy => @legacy
    :shadow => @shadow
  }
}

pub spec fn Week.wins(self, side: Side, index: Int) -> Bool {
  @night(side).winners.values().has(index)
}

// The bid won under one processing, and lost under the other.
pub spec fn Week.ends_differently(self, index: Int) -> Bool {
  @wins(:legacy, index) != @wins(:shadow, index)
}

// Neither processing leaves a roster that the rule refuses, and the new one picks its winners
// fairly.
pub spec fn Week.keeps_rules(self, rule: RosterRule, positions: Map<Text, Position>) -> Bool {
  rule.passes_awards(@legacy, positions)
    and rule.passes_awards(@shadow, positions)
    and processing.is_fair(@shadow, rule, positions)
}

// Each night has its week's bids and the season's fee. The first opens with the season's teams, and
// each other with the league that the night before it left.
pub spec fn are_consecutive(season: Season, nights: [Night]) -> Bool {
  nights.size <= season.weeks.size and every number, night in nights {
    night.bids == season.weeks[number]
      and night.opening.fee == season.fee
      and if number == 0 {
        night.opening.consists_of(season.teams)
      } else {
        identical(night.opening, nights[number - 1].league)
      }
  }
}

pub spec fn is_carried_over(season: Season, weeks: [Week], side: Side) -> Bool {
  are_consecutive(season, weeks.map(week => week.night(side)))
}
