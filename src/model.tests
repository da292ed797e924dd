// A slow model of both processings and of a turned league, which shares no code with them. It has
// its own roster rules, looks at one bid at a time, and keeps the teams as they stood at each look.
import ./commissioner { Position, Refusal, RosterFault }
import ./differences { BidId }
import ./league { Bid, Team }
import ./season { Season }
import ./shadow_rules { OrderUsed, ShadowRules }
import ./tie { TieId }
import ./week { Side }

// One look at a bid, which won if it has no refusal. Teams are always in priority order.
pub data Turn { index: Size, refusal: Refusal?, before: List<Team>, after: List<Team> }

pub data ModelNight { opening: List<Team>, turns: List<Turn>, closing: List<Team> }

pub fn ModelNight.awards(self) -> List<Size> {
  @turns.filter(turn => turn.refusal is none).map(turn => turn.index)
}

// How many looks at other bids came before the first at this one.
pub fn ModelNight.time_of(self, index: Size) -> Size {
  @turns.find_where(turn => turn.index == index) else panic("every bid gets a turn")
}

pub fn ModelNight.time_of_win(self, index: Size) -> Size {
  @turns.find_where(turn => turn.index == index and turn.refusal is none) else panic("it lost")
}

pub fn ModelNight.first_turn(self, index: Size) -> read Turn { @turns[@time_of(index)] }

pub fn place_in(teams: [Team], manager: Str) -> Size {
  teams.find_where(team => team.manager == manager) else panic("there's no such manager")
}

pub fn team_in(teams: [Team], manager: Str) -> read Team { teams[place_in(teams, manager)] }

pub fn owner_in(teams: [Team], player: Str) -> Text? {
  teams.first_where(team => team.roster.has(player))?.manager
}

// The limits that README.md gives.
pub fn model_fault(roster: [Position]) -> RosterFault? {
  if roster.size > 10 { return :full }
  for position in Position.all {
    (fewest, most) = if position is :rb | :wr { (2, 4) } else { (1, 2) }
    count = roster.count(other => other == position)
    if count < fewest { return :too_few(position) }
    if count > most { return :too_many(position) }
  }

  none
}

pub data Model {
  season: Season,
  rules: ShadowRules,
  legacy: List<ModelNight>,
  shadow: List<ModelNight>,
}

pub fn Model.of(take season: Season, rules: ShadowRules = :new_processing) -> Model {
  shadow = match rules {
    :new_processing => model_season(season, :shadow)
    :turned(tie) => model_season(season, :legacy, tie)
  }

  Model { legacy: model_season(season, :legacy), shadow, rules, season }
}

pub fn model_ties(season: Season) -> List<TieId> {
  var ties = List<TieId>()
  for week, bids in season.weeks {
    for amount, equal_bids in bids.group_by(bid => bid.amount) {
      if Set.of(equal_bids.map(bid => bid.manager)).size >= 2 { ties.push(TieId { week, amount }) }
    }
  }

  ties
}

pub fn Model.night(self, side: Side, week: Size) -> read ModelNight {
  if side is :legacy { @legacy[week] } else { @shadow[week] }
}

pub fn Model.bid(self, id: BidId) -> read Bid { @season.weeks[id.week][id.index] }

pub fn Model.first_turn(self, side: Side, id: BidId) -> read Turn {
  @night(side, id.week).first_turn(id.index)
}

// What one bid had taken from the budget of another's manager, by the time of the other's turn.
pub fn Model.paid_by_turn(self, side: Side, award: BidId, id: BidId) -> Int {
  if award.week > id.week { return 0 }

  night = @night(side, award.week)
  end = if award.week == id.week { night.time_of(id.index) } else { night.turns.size }
  manager = @bid(id).manager
  night.turns[..end]
    .filter(turn => turn.index == award.index)
    .sum(turn => team_in(turn.before, manager).budget - team_in(turn.after, manager).budget)
}

// The processings under which this bid won.
pub fn Model.winners(self, id: BidId) -> List<Side> {
  Side.all.filter(side => @night(side, id.week).awards().has(id.index))
}

// Every bid, in the order that the old module takes them.
pub fn Model.ids(self) -> List<BidId> {
  var ids = List<BidId>()
  for week, night in @legacy {
    for turn in night.turns { ids.push(BidId { week, index: turn.index }) }
  }

  ids
}

// The bids that won under just one processing, in that order too.
pub fn Model.changed(self) -> List<BidId> { @ids().filter(id => @winners(id).size == 1) }

// A week's bids at one amount, whether or not they're a tie.
pub data RoundId { week: Size, amount: Int }

// What two managers won while one league's night was at one amount. Each order has just those two.
pub data ModelRound {
  opening: List<Text>,
  before: List<Text>,
  after: List<Text>,
  order_used: OrderUsed,
  wins: List<BidId>,
}

pub fn Model.round(self, side: Side, at: RoundId, pair: [Text]) -> ModelRound {
  night = @night(side, at.week)
  bids = @season.weeks[at.week]
  start = night.turns.find_where(turn => bids[turn.index].amount <= at.amount) else night.turns.size
  end = night.turns.find_where(turn => bids[turn.index].amount < at.amount) else night.turns.size
  wins = night.turns[start..end].filter(turn => {
    turn.refusal is none
      and bids[turn.index].amount == at.amount
      and pair.has(bids[turn.index].manager)
  })

  order_used: OrderUsed = match (side, @rules) {
    (:shadow, :new_processing) => :at_that_moment
    (:shadow, :turned(tie)) if (tie.week, tie.amount) == (at.week, at.amount) => :at_that_moment
    else => :when_night_began
  }

  ModelRound {
    opening: order_in(night.opening, pair),
    before: order_in(night.turns.get(start)?.before else night.closing, pair),
    after: order_in(night.turns.get(end)?.before else night.closing, pair),
    order_used,
    wins: wins.map(turn => BidId { week: at.week, index: turn.index }),
  }
}

pub fn order_in(teams: [Team], pair: [Text]) -> List<Text> {
  pair.sorted_by(manager => place_in(teams, manager))
}

// The order that the round would have left, if these had been its wins.
pub fn Model.play(self, round: ModelRound, wins: [BidId]) -> List<Text> {
  var order = copy round.before, left = wins.map(win => copy @bid(win).manager)
  loop {
    turns = if round.order_used is :at_that_moment { copy order } else { copy round.opening }
    winner = turns.first_where(manager => left.has(manager)) else return order
    left.remove(left.find(winner) else panic("it was just found"))
    order = order.filter(other => other != winner) + [winner]
  }
}

// Whether either league would have left the two in the other order, if just this manager had won
// there what they won in the other league.
pub fn Model.wins_matter(self, manager: Str, at: RoundId, pair: [Text]) -> Bool {
  Side.all.any(side => {
    (here, there) = (@round(side, at, pair), @round(side.other(), at, pair))
    mixed = here.wins.filter(win => @bid(win).manager != manager)
      + there.wins.filter(win => @bid(win).manager == manager)
    @play(here, mixed) != here.after
  })
}

pub fn model_season(season: Season, side: Side, turned: TieId? = none) -> List<ModelNight> {
  var nights = List<ModelNight>()
  for week, bids in season.weeks {
    opening = nights.last()?.closing else season.teams
    turned_amount: Int? = if turned is some(tie) and tie.week == week { tie.amount } else { none }
    night = model_night(side, opening, bids, season.players, season.fee, turned_amount)
    nights.push(night)
  }

  nights
}

pub fn model_night(
  side: Side,
  opening: [Team],
  bids: [Bid],
  positions: Map<Text, Position>,
  fee: Int = 0,
  turned_amount: Int? = none,
) -> ModelNight {
  var night = ModelNight { opening, turns: [], closing: opening }
  indexes = List.filled_by(bids.size, index => Size(index))
  var waiting = copy indexes
  loop {
    order = if side is :legacy { night.opening } else { night.closing }
    var index = waiting.min_by(at => (-bids[at].amount, place_in(order, bids[at].manager), at))
      else return night
    if bids[index].amount == turned_amount {
      left = waiting.filter(at => bids[at].amount == turned_amount)
      index = night.closing.flat_map(team => left.filter(at => bids[at].manager == team.manager))[0]
    }

    waiting.retain(other => other != index)

    before = night.closing
    refusal = night.refusal(bids, bids[index], positions, fee)
    after = if refusal is none { after_award(before, bids[index], fee) } else { before }
    night.turns.push(Turn { index, refusal, before, after })
    night.closing = after
    if refusal is none and side is :shadow {
      waiting = indexes.filter(other => not night.awards().has(other))
    }
  }
}

fn ModelNight.refusal(
  self,
  bids: [Bid],
  bid: Bid,
  positions: Map<Text, Position>,
  fee: Int,
) -> Refusal? {
  if owner_in(@opening, bid.player) is some(owner) { return :owned(owner) }
  for winner in @awards() {
    if bids[winner].player == bid.player { return :taken(winner) }
  }

  team_refusal(@closing, bid, positions, fee)
}

// What stops a bid for a player who is free.
pub fn team_refusal(teams: [Team], bid: Bid, positions: Map<Text, Position>, fee: Int) -> Refusal? {
  team = team_in(teams, bid.manager)
  if bid.drop is some(dropped) and not team.roster.has(dropped) { return :drop_missing }
  if bid.amount + fee > team.budget { return :over_budget(team.budget) }
  roster = team_in(after_award(teams, bid, fee), bid.manager).roster
  :roster(try model_fault(roster.map(player => positions[player])))
}

fn after_award(teams: [Team], bid: Bid, fee: Int) -> List<Team> {
  var after = copy teams
  var winner = after.remove(place_in(teams, bid.manager))
  winner.budget -= bid.amount + fee
  winner.roster.retain(player => bid.drop != player)
  winner.roster.push(bid.player)
  after + [winner]
}
