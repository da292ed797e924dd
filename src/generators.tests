// Draws seasons for the small league in helpers.tests. Most tests take one of each general kind.
// The generators after those each aim at one rule for a cause.
import random
import ./commissioner { Position }
import ./comparison { Comparison }
import ./helpers { bid, free_agents, positions, teams, tie_for_ames }
import ./league { Bid, Dollars, Team }
import ./model { Model, model_night, model_ties, order_in, owner_in, team_in, team_refusal }
import ./season { Season }

// One season of each of the four kinds below, and one more of each with a fee.
pub fn seasons_of_each_kind(seed: u64) -> List<Season> {
  [
    season_of_blind_bids(seed),
    season_of_informed_bids(seed),
    season_with_delayed_wins(seed),
    season_with_shared_waits(seed),
  ] + seasons_with_fees(seed)
}

// The last two have budgets of $100, which it takes a larger fee to use up.
pub fn seasons_with_fees(seed: u64) -> List<Season> {
  (small, large) = (1 + Int(seed % 3), 1 + Int(seed % 25))
  [
    season_of_blind_bids(seed, small),
    season_of_informed_bids(seed, small),
    season_with_delayed_wins(seed, large),
    season_with_shared_waits(seed, large),
  ]
}

// Six crowded nights, whose bids take no notice of what the earlier nights did.
pub fn season_of_blind_bids(seed: u64, fee: Dollars = 0) -> Season {
  var rng = random.new(seed)
  Season(positions(), teams(rng.below(20)), List.filled_by(6, _ => crowded_bids(edit rng)), fee)
}

// A crowded night has fewer bids than this.
pub const crowded_bids_limit = 16

// A crowded night, with so few amounts and players that bids often tie or depend on each other.
// Some are for owned players, or drop one that the manager doesn't have.
pub fn crowded_bids(edit rng: random.Rng) -> List<Bid> {
  List.filled_by(rng.below(crowded_bids_limit), _ => {
    manager = pick(edit rng, ["Ada", "Ben", "Cy"])
    players = free_agents + ["RB 1 of Ada", "K 1 of Ben", "WR 1 of Cy"]
    drops = free_agents
      + ["RB 1", "RB 2", "WR 1", "WR 2", "K 1", "QB 1"].map(slot => "{slot} of {manager}")
    drop: Text? = if rng.chance(0.2) { none } else { pick(edit rng, drops) }
    bid(manager, rng.below(4), pick(edit rng, players), drop)
  })
}

// Most of `season_of_blind_bids`'s later bids are hopeless. Here each one suits one of the two
// leagues as its week opens, or depends on another of that night's bids, so that differences pile
// up.
fn season_of_informed_bids(seed: u64, fee: Dollars = 0, amounts: Int = 3) -> Season {
  var rng = random.new(seed)
  players = positions()
  budget_limit = if rng.chance(0.5) { 8 } else { 40 }
  opening = teams(rng.below(budget_limit))
  var legacy = copy opening, shadow = copy opening, weeks = List<List<Bid>>()
  for _ in 0..4 {
    var bids = List<Bid>()
    for _ in 0..rng.below(24) {
      seen = if rng.chance(0.5) { legacy } else { shadow }
      own = seen[rng.below(seen.size)]
      unowned = players.keys().filter(player => owner_in(seen, player) is none)
      wanted = bids.filter(other => other.manager == own.manager).map(other => other.player)
      drop: Text? = if rng.chance(0.1) { none } else { pick(edit rng, own.roster + wanted) }
      bids.push(bid(own.manager, rng.below(amounts), pick(edit rng, unowned), drop))
    }

    legacy = model_night(:legacy, legacy, bids, players, fee).closing
    shadow = model_night(:shadow, shadow, bids, players, fee).closing
    weeks.push(bids)
  }

  Season(players, opening, weeks, fee)
}

// It's rare for a bid to win under both processings, but only on a second look under the new one.
// So this opens with a tie that gives Ames to Ben in the new league, where he holds up Ben's bid
// for Bell. The later weeks vary the bids that could depend on that.
fn season_with_delayed_wins(seed: u64, fee: Dollars = 0) -> Season {
  var rng = random.new(seed)
  var weeks: List<List<Bid>> = [tie_for_ames()]

  usual = [
    bid("Ben", 4, "K Eng"),
    bid("Ben", 4, "RB Bell", "WR 1 of Ben"),
    bid("Ben", 3, "WR Dunn", "RB Bell"),
    bid("Ben", 3, "WR 1 of Ada", "WR 2 of Ben"),
    bid("Cy", 2, "WR Dunn", "WR 2 of Cy"),
    bid("Ada", 2, "WR 1 of Ada", "WR 2 of Ada"),
    bid("Ben", 1, "QB Fox", "RB Ames"),
    bid("Ben", 1, "QB Fox", "RB 1 of Ben"),
    bid("Ben", 1, "WR Dunn", "WR 2 of Ben"),
    bid("Cy", 1, "K Eng", "K 1 of Cy"),
  ]

  for _ in 0..3 {
    var bids = List<Bid>()
    for offer in usual {
      if rng.chance(0.6) {
        bids.push(Bid { ..offer, amount: offer.amount + rng.below(2) })
      }
    }

    weeks.push(bids)
  }

  Season(positions(), teams(), weeks, fee)
}

// It's rare, too, for several bids to wait on one win. Here every manager's do, in one of the two
// leagues.
fn season_with_shared_waits(seed: u64, fee: Dollars = 0) -> Season {
  var rng = random.new(seed)
  players = positions()
  var legacy = teams(), shadow = teams(), weeks = List<List<Bid>>()
  for _ in 0..3 {
    seen = if rng.chance(0.5) { legacy } else { shadow }
    bids = seen.flat_map(own => waiting_bids(edit rng, seen, own, players, fee))
    legacy = model_night(:legacy, legacy, bids, players, fee).closing
    shadow = model_night(:shadow, shadow, bids, players, fee).closing
    weeks.push(bids)
  }

  Season(players, teams(), weeks, fee)
}

// A bid of $0, and up to five that can't be met until it has won.
fn waiting_bids(
  edit rng: random.Rng,
  before: [Team],
  own: Team,
  players: Map<Text, Position>,
  fee: Dollars,
) -> List<Bid> {
  unowned = players.keys().filter(player => owner_in(before, player) is none)
  lowest = bid(own.manager, 0, pick(edit rng, unowned), pick(edit rng, own.roster))
  after = model_night(:shadow, before, [lowest], players, fee).closing
  tries = List.filled_by(40, _ => {
    drop = pick(edit rng, own.roster + [lowest.player])
    bid(own.manager, rng.below(3), pick(edit rng, unowned), drop)
  })

  waiting = tries.filter(offer => {
    team_refusal(before, offer, players, fee) is not none
      and team_refusal(after, offer, players, fee) is none
  })

  waiting.first_items(5) + [lowest]
}

// A season of each kind, with one more week, in which managers bid all that they could pay in the
// league where they're richer. So every budget that differs is short in the other.
pub fn seasons_ending_in_short_budgets(seed: u64) -> List<Season> {
  seasons_of_each_kind(seed).map(season => {
    model = Model.of(season)
    last_week = season.weeks.size - 1
    var players = copy season.players, bids = List<Bid>()
    for legacy in model.legacy[last_week].closing {
      shadow = team_in(model.shadow[last_week].closing, legacy.manager)
      amount = Dollars.of(max(legacy.budget, shadow.budget) - season.fee) else continue
      drop = legacy.roster.first_where(player => shadow.roster.has(player)) else continue
      players["Spare for {drop}"] = season.players[drop]
      bids.push(bid(legacy.manager, amount, "Spare for {drop}", drop))
    }

    Season(players, season.teams, season.weeks + [bids], season.fee)
  })
}

// Seasons with many ties, fallbacks and waits, cut short after each week that leaves two managers
// in opposite orders in the two leagues. Those two then tie for a player.
fn seasons_ending_in_a_tie(seed: u64) -> List<Season> {
  var seasons = List<Season>()
  tangled = List.filled_by(3, at => season_of_informed_bids(seed +% u64(at), amounts: at + 1))
  for season in tangled + [season_with_delayed_wins(seed), season_with_shared_waits(seed)] {
    model = Model.of(season)
    for week in 0..season.weeks.size {
      (legacy, shadow) = (model.legacy[week].closing, model.shadow[week].closing)
      pairs: List<List<Text>> = [["Ada", "Ben"], ["Ben", "Cy"], ["Ada", "Cy"]]
      pair = pairs.first_where(two => order_in(legacy, two) != order_in(shadow, two)) else continue

      // No other tight end is ever free, so every manager still has the first to drop.
      var players = copy season.players
      players["TE Spare"] = :te
      bids = pair.map(manager => bid(manager, 0, "TE Spare", "TE 1 of {manager}"))
      seasons.push(Season(players, season.teams, season.weeks[..=week] + [bids], season.fee))
    }
  }

  seasons
}

// Each of those under the new processing, and with one of its ties turned.
pub fn comparisons_ending_in_a_tie(seed: u64) -> List<Comparison> {
  var rng = random.new(seed)
  seasons_ending_in_a_tie(seed).flat_map(season => {
    tie = rng.choice(model_ties(season)) else panic("its last week is a tie")
    [Comparison.of(season), Comparison.of_tie(season, tie)]
  })
}

// Seasons in which bids wait for wins that the old league may already have made, given to someone
// else, or be too poor to make.
pub fn seasons_with_doubtful_second_looks(seed: u64) -> List<Season> {
  var rng = random.new(seed)
  usual = [
    bid("Ben", 6, "RB Bell", "WR 1 of Ben"),
    bid("Ben", 5, "WR Dunn", "RB Bell"),
    bid("Ben", 4, "K Eng", "RB Bell"),
    bid("Ben", 4, "WR 1 of Ada", "K 1 of Ben"),
    bid("Ben", 1, "RB Bell", "RB 1 of Ben"),
    bid("Ben", 1, "K Eng", "RB Ames"),
    bid("Ben", 0, "QB Fox", "RB Ames"),
    bid("Ada", 5, "K Eng", "RB Ames"),
    bid("Ada", 5, "RB Bell", "RB Ames"),
    bid("Ada", 3, "QB Fox", "WR 1 of Ada"),
    bid("Ada", 0, "WR 1 of Ada", "WR 2 of Ada"),
    bid("Cy", 4, "QB Fox", "RB Ames"),
    bid("Cy", 2, "WR Dunn", "WR 2 of Cy"),
    bid("Cy", 0, "RB Ames", "RB 1 of Cy"),
  ]

  seasons = List.filled_by(12, _ => {
    weeks = List.filled_by(2, _ => {
      usual
        .filter(_ => rng.chance(0.5))
        .map(offer => Bid { ..offer, amount: offer.amount + rng.below(3) })
    })

    Season(positions(), teams(16 + rng.below(20)), [tie_for_ames()] + weeks, rng.below(2))
  })

  seasons + [season_of_informed_bids(seed), season_with_shared_waits(seed)]
}

fn pick(edit rng: random.Rng, names: [Text]) -> Text { names[rng.below(names.size)] }
