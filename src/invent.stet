// Invents a season. The managers bid on what they see in the old module's league, as real ones
// would have, so their later bids may not fit the league that the new processing leads to.
import random { Rng }
import ./commissioner { OldLeague, Position }
import ./league { Bid, Dollars, League, Team }
import ./legacy_season { audited_night }
import ./season { Season }

const week_count = 14
const opening_budget = 100
const managers: List<Text> = ["Ada", "Ben", "Cleo", "Dev", "Esme", "Femi", "Gus", "Hana"]

// Each team drafts one player for each of these, and as many again are left unowned.
const draft_slots: List<Position> = [:qb, :rb, :rb, :rb, :wr, :wr, :wr, :te, :k]

// People bid round numbers, which is why ties are common.
const usual_amounts: List<Dollars> = [0, 1, 5, 5, 10, 10, 20]

const first_names: List<Text> = [
  "Amos", "Boone", "Cyrus", "Dax", "Elroy", "Fitz", "Grady", "Hollis", "Ike", "Jett",
  "Knox", "Lyle", "Mack", "Nico", "Otis", "Percy", "Quill", "Rufus", "Silas", "Tobin",
]

const last_names: List<Text> = [
  "Ashgrove", "Bramble", "Coldwell", "Dunmarsh", "Elderby", "Farrowby", "Gristle", "Hatchery",
  "Inkwell", "Juniper", "Kettleby", "Larkspur", "Mossback", "Nettles", "Oxbow", "Pellgrave",
  "Quarry", "Rookwood", "Saltmarsh", "Thistle", "Underhay", "Vetch", "Wicklow", "Yarrow",
]

// The managers want the players whose form is highest.
type Player { name: Text, position: Position, form: Int }

pub fn invent(seed: Int) -> Season {
  var rng = random.new(seed)
  var players = invent_players(edit rng)
  positions = Map.of(players, player => (player.name, player.position))
  teams = draft(edit rng, players)

  var old_league = OldLeague.open(positions, teams, fee: 0)
  var standings = League.of(teams) catch _ { panic("drafted teams are valid") }
  var weeks = List<List<Bid>>()
  for week in 0..week_count {
    for edit player in players { player.form += rng.between(-15, 15) }
    bids = invent_bids(edit rng, players, standings)
    standings = audited_night(edit old_league, standings, bids, positions, week).league
    weeks.push(bids)
  }

  Season(positions, teams, weeks) catch e { panic("an invented season is invalid: {e.message}") }
}

fn invent_players(edit rng: Rng) -> List<Player> {
  all_names = first_names.flat_map(first => last_names.map(last => "{first} {last}"))
  names = rng.sample(all_names, 2 * managers.size * draft_slots.size)
  List.filled_by(names.size, index => Player {
    name: names[index],
    position: draft_slots[index % draft_slots.size],
    form: rng.below(50),
  })
}

// Deals out the first players in the list, whose positions follow `draft_slots`.
fn draft(edit rng: Rng, players: [Player]) -> List<Team> {
  var teams = List.filled_by(managers.size, index => Team {
    manager: managers[index],
    budget: opening_budget,
    roster: players[index * draft_slots.size..][..draft_slots.size].map(player => player.name),
  })

  rng.shuffle(edit teams)
  teams
}

fn invent_bids(edit rng: Rng, players: [Player], standings: League) -> List<Bid> {
  unowned = players
    .filter(player => not standings.owners.has(player.name))
    .sorted_by(player => -player.form)

  var bids = List<Bid>()
  for manager in managers {
    budget = standings.budget(manager)
    roster = players.filter(player => standings.owners.get(player.name) == manager)
    var wishes = List<Bid>()
    for position in rng.sample(Position.all, rng.between(1, 3)) {
      wishes.append(bids_for_position(edit rng, manager, budget, position, roster, unowned))
    }

    bids.append(wishes.sorted_by(bid => -bid.amount))
  }

  bids
}

// A first choice and perhaps some fallbacks, which usually name the same drop so that only one
// wins. `unowned` has the best form first.
fn bids_for_position(
  edit rng: Rng,
  manager: Str,
  budget: Int,
  position: Position,
  roster: [Player],
  unowned: [Player],
) -> List<Bid> {
  // Now and then a manager gives up someone at another position, which the checks may refuse.
  drops_anyone = rng.chance(0.1)
  spare = roster.filter(player => drops_anyone or player.position == position)
  weakest = spare.min_by(player => player.form) else panic("a legal roster has every position")
  targets = unowned.filter(player => player.position == position and player.form > weakest.form)

  var amounts = usual_amounts.filter(amount => amount <= budget)
  var bids = List<Bid>()
  for target in rng.sample(targets.first_items(3), rng.between(1, 3)) {
    amount = rng.choice(amounts) else panic("anyone can bid nothing")
    amounts.retain(lower => lower <= amount)
    drop: Text? = if rng.chance(0.05) { none } else { weakest.name }
    bids.push(Bid { manager, player: target.name, amount, drop })
  }

  bids
}
