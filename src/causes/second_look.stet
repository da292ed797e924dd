// Why a bid that the old module refused won on a second look. The second look itself is the cause
// only if going back to the bid could have helped the old league too. NOTES.md gives the rule.
import /src/differences { BidId, Cause }
import /src/week { Side }
import ./refusal { cause_of_refusal, push_toward }
import ./short_budget { cause_of_short_budget }
import ./trail { Trail }

// Whether the wins that this bid waited through would lift the old module's refusal of it. A bid
// that won at its first turn waited through none.
pub fn waiting_lifts_refusal(trail: Trail, id: BidId) -> Bool {
  wins_while_waiting(trail, id).sum(win => lift(trail, win, id)) > 0
}

// For a bid whose wait lifts the refusal.
pub fn cause_of_late_win(trail: Trail, id: BidId) -> Cause {
  awaited = wins_while_waiting(trail, id).filter(win => lift(trail, win, id) > 0)
  if had_a_way_in_legacy(trail, awaited, id) { return :rule(:second_look(id)) }

  // If a player whom it waited for was still free there, only the money was lacking.
  if awaited.any(win => was_free_in_legacy(trail, win, id)) {
    return :follows(cause_of_short_budget(trail, id, :legacy))
  }

  // Each win that it waited for was missed there, or was made already and had been used up.
  :follows(cause_of_missed_win(trail, awaited) else cause_of_refusal(trail, id, :legacy))
}

// The manager's wins between this bid's turn and its award, under the new processing.
fn wins_while_waiting(trail: Trail, id: BidId) -> List<BidId> {
  wins = wins_of_manager(trail, id, :shadow)
  end = wins.find(id) else panic("it won under the new processing")
  start = wins.find_where(win => trail.turn(win) >= trail.turn(id))
    else panic("the bid itself is among them")
  copy wins[start..end]
}

// The wins of this bid's manager that night, in the order of the awards.
fn wins_of_manager(trail: Trail, id: BidId, side: Side) -> List<BidId> {
  awards = trail.weeks[id.week].night(side).awards_to(trail.bid(id).manager)
  awards.map(index => BidId { ..id, index })
}

// How much a win does to lift the old module's refusal of this bid.
fn lift(trail: Trail, win: BidId, id: BidId) -> Int {
  -push_toward(trail, trail.refusal(id, :legacy), trail.bid(id), trail.bid(win))
}

// Whether the old league, at this bid's turn, could still make a win that lifts the refusal, and
// then pay for both. A win of its own would do as well as one that the bid waited for.
fn had_a_way_in_legacy(trail: Trail, awaited: [BidId], id: BidId) -> Bool {
  legacy_wins = trail.weeks[id.week].legacy.awards().map(index => BidId { ..id, index })
  spare = budget_in_legacy(trail, id) - trail.price(trail.bid(id))
  (awaited + legacy_wins).any(win => {
    lift(trail, win, id) > 0
      and was_free_in_legacy(trail, win, id)
      and trail.price(trail.bid(win)) <= spare
  })
}

// Whether the player of `win` could still be won when this bid's turn came under the old module.
fn was_free_in_legacy(trail: Trail, win: BidId, id: BidId) -> Bool {
  night = trail.weeks[id.week].legacy
  player = trail.bid(win).player
  index = night.winners.get(player) else return not night.opening.owners.has(player)
  trail.turn(BidId { ..id, index }) > trail.turn(id)
}

// What this bid's manager had left when its turn came under the old module.
fn budget_in_legacy(trail: Trail, id: BidId) -> Int {
  paid = wins_of_manager(trail, id, :legacy).filter(win => trail.turn(win) < trail.turn(id))
  trail.weeks[id.week].legacy.opening.budget(trail.bid(id).manager)
    - paid.sum(win => trail.price(trail.bid(win)))
}

// The latest difference that took or dropped the player of an awaited win that the old league
// missed.
fn cause_of_missed_win(trail: Trail, awaited: [BidId]) -> Size? {
  players = awaited
    .filter(win => not trail.weeks[win.week].legacy.has_won(win.index))
    .map(win => trail.bid(win).player)

  trail.found.find_last_where(difference => {
    moved = trail.bid(difference.id)
    players.any(player => moved.player == player or moved.drop == player)
  })
}
