part of roster_check

// A list of a manager's players, in any order, has that manager's lineup.
proof fn lineups_agree(
  roster: [Text],
  asked: [Position],
  stage: Stage,
  manager: Text,
  positions: Map<Text, Position>,
) {
  require every player: Text { roster.has(player) == (stage.owner(player) == manager) }
  require roster.all_distinct(player => player)
  require asked.size == roster.size,
    every at, player in roster { positions.get(player) == asked[at] }

  claim lineup_of(asked) == lineup_at(stage, manager, positions)

  prove every position: Position {
    asked.count(other => other == position) == owned_at(position, stage, manager, positions)
  } by {
    spec listed = roster.filter(player => positions.get(player) == position)
    spec owned = positions.keys()
      .filter(player => positions.get(player) == position and stage.owner(player) == manager)
    pigeonhole(listed, player => player, owned)
    pigeonhole(owned, player => player, listed)
  }
}
