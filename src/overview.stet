// The league's view: how far the two seasons drift apart, and how each difference led to the next.
import unicode
import ./comparison { Comparison }
import ./differences { Origin }
import ./layout { heading, paragraph }
import ./league { budgets_off, players_elsewhere }
import ./wording { headline, origin_story, origin_title }

pub fn overview(comparison: Comparison) -> Text {
  season = comparison.season
  counts = [
    season.teams.size.with_noun("manager"),
    season.weeks.size.with_noun("week"),
    season.weeks.sum(bids => bids.size).with_noun("claim"),
  ]

  fee = if season.fee > 0 { "Each winning claim also costs a fee of ${season.fee}.\n" } else { "" }
  change = match comparison.rules {
    :new_processing => "The new processing"
    :turned(tie) => "Turning only tie {tie}"
  }

  var sections: List<Text> = [
    heading("Waiver night replayed")
      + "{counts.join(", ")}.\n"
      + fee
      + "{change} changes the result of {comparison.differences.size.with_noun("claim")}.\n",
    heading("How far apart the two leagues are after each week") + drift_table(comparison),
  ]

  var by_origin = Map<Origin, List<Size>>()
  for position, difference in comparison.differences {
    by_origin.get_or_insert(difference.origin, []).push(position)
  }

  for origin, positions in by_origin { sections.push(spread(comparison, origin, positions)) }
  sections.join("\n")
}

fn drift_table(comparison: Comparison) -> Text {
  var changed = List.filled(comparison.weeks.size, 0)
  for difference in comparison.differences { changed[difference.id.week] += 1 }

  var rows: List<List<Text>> = [
    ["Week", "Claims", "Changed", "Players elsewhere", "Budgets off", "Priority order"],
  ]
  for number, week in comparison.weeks {
    (legacy, shadow) = (week.legacy.league, week.shadow.league)
    rows.push([
      "{number + 1}",
      "{week.legacy.bids.size}",
      "{changed[number]}",
      "{players_elsewhere(legacy, shadow)}",
      "{budgets_off(legacy, shadow)}",
      if legacy.priority == shadow.priority { "same" } else { "differs" },
    ])
  }

  unicode.format_table(rows, [:right, :right, :right, :right, :right])
}

// Lists the differences that go back to one origin, each with the one that it follows from.
fn spread(comparison: Comparison, origin: Origin, positions: [Size]) -> Text {
  managers =
    Set.of(positions.map(position => comparison.bid(comparison.differences[position].id).manager))
  rows = positions.map(position => {
    difference = comparison.differences[position]
    link = match difference.cause {
      :rule(_) => ""
      :follows(earlier) | :follows_in_priority(earlier) => "from #{earlier + 1}"
    }

    row: List<Text> = [
      "#{position + 1}",
      "week {difference.id.week + 1}",
      link,
      headline(comparison, difference),
    ]
    row
  })

  reach =
    "That changes {positions.size.with_noun("claim")}, for {managers.size.with_noun("manager")}."
  heading("What came of {origin_title(comparison, origin)}")
    + paragraph("", "{origin_story(comparison, origin)} {reach} Under the new processing:")
    + "\n"
    + unicode.format_table(rows, [:right])
}
