// The proved list of the bids that ended differently. Each has a cause, which the rules in causes/
// pick, and which is only tested.
import ./causes/cause { cause_of }
import ./causes/trail { Trail }
import ./season { Season }
import ./shadow_rules { ShadowRules }
import ./week { Side, Week }

// One of a season's bids. Both numbers count from 0.
pub data BidId { week: Size, index: Size }

// Two bids of one tie, which the two leagues took in opposite orders. They need not be for the same
// player.
pub data Swap { legacy_first: BidId, shadow_first: BidId }

// Where a run of differences begins. The tie-break swaps two bids if the manager of `legacy_first`
// has already won that night.
pub type Origin = tie_break(Swap) | second_look(BidId)

// A number here is an earlier difference's position in the list.
pub type Cause =
  | rule(Origin)
  | follows(Size)              // That one left a player, a roster or a budget different.
  | follows_in_priority(Size)  // That one left the priority order different, which settled a tie.

pub data Difference { id: BidId, won_under: Side, cause: Cause, origin: Origin }

// There's one difference for each bid that ended differently and for no other, and it names the
// side that the bid won under.
pub spec fn are_differences(found: [Difference], weeks: [Week]) -> Bool {
  found.all_distinct(difference => difference.id)
    and (every difference in found { is_difference(difference, weeks) })
    and every number, week in weeks { lists_week(found, number, week) }
}

spec fn is_difference(difference: Difference, weeks: [Week]) -> Bool {
  weeks.get(difference.id.week) is some(week)
    and difference.id.index < week.legacy.bids.size
    and week.ends_differently(difference.id.index)
    and week.wins(difference.won_under, difference.id.index)
}

spec fn lists_week(found: [Difference], number: Int, week: Week) -> Bool {
  every index in 0..week.legacy.bids.size {
    if week.ends_differently(index) {
      any difference in found {
        difference.id.week == number and difference.id.index == index
      }
    }
  }
}

// Returns the differences week by week, in the old module's order. A cause is always earlier in
// that order than its effect, so the trail can't go round in a circle.
pub fn find(
  season: Season,
  weeks: [Week],
  rules: ShadowRules = :new_processing,
) -> List<Difference> {
  claim are_differences(result, weeks)

  var trail = Trail { positions: season.players, fee: season.fee, rules, weeks, found: [] }
  for week in 0..weeks.size { add_week(edit trail, week) }

  trail.found
}

pub fn changed_bids(week: Week) -> List<Size> {
  claim every index in 0..week.legacy.bids.size {
    result.has(index) == week.ends_differently(index)
  }

  claim result.all_distinct(index => index)
    and every index in result { index < week.legacy.bids.size }

  var changed = List<Size>()
  for index in 0..week.legacy.bids.size {
    if week.legacy.has_won(index) != week.shadow.has_won(index) { changed.push(index) }
  }

  changed
}

fn add_week(edit trail: Trail, week: Size) {
  proved require week < trail.weeks.size and are_differences(trail.found, trail.weeks[..week])

  claim identical(trail.weeks, old trail.weeks)
    and are_differences(trail.found, trail.weeks[..=week])

  indexes = changed_bids(trail.weeks[week]).sorted_by(index => trail.turn(BidId { week, index }))

  spec start = trail.found.size
  for done, index in indexes {
    invariant identical(trail.weeks, old trail.weeks) and trail.found.size == start + done
    invariant every at in start..trail.found.size {
      trail.found[at].id.week == week
        and trail.found[at].id.index == indexes[at - start]
        and is_difference(trail.found[at], trail.weeks)
    }

    add(edit trail, BidId { week, index })
  }

  prove lists_week(trail.found, week, trail.weeks[week])
  prove trail.found.all_distinct(difference => difference.id)
}

fn add(edit trail: Trail, id: BidId) {
  claim identical(trail.weeks, old trail.weeks)
  claim trail.found.last() is some(added)
    and identical(trail.found, old trail.found + [added])
    and added.id == id
    and (added.won_under == :legacy) == trail.weeks[id.week].wins(:legacy, id.index)

  won_under: Side = if trail.weeks[id.week].legacy.has_won(id.index) { :legacy } else { :shadow }
  cause = cause_of(trail, id, won_under)
  origin = match cause {
    :rule(first) => first
    :follows(earlier) | :follows_in_priority(earlier) => trail.found[earlier].origin
  }

  trail.found.push(Difference { id, won_under, cause, origin })
}
