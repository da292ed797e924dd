Account for Ada
---------------
2 claims of yours ended differently. At the end of the season:
  old: You have $69 left, and only here do you have Nettles, Thistle.
  new: You have $9 left, and only here do you have Acre, Oxbow.

#1 Week 1, choice 2: $10 for Nettles (RB), dropping Acre
  old: Won.
  new: Lost. Ben bid the same, and at that moment was number 1 in the priority order.
       You were number 3.
  why: In week 1, Ada and Ben both bid $10 for Nettles. Ada began the night ahead, which
       is all that the old module looks at. But Ada had since won Quarry and gone to the
       back, so the new processing put Ben first.

#3 Week 2, choice 1: $70 for Oxbow (RB), dropping Thistle
  old: Lost. When its turn came, Thistle wasn't yours to drop.
  new: Won on a second look. When its turn came, Thistle wasn't yours to drop.
  why: It follows from #1 (in week 1, Ada misses Nettles and doesn't drop Acre). That
       goes back to the week 1 tie between Ada and Ben.
