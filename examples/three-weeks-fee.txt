Waiver night replayed
---------------------
3 managers, 3 weeks, 8 claims.
Each winning claim also costs a fee of $2.
The new processing changes the result of 6 claims.

How far apart the two leagues are after each week
-------------------------------------------------
Week  Claims  Changed  Players elsewhere  Budgets off  Priority order
   1       3        2                  3            2  differs
   2       2        2                  5            3  differs
   3       3        2                  9            3  same

What came of the week 1 tie between Ada and Ben
-----------------------------------------------
In week 1, Ada and Ben both bid $10 for Nettles. Ada began the night ahead, which is all
that the old module looks at. But Ada had since won Quarry and gone to the back, so the
new processing put Ben first. That changes 5 claims, for 3 managers. Under the new
processing:

#1  week 1           Ada misses Nettles and doesn't drop Acre
#2  week 1           Ben gains Nettles and drops Bale
#3  week 2  from #1  Ada misses Oxbow and doesn't drop Nettles
#4  week 2  from #3  Cleo gains Oxbow and drops Cask
#5  week 3  from #2  Ben misses Thistle and doesn't drop Bolt

What came of the week 3 second look at Cleo's claim
---------------------------------------------------
In week 3, Cleo's bid for Yarrow couldn't be met when its turn came, and the old module
never goes back to a claim. The new processing awarded it once Cleo had won Vetch. That
changes 1 claim, for 1 manager. Under the new processing:

#6  week 3    Cleo gains Yarrow and drops Croft

Account for Ada
---------------
2 claims of yours ended differently. At the end of the season:
  old: You have $49 left, and only here do you have Oxbow.
  new: You have $78 left, and only here do you have Acre.

#1 Week 1, choice 2: $10 for Nettles (RB), dropping Acre
  old: Won.
  new: Lost. Ben bid the same, and at that moment was number 1 in the priority order.
       You were number 3.
  why: In week 1, Ada and Ben both bid $10 for Nettles. Ada began the night ahead, which
       is all that the old module looks at. But Ada had since won Quarry and gone to the
       back, so the new processing put Ben first.

#3 Week 2, choice 1: $15 for Oxbow (RB), dropping Nettles
  old: Won.
  new: Lost. When its turn came, Nettles wasn't yours to drop.
  why: It follows from #1 (in week 1, Ada misses Nettles and doesn't drop Acre). That
       goes back to the week 1 tie between Ada and Ben.

Account for Ben
---------------
2 claims of yours ended differently. At the end of the season:
  old: You have $3 left, and only here do you have Bale, Thistle.
  new: You have $88 left, and only here do you have Bolt, Nettles.

#2 Week 1, choice 1: $10 for Nettles (RB), dropping Bale
  old: Lost. Ada bid the same, and when the night began was number 1 in the priority
       order. You were number 2.
  new: Won.
  why: In week 1, Ada and Ben both bid $10 for Nettles. Ada began the night ahead, which
       is all that the old module looks at. But Ada had since won Quarry and gone to the
       back, so the new processing put Ben first.

#5 Week 3, choice 1: $95 for Thistle (WR), dropping Bolt
  old: Won.
  new: Lost. When its turn came, you had only $88.
  why: It follows from #2 (in week 1, Ben gains Nettles and drops Bale). That goes back
       to the week 1 tie between Ada and Ben.

Account for Cleo
----------------
2 claims of yours ended differently. At the end of the season:
  old: You have $97 left, and only here do you have Cask, Croft.
  new: You have $79 left, and only here do you have Oxbow, Yarrow.

#4 Week 2, choice 1: $8 for Oxbow (RB), dropping Cask
  old: Lost. Ada outbid you, with $15.
  new: Won.
  why: It follows from #3 (in week 2, Ada misses Oxbow and doesn't drop Nettles). That
       goes back to the week 1 tie between Ada and Ben.

#6 Week 3, choice 1: $6 for Yarrow (TE), dropping Croft
  old: Lost. When its turn came, it would have left you with too few players at K.
  new: Won on a second look. When its turn came, it would have left you with too few
       players at K.
  why: In week 3, Cleo's bid for Yarrow couldn't be met when its turn came, and the old
       module never goes back to a claim. The new processing awarded it once Cleo had
       won Vetch.
