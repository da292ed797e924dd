Waiver night replayed
---------------------
3 managers, 3 weeks, 5 claims.
The new processing changes the result of 4 claims.

How far apart the two leagues are after each week
-------------------------------------------------
Week  Claims  Changed  Players elsewhere  Budgets off  Priority order
   1       3        2                  3            2  differs
   2       1        1                  4            2  differs
   3       1        1                  3            2  same

What came of the week 1 tie between Ada and Ben
-----------------------------------------------
In week 1, Ada and Ben both bid $10 for Nettles. Ada began the night ahead, which is all
that the old module looks at. But Ada had since won Quarry and gone to the back, so the
new processing put Ben first. That changes 4 claims, for 2 managers. Under the new
processing:

#1  week 1           Ada misses Nettles and doesn't drop Acre
#2  week 1           Ben gains Nettles and drops Bale
#3  week 2  from #1  Ada misses Oxbow and doesn't drop Nettles
#4  week 3  from #3  Ben already has Nettles

Account for Ada
---------------
2 claims of yours ended differently. At the end of the season:
  old: You have $55 left, and only here do you have Oxbow.
  new: You have $80 left, and only here do you have Acre.

#1 Week 1, choice 2: $10 for Nettles (RB), dropping Acre
  old: Won.
  new: Lost. Ben bid the same, and at that moment was number 1 in the priority order.
       You were number 3.
  why: In week 1, Ada and Ben both bid $10 for Nettles. Ada began the night ahead, which
       is all that the old module looks at. But Ada had since won Quarry and gone to the
       back, so the new processing put Ben first.

#3 Week 2, choice 1: $15 for Oxbow (RB), dropping Nettles
  old: Won.
  new: Lost. When its turn came, Nettles wasn't yours to drop.
  why: It follows from #1 (in week 1, Ada misses Nettles and doesn't drop Acre). That
       goes back to the week 1 tie between Ada and Ben.

Account for Ben
---------------
2 claims of yours ended differently. At the end of the season:
  old: You have $96 left, and only here do you have Bale.
  new: You have $90 left.

#2 Week 1, choice 1: $10 for Nettles (RB), dropping Bale
  old: Lost. Ada bid the same, and when the night began was number 1 in the priority
       order. You were number 2.
  new: Won.
  why: In week 1, Ada and Ben both bid $10 for Nettles. Ada began the night ahead, which
       is all that the old module looks at. But Ada had since won Quarry and gone to the
       back, so the new processing put Ben first.

#4 Week 3, choice 1: $4 for Nettles (RB)
  old: Won.
  new: Lost. You already had him.
  why: It follows from #3 (in week 2, Ada misses Oxbow and doesn't drop Nettles). That
       goes back to the week 1 tie between Ada and Ben.

Account for Cleo
----------------
Every claim of yours ended the same way.
