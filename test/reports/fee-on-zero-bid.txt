Waiver night replayed
---------------------
3 managers, 1 week, 3 claims.
Each winning claim also costs a fee of $3.
Turning only tie 1:0 changes the result of 2 claims.

How far apart the two leagues are after each week
-------------------------------------------------
Week  Claims  Changed  Players elsewhere  Budgets off  Priority order
   1       3        2                  3            2  differs

What came of the week 1 tie between Ada and Ben
-----------------------------------------------
In week 1, Ada and Ben both bid $0 for Nettles. Ada began the night ahead, which is all
that the old module looks at. But Ada had since won Quarry and gone to the back, so the
new processing put Ben first. That changes 2 claims, for 2 managers. Under the new
processing:

#1  week 1    Ada misses Nettles and doesn't drop Acre
#2  week 1    Ben gains Nettles and drops Bale

Account for Ada, with only tie 1:0 turned
-----------------------------------------
1 claim of yours ended differently. At the end of the season:
  old: You have $93 left, and only here do you have Nettles.
  new: You have $96 left, and only here do you have Acre.

#1 Week 1, choice 2: $0 for Nettles (RB), dropping Acre
  old: Won.
  new: Lost. Ben bid the same, and at that moment was number 1 in the priority order.
       You were number 3.
  why: In week 1, Ada and Ben both bid $0 for Nettles. Ada began the night ahead, which
       is all that the old module looks at. But Ada had since won Quarry and gone to the
       back, so the new processing put Ben first.

Account for Ben, with only tie 1:0 turned
-----------------------------------------
1 claim of yours ended differently. At the end of the season:
  old: You have $100 left, and only here do you have Bale.
  new: You have $97 left, and only here do you have Nettles.

#2 Week 1, choice 1: $0 for Nettles (RB), dropping Bale
  old: Lost. Ada bid the same, and when the night began was number 1 in the priority
       order. You were number 2.
  new: Won.
  why: In week 1, Ada and Ben both bid $0 for Nettles. Ada began the night ahead, which
       is all that the old module looks at. But Ada had since won Quarry and gone to the
       back, so the new processing put Ben first.

Account for Cleo, with only tie 1:0 turned
------------------------------------------
Every claim of yours ended the same way.
