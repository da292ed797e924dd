Waiver night replayed
---------------------
3 managers, 2 weeks, 8 claims.
The new processing changes the result of 6 claims.

How far apart the two leagues are after each week
-------------------------------------------------
Week  Claims  Changed  Players elsewhere  Budgets off  Priority order
   1       3        2                  1            2  differs
   2       5        4                  4            3  differs

What came of the week 1 tie between Ada and Ben
-----------------------------------------------
In week 1, Ada and Ben both bid $10 for Vetch. Ada began the night ahead, which is all
that the old module looks at. But Ada had since won Quarry and gone to the back, so the
new processing put Ben first. That changes 6 claims, for 3 managers. Under the new
processing:

#1  week 1           Ada misses Vetch
#2  week 1           Ben gains Vetch
#3  week 2  from #2  Ben misses Oxbow and drops Wren by another claim
#4  week 2  from #3  Ben gains Nettles and drops Wren
#5  week 2  from #3  Cleo gains Oxbow
#6  week 2  from #2  Ben gains Yarrow and drops Vetch

Account for Ada
---------------
1 claim of yours ended differently. At the end of the season:
  old: You have $70 left, and only here do you have Vetch.
  new: You have $80 left.

#1 Week 1, choice 2: $10 for Vetch (K)
  old: Won.
  new: Lost. Ben bid the same, and at that moment was number 1 in the priority order.
       You were number 3.
  why: In week 1, Ada and Ben both bid $10 for Vetch. Ada began the night ahead, which
       is all that the old module looks at. But Ada had since won Quarry and gone to the
       back, so the new processing put Ben first.

Account for Ben
---------------
4 claims of yours ended differently. At the end of the season:
  old: You have $83 left, and only here do you have Oxbow.
  new: You have $73 left, and only here do you have Nettles, Yarrow.

#2 Week 1, choice 1: $10 for Vetch (K)
  old: Lost. Ada bid the same, and when the night began was number 1 in the priority
       order. You were number 2.
  new: Won.
  why: In week 1, Ada and Ben both bid $10 for Vetch. Ada began the night ahead, which
       is all that the old module looks at. But Ada had since won Quarry and gone to the
       back, so the new processing put Ben first.

#3 Week 2, choice 2: $8 for Oxbow (RB), dropping Wren
  old: Won.
  new: Lost. When its turn came, Wren wasn't yours to drop.
  why: It follows from #2 (in week 1, Ben gains Vetch). That goes back to the week 1 tie
       between Ada and Ben.

#4 Week 2, choice 3: $7 for Nettles (RB), dropping Wren
  old: Lost. When its turn came, Wren wasn't yours to drop.
  new: Won on a second look. When its turn came, Wren wasn't yours to drop.
  why: It follows from #3 (in week 2, Ben misses Oxbow and drops Wren by another claim).
       That goes back to the week 1 tie between Ada and Ben.

#6 Week 2, choice 4: $1 for Yarrow (TE), dropping Vetch
  old: Lost. When its turn came, Vetch wasn't yours to drop.
  new: Won.
  why: It follows from #2 (in week 1, Ben gains Vetch). That goes back to the week 1 tie
       between Ada and Ben.

Account for Cleo
----------------
1 claim of yours ended differently. At the end of the season:
  old: You have $100 left.
  new: You have $98 left, and only here do you have Oxbow.

#5 Week 2, choice 1: $2 for Oxbow (RB)
  old: Lost. Ben outbid you, with $8.
  new: Won.
  why: It follows from #3 (in week 2, Ben misses Oxbow and drops Wren by another claim).
       That goes back to the week 1 tie between Ada and Ben.
