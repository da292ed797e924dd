Waiver night replayed
---------------------
3 managers, 3 weeks, 9 claims.
The new processing changes the result of 4 claims.

How far apart the two leagues are after each week
-------------------------------------------------
Week  Claims  Changed  Players elsewhere  Budgets off  Priority order
   1       4        2                  1            2  differs
   2       3        0                  1            2  differs
   3       2        2                  2            3  differs

What came of the week 1 tie between Ada and Ben
-----------------------------------------------
In week 1, Ada and Ben both bid $10 for Vetch. Ada began the night ahead, which is all
that the old module looks at. But Ada had since won Quarry and gone to the back, so the
new processing put Ben first. That changes 2 claims, for 2 managers. Under the new
processing:

#1  week 1    Ada misses Vetch
#2  week 1    Ben gains Vetch

What came of the week 2 tie between Ada and Cleo
------------------------------------------------
In week 2, Ada bid $5 for Yarrow, and Cleo bid the same for Oxbow, so the tie decided
who ended further back in the priority order. Ada began the night ahead, which is all
that the old module looks at. But Ada had since won Wren and gone to the back, so the
new processing put Cleo first. That changes 2 claims, for 2 managers. Under the new
processing:

#3  week 3    Ada misses Nettles
#4  week 3    Cleo gains Nettles

Account for Ada
---------------
2 claims of yours ended differently. At the end of the season:
  old: You have $59 left, and only here do you have Nettles, Vetch.
  new: You have $70 left.

#1 Week 1, choice 2: $10 for Vetch (K)
  old: Won.
  new: Lost. Ben bid the same, and at that moment was number 1 in the priority order.
       You were number 3.
  why: In week 1, Ada and Ben both bid $10 for Vetch. Ada began the night ahead, which
       is all that the old module looks at. But Ada had since won Quarry and gone to the
       back, so the new processing put Ben first.

#3 Week 3, choice 1: $1 for Nettles (RB)
  old: Won.
  new: Lost. Cleo bid the same, and at that moment was number 2 in the priority order.
       You were number 3.
  why: In week 2, Ada bid $5 for Yarrow, and Cleo bid the same for Oxbow, so the tie
       decided who ended further back in the priority order. Ada began the night ahead,
       which is all that the old module looks at. But Ada had since won Wren and gone to
       the back, so the new processing put Cleo first.

Account for Ben
---------------
1 claim of yours ended differently. At the end of the season:
  old: You have $100 left.
  new: You have $90 left, and only here do you have Vetch.

#2 Week 1, choice 1: $10 for Vetch (K)
  old: Lost. Ada bid the same, and when the night began was number 1 in the priority
       order. You were number 2.
  new: Won.
  why: In week 1, Ada and Ben both bid $10 for Vetch. Ada began the night ahead, which
       is all that the old module looks at. But Ada had since won Quarry and gone to the
       back, so the new processing put Ben first.

Account for Cleo
----------------
1 claim of yours ended differently. At the end of the season:
  old: You have $94 left.
  new: You have $93 left, and only here do you have Nettles.

#4 Week 3, choice 1: $1 for Nettles (RB)
  old: Lost. Ada bid the same, and when the night began was number 2 in the priority
       order. You were number 3.
  new: Won.
  why: In week 2, Ada bid $5 for Yarrow, and Cleo bid the same for Oxbow, so the tie
       decided who ended further back in the priority order. Ada began the night ahead,
       which is all that the old module looks at. But Ada had since won Wren and gone to
       the back, so the new processing put Cleo first.
