Waiver night replayed
---------------------
3 managers, 3 weeks, 9 claims.
The new processing changes the result of 6 claims.

How far apart the two leagues are after each week
-------------------------------------------------
Week  Claims  Changed  Players elsewhere  Budgets off  Priority order
   1       3        2                  3            2  differs
   2       4        2                  2            2  differs
   3       2        2                  3            3  differs

What came of the week 1 tie between Ada and Ben
-----------------------------------------------
In week 1, Ada and Ben both bid $10 for Nettles. Ada began the night ahead, which is all
that the old module looks at. But Ada had since won Quarry and gone to the back, so the
new processing put Ben first. That changes 4 claims, for 2 managers. Under the new
processing:

#1  week 1           Ada misses Nettles and doesn't drop Acre
#2  week 1           Ben gains Nettles and drops Bale
#3  week 2  from #1  Ada gets Oxbow by another claim and doesn't drop Nettles
#4  week 2  from #3  Ada gains Oxbow and drops Acre

What came of the week 2 tie between Cleo and Ada
------------------------------------------------
In week 2, Cleo bid $5 for Yarrow, and Ada bid the same for Oxbow, so the tie decided
who ended further back in the priority order. Cleo began the night ahead, which is all
that the old module looks at. But Cleo had since won Thistle and gone to the back, so
the new processing put Ada first. That changes 2 claims, for 2 managers. Under the new
processing:

#5  week 3    Cleo misses Vetch
#6  week 3    Ada gains Vetch

Account for Ada
---------------
4 claims of yours ended differently. At the end of the season:
  old: You have $65 left.
  new: You have $74 left, and only here do you have Vetch.

#1 Week 1, choice 2: $10 for Nettles (RB), dropping Acre
  old: Won.
  new: Lost. Ben bid the same, and at that moment was number 1 in the priority order.
       You were number 3.
  why: In week 1, Ada and Ben both bid $10 for Nettles. Ada began the night ahead, which
       is all that the old module looks at. But Ada had since won Quarry and gone to the
       back, so the new processing put Ben first.

#3 Week 2, choice 1: $5 for Oxbow (RB), dropping Nettles
  old: Won.
  new: Lost. When its turn came, Nettles wasn't yours to drop.
  why: It follows from #1 (in week 1, Ada misses Nettles and doesn't drop Acre). That
       goes back to the week 1 tie between Ada and Ben.

#4 Week 2, choice 2: $5 for Oxbow (RB), dropping Acre
  old: Lost. Another claim of yours had won him, for $5.
  new: Won.
  why: It follows from #3 (in week 2, Ada gets Oxbow by another claim and doesn't drop
       Nettles). That goes back to the week 1 tie between Ada and Ben.

#6 Week 3, choice 1: $1 for Vetch (K)
  old: Lost. Cleo bid the same, and when the night began was number 2 in the priority
       order. You were number 3.
  new: Won.
  why: In week 2, Cleo bid $5 for Yarrow, and Ada bid the same for Oxbow, so the tie
       decided who ended further back in the priority order. Cleo began the night ahead,
       which is all that the old module looks at. But Cleo had since won Thistle and
       gone to the back, so the new processing put Ada first.

Account for Ben
---------------
1 claim of yours ended differently. At the end of the season:
  old: You have $100 left, and only here do you have Bale.
  new: You have $90 left, and only here do you have Nettles.

#2 Week 1, choice 1: $10 for Nettles (RB), dropping Bale
  old: Lost. Ada bid the same, and when the night began was number 1 in the priority
       order. You were number 2.
  new: Won.
  why: In week 1, Ada and Ben both bid $10 for Nettles. Ada began the night ahead, which
       is all that the old module looks at. But Ada had since won Quarry and gone to the
       back, so the new processing put Ben first.

Account for Cleo
----------------
1 claim of yours ended differently. At the end of the season:
  old: You have $85 left, and only here do you have Vetch.
  new: You have $86 left.

#5 Week 3, choice 1: $1 for Vetch (K)
  old: Won.
  new: Lost. Ada bid the same, and at that moment was number 2 in the priority order.
       You were number 3.
  why: In week 2, Cleo bid $5 for Yarrow, and Ada bid the same for Oxbow, so the tie
       decided who ended further back in the priority order. Cleo began the night ahead,
       which is all that the old module looks at. But Cleo had since won Thistle and
       gone to the back, so the new processing put Ada first.
