Account for Ada
---------------
2 claims of yours ended differently. At the end of the season:
  old: You have $70 left, and only here do you have Vetch.
  new: You have $76 left, and only here do you have Wren.

#1 Week 1, choice 2: $10 for Vetch (K)
  old: Won.
  new: Lost. Ben bid the same, and at that moment was number 1 in the priority order.
       You were number 3.
  why: In week 1, Ada and Ben both bid $10 for Vetch. Ada began the night ahead, which
       is all that the old module looks at. But Ada had since won Quarry and gone to the
       back, so the new processing put Ben first.

#3 Week 2, choice 1: $4 for Wren (K)
  old: Lost. When its turn came, it would have left you with too many players at K.
  new: Won.
  why: It follows from #1 (in week 1, Ada misses Vetch). That goes back to the week 1
       tie between Ada and Ben.
