Account for Ben
---------------
2 claims of yours ended differently. At the end of the season:
  old: You have $94 left, and only here do you have Thistle.
  new: You have $85 left, and only here do you have Vetch.

#2 Week 1, choice 1: $10 for Vetch (K)
  old: Lost. Ada bid the same, and when the night began was number 1 in the priority
       order. You were number 2.
  new: Won.
  why: In week 1, Ada and Ben both bid $10 for Vetch. Ada began the night ahead, which
       is all that the old module looks at. But Ada had since won Quarry and gone to the
       back, so the new processing put Ben first.

#3 Week 2, choice 3: $1 for Thistle (WR)
  old: Won.
  new: Lost. When its turn came, it would have left you with too many players.
  why: It follows from #2 (in week 1, Ben gains Vetch). That goes back to the week 1 tie
       between Ada and Ben.
