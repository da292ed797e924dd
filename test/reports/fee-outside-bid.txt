Account for Ben
---------------
2 claims of yours ended differently. At the end of the season:
  old: You have $9 left, and only here do you have Bale, Thistle.
  new: You have $88 left, and only here do you have Bolt, Nettles.

#2 Week 1, choice 1: $10 for Nettles (RB), dropping Bale
  old: Lost. Ada bid the same, and when the night began was number 1 in the priority
       order. You were number 2.
  new: Won.
  why: In week 1, Ada and Ben both bid $10 for Nettles. Ada began the night ahead, which
       is all that the old module looks at. But Ada had since won Quarry and gone to the
       back, so the new processing put Ben first.

#5 Week 3, choice 1: $89 for Thistle (WR), dropping Bolt
  old: Won.
  new: Lost. When its turn came, you had only $88.
  why: It follows from #2 (in week 1, Ben gains Nettles and drops Bale). That goes back
       to the week 1 tie between Ada and Ben.
